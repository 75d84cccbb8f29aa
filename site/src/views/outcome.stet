// The last step: whichever letter the findings call for, and what to do once it's sent.
import icons { Icon }
import page
import widgets/toasts
import ../desk
import ../navigation
import ../rules/amendment
import ../rules/dossier { Dossier }
import ../rules/examination { Cleared, Verdict }
import ../rules/finding { Change, Finding }
import ../rules/letters { Letter }
import ../rules/shipment { LetterRoute }
import ../rules/waivers
import ./card { Card }
import ./fields { CountField, Entries, TextField }
import ./findings { FindingGroup }
import ./follow_up { AfterAmendment, AfterPresenting, PresentedMark }
import ./letter_sheet { LetterSheet }
import ./waiver_letters { WaiverLetters }

pub view Outcome(dossier: Dossier, findings: List<Finding>) {
  live verdict = examination.verdict(dossier, findings)
  live changes = amendment.changes_needed(dossier, desk.today)

  if @verdict == :needs_amendment { <RouteChoice chosen={dossier.shipment.letter_route}/> }
  if examination.clear(dossier, desk.today) is some(cleared) {
    <CoverSchedule cleared={cleared} findings={findings}/>
  } else if waivers.declare(dossier, desk.today) is some(declared) {
    <WaiverLetters declared={declared} findings={findings}/>
  } else if @verdict == :needs_amendment and dossier.shipment.letter_route == :waiver {
    <NoLetter dossier={dossier} findings={findings} reason={what_a_waiver_waits_for(findings)}/>
  } else if @verdict == :needs_amendment and not @changes.is_empty() {
    <AmendmentRequest dossier={dossier} changes={@changes} findings={findings}/>
  } else {
    <NoLetter dossier={dossier} findings={findings} reason={what_it_waits_for(@verdict)}/>
  }
}

view RouteChoice(chosen: LetterRoute) {
  <div class="screen-only">
    <div class="segmented" role="group" aria-label="What to ask the buyer for">
      for route in LetterRoute.all {
        <button
          aria-pressed={route == chosen}
          on.click={desk.change(it => it.shipment.letter_route = route)}
        >
          {route.label}
        </button>
      }
    </div>
  </div>
}

view NoLetter(dossier: Dossier, findings: List<Finding>, reason: Str) {
  <Card title="There's no letter yet" about={reason}>
    <div><button on.click={navigation.show(:check)}>"Back to the check"</button></div>
  </Card>
  <AfterPresenting dossier={dossier}/>
  <FindingGroup dossier={dossier} findings={findings} remedy={:correct}/>
  <FindingGroup dossier={dossier} findings={findings} remedy={:enter}/>
  <FindingGroup dossier={dossier} findings={findings} remedy={:keep}/>
}

fn what_a_waiver_waits_for(findings: [Finding]) -> Text {
  if not waivers.is_in_another_measure(findings) {
    return "The waiver's two letters will be here once there's nothing left to fix or enter."
  }

  "A waiver can't be asked for while a unit or the currency is the buyer's to amend, since the "
    + "shipments couldn't be added up. Ask for an amendment instead."
}

table what_it_waits_for(verdict: Verdict) -> Str {
  :needs_amendment              => "The request quotes the credit, its totals and your dates, so those have to be complete and agree."
  :presented_with_discrepancies => "These papers are marked as presented, but no letter fits what's saved. Take the mark off on Check."
  else                          => "It will be here once there's nothing left to fix or enter."
}

view CoverSchedule(cleared: Cleared, findings: List<Finding>) {
  live letter = letters.cover_schedule(cleared)

  <div class="with-side">
    <LetterSheet letter={@letter}/>
    <div class="stack screen-only">
      <BankCard dossier={cleared.dossier} letter={@letter}/>
      <PresentedMark dossier={cleared.dossier}/>
      <FindingGroup dossier={cleared.dossier} findings={findings} remedy={:keep}/>
      <AfterPresenting dossier={cleared.dossier}/>
    </div>
  </div>
}

pub view BankCard(dossier: Dossier, letter: Letter) {
  <Card title="For the bank">
    <Entries dossier={dossier}>
      <TextField
        label="Presenting to"
        text={dossier.presenting_bank}
        hint="If it's blank, the issuing bank."
        on.change={desk.change(it => it.presenting_bank = value)}
      />
      <TextField
        label="Payment instructions"
        text={dossier.instructions}
        hint="Such as your account, and whom to call"
        on.change={desk.change(it => it.instructions = value)}
      />
    </Entries>
    <SendButtons letter={letter}/>
  </Card>
}

view AmendmentRequest(dossier: Dossier, changes: List<Change>, findings: List<Finding>) {
  live letter = letters.amendment_request(dossier.credit, changes, desk.today)
  live own_count = findings.count(found => found.remedy is :correct | :enter)

  <div class="with-side">
    <LetterSheet letter={@letter}/>
    <div class="stack screen-only">
      <Card title="For the buyer">
        if @own_count > 0 {
          <p class="alert warning">
            "You still have {@own_count.with_noun("thing", "things")} to fix or enter, which could change this request."
          </p>
        }
        <CountField
          label="Days to allow for the amendment"
          field={none}
          count={dossier.days_for_amendment}
          most={99}
          hint="A deadline that would pass in that time is extended too."
          on.change={desk.change(it => it.days_for_amendment = value)}
        />
        <SendButtons letter={@letter}/>
      </Card>
      <AfterAmendment dossier={dossier} changes={changes}/>
      <AfterPresenting dossier={dossier}/>
      <FindingGroup dossier={dossier} findings={findings} remedy={:keep}/>
    </div>
  </div>
}

pub view SendButtons(letter: Letter) {
  <div class="row">
    <button class="primary" on.click={Window.print()}><Icon name={icons.printer}/>"Print"</button>
    <button on.click={copy_text(letter.plain_text())}>
      <Icon name={icons.clipboard}/>"Copy as text"
    </button>
  </div>
}

action copy_text(text: Text) {
  skip if running

  if await Clipboard.write(text) {
    toasts.show("The letter is copied.", kind: :success)
  } else {
    toasts.show("This browser wouldn't copy the letter.", kind: :error)
  }
}
