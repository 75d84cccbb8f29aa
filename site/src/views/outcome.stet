// The last step: whichever letter the findings call for, and what to do once it's sent.
import icons { Icon }
import page
import widgets/toasts
import ../desk
import ../navigation
import ../rules/amendment
import ../rules/dossier { Dossier }
import ../rules/examination { Cleared, Verdict }
import ../rules/finding { Change, Finding }
import ../rules/letters { Letter }
import ./fields { Card, CountField, TextField }
import ./findings { FindingGroup }
import ./follow_up { AfterAmendment, AfterPresenting }
import ./letter_sheet { LetterSheet }

pub view Outcome(dossier: Dossier, findings: List<Finding>) {
  live changes = amendment.changes_needed(dossier, desk.today)

  if examination.clear(dossier, desk.today) is some(cleared) {
    <CoverSchedule cleared={cleared} findings={findings}/>
  } else if not @changes.is_empty() {
    <AmendmentRequest dossier={dossier} changes={@changes} findings={findings}/>
  } else {
    <Card title="There's no letter yet" about={what_it_waits_for(examination.verdict(findings))}>
      <div><button on.click={navigation.show(:check)}>"Back to the check"</button></div>
    </Card>
    <AfterPresenting dossier={dossier}/>
    <FindingGroup dossier={dossier} findings={findings} remedy={:correct}/>
    <FindingGroup dossier={dossier} findings={findings} remedy={:enter}/>
    <FindingGroup dossier={dossier} findings={findings} remedy={:keep}/>
  }
}

table what_it_waits_for(verdict: Verdict) -> Str {
  :needs_amendment => "The request quotes the credit, its totals and your dates, so those have to be complete and agree."
  else             => "It will be here once there's nothing left to fix or enter."
}

view CoverSchedule(cleared: Cleared, findings: List<Finding>) {
  live letter = letters.cover_schedule(cleared)

  <div class="with-side">
    <LetterSheet letter={@letter}/>
    <div class="stack screen-only">
      <Card title="For the bank">
        <TextField
          label="Presenting to"
          text={cleared.dossier.presenting_bank}
          hint="If it's blank, the issuing bank."
          on.change={desk.change(it => it.presenting_bank = value)}
        />
        <TextField
          label="Payment instructions"
          text={cleared.dossier.instructions}
          hint="Such as your account, and whom to call"
          on.change={desk.change(it => it.instructions = value)}
        />
        <SendButtons letter={@letter}/>
      </Card>
      <FindingGroup dossier={cleared.dossier} findings={findings} remedy={:keep}/>
      <AfterPresenting dossier={cleared.dossier}/>
    </div>
  </div>
}

view AmendmentRequest(dossier: Dossier, changes: List<Change>, findings: List<Finding>) {
  live letter = letters.amendment_request(dossier.credit, changes, desk.today)
  live own_count = findings.count(found => found.remedy is :correct | :enter)

  <div class="with-side">
    <LetterSheet letter={@letter}/>
    <div class="stack screen-only">
      <Card title="For the buyer">
        if @own_count > 0 {
          <p class="alert warning">
            "You still have {@own_count.with_noun("thing", "things")} to fix or enter, which could change this request."
          </p>
        }
        <CountField
          label="Days to allow for the amendment"
          field={none}
          count={dossier.days_for_amendment}
          most={99}
          hint="A deadline that would pass in that time is extended too."
          on.change={desk.change(it => it.days_for_amendment = value)}
        />
        <SendButtons letter={@letter}/>
      </Card>
      <AfterAmendment dossier={dossier} changes={changes}/>
      <AfterPresenting dossier={dossier}/>
      <FindingGroup dossier={dossier} findings={findings} remedy={:keep}/>
    </div>
  </div>
}

view SendButtons(letter: Letter) {
  <div class="row">
    <button class="primary" on.click={Window.print()}><Icon name={icons.printer}/>"Print"</button>
    <button on.click={copy_text(letter.plain_text())}>
      <Icon name={icons.clipboard}/>"Copy as text"
    </button>
  </div>
}

action copy_text(text: Text) {
  skip if running

  if await Clipboard.write(text) {
    toasts.show("The letter is copied.", kind: :success)
  } else {
    toasts.show("This browser wouldn't copy the letter.", kind: :error)
  }
}
