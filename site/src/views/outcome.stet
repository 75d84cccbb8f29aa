// The last step: whichever letter the findings call for.
import ../desk
import ../navigation
import ../rules/amendment
import ../rules/dossier { Dossier }
import ../rules/examination { Cleared, Verdict }
import ../rules/finding { Finding }
import ../rules/letters
import ../rules/shipment { LetterRoute }
import ../rules/waivers
import ./amendment_request { AmendmentRequest }
import ./card { Card }
import ./closing { AfterPresenting }
import ./findings { FindingGroup }
import ./letter_sheet { LetterSheet }
import ./presented_mark { PresentedMark }
import ./sending { BankCard }
import ./waiver_letters { WaiverLetters }

pub view Outcome(dossier: Dossier, findings: List<Finding>) {
  live verdict = examination.verdict(dossier, findings)
  live changes = amendment.changes_needed(dossier, desk.today)

  if @verdict == :needs_amendment { <RouteChoice chosen={dossier.shipment.letter_route}/> }
  if examination.clear(dossier, desk.today) is some(cleared) {
    <CoverSchedule cleared={cleared} findings={findings}/>
  } else if waivers.declare(dossier, desk.today) is some(declared) {
    <WaiverLetters declared={declared} findings={findings}/>
  } else if @verdict == :needs_amendment and dossier.shipment.letter_route == :waiver {
    <NoLetter dossier={dossier} findings={findings} reason={what_a_waiver_waits_for(findings)}/>
  } else if @verdict == :needs_amendment and not @changes.is_empty() {
    <AmendmentRequest dossier={dossier} changes={@changes} findings={findings}/>
  } else {
    <NoLetter dossier={dossier} findings={findings} reason={what_it_waits_for(@verdict)}/>
  }
}

view RouteChoice(chosen: LetterRoute) {
  <div class="screen-only">
    <div class="segmented" role="group" aria-label="What to ask the buyer for">
      for route in LetterRoute.all {
        <button
          aria-pressed={route == chosen}
          on.click={desk.change(it => it.shipment.letter_route = route)}
        >
          {route.label}
        </button>
      }
    </div>
  </div>
}

view NoLetter(dossier: Dossier, findings: List<Finding>, reason: Str) {
  <Card title="There's no letter yet" about={reason}>
    <div><button on.click={navigation.show(:check)}>"Back to the check"</button></div>
  </Card>
  <AfterPresenting dossier={dossier}/>
  <FindingGroup dossier={dossier} findings={findings} remedy={:correct}/>
  <FindingGroup dossier={dossier} findings={findings} remedy={:enter}/>
  <FindingGroup dossier={dossier} findings={findings} remedy={:keep}/>
}

fn what_a_waiver_waits_for(findings: [Finding]) -> Text {
  if not waivers.is_in_another_measure(findings) {
    return "The waiver's two letters will be here once there's nothing left to fix or enter."
  }

  "A waiver can't be asked for while a unit or the currency is the buyer's to amend, since the "
    + "shipments couldn't be added up. Ask for an amendment instead."
}

table what_it_waits_for(verdict: Verdict) -> Str {
  :needs_amendment              => "The request quotes the credit, its totals and your dates, so those have to be complete and agree."
  :presented_with_discrepancies => "These papers are marked as presented, but no letter fits what's saved. Take the mark off on Check."
  else                          => "It will be here once there's nothing left to fix or enter."
}

view CoverSchedule(cleared: Cleared, findings: List<Finding>) {
  live letter = letters.cover_schedule(cleared)

  <div class="with-side">
    <LetterSheet letter={@letter}/>
    <div class="stack screen-only">
      <BankCard dossier={cleared.dossier} letter={@letter}/>
      <PresentedMark dossier={cleared.dossier}/>
      <FindingGroup dossier={cleared.dossier} findings={findings} remedy={:keep}/>
      <AfterPresenting dossier={cleared.dossier}/>
    </div>
  </div>
}
