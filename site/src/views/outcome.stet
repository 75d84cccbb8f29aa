// The last step: whichever letter the findings call for.
import time { Date }
import ../desk
import ../navigation
import ../rules/amendment
import ../rules/dossier { Dossier }
import ../rules/examination { Cleared, clear, verdict }
import ../rules/finding { Change, Finding }
import ../rules/letters
import ../rules/shipment { LetterRoute }
import ../rules/waivers { Declared }
import ./amendment_request { AmendmentRequest }
import ./card { Card }
import ./closing { ClosingCard }
import ./findings { FindingGroup }
import ./letter_sheet { LetterSheet }
import ./presented_mark { PresentedMark }
import ./sending { BankCard }
import ./waiver_letters { WaiverLetters }

type LetterDue =
  | cover_schedule(Cleared)
  | waiver_letters(Declared)
  | amendment_request(List<Change>)
  | not_yet(reason: Text)

pub view Outcome(dossier: Dossier, findings: List<Finding>) {
  live route = route_in_force(dossier, findings)

  if @route is some(route) { <RouteChoice chosen={route}/> }
  match letter_due(dossier, findings, @route, desk.today) {
    :cover_schedule(cleared) => <CoverSchedule cleared={cleared} findings={findings}/>
    :waiver_letters(declared) => <WaiverLetters declared={declared} findings={findings}/>
    :amendment_request(changes) => <AmendmentRequest
      dossier={dossier}
      changes={changes}
      findings={findings}
    />
    :not_yet(reason) => <NoLetter dossier={dossier} findings={findings} reason={reason}/>
  }
}

// There's something to ask the buyer for only while the papers need an amendment.
fn route_in_force(dossier: Dossier, findings: [Finding]) -> LetterRoute? {
  if verdict(dossier, findings) == :needs_amendment { dossier.shipment.letter_route } else { none }
}

// A letter for the bank comes first, since papers keep theirs once they're marked as presented.
fn letter_due(
  dossier: Dossier,
  findings: [Finding],
  route: LetterRoute?,
  today: Date,
) -> LetterDue {
  if clear(dossier, today) is some(cleared) { return :cover_schedule(cleared) }
  if waivers.declare(dossier, today) is some(declared) { return :waiver_letters(declared) }
  match route {
    some(:amendment) => request_due(dossier, today)
    some(:waiver) => :not_yet(what_a_waiver_waits_for(findings))
    none if dossier.is_presented() => :not_yet(
      "These papers are marked as presented, but no letter fits what's saved. Take the mark off on "
        + "Check."
    )
    none => :not_yet("It will be here once there's nothing left to fix or enter.")
  }
}

fn request_due(dossier: Dossier, today: Date) -> LetterDue {
  changes = amendment.changes_needed(dossier, today)
  if not changes.is_empty() { return :amendment_request(changes) }
  :not_yet(
    "The request quotes the credit, its totals and your dates, so those have to be complete and "
      + "agree."
  )
}

fn what_a_waiver_waits_for(findings: [Finding]) -> Text {
  if not waivers.is_in_another_measure(findings) {
    return "The waiver's two letters will be here once there's nothing left to fix or enter."
  }

  "A waiver can't be asked for while a unit or the currency is the buyer's to amend, since the "
    + "shipments couldn't be added up. Ask for an amendment instead."
}

view RouteChoice(chosen: LetterRoute) {
  <div class="screen-only">
    <div class="segmented" role="group" aria-label="What to ask the buyer for">
      for route in LetterRoute.all {
        <button
          aria-pressed={route == chosen}
          on.click={desk.change(it => it.shipment.letter_route = route)}
        >
          {route.label}
        </button>
      }
    </div>
  </div>
}

view NoLetter(dossier: Dossier, findings: List<Finding>, reason: Str) {
  <Card title="There's no letter yet" about={reason}>
    <div><button on.click={navigation.show(:check)}>"Back to the check"</button></div>
  </Card>
  <ClosingCard dossier={dossier}/>
  <FindingGroup dossier={dossier} findings={findings} remedy={:correct}/>
  <FindingGroup dossier={dossier} findings={findings} remedy={:enter}/>
  <FindingGroup dossier={dossier} findings={findings} remedy={:keep}/>
}

view CoverSchedule(cleared: Cleared, findings: List<Finding>) {
  live letter = letters.cover_schedule(cleared)

  <div class="with-side">
    <LetterSheet letter={@letter}/>
    <div class="stack screen-only">
      <BankCard dossier={cleared.dossier} letter={@letter}/>
      <PresentedMark dossier={cleared.dossier}/>
      <FindingGroup dossier={cleared.dossier} findings={findings} remedy={:keep}/>
      <ClosingCard dossier={cleared.dossier}/>
    </div>
  </div>
}
