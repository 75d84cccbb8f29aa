// The waiver route's two letters, and the buyer's answer. Only one letter is drawn at a time, so
// that each prints by itself.
import widgets/tabs
import ../desk
import ../rules/finding { Finding }
import ../rules/letters
import ../rules/waivers { Declared }
import ./card { Card }
import ./closing { ClosingCard }
import ./fields { Checkbox }
import ./findings { FindingGroup }
import ./letter_sheet { LetterSheet }
import ./presented_mark { PresentedMark }
import ./sending { BankCard, SendButtons }

table Reader | label: Str {
  buyer      | "Waiver request"
  bank       | "Presentation with discrepancies"
}

pub view WaiverLetters(declared: Declared, findings: List<Finding>) {
  var chosen = if declared.dossier.is_presented() { Reader.bank } else { Reader.buyer }
  live request = letters.waiver_request(declared, desk.today)
  live readers = Reader.all.filter(reader => reader == :bank or @request is not none)
  live reader = if @readers.has(@chosen) { @chosen } else { Reader.bank }
  live letter = if @reader == :buyer and @request is some(request) {
    request
  } else {
    letters.presentation(declared)
  }

  <tabs.Tabs
    id="letters"
    class="sheets screen-only"
    aria-label="Letters"
    items={@readers}
    selected={@reader}
    on.select={@chosen = value}
  >
    view label(one) { {one.label} }
  </tabs.Tabs>
  <tabs.Panel id="letters" class="with-side">
    <LetterSheet letter={@letter}/>
    <div class="stack screen-only">
      <p class="alert warning">"The bank may still refuse to pay, even after a waiver."</p>
      if @reader == :buyer {
        <Card title="For the buyer" about="The bank's letter needn't wait for the answer.">
          <SendButtons letter={@letter}/>
        </Card>
      } else {
        <BankCard dossier={declared.dossier} letter={@letter}/>
      }
      <PresentedMark dossier={declared.dossier}/>
      <BuyersAnswer declared={declared}/>
      <ClosingCard dossier={declared.dossier} words={closing.for_discrepancies}/>
      <FindingGroup dossier={declared.dossier} findings={findings} remedy={:keep}/>
    </div>
  </tabs.Panel>
}

view BuyersAnswer(declared: Declared) {
  dossier = declared.dossier

  <Card title="The buyer's answer" about="Tick each discrepancy that the buyer has waived.">
    for at, one in declared.discrepancies key at {
      statement = one.describe(dossier.credit.term(:currency))
      // A tick is for the invoice that the clerk sees, even if another tab has just changed it.
      waiver = waivers.waiver_for(dossier, one)
      <Checkbox
        label="{statement.title}: {statement.shown}"
        is_checked={waivers.is_waived(dossier, one)}
        on.change={desk.set_waived(waiver, value)}
      />
    }
    if not dossier.is_presented()
        and declared.discrepancies.any(one => one is :expired(_, _) | :late_presentation(_, _, _)) {
      <small class="muted">
        "A waiver covers no later day than it names, so set “Day you'll present” on Check before you ask."
      </small>
    }
  </Card>
}
