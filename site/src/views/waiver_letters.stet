// The waiver route's two letters. Only one is drawn at a time, so that each prints by itself.
import widgets/tabs
import ../desk
import ../rules/finding { Finding }
import ../rules/letters
import ../rules/waivers { Declared }
import ./card { Card }
import ./findings { FindingGroup }
import ./follow_up { AfterPresenting, BuyersAnswer, PresentedMark }
import ./letter_sheet { LetterSheet }
import ./outcome { BankCard, SendButtons }

table Reader | label: Str {
  buyer      | "Waiver request"
  bank       | "Presentation with discrepancies"
}

pub view WaiverLetters(declared: Declared, findings: List<Finding>) {
  var chosen = if declared.dossier.is_presented() { Reader.bank } else { Reader.buyer }
  live request = letters.waiver_request(declared, desk.today)
  live readers = Reader.all.filter(reader => reader == :bank or @request is not none)
  live reader = if @readers.has(@chosen) { @chosen } else { Reader.bank }
  live letter = if @reader == :buyer and @request is some(request) {
    request
  } else {
    letters.presentation(declared)
  }

  <tabs.Tabs
    id="letters"
    class="sheets screen-only"
    aria-label="Letters"
    items={@readers}
    selected={@reader}
    on.select={@chosen = value}
  >
    view label(one) { {one.label} }
  </tabs.Tabs>
  <tabs.Panel id="letters" class="with-side">
    <LetterSheet letter={@letter}/>
    <div class="stack screen-only">
      <p class="alert warning">"The bank may still refuse to pay, even after a waiver."</p>
      if @reader == :buyer {
        <Card title="For the buyer" about="The bank's letter needn't wait for the answer.">
          <SendButtons letter={@letter}/>
        </Card>
      } else {
        <BankCard dossier={declared.dossier} letter={@letter}/>
      }
      <PresentedMark dossier={declared.dossier}/>
      <BuyersAnswer declared={declared}/>
      <AfterPresenting dossier={declared.dossier} has_discrepancies={true}/>
      <FindingGroup dossier={declared.dossier} findings={findings} remedy={:keep}/>
    </div>
  </tabs.Panel>
}
