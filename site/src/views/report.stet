// The Check step: the verdict, and the reasons for it.
import ../navigation
import ../rules/dossier { Dossier }
import ../rules/examination { Verdict }
import ../rules/finding { Finding, Remedy }
import ./balance_card { BalanceCard }
import ./deadline_card { DeadlineCard }
import ./findings { FindingGroup }
import ./status { Stamp }

table advice(verdict: Verdict) -> Str {
  :needs_amendment              => "Some of this can't be put right on paper. The buyer has to amend the credit."
  :needs_correction             => "Nothing found so far needs the buyer. Correct the documents before you present."
  :incomplete                   => "Nothing is wrong so far, but the check isn't finished until the rest is entered."
  :ready                        => "Nothing that you entered stands in the way. Check signatures and endorsements by eye."
  :presented_with_discrepancies => "These papers went to the bank with the findings below. Tick what the buyer waives beside the letters."
  :presented                    => "These papers have gone to the bank, and the check stays as it was on that day."
}

pub view Report(dossier: Dossier, findings: List<Finding>) {
  live verdict = examination.verdict(dossier, findings)

  <div class="panel verdict">
    <Stamp verdict={@verdict}/>
    <p>{advice(@verdict)}</p>
    if @verdict is not :needs_correction | :incomplete {
      <button class="primary" on.click={navigation.show(:letter)}>
        if @verdict is :ready | :presented {
          "See the cover schedule"
        } else if dossier.shipment.letter_route == :waiver {
          "See the waiver's letters"
        } else {
          "See the amendment request"
        }
      </button>
    }
  </div>
  <div class="with-side">
    <div class="stack">
      if findings.is_empty() {
        <p class="panel empty">"Everything that you entered matches, letter for letter."</p>
      }
      for remedy in Remedy.all {
        <FindingGroup dossier={dossier} findings={findings} remedy={remedy}/>
      }
    </div>
    <div class="stack">
      <DeadlineCard dossier={dossier}/>
      <BalanceCard dossier={dossier}/>
    </div>
  </div>
}
