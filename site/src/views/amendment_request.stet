// The request for an amendment, the record that it was sent, and applying it to the credit.
import widgets/dialog
import ../desk
import ../navigation
import ../rules/amendment
import ../rules/dossier { Dossier }
import ../rules/finding { Change, Finding }
import ../rules/letters
import ./card { Card }
import ./closing { ClosingCard }
import ./fields { CountField }
import ./findings { FindingGroup }
import ./letter_sheet { LetterSheet }
import ./questions { has_changed_since }
import ./sending { SendButtons }

pub view AmendmentRequest(dossier: Dossier, changes: List<Change>, findings: List<Finding>) {
  live letter = letters.amendment_request(dossier.credit, changes, desk.today)
  live own_count = findings.count(found => found.remedy is :correct | :enter)

  <div class="with-side">
    <LetterSheet letter={@letter}/>
    <div class="stack screen-only">
      <Card title="For the buyer">
        if @own_count > 0 {
          <p class="alert warning">
            "You still have {@own_count.with_noun("thing", "things")} to fix or enter, which could change this request."
          </p>
        }
        <CountField
          label="Days to allow for the amendment"
          field={none}
          count={dossier.days_for_amendment}
          most={99}
          hint="A deadline that would pass in that time is extended too."
          on.change={desk.change(it => it.days_for_amendment = value)}
        />
        <SendButtons letter={@letter}/>
      </Card>
      <SentRequest dossier={dossier} changes={changes}/>
      <ClosingCard dossier={dossier}/>
      <FindingGroup dossier={dossier} findings={findings} remedy={:keep}/>
    </div>
  </div>
}

view SentRequest(dossier: Dossier, changes: List<Change>) {
  if dossier.shipment.requested != changes {
    <Card title="Once it's sent" about="Keep a record of what this letter asks for.">
      <div>
        <button on.click={desk.change(it => it.shipment.requested = changes)}>
          "Mark as sent"
        </button>
      </div>
    </Card>
  }
  if not dossier.shipment.requested.is_empty() {
    <Card
      title="What you asked for"
      about="If the amendment differs from this, edit the credit instead. Applying never shortens a deadline or lowers a limit."
    >
      for at, request in amendment.describe(dossier.credit, dossier.shipment.requested) key at {
        <p class="requested">"{request.name}: " <strong>{request.should_read}</strong></p>
      }
      <div><button on.click={apply_amendment(dossier)}>"Apply to the credit"</button></div>
    </Card>
  }
}

action apply_amendment(seen: Dossier) {
  skip if running

  detail = "Do this only once your bank has advised every change. The buyer's promise isn't enough."
  if not await dialog.confirm("Amend the credit?", detail: detail, accept: "Amend") { return }
  if has_changed_since(seen) { return }
  desk.change(amendment.grant_request)
  navigation.show(:check)
}
