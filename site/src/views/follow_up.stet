// What the clerk does once a letter has been acted on.
import page
import widgets/dialog
import widgets/toasts
import ../desk
import ../navigation
import ../rules/amendment
import ../rules/dossier { Dossier }
import ../rules/drawings
import ../rules/finding { Change }
import ./fields { Card }

pub view AfterAmendment(dossier: Dossier, changes: List<Change>) {
  <Card
    title="When your bank advises it"
    about="If the amendment differs from your request, edit the credit instead."
  >
    <div><button on.click={apply_amendment(dossier, changes)}>"Apply to the credit"</button></div>
  </Card>
}

action apply_amendment(seen: Dossier, changes: List<Change>) {
  skip if running

  detail = "Do this only once your bank has advised every change. The buyer's promise isn't enough."
  if not await dialog.confirm("Amend the credit?", detail: detail, accept: "Amend") { return }
  if has_changed_since(seen) { return }
  desk.change(it => {
    for change in changes { amendment.apply(edit it.credit, change) }
  })

  navigation.show(:check)
}

pub view AfterPresenting(dossier: Dossier) {
  <Card
    title="Once it's presented"
    about="If more is to follow, count this one among the earlier shipments."
  >
    <div><button on.click={start_next_shipment(dossier)}>"Start the next shipment"</button></div>
  </Card>
}

action start_next_shipment(seen: Dossier) {
  skip if running

  detail =
    "Its amount and quantities are kept. Its documents are cleared, so print the schedule first."
  if not await dialog.confirm("Close this shipment?", detail: detail, accept: "Close it") { return }
  if has_changed_since(seen) { return }
  id = page.uuid()
  desk.change(it => drawings.start_next(edit it, id))
  navigation.show(:earlier)
}

// While a question is open, another tab may edit the credit, or Back may lead to a different one.
fn has_changed_since(seen: Dossier) -> Bool {
  if desk.dossiers.get(navigation.open_id) == seen { return false }
  toasts.show("The credit has changed meanwhile, so nothing was done.", kind: :warning)
  true
}
