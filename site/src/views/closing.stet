// Closing a shipment that has gone to the bank, and starting the next.
import widgets/dialog
import ../desk
import ../navigation
import ../rules/dossier { Dossier }
import ../rules/drawings
import ./card { Card }
import ./questions { has_changed_since }

pub view AfterPresenting(dossier: Dossier, has_discrepancies: Bool = false) {
  if not drawings.may_close(dossier, desk.today) { return }

  condition = if has_discrepancies {
    "the bank has paid or accepted these papers"
  } else {
    "these papers reached the bank in time"
  }

  <Card
    title="Once it's presented"
    about="If {condition} and more is to follow, count them among the earlier shipments."
  >
    <div>
      <button on.click={start_next_shipment(dossier, has_discrepancies)}>
        "Start the next shipment"
      </button>
    </div>
  </Card>
}

action start_next_shipment(seen: Dossier, has_discrepancies: Bool) {
  skip if running

  letter = if has_discrepancies { "letters" } else { "schedule" }
  detail =
    "Its amount and quantities are kept. Its documents are cleared, so print the {letter} first."
  is_agreed = if has_discrepancies {
    await dialog.confirm(
      "Has the bank paid or accepted the documents?",
      detail: "If so, this shipment is closed. {detail}",
      accept: "Yes",
      decline: "No",
    )
  } else {
    await dialog.confirm("Close this shipment?", detail: detail, accept: "Close it")
  }

  if not is_agreed { return }
  if has_changed_since(seen) { return }
  desk.start_next_shipment()
  navigation.show(:earlier)
}
