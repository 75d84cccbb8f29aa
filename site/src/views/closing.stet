// Closing a shipment that has gone to the bank, and starting the next.
import widgets/dialog
import ../desk
import ../navigation
import ../rules/dossier { Dossier }
import ../rules/drawings
import ./card { Card }
import ./questions { has_changed_since }

// The card's words, and those of the question that it asks.
pub data Closing { condition: Text, question: Text, detail: Text, accept: Text, decline: Text? }

const what_is_kept = "Its amount and quantities are kept. Its documents are cleared"

const for_complying_papers = Closing {
  condition: "these papers reached the bank in time",
  question: "Close this shipment?",
  detail: "{what_is_kept}, so print the schedule first.",
  accept: "Close it",
  decline: none,
}

pub const for_discrepancies = Closing {
  condition: "the bank has paid or accepted these papers",
  question: "Has the bank paid or accepted the documents?",
  detail: "If so, this shipment is closed. {what_is_kept}, so print the letters first.",
  accept: "Yes",
  decline: "No",
}

pub view ClosingCard(dossier: Dossier, words: Closing = for_complying_papers) {
  if not drawings.may_close(dossier, desk.today) { return }

  <Card
    title="Once it's presented"
    about="If {words.condition} and more is to follow, count them among the earlier shipments."
  >
    <div>
      <button on.click={start_next_shipment(dossier, words)}>"Start the next shipment"</button>
    </div>
  </Card>
}

action start_next_shipment(seen: Dossier, words: Closing) {
  skip if running

  Closing { question, detail, accept, decline, .. } = words
  if not await dialog.confirm(question, detail: detail, accept: accept, decline: decline) { return }
  if has_changed_since(seen) { return }
  desk.start_next_shipment()
  navigation.show(:earlier)
}
