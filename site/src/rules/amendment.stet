// The changes to ask the buyer for, and how they alter the credit.
import time { Date }
import ./credit { Credit }
import ./dates
import ./dossier { Dossier }
import ./examination { examine }
import ./figures { Number }
import ./finding { Change }
import ./terms { Subject }

// An amendment takes days to arrive. So if one is needed at all, it also has to extend any deadline
// that would pass in the meantime, or the clerk would have to ask twice.
pub fn changes_needed(dossier: Dossier, today: Date) -> List<Change> {
  if examine(dossier, today).all(found => found.change is none) { return [] }
  arrival = today.plus_days(dossier.days_for_amendment else 0) else today

  var amended = copy dossier, changes = List<Change>()
  for day in [arrival, today] {
    for change in examine(amended, day).filter_map(found => found.change) {
      if changes.has(change) { continue }
      apply(edit amended.credit, change)
      changes.push(change)
    }
  }

  changes.sorted_by(change => describe(dossier.credit, change).field)
}

// Amends the credit just as the buyer was asked to.
pub fn grant_request(edit dossier: Dossier) {
  for change in replace(edit dossier.shipment.requested, []) { apply(edit dossier.credit, change) }
}

fn apply(edit credit: Credit, change: Change) {
  match change {
    :expiry(date) => credit.expiry = date
    :latest_shipment(date) => credit.latest_shipment = date
    :period(days) => credit.period = days
    :amount(amount) => credit.amount = amount
    :quantity(id, quantity) => credit.change_item(id, item => item.quantity = quantity)
    :wording(subject, text) => reword(edit credit, subject, text)
    :allow_partial => credit.allows_partial = true
    :allow_transshipment => credit.allows_transshipment = true
    :allow_claused_bill => credit.allows_claused_bill = true
  }
}

fn reword(edit credit: Credit, subject: Subject, text: Str) {
  match subject {
    :term(term) => credit.terms[term] = text
    :description(id) => credit.change_item(id, item => item.description = text)
    :unit(id) => credit.change_item(id, item => item.unit = text)
    :price(id) => credit.change_item(id, item => item.price = figures.parse(text, 4))
    // A credit has no text for these.
    :packages | :gross_weight | :quantity(_) => {}
  }
}

// One change, as the issuing bank needs it: the MT700 field, and its text before and after.
pub data Request { field: Text, name: Text, now_reads: Text, should_read: Text, note: Text = "" }

pub fn describe(credit: Credit, change: Change) -> Request {
  var amended = copy credit
  apply(edit amended, change)
  (field, name) = heading(credit, change)
  Request {
    field,
    name,
    now_reads: reading(credit, change),
    should_read: reading(amended, change),
    note: note(credit, change),
  }
}

fn heading(credit: Credit, change: Change) -> (Text, Text) {
  match change {
    :expiry(_) => ("31D", "Date of expiry")
    :latest_shipment(_) => ("44C", "Latest date of shipment")
    :period(_) => ("48", "Period for presentation")
    :amount(_) => ("32B", "Amount")
    :quantity(id, _) => ("45A", "Quantity of {credit.says(:description(id))}")
    :wording(:term(term), _) => (term.field, term.label)
    :wording(:description(_), _) => ("45A", "Description of goods")
    :wording(subject, _) =>
      ("45A", "{subject.label()} of {credit.says(:description(subject.item_id() else ""))}")
    :allow_partial => ("43P", "Partial shipments")
    :allow_transshipment => ("43T", "Transshipment")
    :allow_claused_bill => ("47A", "Claused bill of lading")
  }
}

// What a credit says in the place that a change affects.
fn reading(credit: Credit, change: Change) -> Text {
  match change {
    :expiry(_) => dates.show_entered(credit.expiry)
    :latest_shipment(_) => dates.show_entered(credit.latest_shipment)
    :period(_) => "{dates.days(credit.period else return "")} after shipment"
    :amount(_) => credit.money(credit.amount else return "")
    :quantity(id, _) =>
      figures.measure(credit.item(id)?.quantity else return "", credit.says(:unit(id)))
    :wording(:price(id), _) => credit.money(credit.item(id)?.price else return "")
    :wording(subject, _) => credit.says(subject)
    :allow_partial => permission(credit.allows_partial)
    :allow_transshipment => permission(credit.allows_transshipment)
    :allow_claused_bill => permission(credit.allows_claused_bill)
  }
}

fn permission(is_allowed: Bool) -> Text {
  if is_allowed { "Allowed" } else { "Not allowed" }
}

// A bank sends a new amount as an increase, so the letter gives that too.
fn note(credit: Credit, change: Change) -> Text {
  :amount(amount) = change else return ""
  increase: Number = amount - (credit.amount else 0)
  "This is an increase of {credit.money(increase)}."
}
