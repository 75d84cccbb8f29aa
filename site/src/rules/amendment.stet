// The changes to ask the buyer for, and how they alter the credit.
import time { Date }
import ./credit { Credit }
import ./dates
import ./dossier { Dossier }
import ./examination { examine }
import ./figures { Number }
import ./finding { Change, asks_for, can_quote }
import ./shipment { Shipment }
import ./specs/blanks { is_quotable }
import ./specs/remedies { is_called_for }
import ./specs/requests {
  awaits_figures, day_after_waiting, gives_more, grants, is_rest_unchanged, is_unrivaled,
  is_a_concession, is_any_called_for, is_conceded, is_contradicted, is_no_stricter,
  only_concessions_are_called_for,
}
import ./terms { Kind, Subject }
import ./totals { or_zero }

// An amendment takes days to arrive. So if one is needed at all, it also has to extend any deadline
// that would pass in the meantime, or the clerk would have to ask twice.
pub fn changes_needed(dossier: Dossier, today: Date) -> List<Change> {
  claim result.is_empty()
    == (not is_quotable(dossier)
      or not is_any_called_for(dossier, today)
      or awaits_figures(dossier, today))
  claim every change: Change {
    if not result.is_empty() and is_called_for(dossier, day_after_waiting(dossier, today), change) {
      result.has(change)
    }
  }

  claim every change in result { is_a_concession(dossier, change) }
  claim every change in result { not is_contradicted(dossier, change) }

  findings = examine(dossier, today)
  if not can_quote(findings) or findings.all(found => found.change is none) { return [] }
  prove every found in findings {
    if found.change is some(change) { asks_for(findings, change) }
  }

  prove is_any_called_for(dossier, today)
  arrival = today.plus_days(dossier.days_for_amendment else 0) else today
  first = changes_on(dossier, arrival)
  if first.any(change => is_disputed(dossier, change)) { return [] }

  // A second look finds what the first changes bring about, as when a new unit has no tolerance.
  amended = Dossier { ..dossier, credit: with_changes(dossier, first) }
  second = changes_on(amended, today)
    .filter(change => { not first.has(change) and not is_disputed(dossier, change) })

  prove every change in second { is_a_concession(dossier, change) } by {
    only_concessions_are_called_for(dossier, amended, dossier.presentation_day(today), change)
  }

  (first + second).sorted_by(change => heading(dossier.credit, change).0)
}

// Until the papers agree on a total, nobody can say how far the limit has to be raised.
fn is_disputed(dossier: Dossier, change: Change) -> Bool {
  claim result == is_contradicted(dossier, change)

  shipment = dossier.shipment
  Kind.all.any(kind => match change {
    :quantity(id, _) => totals.quantity_by(dossier, kind, id) != shipment.invoiced(id)
    :amount(_) => totals.value_by(dossier, kind) is some(value) and value != or_zero(shipment.total)
    else => false
  })
}

// The changes that the findings on a day ask for, each of them once.
fn changes_on(dossier: Dossier, today: Date) -> List<Change> {
  spec day = dossier.presentation_day(today)
  claim every change: Change { result.has(change) == is_called_for(dossier, day, change) }
  claim every change in result { is_a_concession(dossier, change) } by {
    only_concessions_are_called_for(dossier, dossier, day, change)
  }

  findings = examine(dossier, today)
  var changes = List<Change>()
  for at, found in findings {
    invariant every change: Change { changes.has(change) == asks_for(findings[..at], change) }

    if found.change is some(change) and not changes.has(change) { changes.push(change) }
  }

  changes
}

fn with_changes(dossier: Dossier, changes: [Change]) -> Credit {
  proved require every change in changes { is_a_concession(dossier, change) }
  claim is_conceded(dossier, result)
  claim if changes.is_empty() { identical(result, dossier.credit) }

  var credit = dossier.credit
  for change in changes {
    // Each change is a concession, so the credit has only ever gained.
    invariant is_conceded(dossier, credit)

    apply(edit credit, change)
  }

  credit
}

// Amends the credit as the buyer was asked to, except where it already gives more.
pub fn grant_request(edit dossier: Dossier) {
  spec due =
    (old dossier).shipment.requested.filter(change => not gives_more((old dossier).credit, change))
  claim every change in due {
    if is_unrivaled(change, due) { grants(dossier.credit, change) }
  }

  claim is_no_stricter((old dossier).credit, dossier.credit)
  claim is_rest_unchanged((old dossier).credit, dossier.credit, due)
  claim identical(dossier, Dossier {
    ..old dossier,
    credit: dossier.credit,
    shipment: Shipment { ..(old dossier).shipment, requested: [] },
  })

  asked = replace(edit dossier.shipment.requested, [])
  changes = asked.filter(change => not is_surpassed(dossier.credit, change))
  for change in changes {
    invariant is_no_stricter((old dossier).credit, dossier.credit)

    apply(edit dossier.credit, change)
  }
}

fn is_surpassed(credit: Credit, change: Change) -> Bool {
  claim result == gives_more(credit, change)

  match change {
    :expiry(date) => date < (credit.expiry else date)
    // With no latest date, any day will do.
    :latest_shipment(date) => date < (credit.latest_shipment else return true)
    :period(days) => days < (credit.period else days)
    :amount(amount) => amount < or_zero(credit.amount)
    :quantity(id, total) =>
      credit.items.any(item => item.id == id and total < or_zero(item.quantity))
    :wording(_, _) | :allow_partial | :allow_transshipment | :allow_claused_bill => false
  }
}

fn apply(edit credit: Credit, change: Change) {
  claim grants(credit, change)
  claim is_rest_unchanged(old credit, credit, [change])

  // The items stay in their places, and only the one that's named gets another quantity.
  claim credit.items.size == (old credit).items.size and every at, item in (old credit).items {
    credit.items[at].id == item.id
      and (credit.items[at].quantity == item.quantity
        or (change is :quantity(id, _) and id == item.id))
  }

  match change {
    :expiry(date) => credit.expiry = date
    :latest_shipment(date) => credit.latest_shipment = date
    :period(days) => credit.period = days
    :amount(amount) => credit.amount = amount
    :quantity(id, quantity) => credit.change_item(id, item => item.quantity = quantity)
    :wording(subject, text) => reword(edit credit, subject, text)
    :allow_partial => credit.allows_partial = true
    :allow_transshipment => credit.allows_transshipment = true
    :allow_claused_bill => credit.allows_claused_bill = true
  }
}

fn reword(edit credit: Credit, subject: Subject, text: Str) {
  match subject {
    :term(term) => credit.terms[term] = text
    :description(id) => credit.change_item(id, item => item.description = text)
    :unit(id) => credit.change_item(id, item => item.unit = text)
    :price(id) => credit.change_item(id, item => item.price = figures.parse(text, 4))
    // A credit has no text for these.
    :packages | :gross_weight | :quantity(_) => {}
  }
}

// One change, as the issuing bank needs it: the MT700 field, and its text before and after.
pub data Request { field: Text, name: Text, now_reads: Text, should_read: Text, note: Text = "" }

// The changes are described together, since a figure is in whatever unit or currency is asked for.
pub fn describe(credit: Credit, changes: [Change]) -> List<Request> {
  var amended = copy credit
  for change in changes { apply(edit amended, change) }
  changes.map(change => {
    (field, name) = heading(credit, change)
    Request {
      field,
      name,
      now_reads: reading(credit, change),
      should_read: reading(amended, change),
      note: note(credit, amended, change),
    }
  })
}

fn heading(credit: Credit, change: Change) -> (Text, Text) {
  match change {
    :expiry(_) => ("31D", "Date of expiry")
    :latest_shipment(_) => ("44C", "Latest date of shipment")
    :period(_) => ("48", "Period for presentation")
    :amount(_) => ("32B", "Amount")
    :quantity(id, _) => ("45A", "Quantity of {credit.says(:description(id))}")
    :wording(:term(term), _) => (term.field, term.label)
    :wording(:description(_), _) => ("45A", "Description of goods")
    :wording(subject, _) =>
      ("45A", "{subject.label()} of {credit.says(:description(subject.item_id() else ""))}")
    :allow_partial => ("43P", "Partial shipments")
    :allow_transshipment => ("43T", "Transshipment")
    :allow_claused_bill => ("47A", "Claused bill of lading")
  }
}

// What a credit says in the place that a change affects.
fn reading(credit: Credit, change: Change) -> Text {
  match change {
    :expiry(_) => dates.show_entered(credit.expiry)
    :latest_shipment(_) => dates.show_entered(credit.latest_shipment)
    :period(_) => "{dates.days(credit.period else return "")} after shipment"
    :amount(_) => credit.money(credit.amount else return "")
    :quantity(id, _) =>
      figures.measure(credit.item(id)?.quantity else return "", credit.says(:unit(id)))
    :wording(:price(id), _) => credit.money(credit.item(id)?.price else return "")
    :wording(subject, _) => credit.says(subject)
    :allow_partial => permission(credit.allows_partial)
    :allow_transshipment => permission(credit.allows_transshipment)
    :allow_claused_bill => permission(credit.allows_claused_bill)
  }
}

fn permission(is_allowed: Bool) -> Text {
  if is_allowed { "Allowed" } else { "Not allowed" }
}

// A bank sends a new amount as an increase, so the letter gives that too.
fn note(credit: Credit, amended: Credit, change: Change) -> Text {
  :amount(amount) = change else return ""
  if amended.term(:currency) != credit.term(:currency) { return "" }
  increase: Number = amount - (credit.amount else 0)
  "This is an increase of {credit.money(increase)}."
}
