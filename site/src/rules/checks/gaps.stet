// Lists what the form still lacks. The other checks pass over a blank, so this is what keeps a
// half-filled form from looking compliant.
import ../differences
import ../dossier { Dossier, Drawing }
import ../finding { Finding, Place, are_settled, can_quote }
import ../specs/blanks
import ../specs/form { are_terms_readable, is_readable, is_removed }
import ../terms { Kind, Subject, Term, listing_order, need }
import ../unreadable { Field }

pub fn check(dossier: Dossier) -> List<Finding> {
  claim are_settled(result) == (is_readable(dossier) and blanks.is_filled_in(dossier))
  claim can_quote(result) == blanks.is_quotable(dossier)
  claim every found in result { found.remedy == :enter }

  unreadable_entries(dossier)
    + to_enter(:credit, in_credit(dossier))
    + to_enter(:earlier, in_earlier(dossier))
    + listing_order.flat_map(kind => to_enter(:document(kind), in_document(dossier, kind)))
    + to_enter(:enclosures, in_enclosures(dossier))
}

fn unreadable_entries(dossier: Dossier) -> List<Finding> {
  claim are_settled(result) == is_readable(dossier)
  claim can_quote(result)
    == (are_terms_readable(dossier) and not dossier.unreadable.has(:planned_day))
  claim every found in result { found.remedy == :enter }

  fields = dossier.unreadable.keys().filter(field => unreadable.counts(dossier, field))
  fields.map(field => Finding {
    remedy: :enter,
    place: field.place(),
    title: "{unreadable.full_label(dossier, field)} (can't be read)",
  })
}

fn to_enter(place: Place, titles: [Text]) -> List<Finding> {
  claim are_settled(result) == titles.is_empty()
  claim every found in result { found.remedy == :enter and found.place == place }

  titles.map(title => Finding { remedy: :enter, place, title })
}

// A field whose text can't be read has no entry either, but mustn't be listed twice.
fn is_empty<T>(dossier: Dossier, field: Field, entry: T?) -> Bool {
  entry is none and not dossier.unreadable.has(field)
}

fn list_if_empty<T>(edit gaps: List<Text>, dossier: Dossier, field: Field, entry: T?) {
  if is_empty(dossier, field, entry) { gaps.push(field.label()) }
}

fn in_credit(dossier: Dossier) -> List<Text> {
  claim if are_terms_readable(dossier) {
    result.is_empty() == blanks.is_credit_complete(dossier.credit)
  }

  credit = dossier.credit
  blank_terms = Term.all.filter(term => term.is_in_every_credit() and credit.term(term).is_blank())
  var gaps = blank_terms.map(term => Text(term.label))
  if credit.issuing_bank.is_blank() { gaps.push("Issuing bank") }
  list_if_empty(edit gaps, dossier, :amount, credit.amount)
  list_if_empty(edit gaps, dossier, :expiry, credit.expiry)
  list_if_empty(edit gaps, dossier, :period, credit.period)

  // This one is listed without the ", %" that ends its field's name.
  if credit.calls_for(:insurance) and is_empty(dossier, :cover_percent, credit.cover_percent) {
    gaps.push("Insurance cover")
  }

  if credit.items.is_empty() { gaps.push("Goods") }
  unfinished = credit.items.filter(item => {
    item.description.is_blank() or is_empty(dossier, :ordered(:quantity(item.id)), item.quantity)
  })

  gaps + unfinished.map(item => "Description and quantity of {credit.name_of(item.id)}")
}

fn in_earlier(dossier: Dossier) -> List<Text> {
  claim if are_terms_readable(dossier) { result.is_empty() == blanks.is_history_complete(dossier) }

  if not dossier.earlier.any(drawing => has_blanks(dossier, drawing)) { return [] }
  ["Each shipment's amount and quantities"]
}

fn has_blanks(dossier: Dossier, drawing: Drawing) -> Bool {
  is_empty(dossier, :drawn(drawing.id), drawing.amount) or dossier.credit.items.any(item => {
    is_empty(dossier, :shipped(drawing.id, item.id), drawing.quantity(item.id))
  })
}

fn in_document(dossier: Dossier, kind: Kind) -> List<Text> {
  claim if is_readable(dossier) {
    result.is_empty() == blanks.is_document_complete(dossier, kind)
  }

  if not dossier.credit.calls_for(kind) { return [] }
  in_particulars(dossier, kind) + in_wording(dossier, kind)
}

fn in_particulars(dossier: Dossier, kind: Kind) -> List<Text> {
  claim if is_readable(dossier) and dossier.credit.calls_for(kind) {
    result.is_empty() == blanks.has_particulars(dossier, kind)
  }

  (shipment, document) = (dossier.shipment, dossier.shipment.document(kind))
  var gaps = List<Text>()
  if kind == :invoice and document.number.is_blank() { gaps.push("Number") }

  // Banks don't insist on a date for the others (ISBP 821, A11).
  if kind is :bill_of_lading | :insurance {
    list_if_empty(edit gaps, dossier, :dated(kind), document.date)
  }

  list_if_empty(edit gaps, dossier, :in_hand(kind, :originals), document.in_hand.originals)
  match kind {
    :invoice => list_if_empty(edit gaps, dossier, :total, shipment.total)
    :bill_of_lading => {
      list_if_empty(edit gaps, dossier, :shipped_on, shipment.shipped_on)
      list_if_empty(edit gaps, dossier, :originals_issued, shipment.originals_issued)
    }
    :insurance => list_if_empty(edit gaps, dossier, :insured, shipment.insured)
    :packing_list | :origin => {}
  }

  gaps
}

fn in_wording(dossier: Dossier, kind: Kind) -> List<Text> {
  claim if is_readable(dossier) and dossier.credit.calls_for(kind) {
    result.is_empty() == blanks.shows_all(dossier, kind)
  }

  unsaid = differences.subjects(dossier.credit).filter(subject => {
    is_required(dossier, kind, subject)
      and not differences.is_stated(dossier, kind, subject)
      and not dossier.unreadable.has(:stated(kind, subject))
  })

  prove every subject in unsaid { not is_removed(dossier.credit, subject) }
  prove if unsaid.first() is some(subject) {
    blanks.has_to_show(dossier, kind, subject) and not blanks.shows_all(dossier, kind)
  }

  prove if is_readable(dossier) and dossier.credit.calls_for(kind) {
    every subject in differences.subjects(dossier.credit) {
      not dossier.unreadable.has(:stated(kind, subject))
    }
  }

  unsaid.map(subject => dossier.credit.label_of(subject))
}

pub fn is_required(dossier: Dossier, kind: Kind, subject: Subject) -> Bool {
  claim result == blanks.has_to_show(dossier, kind, subject)

  if subject == :term(:credit_number) { return dossier.credit.wants_number_on_all }
  if need(kind, subject) != :required { return false }

  // An item that isn't in this shipment needs only its 0 on the invoice.
  if subject.item_id() is some(id) and dossier.shipment.invoiced(id) == 0 { return false }
  if subject is :quantity(_) | :price(_) { return true }
  not dossier.credit.says(subject).is_blank()
}

fn in_enclosures(dossier: Dossier) -> List<Text> {
  claim result.is_empty() == blanks.is_rest_ticked(dossier)

  (credit, shipment) = (dossier.credit, dossier.shipment)
  absent = credit.enclosures.filter(enclosure => not shipment.enclosures_in_hand.has(enclosure.id))
  var gaps = absent.map(enclosure => enclosure.title())
  if not credit.conditions.is_blank() and shipment.checked_conditions != credit.conditions {
    gaps.push("Your check of the other conditions")
  }

  gaps
}
