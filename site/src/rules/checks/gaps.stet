// Lists what the form still lacks. The other checks pass over a blank, so this is what keeps a
// half-filled form from looking compliant.
import ../credit { Credit }
import ../differences
import ../dossier { Dossier, Drawing }
import ../finding { Finding, Place, are_settled }
import ../terms { Kind, Subject, Term, listing_order, need }

pub fn check(dossier: Dossier) -> List<Finding> {
  claim if are_settled(result) {
    dossier.deadline() is not none
      and dossier.credit.amount is not none
      and dossier.shipment.total is not none
  }

  claim every item in dossier.credit.items {
    if are_settled(result) { item.quantity is not none }
  }

  claim every drawing in dossier.earlier {
    if are_settled(result) { is_complete(dossier.credit, drawing) }
  }

  to_enter(:credit, in_credit(dossier.credit))
    + to_enter(:earlier, in_earlier(dossier))
    + listing_order.flat_map(kind => to_enter(:document(kind), in_document(dossier, kind)))
    + to_enter(:enclosures, in_enclosures(dossier))
}

fn to_enter(place: Place, titles: [Text]) -> List<Finding> {
  claim are_settled(result) == titles.is_empty()

  titles.map(title => Finding { remedy: :enter, place, title })
}

fn in_credit(credit: Credit) -> List<Text> {
  blank_terms = Term.all.filter(term => term.is_in_every_credit() and credit.term(term).is_blank())
  var gaps = blank_terms.map(term => Text(term.label))
  if credit.issuing_bank.is_blank() { gaps.push("Issuing bank") }
  if credit.amount is none { gaps.push("Amount") }
  if credit.expiry is none { gaps.push("Expiry date") }
  if credit.period is none { gaps.push("Days to present") }
  if credit.calls_for(:insurance) and credit.cover_percent is none { gaps.push("Insurance cover") }
  if credit.items.is_empty() { gaps.push("Goods") }
  unfinished = credit.items.filter(item => item.description.is_blank() or item.quantity is none)
  gaps + unfinished.map(item => "Description and quantity of {credit.name_of(item.id)}")
}

pub fn is_complete(credit: Credit, drawing: Drawing) -> Bool {
  drawing.amount is not none and credit.items.all(item => drawing.quantity(item.id) is not none)
}

fn in_earlier(dossier: Dossier) -> List<Text> {
  if dossier.earlier.all(drawing => is_complete(dossier.credit, drawing)) { return [] }
  ["Each shipment's amount and quantities"]
}

fn in_document(dossier: Dossier, kind: Kind) -> List<Text> {
  if not dossier.credit.calls_for(kind) { return [] }
  (shipment, document) = (dossier.shipment, dossier.shipment.document(kind))

  var gaps = List<Text>()
  if kind == :invoice and document.number.is_blank() { gaps.push("Number") }

  // Banks don't insist on a date for the others (ISBP 821, A11).
  if kind is :bill_of_lading | :insurance and document.date is none { gaps.push("Date of issue") }
  if document.in_hand.originals is none { gaps.push("Originals in hand") }
  if kind == :invoice and shipment.total is none { gaps.push("Invoice total") }
  if kind == :bill_of_lading and shipment.shipped_on is none { gaps.push("Shipped on board") }
  if kind == :bill_of_lading and shipment.originals_issued is none { gaps.push("Originals issued") }
  if kind == :insurance and shipment.insured is none { gaps.push("Insured amount") }

  blanks = differences.subjects(dossier.credit).filter(subject => {
    is_required(dossier, kind, subject) and document.says(subject).is_blank()
  })

  gaps + blanks.map(subject => dossier.credit.label_of(subject))
}

pub fn is_required(dossier: Dossier, kind: Kind, subject: Subject) -> Bool {
  if subject == :term(:credit_number) { return dossier.credit.wants_number_on_all }
  if need(kind, subject) != :required { return false }

  // An item that isn't in this shipment needs only its 0 on the invoice.
  if subject.item_id() is some(id) and dossier.shipment.invoiced(id) == 0 { return false }
  if subject is :quantity(_) | :price(_) { return true }
  not dossier.credit.says(subject).is_blank()
}

fn in_enclosures(dossier: Dossier) -> List<Text> {
  (credit, shipment) = (dossier.credit, dossier.shipment)
  absent = credit.enclosures.filter(enclosure => not shipment.enclosures_in_hand.has(enclosure.id))
  var gaps = absent.map(enclosure => enclosure.title())
  if not credit.conditions.is_blank() and shipment.checked_conditions != credit.conditions {
    gaps.push("Your check of the other conditions")
  }

  gaps
}
