// The fields that take a figure. Text that can't be read as one leaves the figure blank, and the
// dossier keeps the text under its field.
import json { Json }
import ./credit { Credit }
import ./dossier { Dossier }
import ./finding { Place }
import ./specs/form { has_left_the_form }
import ./terms { Kind, Subject }

pub type Side = over | under

pub table Sort | label: Str {
  originals    | "Originals"
  copies       | "Copies"
}

// The texts are the ids of enclosures, earlier shipments and items.
pub type Field =
  | amount
  | amount_tolerance(Side)
  | quantity_tolerance(Side)
  | period
  | cover_percent
  | ordered(Subject)
  | required(Kind, Sort)
  | enclosure(Text, Sort)
  | drawn(Text)
  | shipped(drawing: Text, item: Text)
  | in_hand(Kind, Sort)
  | stated(Kind, Subject)
  | total
  | charges
  | deduction
  | originals_issued
  | insured

pub Field is Json

pub fn Field.place(self) -> Place {
  match self {
    :amount | :amount_tolerance(_) | :quantity_tolerance(_) | :period | :cover_percent => :credit
    :ordered(_) | :required(_, _) | :enclosure(_, _) => :credit
    :drawn(_) | :shipped(_, _) => :earlier
    :in_hand(kind, _) | :stated(kind, _) => :document(kind)
    :total | :charges | :deduction => :document(:invoice)
    :originals_issued => :document(:bill_of_lading)
    :insured => :document(:insurance)
  }
}

// A field stops counting when it leaves the form, with its item, its shipment or its document.
pub fn counts(dossier: Dossier, field: Field) -> Bool {
  claim result == not has_left_the_form(dossier, field)

  credit = dossier.credit
  match field {
    :amount | :amount_tolerance(_) | :quantity_tolerance(_) | :period => true
    :total | :charges | :deduction | :originals_issued => true
    :cover_percent | :insured => credit.calls_for(:insurance)
    :required(kind, _) | :in_hand(kind, _) => credit.calls_for(kind)
    :ordered(subject) => has_subject(credit, subject)
    :stated(kind, subject) => credit.calls_for(kind) and has_subject(credit, subject)
    :enclosure(id, _) => credit.enclosures.any(enclosure => enclosure.id == id)
    :drawn(id) => dossier.earlier.any(drawing => drawing.id == id)
    :shipped(id, item) =>
      dossier.earlier.any(drawing => drawing.id == id) and has_subject(credit, :quantity(item))
  }
}

fn has_subject(credit: Credit, subject: Subject) -> Bool {
  id = subject.item_id() else return true
  credit.items.any(item => item.id == id)
}

// Tells a field that counts from the others in its place.
pub fn label(dossier: Dossier, field: Field) -> Text {
  match field {
    :amount => "Amount"
    :amount_tolerance(side) => "Amount {side.name}, %"
    :quantity_tolerance(side) => "Quantity {side.name}, %"
    :period => "Days to present"
    :cover_percent => "Insurance cover, %"
    :ordered(subject) | :stated(_, subject) => dossier.credit.label_of(subject)
    :required(kind, sort) => "{sort.label} required: {kind.title}"
    :enclosure(id, sort) => "{sort.label} required: {enclosure_title(dossier.credit, id)}"
    :drawn(id) => "Amount drawn in shipment {shipment_number(dossier, id)}"
    :shipped(id, item) =>
      "{dossier.credit.label_of(:quantity(item))} in shipment {shipment_number(dossier, id)}"
    :in_hand(_, sort) => "{sort.label} in hand"
    :total => "Invoice total"
    :charges => "Charges added"
    :deduction => "Deductions"
    :originals_issued => "Originals issued"
    :insured => "Insured amount"
  }
}

fn enclosure_title(credit: Credit, id: Str) -> Text {
  credit.enclosures.first_where(enclosure => enclosure.id == id)?.title() else panic("it counts")
}

fn shipment_number(dossier: Dossier, id: Str) -> Int {
  (dossier.earlier.find_where(drawing => drawing.id == id) else panic("it counts")) + 1
}
