// The fields that take a figure or a date, and their names. Text that can't be read as one leaves
// the entry blank, and the dossier keeps the text under its field.
import json { Json }
import ./credit { Credit }
import ./dossier { Dossier }
import ./finding { Place }
import ./specs/form { has_left_the_form }
import ./terms { Kind, Subject }

pub type Side = over | under

pub table Sort | label: Str {
  originals    | "Originals"
  copies       | "Copies"
}

// The texts are the ids of enclosures, earlier shipments and items.
pub type Field =
  | amount
  | amount_tolerance(Side)
  | quantity_tolerance(Side)
  | period
  | cover_percent
  | ordered(Subject)
  | required(Kind, Sort)
  | enclosure(Text, Sort)
  | drawn(Text)
  | shipped(drawing: Text, item: Text)
  | in_hand(Kind, Sort)
  | stated(Kind, Subject)
  | total
  | charges
  | deduction
  | originals_issued
  | insured
  | issued_on
  | expiry
  | latest_shipment
  | shipped_earlier_on(Text)
  | dated(Kind)
  | shipped_on
  | covered_from
  | planned_day

pub Field is Json

pub fn Field.place(self) -> Place {
  match self {
    :amount | :amount_tolerance(_) | :quantity_tolerance(_) | :period | :cover_percent => :credit
    :ordered(_) | :required(_, _) | :enclosure(_, _) => :credit
    :issued_on | :expiry | :latest_shipment => :credit
    :drawn(_) | :shipped(_, _) | :shipped_earlier_on(_) => :earlier
    :in_hand(kind, _) | :stated(kind, _) | :dated(kind) => :document(kind)
    :total | :charges | :deduction => :document(:invoice)
    :originals_issued | :shipped_on => :document(:bill_of_lading)
    :insured | :covered_from => :document(:insurance)
    :planned_day => :presentation
  }
}

// A field stops counting when it leaves the form, with its item, its shipment or its document.
pub fn counts(dossier: Dossier, field: Field) -> Bool {
  claim result == not has_left_the_form(dossier, field)

  credit = dossier.credit
  match field {
    :amount | :amount_tolerance(_) | :quantity_tolerance(_) | :period => true
    :total | :charges | :deduction | :originals_issued => true
    :issued_on | :expiry | :latest_shipment | :shipped_on | :planned_day => true
    :cover_percent | :insured | :covered_from => credit.calls_for(:insurance)
    :required(kind, _) | :in_hand(kind, _) | :dated(kind) => credit.calls_for(kind)
    :ordered(subject) => has_subject(credit, subject)
    :stated(kind, subject) => credit.calls_for(kind) and has_subject(credit, subject)
    :enclosure(id, _) => credit.enclosures.any(enclosure => enclosure.id == id)
    :drawn(id) | :shipped_earlier_on(id) => dossier.earlier.any(drawing => drawing.id == id)
    :shipped(id, item) =>
      dossier.earlier.any(drawing => drawing.id == id) and has_subject(credit, :quantity(item))
  }
}

fn has_subject(credit: Credit, subject: Subject) -> Bool {
  id = subject.item_id() else return true
  credit.items.any(item => item.id == id)
}

// A field's name in its form.
pub fn Field.label(self) -> Text {
  match self {
    :amount => "Amount"
    :amount_tolerance(side) => "Amount {side.name}, %"
    :quantity_tolerance(side) => "Quantity {side.name}, %"
    :period => "Days to present"
    :cover_percent => "Insurance cover, %"
    :ordered(subject) | :stated(_, subject) => subject.label()
    :required(_, sort) | :enclosure(_, sort) => sort.label
    :drawn(_) => "Amount drawn"
    :shipped(_, item) => Subject.quantity(item).label()
    :in_hand(_, sort) => "{sort.label} in hand"
    :total => "Invoice total"
    :charges => "Charges added"
    :deduction => "Deductions"
    :originals_issued => "Originals issued"
    :insured => "Insured amount"
    :issued_on | :dated(_) => "Date of issue"
    :expiry => "Expiry date"
    :latest_shipment => "Latest date of shipment"
    :shipped_earlier_on(_) => "Shipped on"
    :shipped_on => "Shipped on board"
    :covered_from => "Cover effective from"
    :planned_day => "Day you'll present"
  }
}

// The name of a field that counts, with its item, document or shipment if its form has several.
pub fn full_label(dossier: Dossier, field: Field) -> Text {
  label = field.label()
  match field {
    :ordered(subject) | :stated(_, subject) => dossier.credit.label_of(subject)
    :required(kind, _) => "{label} required: {kind.title}"
    :enclosure(id, _) => "{label} required: {enclosure_title(dossier.credit, id)}"
    :drawn(id) => "{label} in shipment {shipment_number(dossier, id)}"
    :shipped(id, item) =>
      "{label} of {dossier.credit.name_of(item)} in shipment {shipment_number(dossier, id)}"
    :shipped_earlier_on(id) => "{label}, for shipment {shipment_number(dossier, id)}"
    else => label
  }
}

fn enclosure_title(credit: Credit, id: Str) -> Text {
  credit.enclosures.first_where(enclosure => enclosure.id == id)?.title() else panic("it counts")
}

fn shipment_number(dossier: Dossier, id: Str) -> Int {
  (dossier.earlier.find_where(drawing => drawing.id == id) else panic("it counts")) + 1
}
