// The documents for the shipment that's being presented, as far as the clerk has entered them.
import json { Json }
import time { Date }
import ./credit { Copies, Count }
import ./discrepancy { Discrepancy }
import ./figures { Figure, show_entered }
import ./finding { Change }
import ./terms { Kind, Subject, Term }

// What a document says about one of the credit's items.
pub data Line {
  description: Text = "",
  quantity: Figure? = none,
  unit: Text = "",
  price: Figure? = none,
}

pub data Document {
  number: Text = "",
  date: Date? = none,
  in_hand: Copies = Copies {},
  terms: Map<Term, Text> = Map(),
  lines: Map<Text, Line> = Map(),
  packages: Figure? = none,
  gross_weight: Figure? = none,
}

pub table Routing | label: Str {
  direct          | "No transshipment"
  in_containers   | "Transshipped in containers"
  loose           | "Transshipped, not in containers"
}

// What's to be done about a difference.
pub table Choice | label: Str {
  correct        | "Correct the document"
  amend          | "Ask the buyer to amend"
  keep           | "Present as it is"
}

// A decision names both texts, so it lapses as soon as either of them is edited.
pub data Decision { subject: Subject, expected: Text, found: Text, choice: Choice }

// What the buyer is asked for, while the papers need an amendment.
pub table LetterRoute | label: Str {
  amendment           | "Ask for an amendment"
  waiver              | "Ask for a waiver"
}

// The clerk's tick that the buyer has waived a discrepancy, with the invoice as it was then.
pub data Waiver { discrepancy: Discrepancy, invoice_number: Text, currency: Text, total: Figure? }

pub data Shipment {
  documents: Map<Kind, Document> = Map(),
  // These are from the invoice.
  total: Figure? = none,
  charges: Figure? = none,
  deduction: Figure? = none,
  // These are from the bill of lading.
  shipped_on: Date? = none,
  originals_issued: Count? = none,
  is_on_board: Bool = true,
  is_clean: Bool = true,
  routing: Routing = :direct,
  // These are from the insurance certificate.
  covered_from: Date? = none,
  insured: Figure? = none,
  // The rest is what the clerk has and intends.
  enclosures_in_hand: List<Text> = [],
  checked_conditions: Text = "",
  decisions: List<Decision> = [],
  planned_day: Date? = none,
  // A request's dates move as the days pass, so the one that went to the buyer is kept.
  requested: List<Change> = [],
  letter_route: LetterRoute = :amendment,
  waivers: List<Waiver> = [],
  // The day that these papers reached the bank, once the clerk has marked them as presented.
  presented_on: Date? = none,
}

pub Shipment is Json

pub fn Shipment.document(self, kind: Kind) -> Document { @documents.get(kind) else Document {} }

pub fn Document.line(self, id: Str) -> Line { @lines.get(id) else Line {} }

// Figures are written in one way, so two of them have the same text only if they're equal.
pub fn Document.says(self, subject: Subject) -> Text {
  match subject {
    :term(term) => @terms.get(term) else ""
    :packages => show_entered(@packages)
    :gross_weight => show_entered(@gross_weight)
    :description(id) => @line(id).description
    :unit(id) => @line(id).unit
    :quantity(id) => show_entered(@line(id).quantity)
    :price(id) => show_entered(@line(id).price, places: 2)
  }
}

pub fn Shipment.says(self, kind: Kind, subject: Subject) -> Text {
  document = @documents.get(kind) else return ""
  document.says(subject)
}

pub fn Shipment.invoiced(self, id: Str) -> Figure? { @document(:invoice).line(id).quantity }

pub fn Shipment.document_to_edit(edit self, kind: Kind) -> edit Document {
  @documents.get_or_insert(kind, Document {})
}

pub fn Shipment.line_to_edit(edit self, kind: Kind, id: Str) -> edit Line {
  @document_to_edit(kind).lines.get_or_insert(id, Line {})
}
