// The kinds of document, the terms that they can show, and which of those each has to show.
import json { Json }

// Where the credit is silent, a term is compared with the first of these that states it.
pub table Kind   | title: Str              | noun: Str {
  bill_of_lading | "Bill of lading"        | "bill of lading"
  invoice        | "Commercial invoice"    | "invoice"
  packing_list   | "Packing list"          | "packing list"
  insurance      | "Insurance certificate" | "insurance certificate"
  origin         | "Certificate of origin" | "certificate of origin"
}

// The order in which banks list documents.
pub const listing_order: List<Kind> = [
  :invoice, :packing_list, :bill_of_lading, :insurance, :origin,
]

// `field` is where a SWIFT MT700 has the term, and is empty if credits don't state it. With a term
// that `is_strict`, one word more or less changes the meaning, as in "TO ORDER OF THE BANK".
pub table Term   | label: Str          | field: Str | is_strict: Bool {
  credit_number  | "Credit number"     | "20"       | true
  beneficiary    | "Beneficiary"       | "59"       | false
  applicant      | "Applicant"         | "50"       | false
  consignee      | "Consignee"         | "46A"      | true
  notify_party   | "Notify party"      | "46A"      | false
  loading_port   | "Port of loading"   | "44E"      | false
  discharge_port | "Port of discharge" | "44F"      | false
  trade_term     | "Trade term"        | "45A"      | false
  freight        | "Freight notation"  | "46A"      | true
  origin         | "Country of origin" | "46A"      | false
  currency       | "Currency"          | "32B"      | true
  vessel         | "Vessel"            | ""         | false
  marks          | "Shipping marks"    | ""         | false
}

// Something that two papers can both state. The texts are the ids of the credit's items.
pub type Subject =
  | term(Term)
  | packages
  | gross_weight
  | description(Text)
  | unit(Text)
  | quantity(Text)
  | price(Text)

pub Kind is Json
pub Term is Json
pub Subject is Json

pub type Need = required | optional | absent

pub fn Term.is_port(self) -> Bool { self is :loading_port | :discharge_port }

// Nothing can be checked until the credit's own text for these is entered.
pub fn Term.is_in_every_credit(self) -> Bool {
  self is :credit_number | :beneficiary | :applicant | :currency or @is_port()
}

// A required subject has to be on the document if the credit states it. An optional one is
// compared whenever it's there (UCP 600, 14(d)).
pub table need(kind: Kind, subject: Subject) -> Need {
  _             | :term(term)   => need_for_term(kind, term)
  :invoice      | :description(_) or :unit(_) or :quantity(_) or :price(_) => :required
  :packing_list | :quantity(_)  => :required
  _             | :price(_)     => :absent
  :insurance    | :gross_weight => :absent
  _             | _             => :optional
}

table need_for_term(kind: Kind, term: Term) -> Need {
  :invoice                  | :beneficiary or :applicant or :trade_term => :required
  :invoice or :insurance    | :currency                                 => :required
  :bill_of_lading           | :loading_port or :discharge_port          => :required
  :bill_of_lading           | :consignee or :notify_party or :freight   => :required
  :origin                   | :origin                                   => :required
  _                         | :credit_number or :vessel or :marks       => :optional
  _                         | :loading_port or :discharge_port or :beneficiary => :optional
  :packing_list or :origin  | :applicant                                => :optional
  :invoice or :packing_list | :origin                                   => :optional
  _                         | _                                         => :absent
}

pub fn Subject.is_figure(self) -> Bool {
  self is :packages | :gross_weight | :quantity(_) | :price(_)
}

pub fn Subject.is_port(self) -> Bool { self is :term(term) and term.is_port() }

pub fn Subject.item_id(self) -> Str? {
  match self {
    :description(id) | :unit(id) | :quantity(id) | :price(id) => id
    :term(_) | :packages | :gross_weight => none
  }
}

pub fn Subject.label(self) -> Str {
  match self {
    :term(term) => term.label
    :packages => "Packages"
    :gross_weight => "Gross weight"
    :description(_) => "Description"
    :unit(_) => "Unit"
    :quantity(_) => "Quantity"
    :price(_) => "Unit price"
  }
}
