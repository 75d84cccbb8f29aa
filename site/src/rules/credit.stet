// A letter of credit's terms, as far as the clerk has entered them.
import json { Json }
import time { Date }
import ./deadline { Days }
import ./figures { Figure }
import ./specs/sums { amount_margins, is_a_measure, quantity_margins }
import ./tally { Percent, Tolerance }
import ./terms { Kind, Subject, Term, listing_order }
import ./wording

pub type Count = Int where 0 <= it <= 999, "Enter a whole number from 0 to 999."

pub data Copies { originals: Count? = none, copies: Count? = none }

// A tolerance as it's entered. If both sides are blank, the credit states none.
pub data StatedTolerance { plus: Percent? = none, minus: Percent? = none }

pub data Item {
  key id: Text,
  description: Text = "",
  quantity: Figure? = none,
  unit: Text = "",
  price: Figure? = none,
}

// A document that's counted and listed, but whose content isn't compared.
pub data Enclosure { key id: Text, name: Text = "", required: Copies = Copies {} }

pub data Credit {
  terms: Map<Term, Text> = Map(),
  issuing_bank: Text = "",
  issued_on: Date? = none,
  expiry: Date? = none,
  latest_shipment: Date? = none,
  // UCP 600, 14(c) allows 21 days unless the credit says otherwise.
  period: Days? = 21,
  amount: Figure? = none,
  amount_tolerance: StatedTolerance = StatedTolerance {},
  quantity_tolerance: StatedTolerance = StatedTolerance {},
  allows_partial: Bool = true,
  allows_transshipment: Bool = true,
  allows_claused_bill: Bool = false,
  items: List<Item> = [],
  required: Map<Kind, Copies> = Map(),
  // The numbers of the documents that were unticked, in case they're ticked again.
  no_longer_required: Map<Kind, Copies> = Map(),
  enclosures: List<Enclosure> = [],
  // UCP 600, 28(f) asks for 110% unless the credit says otherwise.
  cover_percent: Count? = 110,
  wants_number_on_all: Bool = false,
  conditions: Text = "",
  // These are fields 45A and 46A of a pasted SWIFT message.
  goods_as_sent: Text = "",
  documents_as_sent: Text = "",
}

pub Copies is Json
pub Credit is Json

fn Copies.count(self) -> Int { (@originals else 0) + (@copies else 0) }

// An original may stand in for a copy, but not the other way round (UCP 600, 17(d)).
pub fn Copies.covers(self, wanted: Copies) -> Bool {
  (@originals else 0) >= (wanted.originals else 0) and @count() >= wanted.count()
}

// What to send from these, with originals making up for any copies that are lacking.
pub fn Copies.pick(self, wanted: Copies) -> Copies {
  copies = min(@copies else 0, wanted.copies else 0)
  Copies { originals: min(wanted.count() - copies, @originals else 0), copies }
}

// Fills in the number of originals if the credit gives none, or asks for nothing at all.
pub fn Copies.or_originals(self, usual: Count) -> Copies {
  if @originals is none or @count() == 0 { Copies { ..self, originals: usual } } else { self }
}

pub fn Copies.describe(self) -> Text {
  originals = (@originals else 0).with_noun("original", "originals")
  copies = @copies else 0
  if copies == 0 { originals } else { "{originals} and {copies.with_noun("copy", "copies")}" }
}

pub fn Enclosure.title(self) -> Text {
  if @name.is_blank() { "Unnamed document" } else { @name }
}

pub fn Enclosure.needed(self) -> Copies { @required.or_originals(1) }

pub fn Credit.term(self, term: Term) -> Text { @terms.get(term) else "" }

pub fn Credit.title(self) -> Text {
  if @term(:credit_number).is_blank() { "New credit" } else { @term(:credit_number).trim() }
}

// The applicant's name, without the address that follows it.
pub fn Credit.buyer(self) -> Text { @term(:applicant).trim().cut('\n').0 }

pub fn Credit.item(self, id: Str) -> Item? { @items.first_where(item => item.id == id) }

pub fn Credit.change_item(edit self, id: Str, change: fn(edit Item)) {
  for edit item in @items {
    if item.id == id { change(edit item) }
  }
}

// Descriptions are long, so an item goes by its position, as in "item 2".
pub fn Credit.name_of(self, id: Str) -> Text {
  position = @items.find_where(item => item.id == id) else return "a removed item"
  "item {position + 1}"
}

pub fn Credit.label_of(self, subject: Subject) -> Text {
  id = subject.item_id() else return subject.label()
  "{subject.label()} of {@name_of(id)}"
}

// The deadline and the limits can't be checked without an invoice and a bill of lading.
pub fn is_always_required(kind: Kind) -> Bool { kind is :invoice | :bill_of_lading }

pub fn Credit.calls_for(self, kind: Kind) -> Bool {
  is_always_required(kind) or @required.has(kind)
}

pub fn Credit.documents(self) -> List<Kind> { listing_order.filter(kind => @calls_for(kind)) }

pub fn Credit.copies_of(self, kind: Kind) -> Copies { @required.get(kind) else Copies {} }

pub fn Credit.set_required(edit self, kind: Kind, is_required: Bool) {
  claim every one: Kind {
    @required.has(one) == if one == kind { is_required } else { (old @required).has(one) }
  }

  claim every one: Kind { entered_for(self, one) == entered_for(old self, one) }

  if is_required == @required.has(kind) { return }
  if is_required {
    @required[kind] = @no_longer_required.swap_remove(kind) else Copies {}
  } else {
    @no_longer_required[kind] = @required.swap_remove(kind) else panic("it's required")
  }
}

// A document's numbers, whether or not it's required just now.
spec fn entered_for(credit: Credit, kind: Kind) -> Copies {
  credit.required.get(kind) else (credit.no_longer_required.get(kind) else Copies {})
}

// What every document has to say about a subject, or nothing if the credit leaves it open. An
// item's quantity is for the whole order, so it isn't something that one shipment has to repeat.
pub fn Credit.says(self, subject: Subject) -> Text {
  match subject {
    :term(term) => @term(term)
    :description(id) => @item(id)?.description else ""
    :unit(id) => @item(id)?.unit else ""
    :price(id) => figures.show_entered(@item(id)?.price, places: 2)
    :packages | :gross_weight | :quantity(_) => ""
  }
}

pub fn Credit.money(self, amount: figures.Number) -> Text {
  figures.money(@term(:currency), amount)
}

fn StatedTolerance.is_stated(self) -> Bool { @plus is not none or @minus is not none }

fn StatedTolerance.or_else(self, usual: Tolerance) -> Tolerance {
  if not @is_stated() { return usual }
  Tolerance { plus: @plus else 0, minus: @minus else 0 }
}

// Unless it says otherwise, a credit may be drawn 5% short, and never over (UCP 600, 30(c)).
pub fn Credit.tolerance_on_amount(self) -> Tolerance {
  claim result.plus == (@amount_tolerance.plus else 0)
  claim result.minus == amount_margins(self).under

  @amount_tolerance.or_else(Tolerance { minus: 5 })
}

// Unless the credit says otherwise, goods that are weighed or measured get 5% either way, and goods
// that are counted get nothing (UCP 600, 30(b)).
pub fn Credit.tolerance_on(self, item: Item) -> Tolerance {
  claim result.plus <= (@quantity_tolerance.plus else 5)
  claim result.plus == quantity_margins(self, item).over
  claim result.minus == quantity_margins(self, item).under

  usual = if is_measured(item.unit) { Tolerance { plus: 5, minus: 5 } } else { Tolerance {} }
  @quantity_tolerance.or_else(usual)
}

// Whether an item gets no tolerance just because of its unit.
pub fn Credit.takes_as_counted(self, item: Item) -> Bool {
  not @quantity_tolerance.is_stated() and not is_measured(item.unit)
}

// These are singular, and have no spaces. README.md lists them too.
const measures: List<Text> = [
  "kg", "kilo", "kilogram", "lb", "mt", "ton", "tonne", "metricton",
  "m", "mtr", "meter", "metre", "yd", "yard", "sqm", "m2", "cbm", "m3", "liter", "litre",
]

// The last two are the full-width dot and slash.
const marks_in_units: List<Text> = [".", "/", "\u{ff0e}", "\u{ff0f}"]

// A unit that isn't recognized is taken as counted, which is the stricter reading.
fn is_measured(unit: Str) -> Bool {
  claim result == is_a_measure(plain_unit(unit))

  measures.has(plain_unit(unit))
}

// A unit in the singular and in lower case, without its dots, slashes and spaces.
pub fn plain_unit(unit: Str) -> Text {
  var unmarked = Text(unit)
  for mark in marks_in_units { unmarked = unmarked.replace(mark, "") }
  letters = wording.words(unmarked).join("")
  letters.strip_suffix("s") else letters
}
