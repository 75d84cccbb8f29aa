// Adds this shipment to the earlier ones, and works out what its invoice should come to.
import ./choices
import ./credit { Item }
import ./differences
import ./dossier { Dossier }
import ./figures { Figure, Number, line_value }
import ./specs/entries { line_on, on_paper }
import ./specs/particulars { adds_up, is_line_priced, too_large, value_of }
import ./specs/remedies
import ./specs/sums
import ./tally { Tally }
import ./terms { Kind, Subject }

pub fn amount_tally(dossier: Dossier) -> Tally? {
  // A tolerance that can't be read isn't taken for the usual one.
  claim (result is none)
    == (dossier.credit.amount is none
      or dossier.unreadable.has(:amount_tolerance(:over))
      or dossier.unreadable.has(:amount_tolerance(:under)))
  claim if result is some(tally) {
    tally.stated == dossier.credit.amount
      and tally.tolerance == dossier.credit.tolerance_on_amount()
      and tally.earlier.units == sums.drawn_earlier(dossier)
      and tally.current.units == sums.units(dossier.shipment.total)
  }

  if not dossier.can_read([:amount_tolerance(:over), :amount_tolerance(:under)]) { return none }
  Tally {
    stated: try dossier.credit.amount,
    tolerance: dossier.credit.tolerance_on_amount(),
    earlier: dossier.earlier.sum(drawing => or_zero(drawing.amount)),
    current: or_zero(dossier.shipment.total),
  }
}

pub fn quantity_tally(dossier: Dossier, item: Item) -> Tally? {
  claim (result is none)
    == (item.quantity is none
      or dossier.unreadable.has(:quantity_tolerance(:over))
      or dossier.unreadable.has(:quantity_tolerance(:under)))
  claim if result is some(tally) {
    tally.stated == item.quantity
      and tally.tolerance == dossier.credit.tolerance_on(item)
      and tally.earlier.units == sums.shipped_earlier(dossier, item)
      and tally.earlier.units + tally.current.units == sums.shipped(dossier, item)
  }

  if not dossier.can_read([:quantity_tolerance(:over), :quantity_tolerance(:under)]) { return none }
  Tally {
    stated: try item.quantity,
    tolerance: dossier.credit.tolerance_on(item),
    earlier: dossier.earlier.sum(drawing => or_zero(drawing.quantity(item.id))),
    current: or_zero(dossier.shipment.invoiced(item.id)),
  }
}

// A blank counts for nothing in a running total. It's reported separately, as something to enter.
pub fn or_zero(figure: Figure?) -> Number { figure else 0 }

// Whether this invoice is among the earlier shipments too.
pub fn is_counted_twice(dossier: Dossier) -> Bool {
  claim result == remedies.is_listed_twice(dossier)

  number = dossier.shipment.document(:invoice).number
  not number.is_blank()
    and dossier.earlier.any(drawing => drawing.reference.trim().equals_no_case_ascii(number.trim()))
}

// Whether a total in this unit or currency can be set against the credit's figure. Kilograms can't
// be set against tons, unless the buyer is to change the credit's unit.
pub fn can_compare(dossier: Dossier, measure: Subject) -> Bool {
  proved require measure is :unit(_) | :term(:currency)
  claim result == remedies.is_comparable(dossier, measure)

  not is_counted_twice(dossier) and not choices.has_wrong_unit_or_currency(dossier, measure)
}

// How much of an item was shipped if this document is to be believed, or else the invoice.
pub fn quantity_by(dossier: Dossier, kind: Kind, id: Str) -> Figure? {
  claim result
    == if on_paper(dossier, kind, :quantity(id)) is :figure(stated) {
      some(stated)
    } else {
      line_on(dossier, :invoice, id).quantity
    }

  is_stated = differences.is_stated(dossier, kind, :quantity(id))
  dossier.shipment.document(if is_stated { kind } else { :invoice }).line(id).quantity
}

// Whether the invoice has all the quantities and prices that its sum needs.
pub fn is_priced(dossier: Dossier) -> Bool {
  claim result == every item in dossier.credit.items { is_line_priced(dossier, item) }

  lines = dossier.credit.items.map(item => dossier.shipment.document(:invoice).line(item.id))
  lines.all(line => line.quantity == 0 or (line.quantity is not none and line.price is not none))
}

// What the invoice's own lines add up to. It's none if one is incomplete, or impossibly large.
pub fn invoice_sum(dossier: Dossier) -> Number? {
  claim if is_priced(dossier) and dossier.shipment.total is some(total) {
    (result == Number(total)) == adds_up(dossier)
  }

  invoice = dossier.shipment.document(:invoice)
  add_up(dossier, item => (invoice.line(item.id).quantity, invoice.line(item.id).price))
}

// What the invoice would come to with this document's quantities, at the prices that were agreed.
pub fn value_by(dossier: Dossier, kind: Kind) -> Number? {
  add_up(dossier, item => (quantity_by(dossier, kind, item.id), agreed_price(dossier, item)))
}

fn agreed_price(dossier: Dossier, item: Item) -> Figure? {
  if differences.find(dossier, :invoice, :price(item.id)) is some(difference) {
    if choices.chosen(dossier, difference) == :correct { return item.price }
  }

  dossier.shipment.document(:invoice).line(item.id).price
}

fn add_up(dossier: Dossier, quantity_and_price: fn(Item) -> (Figure?, Figure?)) -> Number? {
  spec items = dossier.credit.items
  spec extras = sums.units(dossier.shipment.charges) - sums.units(dossier.shipment.deduction)
  claim (result is not none) == every item in items { has_value(quantity_and_price(item)) }
  claim if result is some(total) {
    total.units == extras + items.sum(item => line_units(quantity_and_price(item)))
  }

  var sum = or_zero(dossier.shipment.charges) - or_zero(dossier.shipment.deduction)
  for at, item in dossier.credit.items {
    invariant every done in items[..at] { has_value(quantity_and_price(done)) }
    invariant sum.units == extras + items[..at].sum(done => line_units(quantity_and_price(done)))

    (quantity, price) = quantity_and_price(item)
    if quantity != 0 { sum += try line_value(try quantity, try price) }
  }

  sum
}

spec fn line_units(line: (Figure?, Figure?)) -> Int { value_of(line.0, line.1) }

spec fn has_value(line: (Figure?, Figure?)) -> Bool {
  (line.0 == 0 or (line.0 is not none and line.1 is not none)) and line_units(line) < too_large
}
