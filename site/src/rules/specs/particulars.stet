// The rules on dates, and those that are particular to one document.
import time { Date, days_between }
import ../credit { Copies, Item }
import ../dossier { Dossier }
import ../figures { Figure }
import ../shipment { Document }
import ../terms { Kind }
import ./entries { line_on }
import ./form { is_required }
import ./sums { units }

pub spec fn paper(dossier: Dossier, kind: Kind) -> Document {
  dossier.shipment.documents.get(kind) else Document {}
}

pub spec fn is_in_time(dossier: Dossier, day: Date) -> Bool {
  expiry = dossier.credit.expiry else return false
  period = dossier.credit.period else return false
  shipped_on = dossier.shipment.shipped_on else return false
  day <= expiry
    and days_between(shipped_on, day) <= period
    and shipped_on <= (dossier.credit.latest_shipment else shipped_on)
}

pub spec fn are_all_issued_by(dossier: Dossier, day: Date) -> Bool {
  every kind: Kind {
    if is_required(dossier.credit, kind) and paper(dossier, kind).date is some(date) { date <= day }
  }
}

pub spec fn are_papers_in_order(dossier: Dossier) -> Bool {
  opaque
  (credit, shipment) = (dossier.credit, dossier.shipment)
  are_particulars_right(dossier)
    and (shipment.is_clean or credit.allows_claused_bill)
    and (shipment.routing != :loose or credit.allows_transshipment)
}

// These are the clerk's to get right, and can't be declared as discrepancies.
pub spec fn are_particulars_right(dossier: Dossier) -> Bool {
  opaque
  (credit, shipment) = (dossier.credit, dossier.shipment)
  ships_something(dossier)
    and adds_up(dossier)
    and is_new_invoice(dossier)
    and shipment.is_on_board
    and (not is_required(credit, :insurance)
      or (is_covered(dossier) and is_covered_in_time(dossier)))
    and every kind: Kind { not is_required(credit, kind) or has_enough(dossier, kind) }
}

pub spec fn ships_something(dossier: Dossier) -> Bool {
  any item in dossier.credit.items { line_on(dossier, :invoice, item.id).quantity != 0 }
}

// Each line is rounded half up to the cent.
pub spec fn value_of(quantity: Figure?, price: Figure?) -> Int {
  opaque
  (units(quantity) * units(price) + 500_000) / 1_000_000 * 100
}

// A trillion is more than a credit can hold.
pub const too_large = 1_000_000_000_000 * 10_000

pub spec fn is_line_priced(dossier: Dossier, item: Item) -> Bool {
  line = line_on(dossier, :invoice, item.id)
  line.quantity == 0 or (line.quantity is not none and line.price is not none)
}

spec fn invoiced_value(dossier: Dossier, item: Item) -> Int {
  line = line_on(dossier, :invoice, item.id)
  value_of(line.quantity, line.price)
}

pub spec fn adds_up(dossier: Dossier) -> Bool {
  opaque
  (items, shipment) = (dossier.credit.items, dossier.shipment)
  goods = items.sum(item => invoiced_value(dossier, item))
  units(shipment.total) == goods + units(shipment.charges) - units(shipment.deduction)
    and every item in items { invoiced_value(dossier, item) < too_large }
}

pub spec fn is_new_invoice(dossier: Dossier) -> Bool {
  number = paper(dossier, :invoice).number.trim()
  every drawing in dossier.earlier { not drawing.reference.trim().equals_no_case_ascii(number) }
}

// Cover is on the value before deductions, rounded up to a cent.
pub spec fn is_covered(dossier: Dossier) -> Bool {
  value = units(dossier.shipment.total) + units(dossier.shipment.deduction)
  cents = (value * (dossier.credit.cover_percent else 0)).ceil_div(10_000)
  units(dossier.shipment.insured) >= cents * 100
}

pub spec fn is_covered_in_time(dossier: Dossier) -> Bool {
  start = (dossier.shipment.covered_from else paper(dossier, :insurance).date) else return false
  dossier.shipment.shipped_on is some(shipped_on) and start <= shipped_on
}

pub spec fn originals_wanted(dossier: Dossier, kind: Kind) -> Int {
  asked = dossier.credit.required.get(kind) else Copies {}
  if asked.originals is some(count) and count + (asked.copies else 0) > 0 { return count }
  if kind == :bill_of_lading { max(dossier.shipment.originals_issued else 1, 1) } else { 1 }
}

// A spare original does for a copy.
pub spec fn has_enough(dossier: Dossier, kind: Kind) -> Bool {
  opaque
  in_hand = paper(dossier, kind).in_hand
  spare = (in_hand.originals else 0) - originals_wanted(dossier, kind)
  spare >= 0
    and spare + (in_hand.copies else 0) >= (dossier.credit.required.get(kind)?.copies else 0)
}
