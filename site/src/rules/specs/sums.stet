// How all the shipments together stand against the credit. Figures are in ten-thousandths.
import ../credit { Credit, Item, StatedTolerance, plain_unit }
import ../dossier { Dossier }
import ../figures { Figure }
import ../tally { Standing }
import ./entries { line_on }

// A blank counts as zero, so these sums mean something only once the form is filled in.
pub spec fn units(figure: Figure?) -> Int { figure?.units else 0 }

pub spec fn drawn_earlier(dossier: Dossier) -> Int {
  dossier.earlier.sum(drawing => units(drawing.amount))
}

pub spec fn drawn(dossier: Dossier) -> Int {
  drawn_earlier(dossier) + units(dossier.shipment.total)
}

pub spec fn shipped_earlier(dossier: Dossier, item: Item) -> Int {
  dossier.earlier.sum(drawing => units(drawing.quantities.get(item.id) else none))
}

pub spec fn shipped(dossier: Dossier, item: Item) -> Int {
  shipped_earlier(dossier, item) + units(line_on(dossier, :invoice, item.id).quantity)
}

pub spec data Margins { over: Int, under: Int }

// Stating either side of a tolerance does away with the usual one on both.
spec fn margins(stated: StatedTolerance, usual: Margins) -> Margins {
  if stated.plus is none and stated.minus is none { return usual }
  Margins { over: stated.plus else 0, under: stated.minus else 0 }
}

pub spec fn amount_margins(credit: Credit) -> Margins {
  margins(credit.amount_tolerance, Margins { over: 0, under: 5 })
}

pub spec fn quantity_margins(credit: Credit, item: Item) -> Margins {
  percent = if is_a_measure(plain_unit(item.unit)) { 5 } else { 0 }
  margins(credit.quantity_tolerance, Margins { over: percent, under: percent })
}

pub spec fn is_a_measure(unit: Text) -> Bool {
  opaque
  unit is "kg" | "kilo" | "kilogram" | "lb" | "mt" | "ton" | "tonne" | "metricton"
    or unit is "m" | "mtr" | "meter" | "metre" | "yd" | "yard" | "sqm" | "m2"
    or unit is "cbm" | "m3" | "liter" | "litre"
}

spec fn standing(total: Int, stated: Int, allowed: Margins) -> Standing {
  if total * 100 > stated * (100 + allowed.over) { return :over }
  if total * 100 < stated * (100 - allowed.under) { :short } else { :complete }
}

pub spec fn amount_standing(credit: Credit, total: Int) -> Standing {
  opaque
  standing(total, units(credit.amount), amount_margins(credit))
}

pub spec fn quantity_standing(credit: Credit, item: Item, total: Int) -> Standing {
  opaque
  standing(total, units(item.quantity), quantity_margins(credit, item))
}

pub spec fn is_allowed(credit: Credit, how: Standing) -> Bool {
  how == :complete or (how == :short and credit.allows_partial)
}

pub spec fn keeps_limits(dossier: Dossier) -> Bool {
  opaque
  credit = dossier.credit
  (credit.allows_partial or dossier.earlier.is_empty())
    and is_allowed(credit, amount_standing(credit, drawn(dossier)))
    and every item in credit.items {
      is_allowed(credit, quantity_standing(credit, item, shipped(dossier, item)))
    }
}

// This is the harm, however a unit is read: the buyer pays no more than was agreed, gets no more
// than was ordered, and isn't left short when nothing may follow.
pub spec fn is_as_ordered(dossier: Dossier) -> Bool {
  opaque
  credit = dossier.credit
  amount = credit.amount else return false
  dossier.shipment.total is not none
    and drawn(dossier) * 100 <= amount.units * (100 + (credit.amount_tolerance.plus else 0))
    and every item in credit.items { is_item_as_ordered(dossier, item) }
}

spec fn is_item_as_ordered(dossier: Dossier, item: Item) -> Bool {
  ordered = item.quantity else return false
  invoiced = line_on(dossier, :invoice, item.id).quantity else return false
  stated = dossier.credit.quantity_tolerance
  shipped(dossier, item) * 100 <= ordered.units * (100 + (stated.plus else 5))
    and (dossier.credit.allows_partial
      or invoiced.units * 100 >= ordered.units * (100 - (stated.minus else 5)))
}

pub proof fn limits_protect_the_buyer(dossier: Dossier) {
  require has_figures(dossier) and keeps_limits(dossier)

  claim is_as_ordered(dossier)
}

pub spec fn has_figures(dossier: Dossier) -> Bool {
  dossier.credit.amount is not none
    and dossier.shipment.total is not none
    and every item in dossier.credit.items {
      item.quantity is not none and line_on(dossier, :invoice, item.id).quantity is not none
    }
}
