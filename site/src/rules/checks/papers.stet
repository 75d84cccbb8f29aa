// Checks what's particular to each document, and that there are enough of them.
import ../credit { Copies }
import ../dates
import ../discrepancy { Discrepancy }
import ../dossier { Dossier }
import ../figures { Number }
import ../finding {
  Change, Finding, are_settled, are_settled_but_for, asks_for, awaits_entry, reports,
}
import ../specs/blanks { filled_in_has_figures, is_filled_in }
import ../specs/declarations { gives_carriage, is_carriage_declared }
import ../specs/form { is_readable, is_required }
import ../specs/particulars
import ../specs/remedies { carriage_calls_for }
import ../terms { Kind, listing_order }
import ../totals { or_zero }
import ../unreadable { Field }

pub fn check(dossier: Dossier) -> List<Finding> {
  claim if is_readable(dossier) and is_filled_in(dossier) {
    are_settled(result) == particulars.are_papers_in_order(dossier)
  }

  claim every change: Change {
    asks_for(result, change) == carriage_calls_for(dossier, change)
  }

  claim not awaits_entry(result)
  claim every one: Discrepancy {
    if reports(result, one) { gives_carriage(dossier, one) }
  }

  claim every listed: List<Discrepancy> {
    if is_readable(dossier) and is_filled_in(dossier) and are_settled_but_for(result, listed) {
      particulars.are_particulars_right(dossier) and is_carriage_declared(dossier, listed)
    }
  }

  single = [
    nothing_shipped(dossier),
    wrong_total(dossier),
    counted_twice(dossier),
    not_on_board(dossier),
    claused(dossier),
    transshipped(dossier),
    underinsured(dossier),
    insured_late(dossier),
  ]

  proof filled_in_has_figures(dossier)
  findings = present(single) + short_sets(dossier)
  prove if claused(dossier) is some(found) { findings.has(found) }
  prove if transshipped(dossier) is some(found) { findings.has(found) }
  findings
}

fn present(results: [Finding?]) -> List<Finding> {
  claim are_settled(result) == every one in results { not (one?.is_open() else false) }
  claim every found: Finding { result.has(found) == results.has(found) }

  results.filter_map(found => found)
}

fn short_sets(dossier: Dossier) -> List<Finding> {
  claim if is_readable(dossier) and is_filled_in(dossier) {
    are_settled(result) == every kind: Kind {
      not is_required(dossier.credit, kind) or particulars.has_enough(dossier, kind)
    }
  }

  claim every found in result { found.remedy == :correct }

  listing_order.filter_map(kind => too_few(dossier, kind))
}

fn nothing_shipped(dossier: Dossier) -> Finding? {
  claim if result is some(found) { found.remedy == :correct }
  claim if is_filled_in(dossier) { (result is none) == particulars.ships_something(dossier) }

  items = dossier.credit.items
  if items.is_empty() or items.any(item => dossier.shipment.invoiced(item.id) != 0) { return none }
  Finding {
    place: :document(:invoice),
    title: "Nothing shipped",
    detail: "Every quantity on the invoice is 0. Enter what's in this shipment.",
  }
}

fn wrong_total(dossier: Dossier) -> Finding? {
  claim if result is some(found) { found.remedy == :correct }
  claim if is_readable(dossier)
      and dossier.shipment.total is not none
      and totals.is_priced(dossier) {
    (result is none) == particulars.adds_up(dossier)
  }

  (credit, total) = (dossier.credit, try dossier.shipment.total)
  if not dossier.can_read([:charges, :deduction]) { return none }
  sum = totals.invoice_sum(dossier)
  if sum == Number(total) or not totals.is_priced(dossier) { return none }
  shown_sum = sum.map(amount => credit.money(amount)) else "more than any credit can hold"
  Finding {
    place: :document(:invoice),
    title: "Invoice doesn't add up",
    detail: "Its total is {credit.money(total)}, but its lines come to {shown_sum}.",
    article: "14(d)",
  }
}

fn counted_twice(dossier: Dossier) -> Finding? {
  claim if result is some(found) { found.remedy == :correct }
  claim if not particulars.paper(dossier, :invoice).number.is_blank() {
    (result is none) == particulars.is_new_invoice(dossier)
  }

  if not totals.is_counted_twice(dossier) { return none }
  number = Text(dossier.shipment.document(:invoice).number.trim())
  Finding {
    place: :earlier,
    title: "Invoice counted twice",
    detail: "Invoice {number} is also among the earlier shipments.",
  }
}

fn not_on_board(dossier: Dossier) -> Finding? {
  if dossier.shipment.is_on_board { return none }
  Finding {
    place: :document(:bill_of_lading),
    title: "No on-board notation",
    detail: "Ask the carrier to add a dated “shipped on board” notation.",
    article: "20(a)",
  }
}

fn claused(dossier: Dossier) -> Finding? {
  if dossier.shipment.is_clean or dossier.credit.allows_claused_bill { return none }
  Finding {
    place: :document(:bill_of_lading),
    title: "Claused bill of lading",
    detail: "The carrier noted a defect in the goods or their packing. Banks take only clean bills, "
      + "unless the credit says otherwise.",
    article: "27",
  }.needing(:allow_claused_bill, :claused_bill)
}

fn transshipped(dossier: Dossier) -> Finding? {
  if dossier.credit.allows_transshipment or dossier.shipment.routing != :loose { return none }
  Finding {
    place: :document(:bill_of_lading),
    title: "Transshipment prohibited",
    detail: "The goods change ships, which this credit allows only if they're in containers.",
    article: "20(c)",
  }.needing(:allow_transshipment, :transshipment)
}

fn underinsured(dossier: Dossier) -> Finding? {
  claim if result is some(found) { found.remedy == :correct }
  claim if is_readable(dossier) and is_filled_in(dossier) {
    (result is none)
      == (not is_required(dossier.credit, :insurance) or particulars.is_covered(dossier))
  }

  (credit, shipment) = (dossier.credit, dossier.shipment)
  (insured, percent) = (try shipment.insured, try credit.cover_percent)
  if not dossier.can_read([:deduction]) { return none }

  // Cover is on the whole value, before any advance payment is taken off. It's rounded up to a
  // cent.
  value = (try shipment.total) + or_zero(shipment.deduction)
  least =
    value.mul_to_places(Number.units(percent * 100), 2, :up) else panic("a figure is small enough")
  if insured >= least or not credit.calls_for(:insurance) { return none }
  Finding {
    place: :document(:insurance),
    title: "Underinsured",
    detail: "The cover is {credit.money(insured)}. Ask the insurer for at least "
      + "{credit.money(least)}, which is {percent}% of {credit.money(value)}.",
    article: "28(f)",
  }
}

fn insured_late(dossier: Dossier) -> Finding? {
  claim if result is some(found) { found.remedy == :correct }
  claim if is_readable(dossier) and is_filled_in(dossier) {
    (result is none)
      == (not is_required(dossier.credit, :insurance) or particulars.is_covered_in_time(dossier))
  }

  if not dossier.can_read([:covered_from]) { return none }
  covered_from = try (dossier.shipment.covered_from else dossier.shipment.document(:insurance).date)
  shipped_on = try dossier.shipment.shipped_on
  if covered_from <= shipped_on or not dossier.credit.calls_for(:insurance) { return none }
  Finding {
    place: :document(:insurance),
    title: "Insured after shipment",
    detail: "The cover starts on {dates.show(covered_from)}. Ask the insurer to make it effective "
      + "from {dates.show(shipped_on)} or earlier.",
    article: "28(e)",
  }
}

// At least one original is needed unless the credit asks only for copies, and a bill of lading goes
// as a full set unless the credit gives a number (UCP 600, 17(a) and 20(a)).
pub fn needed(dossier: Dossier, kind: Kind) -> Copies {
  issued = if kind == :bill_of_lading { dossier.shipment.originals_issued else 1 } else { 1 }
  dossier.credit.copies_of(kind).or_originals(max(issued, 1))
}

fn too_few(dossier: Dossier, kind: Kind) -> Finding? {
  claim if result is some(found) { found.remedy == :correct }
  claim if is_readable(dossier) and is_filled_in(dossier) {
    (result is none)
      == (not is_required(dossier.credit, kind) or particulars.has_enough(dossier, kind))
  }

  counts = [Field.required(kind, :originals), :required(kind, :copies), :in_hand(kind, :copies)]
  if not dossier.can_read(counts) { return none }
  (wanted, in_hand) = (needed(dossier, kind), dossier.shipment.document(kind).in_hand)
  if in_hand.originals is none or in_hand.covers(wanted) or not dossier.credit.calls_for(kind) {
    return none
  }

  Finding {
    place: :document(kind),
    title: "Too few originals or copies",
    detail: "The bank needs {wanted.describe()}, and you have {in_hand.describe()}.",
    article: "17",
  }
}
