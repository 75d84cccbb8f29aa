// Checks all the shipments together against the credit's amount and quantities.
import ../credit { Credit, Item }
import ../discrepancy { Breach, Discrepancy }
import ../dossier { Dossier }
import ../figures { Figure, Number, measure }
import ../finding {
  Change, Finding, are_settled, are_settled_but_for, asks_for, awaits_entry, reports,
}
import ../specs/declarations
import ../specs/entries { line_on }
import ../specs/form { is_readable }
import ../specs/remedies
import ../specs/sums { amount_standing, quantity_standing }
import ../tally { Tally }
import ../terms { Kind }
import ../totals { amount_tally, quantity_tally }

pub fn check(dossier: Dossier) -> List<Finding> {
  claim if is_readable(dossier) and sums.has_figures(dossier) {
    are_settled(result) == sums.keeps_limits(dossier)
  }

  claim every change: Change {
    asks_for(result, change) == remedies.limits_call_for(dossier, change)
  }

  claim not awaits_entry(result)
  claim every one: Discrepancy {
    if reports(result, one) { declarations.gives_limit(dossier, one) }
  }

  claim every listed: List<Discrepancy> {
    if is_readable(dossier) and sums.has_figures(dossier) and are_settled_but_for(result, listed) {
      declarations.are_limits_declared(dossier, listed)
    }
  }

  var found = dossier.credit.items.filter_map(item => check_quantity(dossier, item))
  if check_amount(dossier) is some(finding) { found.push(finding) }
  if second_shipment(dossier) is some(finding) { found.push(finding) }
  found
}

// Falling short is fine as long as the rest may follow, and a figure that hasn't been entered yet
// isn't a short shipment.
fn passes(dossier: Dossier, tally: Tally, entered: Figure?) -> Bool {
  match tally.standing() {
    :short => dossier.credit.allows_partial or entered is none
    :complete => true
    :over => false
  }
}

fn check_quantity(dossier: Dossier, item: Item) -> Finding? {
  spec standing = quantity_standing(dossier.credit, item, sums.shipped(dossier, item))
  spec invoiced = line_on(dossier, :invoice, item.id).quantity
  claim if is_readable(dossier) and item.quantity is not none and invoiced is not none {
    (result is none) == sums.is_allowed(dossier.credit, standing)
  }

  claim if result is some(found) { found.remedy is :amend | :correct }
  claim every change: Change {
    (result?.change == change) == remedies.quantity_calls_for(dossier, item, change)
  }

  claim if result?.discrepancy is some(one) { declarations.gives_quantity(dossier, item, one) }

  tally = try quantity_tally(dossier, item)
  if passes(dossier, tally, dossier.shipment.invoiced(item.id)) { return none }
  is_over = tally.standing() == :over
  finding = Finding {
    place: :document(:invoice),
    title: "{if is_over { "Too much" } else { "Too little" }} shipped of {dossier.credit.name_of(item.id)}",
    detail: explain(tally, number => measure(number, item.unit))
      + note_on_unit(dossier.credit, item),
    article: "30",
  }

  if not totals.can_compare(dossier, :unit(item.id)) { return doubted(finding) }
  is_in_doubt = Kind.all.any(kind => {
    totals.quantity_by(dossier, kind, item.id) is some(reading) and would_move(tally, reading)
  })

  prove every kind: Kind {
    if totals.quantity_by(dossier, kind, item.id) is some(reading) {
      would_move(tally, reading)
        == (standing
          != quantity_standing(dossier.credit, item, tally.earlier.units + reading.units))
    }
  }

  prove is_in_doubt == not remedies.is_surely_shipped(dossier, item, tally.standing())
  if is_in_doubt { return doubted(finding) }
  finding.needing(
    cure(tally, total => :quantity(item.id, total)),
    :quantity(item.id, item.description, item.unit, breach(tally)),
  )
}

// The clerk may know that a unit is a measure when the page doesn't.
fn note_on_unit(credit: Credit, item: Item) -> Text {
  if not credit.takes_as_counted(item) { return "" }
  unit = if item.unit.is_blank() { "A blank unit" } else { item.unit.trim() }
  " {unit} was taken as counted, so there's no tolerance."
}

fn check_amount(dossier: Dossier) -> Finding? {
  spec standing = amount_standing(dossier.credit, sums.drawn(dossier))
  claim if is_readable(dossier) and sums.has_figures(dossier) {
    (result is none) == sums.is_allowed(dossier.credit, standing)
  }

  claim if result is some(found) { found.remedy is :amend | :correct }
  claim every change: Change {
    (result?.change == change) == remedies.amount_calls_for(dossier, change)
  }

  claim if result?.discrepancy is some(one) { declarations.gives_amount(dossier, one) }

  tally = try amount_tally(dossier)
  if passes(dossier, tally, dossier.shipment.total) { return none }
  finding = Finding {
    place: :document(:invoice),
    title: if tally.standing() == :over { "Credit overdrawn" } else { "Credit underdrawn" },
    detail: explain(tally, number => dossier.credit.money(number)),
    article: "30",
  }

  is_comparable = totals.can_compare(dossier, :term(:currency))
    and dossier.credit.items.all(item => totals.can_compare(dossier, :unit(item.id)))
  if not is_comparable { return doubted(finding) }
  is_in_doubt = Kind.all.any(kind => {
    totals.value_by(dossier, kind) is some(reading) and would_move(tally, reading)
  })

  prove is_in_doubt == not remedies.is_surely_drawn(dossier, tally.standing())
  if is_in_doubt { return doubted(finding) }
  finding.needing(cure(tally, total => :amount(total)), :amount(breach(tally)))
}

// Whether another figure for this shipment would put the total somewhere else.
fn would_move(tally: Tally, current: Number) -> Bool {
  Tally { ..tally, current }.standing() != tally.standing()
}

// An amendment costs time and fees, so the buyer isn't troubled over what may be a typing mistake.
fn doubted(take finding: Finding) -> Finding {
  finding.detail.add(" The entries don't all agree, and correcting them may settle this.")
  finding
}

fn cure(tally: Tally, raise_to: fn(Figure) -> Change) -> Change? {
  if tally.standing() == :short { :allow_partial } else { raise_to(try Figure.of(tally.total())) }
}

fn breach(tally: Tally) -> Breach {
  is_over = tally.standing() == :over
  limit = if is_over { tally.most() } else { tally.least() }
  Breach { is_over, limit, earlier: tally.earlier, current: tally.current }
}

fn explain(tally: Tally, show: fn(Number) -> Text) -> Text {
  sum = if tally.earlier == 0 {
    "This shipment is {show(tally.current)}"
  } else {
    "{show(tally.earlier)} earlier and {show(tally.current)} now make {show(tally.total())}"
  }

  if tally.standing() == :over {
    return "{sum}, which is {show(tally.total() - tally.most())} over the limit of {show(tally.most())}."
  }

  "{sum}. With partial shipments prohibited, the least allowed is {show(tally.least())}."
}

fn second_shipment(dossier: Dossier) -> Finding? {
  if dossier.credit.allows_partial or dossier.earlier.is_empty() { return none }
  number = dossier.earlier.size + 1
  finding = Finding {
    place: :earlier,
    title: "Partial shipment prohibited",
    detail: "The credit allows one shipment, and this is number {number}.",
    article: "31",
  }

  if totals.is_counted_twice(dossier) { return doubted(finding) }
  finding.needing(:allow_partial, :second_shipment(number))
}
