// Presenting papers with their discrepancies declared, and keeping track of which the buyer waives.
import time { Date }
import ./discrepancy { Discrepancy }
import ./dossier { Dossier }
import ./examination { examine }
import ./finding { Change, Finding, reports }
import ./shipment { Shipment, Waiver }
import ./specs/blanks { is_filled_in }
import ./specs/compliance { complies }
import ./specs/decisions { choices_are_the_same }
import ./specs/declarations { a_declared_port_is_on_every_paper, complies_but_for, is_real }
import ./specs/harbors { all_follow_the_bill }
import ./specs/particulars { are_papers_in_order }
import ./specs/remedies { is_called_for, limits_are_the_same }
import ./specs/sums { keeps_limits }
import ./specs/ticks { has_a_tick }

// Documents that may be presented on `day` with these discrepancies. Only `declare` makes one, and
// neither of the waiver's letters can be written without it.
pub type Declared {
  pub readonly dossier: Dossier,
  pub readonly day: Date,
  pub readonly discrepancies: List<Discrepancy>,
}
  claim complies_but_for(@dossier, @day, @discrepancies)
  claim every one in @discrepancies { is_real(@dossier, @day, one) }
  claim every at, one in @discrepancies { not @discrepancies[..at].has(one) }

  // The bank is never told of one port while a paper names another.
  claim every one in @discrepancies {
    if one is :wording(:term(port), _, _, _, _) and port is :loading_port | :discharge_port {
      all_follow_the_bill(@dossier, :term(port))
    }
  }

  // Whatever is ticked, these papers don't get a cover schedule.
  claim not complies(@dossier, @day)

pub fn declare(dossier: Dossier, today: Date) -> Declared? {
  spec examined = examine(dossier, today)
  claim (result is not none)
    == (dossier.shipment.letter_route == :waiver
      and (any found in examined { found.remedy == :amend })
      and every found in examined {
        found.remedy is :amend | :keep
          and found.discrepancy is not some(:wording(:unit(_) | :term(:currency), _, _, _, _))
      })

  claim if result is some(declared) {
    identical(declared.dossier, dossier)
      and declared.day == dossier.presentation_day(today)
      and every one: Discrepancy { declared.discrepancies.has(one) == reports(examined, one) }
  }

  if dossier.shipment.letter_route != :waiver { return none }
  findings = examine(dossier, today)
  if findings.any(found => found.remedy is :correct | :enter) or is_in_another_measure(findings) {
    return none
  }

  discrepancies = finding.discrepancies(findings)
  if discrepancies.is_empty() { return none }
  prove reports(findings, discrepancies[0])
  prove every one in discrepancies {
    if one is :wording(:term(port), _, _, _, _) and port is :loading_port | :discharge_port {
      all_follow_the_bill(dossier, :term(port))
    }
  } by {
    a_declared_port_is_on_every_paper(dossier, dossier.presentation_day(today), one)
  }

  Declared { dossier, day: dossier.presentation_day(today), discrepancies }
}

// Shipments can't be added up against the credit while a unit or the currency is to be amended.
pub fn is_in_another_measure(findings: [Finding]) -> Bool {
  findings.any(
    found => found.discrepancy is some(:wording(:unit(_) | :term(:currency), _, _, _, _))
  )
}

// What a tick on this discrepancy records.
pub fn waiver_for(dossier: Dossier, discrepancy: Discrepancy) -> Waiver {
  Waiver {
    discrepancy,
    invoice_number: dossier.shipment.document(:invoice).number,
    currency: dossier.credit.term(:currency),
    total: dossier.shipment.total,
  }
}

pub fn is_waived(dossier: Dossier, discrepancy: Discrepancy) -> Bool {
  claim result == has_a_tick(dossier, discrepancy)

  wanted = waiver_for(dossier, discrepancy)
  dossier.shipment.waivers.any(ticked => covers(ticked, wanted))
}

// Ticks that no longer count are kept, since they count again if their facts come back.
pub fn set_waived(edit dossier: Dossier, waiver: Waiver, is_ticked: Bool) {
  claim if waiver == waiver_for(old dossier, waiver.discrepancy) {
    has_a_tick(dossier, waiver.discrepancy) == is_ticked
  }

  // No other tick appears, and neither the credit nor any paper changes.
  claim every tick in dossier.shipment.waivers {
    (old dossier).shipment.waivers.has(tick) or (is_ticked and tick == waiver)
  }

  claim identical(dossier, Dossier {
    ..old dossier,
    shipment: Shipment { ..(old dossier).shipment, waivers: dossier.shipment.waivers },
  })

  edit waivers = dossier.shipment.waivers
  if not is_ticked {
    waivers.retain(ticked => not covers(ticked, waiver))
  } else if not waivers.has(waiver) {
    waivers.push(waiver)
  }
}

fn covers(ticked: Waiver, wanted: Waiver) -> Bool {
  if Waiver { ..ticked, discrepancy: wanted.discrepancy } != wanted { return false }
  match (ticked.discrepancy, wanted.discrepancy) {
    (:expired(expiry, named), :expired(_, day)) =>
      day <= named and wanted.discrepancy == :expired(expiry, day)
    (:late_presentation(period, shipped_on, named), :late_presentation(_, _, day)) =>
      day <= named and wanted.discrepancy == :late_presentation(period, shipped_on, day)
    else => ticked.discrepancy == wanted.discrepancy
  }
}

// No route or tick makes papers comply, or changes what the buyer has to be asked for.
pub proof fn waivers_change_nothing(before: Dossier, after: Dossier, day: Date, change: Change) {
  spec letter_route = after.shipment.letter_route
  spec waivers = after.shipment.waivers

  require identical(after, Dossier {
    ..before,
    shipment: Shipment { ..before.shipment, letter_route, waivers },
  })

  claim complies(after, day) == complies(before, day)
  claim is_called_for(after, day, change) == is_called_for(before, day, change)

  choices_are_the_same(before, after)
  limits_are_the_same(before, after, change)

  // The prover is quicker and steadier if it takes the larger parts of `complies` one at a time.
  prove is_filled_in(after) == is_filled_in(before)
  prove keeps_limits(after) == keeps_limits(before)
  prove are_papers_in_order(after) == are_papers_in_order(before)
}
