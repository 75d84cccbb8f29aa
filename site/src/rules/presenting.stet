// Marking papers as presented, on the day that they reach the bank.
import time { Date }
import ./discrepancy { Discrepancy }
import ./dossier { Dossier }
import ./drawings { may_close }
import ./examination { clear, examine }
import ./finding { Change }
import ./shipment { Shipment }
import ./specs/compliance { complies }
import ./specs/decisions { choices_are_the_same }
import ./specs/remedies { is_called_for, limits_are_the_same }
import ./specs/ticks { has_a_tick }
import ./waivers { declare }

// Whether there's a letter for the bank that's dated today, and hasn't gone yet.
pub fn may_mark(dossier: Dossier, today: Date) -> Bool {
  spec shipment = dossier.shipment
  claim result
    == (shipment.presented_on is none
      and (shipment.planned_day else today) <= today
      and (shipment.shipped_on else today) <= today
      and (complies(dossier, today) or declare(dossier, today) is not none))

  not dossier.is_presented()
    and dossier.presentation_day(today) == today
    and (clear(dossier, today) is not none or declare(dossier, today) is not none)
}

// This asks again, since another tab may have changed the papers or marked them.
pub fn mark(edit dossier: Dossier, today: Date) {
  claim identical(
    dossier,
    if may_mark(old dossier, today) { with_mark(old dossier, today) } else { old dossier },
  )

  // The papers go on being judged for the day that's on their letter.
  claim if may_mark(old dossier, today) {
    every later: Date {
      dossier.presentation_day(later) == (old dossier).presentation_day(today)
    }
  }

  if may_mark(dossier, today) { dossier.shipment.presented_on = today }
}

pub fn unmark(edit dossier: Dossier) {
  claim identical(dossier, with_mark(old dossier, none))

  dossier.shipment.presented_on = none
}

// The findings and the bank's letter are worked out from the entries, so those have to stay as they
// went.
pub fn change_entries(edit dossier: Dossier, make_change: fn(edit Dossier)) {
  claim if (old dossier).shipment.presented_on is not none { identical(dossier, old dossier) }

  if not dossier.is_presented() { make_change(edit dossier) }
}

// The same credit, papers and ticks.
spec fn with_mark(dossier: Dossier, presented_on: Date?) -> Dossier {
  Dossier { ..dossier, shipment: Shipment { ..dossier.shipment, presented_on } }
}

// This is the harm: presented papers never get a finding, or another discrepancy for a tick to
// miss, just because it's another day.
pub proof fn days_change_nothing(dossier: Dossier, one_day: Date, another: Date) {
  require dossier.shipment.presented_on is not none
  claim examine(dossier, one_day) == examine(dossier, another)
  claim declare(dossier, one_day)?.discrepancies == declare(dossier, another)?.discrepancies
  claim may_close(dossier, one_day) == may_close(dossier, another)
}

// No mark makes papers comply, changes what's the buyer's, or makes a tick count or lapse.
pub proof fn marks_change_nothing(
  before: Dossier,
  after: Dossier,
  day: Date,
  change: Change,
  one: Discrepancy,
) {
  require identical(after, with_mark(before, after.shipment.presented_on))
  claim complies(after, day) == complies(before, day)
  claim is_called_for(after, day, change) == is_called_for(before, day, change)
  claim has_a_tick(after, one) == has_a_tick(before, one)

  choices_are_the_same(before, after)
  limits_are_the_same(before, after, change)
}
