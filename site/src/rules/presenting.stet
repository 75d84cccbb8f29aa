// Marking papers as presented, on the day that they reach the bank.
import time { Date }
import ./dossier { Dossier }
import ./examination { clear }
import ./waivers { declare }

// Whether there's a letter for the bank that's dated today, and hasn't gone yet.
pub fn may_mark(dossier: Dossier, today: Date) -> Bool {
  not dossier.is_presented()
    and dossier.presentation_day(today) == today
    and (clear(dossier, today) is not none or declare(dossier, today) is not none)
}

// This asks again, since another tab may have changed the papers or marked them.
pub fn mark(edit dossier: Dossier, today: Date) {
  if may_mark(dossier, today) { dossier.shipment.presented_on = today }
}

pub fn unmark(edit dossier: Dossier) { dossier.shipment.presented_on = none }

// The findings and the bank's letter are worked out from the entries, so those have to stay as they
// went.
pub fn change_entries(edit dossier: Dossier, make_change: fn(edit Dossier)) {
  if not dossier.is_presented() { make_change(edit dossier) }
}
