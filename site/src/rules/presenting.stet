// Marking papers as presented, on the day that they reach the bank.
import time { Date }
import ./dossier { Dossier }
import ./examination { clear }
import ./waivers { declare }

// Whether there's a letter for the bank that's dated today, and hasn't gone yet.
pub fn may_mark(dossier: Dossier, today: Date) -> Bool {
  not dossier.is_presented()
    and dossier.presentation_day(today) == today
    and (clear(dossier, today) is not none or declare(dossier, today) is not none)
}

// This asks again, since another tab may have changed the papers or marked them.
pub fn mark(edit dossier: Dossier, today: Date) {
  if may_mark(dossier, today) { dossier.shipment.presented_on = today }
}

pub fn unmark(edit dossier: Dossier) { dossier.shipment.presented_on = none }
