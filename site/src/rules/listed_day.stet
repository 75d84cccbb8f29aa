// The day that the list of credits counts down to. Only the list puts the expiry in place of a
// deadline. A credit's own screens go by `Dossier.deadline`, and give no day until there's one.
import fields
import time { Date, days_between }
import ./dossier { Dossier }

pub type ListedDay =
  | by(Date)   // It's the deadline, or the expiry until the goods are shipped.
  | not_known  // The period after shipment may be running, with no telling when it ends.
  | no_expiry

pub ListedDay is fields.Fields

pub fn ListedDay.of(dossier: Dossier) -> ListedDay {
  spec is_shipped = dossier.shipment.shipped_on is not none or dossier.unreadable.has(:shipped_on)
  claim if not is_shipped { result.date() == dossier.credit.expiry }
  claim if dossier.deadline() is not none and dossier.can_read([:shipped_on, :period]) {
    result.date() == dossier.deadline()
  }

  // This is the harm: shipped goods are never given a day that may be too late.
  claim if is_shipped and result is :by(day) {
    dossier.can_read([:shipped_on, :period])
      and dossier.credit.expiry is some(expiry)
      and dossier.shipment.shipped_on is some(shipped_on)
      and dossier.credit.period is some(period)
      and day <= expiry
      and days_between(shipped_on, day) <= period
  }

  if not dossier.can_read([:shipped_on]) { return :not_known }
  has_period = dossier.credit.period is not none and dossier.can_read([:period])
  if dossier.shipment.shipped_on is not none and not has_period { return :not_known }
  expiry = dossier.credit.expiry else return :no_expiry
  :by(dossier.deadline() else expiry)
}

pub fn ListedDay.date(self) -> Date? {
  if self is :by(day) { day } else { none }
}
