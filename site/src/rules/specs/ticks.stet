// When the clerk's tick that the buyer has waived a discrepancy counts.
import ../discrepancy { Discrepancy }
import ../dossier { Dossier }
import ./particulars { paper }

pub spec fn has_a_tick(dossier: Dossier, discrepancy: Discrepancy) -> Bool {
  any tick in dossier.shipment.waivers {
    tick.invoice_number == paper(dossier, :invoice).number
      and tick.total == dossier.shipment.total
      and tick.currency == (dossier.credit.terms.get(:currency) else "")
      and (tick.discrepancy == discrepancy or names_a_later_day(tick.discrepancy, discrepancy))
  }
}

spec fn names_a_later_day(ticked: Discrepancy, now: Discrepancy) -> Bool {
  match now {
    :expired(expiry, day) => ticked is :expired(then, named) and then == expiry and named > day
    :late_presentation(period, shipped_on, day) => ticked
        is :late_presentation(allowed, start, named)
      and allowed == period
      and start == shipped_on
      and named > day
    else => false
  }
}
