// Checks the dates of shipment, of presentation and of each document.
import time { Date, days_between }
import ../dates
import ../deadline { Days }
import ../discrepancy { Discrepancy }
import ../dossier { Dossier }
import ../finding {
  Change, Finding, are_settled, are_settled_but_for, asks_for, awaits_entry, reports,
}
import ../specs/declarations { are_dates_declared, gives_dates }
import ../specs/form { is_readable }
import ../specs/particulars { are_all_issued_by, is_in_time }
import ../specs/remedies { dates_call_for }
import ../terms { listing_order }

// `day` is the day of presentation.
pub fn check(dossier: Dossier, day: Date) -> List<Finding> {
  claim if is_readable(dossier) and dossier.deadline() is not none {
    are_settled(result) == (is_in_time(dossier, day) and are_all_issued_by(dossier, day))
  }

  claim every change: Change {
    asks_for(result, change) == dates_call_for(dossier, day, change)
  }

  claim not awaits_entry(result)
  claim every one: Discrepancy {
    if reports(result, one) { gives_dates(dossier, day, one) }
  }

  claim every listed: List<Discrepancy> {
    if is_readable(dossier)
        and dossier.deadline() is not none
        and are_settled_but_for(result, listed) {
      are_dates_declared(dossier, day, listed) and are_all_issued_by(dossier, day)
    }
  }

  var found = List<Finding>()
  if late_shipment(dossier) is some(finding) { found.push(finding) }

  // Today mustn't be checked in place of a day that can't be read, which may be a later one.
  if not dossier.can_read([:planned_day]) { return found }
  if expired(dossier, day) is some(finding) { found.push(finding) }
  if stale(dossier, day) is some(finding) { found.push(finding) }
  if not dossier.can_read([:shipped_on]) { return found }
  found + postdated(dossier, day)
}

fn late_shipment(dossier: Dossier) -> Finding? {
  (shipped_on, latest) = (try dossier.shipment.shipped_on, try dossier.credit.latest_shipment)
  if shipped_on <= latest { return none }
  lateness = dates.days(days_between(latest, shipped_on))
  Finding {
    place: :document(:bill_of_lading),
    title: "Late shipment",
    detail: "The goods went on board on {dates.show(shipped_on)}, {lateness} after the latest date "
      + "of {dates.show(latest)}. A bill of lading must never be backdated.",
    article: "20(a)",
  }.needing(:latest_shipment(shipped_on), :late_shipment(latest, shipped_on))
}

fn expired(dossier: Dossier, day: Date) -> Finding? {
  expiry = try dossier.credit.expiry
  if day <= expiry { return none }
  Finding {
    place: :credit,
    title: "Credit expired",
    detail: "The credit ends on {dates.show(expiry)}, and the documents would reach the bank on "
      + "{dates.show(day)}.",
    article: "6(e)",
  }.needing(:expiry(day), :expired(expiry, day))
}

fn stale(dossier: Dossier, day: Date) -> Finding? {
  (shipped_on, period) = (try dossier.shipment.shipped_on, try dossier.credit.period)
  age = days_between(shipped_on, day)
  if age <= period { return none }
  Finding {
    place: :credit,
    title: "Late presentation",
    detail: "The documents would reach the bank {dates.days(age)} after shipment, and the credit "
      + "allows {period}.",
    article: "14(c)",
  }.needing(
    Days.of(age).map(days => Change.period(days)),
    :late_presentation(period, shipped_on, day),
  )
}

fn postdated(dossier: Dossier, day: Date) -> List<Finding> {
  claim are_settled(result) == are_all_issued_by(dossier, day)
  claim every found in result { found.remedy == :correct }

  listing_order.filter_map(kind => {
    date = try dossier.shipment.document(kind).date
    if date <= day or not dossier.credit.calls_for(kind) { return none }
    Finding {
      place: :document(kind),
      title: "Dated after presentation",
      detail: "The {kind.noun} is dated {dates.show(date)}, but would be presented on "
        + "{dates.show(day)}. Correct its date, or present later.",
      article: "14(i)",
    }
  })
}
