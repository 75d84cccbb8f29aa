// What a presentation with discrepancies has to declare, and what it may.
import time { Date, days_between }
import ../choices
import ../credit { Item }
import ../differences { Difference }
import ../discrepancy { Breach, Discrepancy }
import ../dossier { Dossier }
import ../terms { Kind, Subject }
import ./blanks { is_filled_in }
import ./compliance { complies }
import ./entries { differs }
import ./form { is_readable, is_removed }
import ./harbors { all_follow_the_bill, is_bills_port_to_amend, ports_agree }
import ./particulars { are_all_issued_by, are_particulars_right }
import ./sums {
  Margins, amount_margins, amount_standing, drawn, drawn_earlier, is_allowed, quantity_margins,
  quantity_standing, shipped, shipped_earlier, units,
}

// Each rule of compliance is kept, or else just how it's broken is listed.
pub spec fn complies_but_for(dossier: Dossier, day: Date, listed: [Discrepancy]) -> Bool {
  is_readable(dossier)
    and is_filled_in(dossier)
    and are_dates_declared(dossier, day, listed)
    and are_all_issued_by(dossier, day)
    and are_limits_declared(dossier, listed)
    and ports_agree(dossier)
    and are_wordings_declared(dossier, listed)
    and are_particulars_right(dossier)
    and is_carriage_declared(dossier, listed)
}

// So a rule that's added to `complies` can't be forgotten here.
pub proof fn nothing_to_declare_is_compliance(dossier: Dossier, day: Date) {
  claim complies_but_for(dossier, day, []) == complies(dossier, day)
}

pub spec fn are_dates_declared(dossier: Dossier, day: Date, listed: [Discrepancy]) -> Bool {
  opaque
  expiry = dossier.credit.expiry else return false
  period = dossier.credit.period else return false
  shipped_on = dossier.shipment.shipped_on else return false
  latest = dossier.credit.latest_shipment else shipped_on
  (day <= expiry or listed.has(:expired(expiry, day)))
    and (days_between(shipped_on, day) <= period
      or listed.has(:late_presentation(period, shipped_on, day)))
    and (shipped_on <= latest or listed.has(:late_shipment(latest, shipped_on)))
}

pub spec fn are_limits_declared(dossier: Dossier, listed: [Discrepancy]) -> Bool {
  opaque
  credit = dossier.credit
  (credit.allows_partial
      or dossier.earlier.is_empty()
      or any one in listed { gives_second_shipment(dossier, one) })
    and (is_allowed(credit, amount_standing(credit, drawn(dossier)))
      or any one in listed { gives_amount(dossier, one) })
    and every item in credit.items {
      is_allowed(credit, quantity_standing(credit, item, shipped(dossier, item)))
        or any one in listed { gives_quantity(dossier, item, one) }
    }
}

pub spec fn is_carriage_declared(dossier: Dossier, listed: [Discrepancy]) -> Bool {
  (credit, shipment) = (dossier.credit, dossier.shipment)
  (shipment.is_clean or credit.allows_claused_bill or listed.has(:claused_bill))
    and (shipment.routing != :loose or credit.allows_transshipment or listed.has(:transshipment))
}

pub spec fn are_wordings_declared(dossier: Dossier, listed: [Discrepancy]) -> Bool {
  opaque
  every subject: Subject {
    every kind: Kind {
      if not is_removed(dossier.credit, subject) and differs(dossier, kind, subject) {
        differences.find(dossier, kind, subject) is some(difference)
          and is_kept_or_declared(dossier, difference, listed)
      }
    }
  }
}

pub spec fn is_kept_or_declared(
  dossier: Dossier,
  difference: Difference,
  listed: [Discrepancy],
) -> Bool {
  choices.chosen(dossier, difference) == :keep
    or any one in listed { gives_wording(dossier, difference, one) }
}

// Whether a discrepancy is so, with the very dates, figures and wordings that were entered.
pub spec fn is_real(dossier: Dossier, day: Date, one: Discrepancy) -> Bool {
  opaque
  gives_dates(dossier, day, one)
    or gives_limit(dossier, one)
    or gives_carriage(dossier, one)
    or gives_any_wording(dossier, one)
}

pub proof fn a_declared_port_is_on_every_paper(dossier: Dossier, day: Date, one: Discrepancy) {
  require is_real(dossier, day, one) and ports_agree(dossier)

  claim if one is :wording(:term(port), _, _, _, _) and port is :loading_port | :discharge_port {
    all_follow_the_bill(dossier, :term(port))
  }

  if one is :wording(:term(port), _, _, _, _) and port is :loading_port | :discharge_port {
    prove gives_any_wording(dossier, one)
    prove is_bills_port_to_amend(dossier, :term(port))
  }
}

pub spec fn gives_dates(dossier: Dossier, day: Date, one: Discrepancy) -> Bool {
  (credit, shipped_on) = (dossier.credit, dossier.shipment.shipped_on)
  match one {
    :late_shipment(latest, start) =>
      latest == credit.latest_shipment and start == shipped_on and start > latest
    :expired(expiry, named) => expiry == credit.expiry and named == day and day > expiry
    :late_presentation(period, start, named) => period == credit.period
      and start == shipped_on
      and named == day
      and days_between(start, day) > period
    else => false
  }
}

pub spec fn gives_limit(dossier: Dossier, one: Discrepancy) -> Bool {
  gives_second_shipment(dossier, one)
    or gives_amount(dossier, one)
    or any item in dossier.credit.items { gives_quantity(dossier, item, one) }
}

pub spec fn gives_second_shipment(dossier: Dossier, one: Discrepancy) -> Bool {
  one is :second_shipment(number)
    and number == dossier.earlier.size + 1
    and number > 1
    and not dossier.credit.allows_partial
}

pub spec fn gives_amount(dossier: Dossier, one: Discrepancy) -> Bool {
  opaque
  credit = dossier.credit
  standing = amount_standing(credit, drawn(dossier))
  one is :amount(breach)
    and not is_allowed(credit, standing)
    and breach.is_over == (standing == :over)
    and has_limit(breach, units(credit.amount), amount_margins(credit))
    and breach.earlier.units == drawn_earlier(dossier)
    and breach.earlier.units + breach.current.units == drawn(dossier)
}

pub spec fn gives_quantity(dossier: Dossier, item: Item, one: Discrepancy) -> Bool {
  opaque
  credit = dossier.credit
  standing = quantity_standing(credit, item, shipped(dossier, item))
  one is :quantity(id, goods, unit, breach)
    and id == item.id
    and goods == item.description
    and unit == item.unit
    and not is_allowed(credit, standing)
    and breach.is_over == (standing == :over)
    and has_limit(breach, units(item.quantity), quantity_margins(credit, item))
    and breach.earlier.units == shipped_earlier(dossier, item)
    and breach.earlier.units + breach.current.units == shipped(dossier, item)
}

// The limit is the furthest total that the tolerance allows.
pub spec fn has_limit(breach: Breach, stated: Int, allowed: Margins) -> Bool {
  opaque
  breach.limit.units
    == if breach.is_over {
      stated * (100 + allowed.over) / 100
    } else {
      (stated * (100 - allowed.under)).ceil_div(100)
    }
}

pub spec fn gives_carriage(dossier: Dossier, one: Discrepancy) -> Bool {
  (credit, shipment) = (dossier.credit, dossier.shipment)
  match one {
    :claused_bill => not shipment.is_clean and not credit.allows_claused_bill
    :transshipment => shipment.routing == :loose and not credit.allows_transshipment
    else => false
  }
}

pub spec fn gives_any_wording(dossier: Dossier, one: Discrepancy) -> Bool {
  opaque
  one is :wording(subject, _, _, _, _)
    and not is_removed(dossier.credit, subject)
    and any kind: Kind {
      differences.find(dossier, kind, subject) is some(difference)
        and gives_wording(dossier, difference, one)
    }
}

// It quotes a difference that's the buyer's, and names just the documents that have those words.
pub spec fn gives_wording(dossier: Dossier, difference: Difference, one: Discrepancy) -> Bool {
  opaque
  one is :wording(subject, _, expected, found, documents)
    and choices.chosen(dossier, difference) == :amend
    and subject == difference.subject
    and expected == difference.expected
    and found == difference.found
    and every kind: Kind {
      documents.has(kind) == (differences.find(dossier, kind, subject)?.found == found)
    }
}
