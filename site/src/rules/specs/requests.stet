// What an amendment request may ask for, and what granting it does to the credit.
import time { Date }
import ../choices
import ../credit { Credit }
import ../differences
import ../dossier { Dossier }
import ../figures
import ../finding { Change }
import ../terms { Kind, Subject }
import ../totals
import ../wording
import ./entries { line_on, on_paper, quotes }
import ./form { is_removed }
import ./remedies { difference_calls_for, is_called_for, wording_calls_for }
import ./sums { drawn, shipped, units }

pub spec fn is_any_called_for(dossier: Dossier, today: Date) -> Bool {
  any change: Change {
    is_called_for(dossier, dossier.presentation_day(today), change)
  }
}

// The day that the documents can go to the bank, if the amendment is asked for today.
pub spec fn day_after_waiting(dossier: Dossier, today: Date) -> Date {
  dossier.presentation_day(today.plus_days(dossier.days_for_amendment else 0) else today)
}

// This is the harm: a request never takes away what the credit gives, never asks for more than was
// shipped or drawn, never asks for words that are on none of the papers, never has anyone paid but
// the seller on the invoice, and never changes what an earlier shipment's figures mean.
pub spec fn is_a_concession(dossier: Dossier, change: Change) -> Bool {
  opaque
  credit = dossier.credit
  match change {
    :expiry(date) => credit.expiry is some(expiry) and date > expiry
    :latest_shipment(date) => date == dossier.shipment.shipped_on
      and credit.latest_shipment is some(latest)
      and date > latest
    :period(days) => credit.period is some(period) and days > period
    :amount(total) => total.units == drawn(dossier) and total.units > units(credit.amount)
    :quantity(id, total) => any item in credit.items {
      item.id == id and total.units == shipped(dossier, item) and total.units > units(item.quantity)
    }
    :wording(subject, text) => subject != :term(:credit_number)
      and (subject is not :unit(_) | :term(:currency) or dossier.earlier.is_empty())
      and (subject != :term(:beneficiary) or on_paper(dossier, :invoice, subject) == :wording(text))
      and not text.is_blank()
      and any kind: Kind { quotes(text, on_paper(dossier, kind, subject)) }
    :allow_partial => not credit.allows_partial
    :allow_transshipment => not credit.allows_transshipment
    :allow_claused_bill => not credit.allows_claused_bill
  }
}

// This is a harm too: the invoice's price is asked for only if the credit will then count it in
// the invoice's unit and currency, or in what the clerk has kept as the same.
pub proof fn a_price_keeps_its_measure(dossier: Dossier, id: Text, price: Text, measure: Subject) {
  require wording_calls_for(dossier, :wording(:price(id), price))
  require measure == :term(:currency) or measure == :unit(id)

  claim if differences.find(dossier, :invoice, measure) is some(one) {
    wording.likeness(one.expected, one.found) is :cosmetic | :respelled | :respaced
      or choices.chosen(dossier, one) == :keep
      or wording_calls_for(dossier, :wording(measure, one.found))
  }

  prove not is_removed(dossier.credit, measure)
  prove not choices.has_wrong_unit_or_currency(dossier, measure)
  prove if differences.find(dossier, :invoice, measure) is some(one) {
    wording.likeness(one.expected, one.found) is :cosmetic | :respelled | :respaced
      or choices.chosen(dossier, one) != :correct
  }

  prove if differences.find(dossier, :invoice, measure) is some(one) {
    choices.chosen(dossier, one) != :amend
      or difference_calls_for(dossier, one, :wording(measure, one.found))
  }
}

// Whether a change would quote a total for which some paper has another figure.
pub spec fn is_contradicted(dossier: Dossier, change: Change) -> Bool {
  opaque
  match change {
    :quantity(id, _) => any kind: Kind {
      on_paper(dossier, kind, :quantity(id)) is :figure(stated)
        and stated != line_on(dossier, :invoice, id).quantity
    }
    :amount(_) => any kind: Kind {
      totals.value_by(dossier, kind) is some(value) and value.units != units(dossier.shipment.total)
    }
    else => false
  }
}

pub spec fn awaits_figures(dossier: Dossier, today: Date) -> Bool {
  any change: Change {
    is_called_for(dossier, day_after_waiting(dossier, today), change)
      and is_contradicted(dossier, change)
  }
}

// Whether a credit is the same dossier's, but for concessions that have been made.
pub spec fn is_conceded(dossier: Dossier, amended: Credit) -> Bool {
  opaque
  credit = dossier.credit
  identical(amended.required, credit.required)
    and (amended.expiry == credit.expiry
      or (amended.expiry is some(date) and is_a_concession(dossier, :expiry(date))))
    and (amended.latest_shipment == credit.latest_shipment
      or (amended.latest_shipment is some(date)
        and is_a_concession(dossier, :latest_shipment(date))))
    and (amended.period == credit.period
      or (amended.period is some(days) and is_a_concession(dossier, :period(days))))
    and (amended.amount == credit.amount or units(amended.amount) == drawn(dossier))
    and (amended.allows_partial or not credit.allows_partial)
    and (amended.allows_transshipment or not credit.allows_transshipment)
    and (amended.allows_claused_bill or not credit.allows_claused_bill)
    and amended.items.size == credit.items.size
    and every at, item in credit.items {
      amended.items[at].id == item.id
        and (amended.items[at].quantity == item.quantity
          or units(amended.items[at].quantity) == shipped(dossier, item))
    }
}

pub proof fn only_concessions_are_called_for(
  dossier: Dossier,
  amended: Dossier,
  day: Date,
  change: Change,
) {
  require identical(amended, Dossier { ..dossier, credit: amended.credit })
  require is_conceded(dossier, amended.credit) and is_called_for(amended, day, change)

  claim is_a_concession(dossier, change)
}

// This is the harm of applying a request, whatever it asks for: no deadline comes sooner and no
// limit is lower. A credit with no latest date of shipment doesn't gain one.
pub spec fn is_no_stricter(before: Credit, after: Credit) -> Bool {
  is_no_sooner(before.expiry, after.expiry)
    and is_no_sooner(before.latest_shipment, after.latest_shipment)
    and (before.latest_shipment is not none or after.latest_shipment is none)
    and (after.period else 0) >= (before.period else 0)
    and units(after.amount) >= units(before.amount)
    and after.items.size == before.items.size
    and every at, item in before.items {
      after.items[at].id == item.id and units(after.items[at].quantity) >= units(item.quantity)
    }
}

spec fn is_no_sooner(before: Date?, after: Date?) -> Bool {
  if before is some(was) { after is some(now) and now >= was } else { true }
}

// Whether a credit has a later date, a longer period or a higher limit than a change asks for.
pub spec fn gives_more(credit: Credit, change: Change) -> Bool {
  match change {
    :expiry(date) => credit.expiry is some(given) and given > date
    :latest_shipment(date) => if credit.latest_shipment is some(given) {
      given > date
    } else {
      true
    }
    :period(days) => credit.period is some(given) and given > days
    :amount(total) => units(credit.amount) > total.units
    :quantity(id, total) => any item in credit.items {
      item.id == id and units(item.quantity) > total.units
    }
    else => false
  }
}

// Whether a credit says what a change asks for.
pub spec fn grants(credit: Credit, change: Change) -> Bool {
  match change {
    :expiry(date) => credit.expiry == date
    :latest_shipment(date) => credit.latest_shipment == date
    :period(days) => credit.period == days
    :amount(amount) => credit.amount == amount
    :quantity(id, total) => every item in credit.items { item.id != id or item.quantity == total }
    :wording(subject, text) => reads(credit, subject, text)
    :allow_partial => credit.allows_partial
    :allow_transshipment => credit.allows_transshipment
    :allow_claused_bill => credit.allows_claused_bill
  }
}

spec fn reads(credit: Credit, subject: Subject, text: Text) -> Bool {
  match subject {
    :term(term) => credit.terms.get(term) == text
    :description(id) => every item in credit.items { item.id != id or item.description == text }
    :unit(id) => every item in credit.items { item.id != id or item.unit == text }
    :price(id) => every item in credit.items {
      item.id != id or item.price == figures.parse(text, 4)
    }
    :packages | :gross_weight | :quantity(_) => true
  }
}

pub spec fn share_a_field(first: Change, second: Change) -> Bool {
  match (first, second) {
    (:expiry(_), :expiry(_)) | (:latest_shipment(_), :latest_shipment(_)) => true
    (:period(_), :period(_)) | (:amount(_), :amount(_)) => true
    (:quantity(one, _), :quantity(other, _)) => one == other
    (:wording(one, _), :wording(other, _)) => one == other
    else => first == second
  }
}

// Whether no other change is about the same field.
pub spec fn is_unrivaled(change: Change, changes: [Change]) -> Bool {
  every other in changes { other == change or not share_a_field(other, change) }
}

// Whether two credits agree in all that these changes aren't about.
pub spec fn is_rest_unchanged(before: Credit, after: Credit, changes: [Change]) -> Bool {
  Credit { expiry, latest_shipment, period, amount, items, terms, .. } = after
  Credit { allows_partial, allows_transshipment, allows_claused_bill, .. } = after
  identical(after, Credit {
    ..before,
    expiry,
    latest_shipment,
    period,
    amount,
    items,
    terms,
    allows_partial,
    allows_transshipment,
    allows_claused_bill,
  })
    and every other: Change {
      (any change in changes { share_a_field(change, other) })
        or grants(after, other) == grants(before, other)
    }
}
