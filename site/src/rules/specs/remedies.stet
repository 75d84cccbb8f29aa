// What the buyer has to be asked for. Anything else that's wrong is the clerk's to put right.
import time { Date, days_between }
import ../choices
import ../credit { Item }
import ../differences { Difference }
import ../dossier { Dossier }
import ../finding { Change }
import ../shipment { Shipment }
import ../tally { Standing }
import ../terms { Kind, Subject }
import ../totals
import ../wording
import ./decisions { choices_are_the_same }
import ./entries { line_on, on_paper }
import ./form { is_removed }
import ./particulars { is_new_invoice, paper }
import ./sums { amount_standing, drawn, drawn_earlier, quantity_standing, shipped, shipped_earlier }

pub spec fn is_called_for(dossier: Dossier, day: Date, change: Change) -> Bool {
  opaque
  dates_call_for(dossier, day, change)
    or limits_call_for(dossier, change)
    or carriage_calls_for(dossier, change)
    or wording_calls_for(dossier, change)
}

// What the limits call for follows from the entries, and not from what's done about the letters.
pub proof fn limits_are_the_same(before: Dossier, after: Dossier, change: Change) {
  spec now = after.shipment

  require identical(after, Dossier {
    ..before,
    shipment: Shipment {
      ..before.shipment,
      letter_route: now.letter_route,
      waivers: now.waivers,
      presented_on: now.presented_on,
    },
  })

  claim limits_call_for(after, change) == limits_call_for(before, change)

  prove every measure: Subject {
    is_comparable(after, measure) == is_comparable(before, measure)
  }

  prove amount_calls_for(after, change) == amount_calls_for(before, change)
  prove every item in before.credit.items {
    quantity_calls_for(after, item, change) == quantity_calls_for(before, item, change)
  }
}

pub spec fn dates_call_for(dossier: Dossier, day: Date, change: Change) -> Bool {
  (credit, shipped_on) = (dossier.credit, dossier.shipment.shipped_on)
  if change is :expiry(_) | :period(_) and dossier.unreadable.has(:planned_day) { return false }
  match change {
    :expiry(date) => date == day and credit.expiry is some(expiry) and expiry < day
    :latest_shipment(date) =>
      date == shipped_on and credit.latest_shipment is some(latest) and latest < date
    :period(days) => shipped_on is some(start)
      and days == days_between(start, day)
      and credit.period is some(period)
      and period < days
    else => false
  }
}

pub spec fn carriage_calls_for(dossier: Dossier, change: Change) -> Bool {
  (credit, shipment) = (dossier.credit, dossier.shipment)
  match change {
    :allow_transshipment => shipment.routing == :loose and not credit.allows_transshipment
    :allow_claused_bill => not shipment.is_clean and not credit.allows_claused_bill
    else => false
  }
}

pub spec fn limits_call_for(dossier: Dossier, change: Change) -> Bool {
  (change == :allow_partial
      and not dossier.credit.allows_partial
      and not dossier.earlier.is_empty()
      and not is_listed_twice(dossier))
    or amount_calls_for(dossier, change)
    or any item in dossier.credit.items { quantity_calls_for(dossier, item, change) }
}

pub spec fn amount_calls_for(dossier: Dossier, change: Change) -> Bool {
  opaque
  match change {
    :amount(total) => total.units == drawn(dossier) and is_surely_drawn(dossier, :over)
    :allow_partial => not dossier.credit.allows_partial
      and dossier.shipment.total is not none
      and is_surely_drawn(dossier, :short)
    else => false
  }
}

pub spec fn quantity_calls_for(dossier: Dossier, item: Item, change: Change) -> Bool {
  opaque
  match change {
    :quantity(id, total) => id == item.id
      and total.units == shipped(dossier, item)
      and is_surely_shipped(dossier, item, :over)
    :allow_partial => not dossier.credit.allows_partial
      and line_on(dossier, :invoice, item.id).quantity is not none
      and is_surely_shipped(dossier, item, :short)
    else => false
  }
}

// A total stands so by the invoice, and by every other document's figures too. What those come to
// in money is taken from the code.
pub spec fn is_surely_drawn(dossier: Dossier, how: Standing) -> Bool {
  dossier.credit.amount is not none
    and is_comparable(dossier, :term(:currency))
    and (every item in dossier.credit.items { is_comparable(dossier, :unit(item.id)) })
    and not dossier.unreadable.has(:amount_tolerance(:over))
    and not dossier.unreadable.has(:amount_tolerance(:under))
    and amount_standing(dossier.credit, drawn(dossier)) == how
    and every kind: Kind {
      if totals.value_by(dossier, kind) is some(value) {
        amount_standing(dossier.credit, drawn_earlier(dossier) + value.units) == how
      }
    }
}

pub spec fn is_surely_shipped(dossier: Dossier, item: Item, how: Standing) -> Bool {
  item.quantity is not none
    and is_comparable(dossier, :unit(item.id))
    and not dossier.unreadable.has(:quantity_tolerance(:over))
    and not dossier.unreadable.has(:quantity_tolerance(:under))
    and quantity_standing(dossier.credit, item, shipped(dossier, item)) == how
    and every kind: Kind {
      if on_paper(dossier, kind, :quantity(item.id)) is :figure(stated) {
        quantity_standing(dossier.credit, item, shipped_earlier(dossier, item) + stated.units)
          == how
      }
    }
}

// A total says nothing about a limit if it has this shipment in it twice, or while the invoice's
// unit or currency is another word than it should be, and is still to be corrected.
pub spec fn is_comparable(dossier: Dossier, measure: Subject) -> Bool {
  opaque
  if is_listed_twice(dossier) { return false }
  one = differences.find(dossier, :invoice, measure) else return true
  choices.chosen(dossier, one) != :correct
    or wording.likeness(one.expected, one.found) is :cosmetic | :respelled | :respaced
}

pub spec fn is_listed_twice(dossier: Dossier) -> Bool {
  opaque
  not paper(dossier, :invoice).number.is_blank() and not is_new_invoice(dossier)
}

pub spec fn wording_calls_for(dossier: Dossier, change: Change) -> Bool {
  opaque
  :wording(subject, _) = change else return false
  not is_removed(dossier.credit, subject) and any kind: Kind {
    differences.find(dossier, kind, subject) is some(one)
      and difference_calls_for(dossier, one, change)
  }
}

// The credit is to take a document's wording, or for a port the bill of lading's.
pub spec fn difference_calls_for(dossier: Dossier, difference: Difference, change: Change) -> Bool {
  opaque
  :wording(subject, text) = change else return false
  if subject != difference.subject or choices.chosen(dossier, difference) != :amend { return false }
  if subject is not :term(:loading_port | :discharge_port) { return text == difference.found }
  on_paper(dossier, :bill_of_lading, subject) == :wording(text)
}

pub proof fn rewordings_are_listed(dossier: Dossier, all: [Difference], change: Change) {
  require differences.are_all(dossier, all)

  claim wording_calls_for(dossier, change)
    == any one in all { difference_calls_for(dossier, one, change) }
}
