import ./choices
import ./differences
import ./figures { Figure }
import ./helpers { Slip, bulk, day, january_8, make_slip }
import ./sample
import ./shipment { Choice }
import ./terms { Kind, Term }
import ./totals

test "only the buyer's findings are asked for" {
  expect changes_needed(sample.flawed(january_8), january_8)
    == [:latest_shipment(day("2027-01-02")), :quantity("panels", 10_800)]
}

test "deadlines that would pass while waiting are extended too" {
  changes = changes_needed(sample.flawed(january_8), day("2027-01-24"))
  expect changes == [
    :expiry(day("2027-01-31")), :latest_shipment(day("2027-01-02")), :quantity("panels", 10_800),
    :period(29),
  ]
}

test "a near deadline is no reason for an amendment by itself" {
  expect changes_needed(sample.compliant(january_8), day("2027-01-23")) == []
}

test "a new amount is given with its increase" {
  expect describe(sample.compliant(january_8).credit, [:amount(200_000.5)])[0] == Request {
    field: "32B",
    name: "Amount",
    now_reads: "USD 187,000.00",
    should_read: "USD 200,000.50",
    note: "This is an increase of USD 13,000.50.",
  }
}

type Mishap =
  | ship_later(u8)
  | ship_panels(u16)
  | reprice(u8)
  | reword(Kind, Term, Text)
  | redescribe(Kind, Text)
  | prohibit_partial
  | forget_earlier
  | transship
  | clause

fn suffer(edit dossier: Dossier, mishap: Mishap) {
  match mishap {
    :ship_later(days) => dossier.shipment.shipped_on = january_8.plus_days(days)
    :ship_panels(count) => for kind in Kind.all {
      dossier.shipment.line_to_edit(kind, "panels").quantity = Number(count)
    }
    :reprice(price) => dossier.shipment.line_to_edit(:invoice, "panels").price = Number(price)
    :reword(kind, term, text) => dossier.shipment.document_to_edit(kind).terms[term] = text
    :redescribe(kind, text) => dossier.shipment.line_to_edit(kind, "panels").description = text
    :prohibit_partial => dossier.credit.allows_partial = false
    :forget_earlier => dossier.earlier.clear()
    :transship => (dossier.credit.allows_transshipment, dossier.shipment.routing) = (false, :loose)
    :clause => dossier.shipment.is_clean = false
  }
}

fn needs_buyer(take dossier: Dossier, changes: [Change], day: Date) -> Bool {
  for change in changes { apply(edit dossier.credit, change) }
  examine(dossier, day).any(found => found.remedy == :amend)
}

test "one amendment is enough, and every change in it is needed" (mishaps: [Mishap; 4], delay: u8) {
  var dossier = sample.compliant(january_8)
  for mishap in mishaps { suffer(edit dossier, mishap) }
  dossier.shipment.total = totals.invoice_sum(dossier) else panic("the invoice is complete")
  for difference in differences.find_all(dossier) {
    choices.decide(edit dossier, difference, :amend)
  }

  asked_on = january_8.plus_days(delay) else panic("that's this year")
  arrival = asked_on.plus_days(7) else panic("that's this year")
  changes = changes_needed(dossier, asked_on)
  expect changes.is_empty() == not needs_buyer(dossier, [], asked_on)
  expect changes.is_empty() or not needs_buyer(dossier, changes, arrival)
  for left_out in changes {
    expect needs_buyer(dossier, changes.filter(change => change != left_out), arrival)
  }
}

test "a dash for a port isn't taken for where the ship went while the bill of lading has none" {
  var dossier = sample.compliant(january_8)
  dossier.shipment.document_to_edit(:bill_of_lading).terms[:loading_port] = ""
  dossier.shipment.document_to_edit(:origin).terms[:loading_port] = "-"
  expect changes_needed(dossier, january_8) == []
}

test "a new unit that has no tolerance brings its quantity into the same request" {
  var dossier = bulk(january_8, 102, "CTNS")
  dossier.credit.items[0].unit = "MT"
  dossier.credit.amount = 81_600
  choices.decide(edit dossier, differences.find_all(dossier)[0], :amend)
  changes = changes_needed(dossier, january_8)
  expect changes == [:wording(:unit("resin"), "CTNS"), :quantity("resin", 102)]
  expect describe(dossier.credit, changes)[0]
    == Request { field: "45A", name: "Unit of RESIN", now_reads: "MT", should_read: "CTNS" }

  dossier.shipment.requested = changes
  grant_request(edit dossier)
  expect examine(dossier, january_8) == []
}

test "a price that's asked for is the one that the credit gets" (price: Figure) {
  var credit = sample.compliant(january_8).credit
  apply(edit credit, :wording(:price("panels"), figures.show_entered(price, places: 2)))
  expect credit.items.map(item => item.price) == [price, 3.15]
}

test "a request has a new price just if that will be in the invoice's unit and currency" {
  (unit, is_same_unit) = each(("MT", true), ("M/T", true), ("METRIC TONS", true), ("KGS", false))
  (currency, is_same_currency) = each(("USD", true), ("usd", true), ("EUR", false))
  (for_unit, for_currency) = (each(Choice.all), each(Choice.all))
  var dossier = bulk(january_8, 100, "MT")
  dossier.credit.allows_partial = true
  dossier.shipment.document_to_edit(:invoice).terms[:currency] = currency
  edit line = dossier.shipment.line_to_edit(:invoice, "resin")
  (line.unit, line.price) = (unit, 0.8)
  dossier.shipment.total = 80
  for one in differences.find_all(dossier) {
    choices.decide(edit dossier, one, match one.subject {
      :price(_) => :amend
      :unit(_) => for_unit
      else => for_currency
    })
  }

  changes = changes_needed(dossier, january_8)
  expect changes.has(:wording(:price("resin"), "0.80"))
    == ((is_same_unit or changes.has(:wording(:unit("resin"), unit)))
      and (is_same_currency or changes.has(:wording(:term(:currency), currency))))
}

test "a request that allows no days is for today" {
  var dossier = sample.compliant(january_8)
  dossier.days_for_amendment = none
  expect changes_needed(dossier, day("2027-01-24")) == [:period(22)]
}

test "a request waits while the invoice and the packing list are over by different amounts" {
  var dossier = bulk(january_8, 110, "CTNS")
  dossier.shipment.line_to_edit(:invoice, "resin").quantity = each(1_100, 101)
  dossier.shipment.total = totals.invoice_sum(dossier) else panic("the invoice is complete")
  expect examination.verdict(dossier, examine(dossier, january_8)) == :needs_amendment
  expect changes_needed(dossier, january_8) == []
}

test "a request waits for a total that doesn't add up only if it would quote that total" {
  var dossier = bulk(january_8, 110, "CTNS")
  dossier.shipment.total = 880_000
  expect changes_needed(dossier, january_8) == []
  dossier.credit.amount = 900_000
  dossier.credit.allows_partial = true
  expect changes_needed(dossier, january_8) == [:quantity("resin", 110)]
}

test "no slip of the clerk's gets another figure into a request" (slip: Slip) {
  var dossier = bulk(january_8, 110, each("MT", "CTNS"))
  needed = changes_needed(dossier, january_8)
  expect needed == [:amount(88_000), :quantity("resin", 110)]
  make_slip(edit dossier, slip)
  asked = changes_needed(dossier, january_8)
  expect asked.all(change => needed.has(change))

  // The clerk is never left waiting with nothing to correct.
  expect asked == needed or examine(dossier, january_8).any(found => found.remedy == :correct)
}

test "applying a request leaves whatever is later, longer or higher, and sets the rest" {
  var dossier = sample.compliant(january_8)
  dossier.credit.latest_shipment = each(some(day("2027-01-05")), none)
  var expected = copy dossier.credit
  dossier.shipment.requested = [
    :expiry(day("2027-01-29")), :latest_shipment(day("2027-01-04")), :period(20), :amount(186_999),
    :quantity("panels", 9_999), :quantity("downlights", 20_001), :wording(:price("panels"), "1.00"),
  ]

  grant_request(edit dossier)
  expected.items[0].price = 1
  expected.items[1].quantity = 20_001
  expect dossier.credit == expected
}
