import ../examination { examine }
import ../helpers { day, january_8, outline }
import ../sample

test "the deadline itself is in time, and the next day isn't" {
  dossier = sample.compliant(january_8)
  expect check(dossier, day("2027-01-23")) == []
  expect outline(check(dossier, day("2027-01-24"))) == [(:amend, "Late presentation")]
}

test "an expiry cuts the period short" {
  var dossier = sample.compliant(january_8)
  dossier.credit.expiry = day("2027-01-10")
  expect check(dossier, day("2027-01-10")) == []
  expect outline(check(dossier, day("2027-01-11"))) == [(:amend, "Credit expired")]
}

test "a plan that has passed doesn't excuse late documents" {
  var dossier = sample.compliant(january_8)
  dossier.shipment.planned_day = january_8
  changes = examine(dossier, day("2027-02-01")).filter_map(found => found.change)
  expect changes == [:expiry(day("2027-02-01")), :period(30)]
}

test "goods may be shipped on the latest date, and not after" {
  var dossier = sample.compliant(january_8)
  dossier.shipment.shipped_on = day("2027-01-05")
  expect check(dossier, january_8) == []
  dossier.shipment.shipped_on = day("2027-01-06")
  expect outline(check(dossier, january_8)) == [(:amend, "Late shipment")]
}

test "a mistyped year and a postdated invoice are the clerk's to fix" {
  var dossier = sample.compliant(january_8)
  dossier.shipment.shipped_on = day("2017-01-02")
  dossier.shipment.document_to_edit(:invoice).date = day("2027-01-09")
  expect outline(check(dossier, january_8))
    == [(:correct, "Late presentation"), (:correct, "Dated after presentation")]
}

test "today isn't checked in place of a day that can't be read" {
  var dossier = sample.compliant(january_8)
  dossier.shipment.document_to_edit(:invoice).date = day("2027-02-02")
  expect check(dossier, day("2027-02-01")).size == 3
  dossier.unreadable[:planned_day] = "3 Feb"
  expect check(dossier, day("2027-02-01")) == []

  // The credit has expired whenever the goods went on board.
  dossier.unreadable.clear()
  dossier.shipment.shipped_on = none
  dossier.unreadable[:shipped_on] = "3 Feb"
  expect outline(check(dossier, day("2027-02-01"))) == [(:amend, "Credit expired")]
}
