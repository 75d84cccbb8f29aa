import ../helpers { day, january_8, outline }
import ../sample

test "an invoice has to add up to the cent, with its charges and deductions" {
  var dossier = sample.compliant(january_8)
  dossier.shipment.charges = 350
  dossier.shipment.deduction = 2_000
  dossier.shipment.insured = 79_201
  dossier.shipment.total = 70_000
  expect check(dossier) == []
  dossier.shipment.total = 70_000.01
  expect outline(check(dossier)) == [(:correct, "Invoice doesn't add up")]
}

test "a line too large to work out doesn't pass for correct" {
  var dossier = sample.compliant(january_8)
  dossier.shipment.line_to_edit(:invoice, "panels").price = 999_999_999_999
  expect outline(check(dossier)) == [(:correct, "Invoice doesn't add up")]
}

test "insurance covers 110% of the value before an advance payment" {
  var dossier = sample.compliant(january_8)
  dossier.shipment.deduction = 21_650
  dossier.shipment.total = 50_000
  dossier.shipment.insured = 78_814.99
  expect outline(check(dossier)) == [(:correct, "Underinsured")]
  _ = dossier.credit.required.swap_remove(:insurance)
  expect check(dossier) == []
}

test "insurance that's dated after shipment has to take effect by then" {
  var dossier = sample.compliant(january_8)
  dossier.shipment.document_to_edit(:insurance).date = day("2027-01-03")
  expect outline(check(dossier)) == [(:correct, "Insured after shipment")]
  dossier.shipment.covered_from = day("2027-01-02")
  expect check(dossier) == []
}

test "containers may be transshipped whatever the credit says" {
  var dossier = sample.compliant(january_8)
  dossier.credit.allows_transshipment = false
  dossier.shipment.routing = :in_containers
  expect check(dossier) == []
  dossier.shipment.routing = :loose
  expect outline(check(dossier)) == [(:amend, "Transshipment prohibited")]
}

test "the carrier can add an on-board notation, but can't take back a clause" {
  var dossier = sample.compliant(january_8)
  dossier.shipment.is_on_board = false
  dossier.shipment.is_clean = false
  expect outline(check(dossier))
    == [(:correct, "No on-board notation"), (:amend, "Claused bill of lading")]
}

test "originals stand in for copies, but copies don't for originals" {
  (originals, copies, is_enough) = each((4, 0, true), (3, 0, false), (1, 9, false))
  var dossier = sample.compliant(january_8)
  dossier.shipment.document_to_edit(:invoice).in_hand = Copies { originals, copies }
  expect check(dossier).is_empty() == is_enough
}

test "a bill of lading goes as a full set if the credit gives no number" {
  var dossier = sample.compliant(january_8)
  dossier.credit.required[:bill_of_lading] = Copies {}
  dossier.shipment.document_to_edit(:bill_of_lading).in_hand = Copies { originals: 2, copies: 1 }
  expect check(dossier)[0].detail
    == "The bank needs 3 originals, and you have 2 originals and 1 copy."
}

test "an invoice can't also be an earlier shipment" {
  var dossier = sample.compliant(january_8)
  dossier.earlier[0].reference = "bw-1152 "
  expect outline(check(dossier)) == [(:correct, "Invoice counted twice")]
}

test "the least cover is rounded up to a cent" {
  var dossier = sample.compliant(january_8)
  dossier.shipment.charges = 0.01
  dossier.shipment.total = 71_650.01
  dossier.shipment.insured = 78_815.01
  expect check(dossier)[0].detail.contains("at least USD 78,815.02")
}
