import ./helpers { january_8, outline, shipping }
import ./sample
import ./shipment { Shipment }

test "compliant documents are cleared" {
  expect examine(sample.compliant(january_8), january_8) == []
  expect clear(sample.compliant(january_8), january_8)?.day == january_8
}

test "the sample's mistakes are divided between the buyer and the clerk" {
  found = examine(sample.flawed(january_8), january_8)
  expect outline(found) == [
    (:amend, "Late shipment"),
    (:amend, "Too much shipped of item 1"),
    (:keep, "Beneficiary differs"),
    (:correct, "Description of item 1 differs"),
    (:correct, "Underinsured"),
  ]
  expect verdict(sample.flawed(january_8), found) == :needs_amendment
}

test "a harmless difference is reported without holding anything up" {
  var dossier = sample.compliant(january_8)
  dossier.shipment.document_to_edit(:invoice).terms[:loading_port] = "Yantian, China"
  expect outline(examine(dossier, january_8)) == [(:keep, "Port of loading differs")]
  expect clear(dossier, january_8) is not none
}

test "a blank form is incomplete, and isn't taken for a short shipment" {
  expect verdict(Dossier {}, examine(Dossier {}, january_8)) == :incomplete
  var dossier = Dossier { ..sample.compliant(january_8), earlier: [], shipment: Shipment {} }
  dossier.credit.allows_partial = false
  expect verdict(dossier, examine(dossier, january_8)) == :incomplete
}

test "no entry makes the check panic" (dossier: Dossier, day: Date) {
  // `Finding` guarantees this, so the test can fail only by a panic on the way.
  expect examine(dossier, day).all(found => (found.remedy == :amend) == (found.change is not none))
}

test "a shipment of nothing is the clerk's to correct, but one of a single item isn't" {
  expect outline(examine(shipping(0, 0, 0), january_8)) == [(:correct, "Nothing shipped")]
  expect clear(shipping(0, 0, 0), january_8) is none
  expect examine(shipping(0, 7_000, 22_050), january_8) == []
}

test "a shipment of nothing keeps its other findings, and a blank quantity isn't taken for 0" {
  var dossier = Dossier { ..shipping(0, 0, 0), earlier: [] }
  dossier.credit.allows_partial = false
  expect outline(examine(dossier, january_8)) == [
    (:amend, "Too little shipped of item 1"),
    (:amend, "Too little shipped of item 2"),
    (:amend, "Credit underdrawn"),
    (:correct, "Nothing shipped"),
  ]

  dossier = shipping(0, 0, 0)
  dossier.shipment.line_to_edit(:invoice, "panels").quantity = none
  expect verdict(dossier, examine(dossier, january_8)) == :incomplete
}
