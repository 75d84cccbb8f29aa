import ../helpers { today }
import ../sample
import ../shipment { Line }

fn missing(dossier: Dossier) -> List<(Place, Text)> {
  check(dossier).map(gap => (gap.place, gap.title))
}

test "a complete form lacks nothing" { expect missing(sample.compliant(today)) == [] }

test "a term is needed on a document only if the credit states it" {
  var dossier = sample.compliant(today)
  dossier.shipment.document_to_edit(:bill_of_lading).terms[:notify_party] = " "
  expect missing(dossier) == [(:document(:bill_of_lading), "Notify party")]
  dossier.credit.terms[:notify_party] = ""
  expect missing(dossier) == []
}

test "the credit's number is needed everywhere if the credit says so" {
  var dossier = sample.compliant(today)
  dossier.shipment.document_to_edit(:origin).terms[:credit_number] = ""
  expect missing(dossier) == []
  dossier.credit.wants_number_on_all = true
  expect missing(dossier) == [(:document(:origin), "Credit number")]
}

test "an item that isn't shipped needs a 0, and nothing else" {
  var dossier = sample.compliant(today)
  dossier.shipment.line_to_edit(:invoice, "downlights").quantity = none
  expect missing(dossier) == [(:document(:invoice), "Quantity of item 2")]
  for kind in Kind.all {
    dossier.shipment.document_to_edit(kind).lines["downlights"] = Line {}
  }

  dossier.shipment.line_to_edit(:invoice, "downlights").quantity = 0
  expect missing(dossier) == []
}

test "a blank in an earlier shipment isn't taken for zero" {
  var dossier = sample.compliant(today)
  dossier.earlier[0].quantities["panels"] = none
  expect missing(dossier) == [(:earlier, "Each shipment's amount and quantities")]
}

test "conditions have to be checked again when they change" {
  var dossier = sample.compliant(today)
  dossier.credit.conditions = "ALL DOCUMENTS IN ENGLISH"
  dossier.shipment.checked_conditions = "ALL DOCUMENTS IN ENGLISH"
  expect missing(dossier) == []
  dossier.credit.conditions.add(" AND SIGNED")
  expect missing(dossier) == [(:enclosures, "Your check of the other conditions")]
}
