import ../helpers { january_8 }
import ../sample
import ../shipment { Line }

fn missing(dossier: Dossier) -> List<(Place, Text)> {
  check(dossier).map(gap => (gap.place, gap.title))
}

test "a complete form lacks nothing" { expect missing(sample.compliant(january_8)) == [] }

test "a blank figure or date is listed by its field's name" {
  var dossier = sample.compliant(january_8)
  edit credit = dossier.credit
  (credit.amount, credit.expiry, credit.period, credit.cover_percent) = (none, none, none, none)
  edit shipment = dossier.shipment
  (shipment.total, shipment.shipped_on) = (none, none)
  (shipment.originals_issued, shipment.insured) = (none, none)
  edit bill = shipment.document_to_edit(:bill_of_lading)
  (bill.date, bill.in_hand.originals) = (none, none)
  expect missing(dossier).map(((_, title)) => title) == [
    "Amount", "Expiry date", "Days to present", "Insurance cover", "Invoice total", "Date of issue",
    "Originals in hand", "Shipped on board", "Originals issued", "Insured amount",
  ]
}

test "a term is needed on a document only if the credit states it" {
  var dossier = sample.compliant(january_8)
  dossier.shipment.document_to_edit(:bill_of_lading).terms[:notify_party] = " "
  expect missing(dossier) == [(:document(:bill_of_lading), "Notify party")]
  dossier.credit.terms[:notify_party] = ""
  expect missing(dossier) == []
}

test "the credit's number is needed everywhere if the credit says so" {
  var dossier = sample.compliant(january_8)
  dossier.shipment.document_to_edit(:origin).terms[:credit_number] = ""
  expect missing(dossier) == []
  dossier.credit.wants_number_on_all = true
  expect missing(dossier) == [(:document(:origin), "Credit number")]
}

test "an item that isn't shipped needs a 0, and nothing else" {
  var dossier = sample.compliant(january_8)
  dossier.shipment.line_to_edit(:invoice, "downlights").quantity = none
  expect missing(dossier) == [(:document(:invoice), "Quantity of item 2")]
  for kind in Kind.all {
    dossier.shipment.document_to_edit(kind).lines["downlights"] = Line {}
  }

  dossier.shipment.line_to_edit(:invoice, "downlights").quantity = 0
  expect missing(dossier) == []
}

test "a blank in an earlier shipment isn't taken for zero" {
  var dossier = sample.compliant(january_8)
  dossier.earlier[0].quantities["panels"] = none
  expect missing(dossier) == [(:earlier, "Each shipment's amount and quantities")]
}

test "conditions have to be checked again when they change" {
  var dossier = sample.compliant(january_8)
  dossier.credit.conditions = "ALL DOCUMENTS IN ENGLISH"
  dossier.shipment.checked_conditions = "ALL DOCUMENTS IN ENGLISH"
  expect missing(dossier) == []
  dossier.credit.conditions.add(" AND SIGNED")
  expect missing(dossier) == [(:enclosures, "Your check of the other conditions")]
}

// One field of each sort that can leave the form.
fn garbled() -> Dossier {
  var dossier = sample.compliant(january_8)
  fields: List<Field> = [
    :ordered(:price("downlights")),
    :required(:origin, :copies),
    :enclosure("draft", :originals),
    :cover_percent,
    :drawn("first"),
    :shipped("first", "downlights"),
    :stated(:invoice, :quantity("downlights")),
    :insured,
    :in_hand(:origin, :copies),
    :stated(:origin, :packages),
  ]

  dossier.unreadable = Map.of(fields, field => (field, Text("?")))
  dossier
}

fn no_longer_listed(dossier: Dossier) -> List<Text> {
  gone = missing(garbled()).filter(gap => not missing(dossier).has(gap))
  gone.map(((_, title)) => title.replace(" (can't be read)", ""))
}

test "a figure that can't be read is listed by its place and its field" {
  expect missing(garbled()) == [
    (:credit, "Unit price of item 2 (can't be read)"),
    (:credit, "Copies required: Certificate of origin (can't be read)"),
    (:credit, "Originals required: Draft at sight (can't be read)"),
    (:credit, "Insurance cover, % (can't be read)"),
    (:earlier, "Amount drawn in shipment 1 (can't be read)"),
    (:earlier, "Quantity of item 2 in shipment 1 (can't be read)"),
    (:document(:invoice), "Quantity of item 2 (can't be read)"),
    (:document(:insurance), "Insured amount (can't be read)"),
    (:document(:origin), "Copies in hand (can't be read)"),
    (:document(:origin), "Packages (can't be read)"),
  ]
}

test "it stops counting when its item or its shipment is removed" {
  var dossier = garbled()
  _ = dossier.credit.items.pop()
  expect no_longer_listed(dossier)
    == ["Unit price of item 2", "Quantity of item 2 in shipment 1", "Quantity of item 2"]
  expect no_longer_listed(Dossier { ..garbled(), earlier: [] })
    == ["Amount drawn in shipment 1", "Quantity of item 2 in shipment 1"]
}

test "it stops counting when its document is no longer required" {
  var dossier = garbled()
  _ = dossier.credit.required.swap_remove(:origin)
  expect no_longer_listed(dossier)
    == ["Copies required: Certificate of origin", "Copies in hand", "Packages"]

  dossier = garbled()
  _ = dossier.credit.required.swap_remove(:insurance)
  dossier.credit.enclosures.clear()
  expect no_longer_listed(dossier)
    == ["Originals required: Draft at sight", "Insurance cover, %", "Insured amount"]
}

test "a date that can't be read stops counting with its shipment or its document" {
  var dossier = sample.compliant(january_8)
  fields: List<Field> = [:shipped_earlier_on("first"), :dated(:insurance), :covered_from]
  dossier.unreadable = Map.of(fields, field => (field, Text("30 Feb")))
  expect missing(dossier).size == 3
  dossier.earlier.clear()
  expect missing(dossier).size == 2
  _ = dossier.credit.required.swap_remove(:insurance)
  expect missing(dossier) == []
}
