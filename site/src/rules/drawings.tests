import ./examination { clear, examine }
import ./figures { Figure }
import ./helpers { bulk, january_8, outline }

// Enters the papers for some more of a credit for 100 cartons.
fn ship(edit dossier: Dossier, cartons: Figure) {
  dossier.shipment = bulk(january_8, cartons, "CTNS").shipment
  dossier.shipment.document_to_edit(:invoice).number = "INV-{dossier.earlier.size}"
}

test "shipments that follow each other can use up the credit, and no more" {
  var dossier = bulk(january_8, 0, "CTNS")
  dossier.credit.allows_partial = true
  for cartons in [40, 35] {
    ship(edit dossier, figures.Number(cartons))
    expect clear(dossier, january_8) is not none
    start_next(edit dossier, "shipment-{cartons}")
    expect clear(dossier, january_8) is none
  }

  expect dossier.earlier.map(drawing => drawing.reference) == ["INV-0", "INV-1"]
  expect dossier.earlier.all(drawing => drawing.shipped_on == january_8.plus_days(-6))
  ship(edit dossier, 25)
  expect clear(dossier, january_8) is not none
  ship(edit dossier, 26)
  expect outline(examine(dossier, january_8))
    == [(:amend, "Too much shipped of item 1"), (:amend, "Credit overdrawn")]
}
