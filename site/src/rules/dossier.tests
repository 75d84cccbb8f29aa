import ./helpers { january_8 }
import ./sample
import ./shipment { Decision }

// The page's first release wrote this file, so don't bring it up to date.
const first_layout: [u8] = embed "golden/first_layout.json"

test "a dossier survives being saved, however little of it is filled in" (dossier: Dossier) {
  expect json.try_decode<Dossier>(json.encode(dossier)) == dossier
}

test "a credit that the first release saved opens with all its entries" {
  var entered = sample.flawed(january_8)
  entered.credit.terms[:loading_port] = "ANY PORT IN CHINA"
  entered.shipment.document_to_edit(:invoice).terms[:loading_port] = "SHANGHAI, CHINA"
  entered.shipment.charges = 350
  entered.shipment.deduction = 350
  entered.shipment.decisions = ["SHANGHAI, CHINA", "YANTIAN, CHINA"].map(found => {
    Decision { subject: :term(:loading_port), expected: "ANY PORT IN CHINA", found, choice: :keep }
  })

  expect Dossier.from_file(first_layout.utf8_lossy()) == entered
}
