import ./choices
import ./differences
import ./dossier { Dossier }
import ./examination { examine }
import ./finding { discrepancies }
import ./helpers { bulk, day, january_8, late_sample }
import ./sample

fn stated(dossier: Dossier, on: Date) -> List<Text> {
  discrepancies(examine(dossier, on)).map(one => {
    Statement { title, required, shown, documents } = one.describe("USD")
    [title, required, shown, documents].filter(part => part != "").join(" | ")
  })
}

test "only the buyer's findings are discrepancies, and they have none of the clerk's advice" {
  expect stated(each(sample.flawed(january_8), late_sample(january_8)), january_8) == [
    "Late shipment | Shipment by 31 Dec 2026 | Shipment on 2 Jan 2027",
    "Too much shipped of LED PANEL LIGHT 600X600MM 40W 4000K | At most 10,500 PCS, including any "
      + "tolerance | 10,800 PCS (6,000 PCS earlier and 4,800 PCS now)",
  ]
}

test "the expiry and a late presentation each name the day" {
  expect stated(sample.compliant(january_8), day("2027-01-31")) == [
    "Credit expired | Presentation by 30 Jan 2027 | Presentation on 31 Jan 2027",
    "Late presentation | Presentation within 21 days after shipment | Presentation on 31 Jan 2027, "
      + "29 days after shipment on 2 Jan 2027",
  ]
}

test "a first shipment that's over gives its quantity and its amount" {
  expect stated(bulk(january_8, 106, "MT"), january_8) == [
    "Too much shipped of RESIN | At most 105 MT, including any tolerance | 106 MT",
    "Credit overdrawn | At most USD 80,000.00, including any tolerance | USD 84,800.00",
  ]
}

test "findings that one amendment would cure are still separate discrepancies" {
  var dossier = sample.compliant(january_8)
  dossier.credit.allows_partial = false
  expect stated(dossier, january_8) == [
    "Too little shipped of LED DOWNLIGHT 9W 3000K | At least 19,000 PCS, since partial shipments "
      + "are prohibited | 15,000 PCS (8,000 PCS earlier and 7,000 PCS now)",
    "Credit underdrawn | At least USD 177,650.00, since partial shipments are prohibited | "
      + "USD 171,250.00 (USD 99,600.00 earlier and USD 71,650.00 now)",
    "Partial shipment | A single shipment | Shipment number 2 under this credit",
  ]
}

test "a clause and a transshipment are discrepancies" {
  var dossier = sample.compliant(january_8)
  dossier.credit.allows_transshipment = false
  dossier.shipment.routing = :loose
  dossier.shipment.is_clean = false
  expect stated(dossier, january_8) == [
    "Claused bill of lading | A clean bill of lading | A clause that notes a defect in the goods or "
      + "their packing",
    "Transshipment | No transshipment | Transshipment, not in containers",
  ]
}

test "only the very same wording is one discrepancy, on the documents that are required" {
  var dossier = sample.compliant(january_8)
  dossier.credit.terms[:discharge_port] = "BREMERHAVEN"
  dossier.credit.set_required(:insurance, false)
  dossier.shipment.document_to_edit(:packing_list).terms[:discharge_port] = "Hamburg, Germany"
  expect stated(dossier, january_8) == [
    "Port of discharge differs | BREMERHAVEN | HAMBURG, GERMANY | Commercial invoice, Bill of "
      + "lading, Certificate of origin",
    "Port of discharge differs | BREMERHAVEN | Hamburg, Germany | Packing list",
  ]
}

test "a price is given in money, with its goods" {
  var dossier = sample.compliant(january_8)
  dossier.credit.items[1].price = 3.1
  dossier.shipment.line_to_edit(:invoice, "panels").description = "LAMPS"
  for one in differences.find_all(dossier) { choices.decide(edit dossier, one, :amend) }
  expect stated(dossier, january_8) == [
    "Description differs | LED PANEL LIGHT 600X600MM 40W 4000K | LAMPS | Commercial invoice",
    "Unit price of LED DOWNLIGHT 9W 3000K differs | USD 3.10 | USD 3.15 | Commercial invoice",
  ]
}
