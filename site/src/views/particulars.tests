import test_tabs { css }
import ../rules/sample
import ./browsing { open_saved, today }

with test_tabs

test "charges are added to the invoice's lines, and deductions are taken off" {
  tab = open_saved(sample.compliant(today), "documents")
  tab.type("Charges added", "350")
  tab.type("Deductions", "2,000")
  expect tab.texts(css(".note small"))
    == ["Its total is USD 71,650.00, but its lines come to USD 70,000.00."]
}

test "each of the bill of lading's particulars has its own finding" {
  tab = open_saved(sample.compliant(today), "credit")
  tab.click("Transshipment allowed")
  tab.click("Documents")
  tab.click(css("[role=tab]", text: "Bill of lading"))
  tab.click("It's clean, with no remark about damage")
  expect tab.texts(css(".note strong")) == ["Claused bill of lading"]
  tab.click("It says “shipped on board”")
  tab.type("Route", "Transshipped, not in containers")
  expect tab.texts(css(".note strong"))
    == ["No on-board notation", "Claused bill of lading", "Transshipment prohibited"]
}

test "an effective date rescues an insurance certificate that's dated late" {
  tab = open_saved(sample.compliant(today), "documents")
  tab.click("Insurance")
  tab.type("Date of issue", "2027-02-24")
  expect tab.texts(css(".note strong")) == ["Insured after shipment"]
  tab.type("Cover effective from", "2027-02-23")
  expect tab.texts(css(".note strong")) == []
}
