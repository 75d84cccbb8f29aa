import test_tabs { css, open_tab }
import ../rules/sample
import ./browsing { open_saved, stamp, today }

with test_tabs

test "the sample's findings are divided between the buyer and the clerk" {
  tab = open_tab("/")
  tab.click("Try a sample")
  expect stamp(tab) == "needs amendment"
  expect tab.texts(css(".tone-amend h3")) == ["Late shipment", "Too much shipped of item 1"]
  expect tab.texts(css(".tone-correct h3")) == ["Description of item 1 differs", "Underinsured"]
  expect tab.texts(css(".tone-keep h3")) == ["Beneficiary differs"]
  expect tab.has_text(
    css(".findings.tone-amend"),
    "23 Feb 2027, 2 days after the latest date of 21 Feb",
  )
  expect tab.has_text(
    css(".findings.tone-correct"),
    "USD 89,727.00, which is 110% of USD 81,570.00",
  )
}

test "a finding leads to its document, and goes once that's corrected" {
  var dossier = sample.compliant(today)
  dossier.shipment.insured = 71_650
  tab = open_saved(dossier, "check")
  expect stamp(tab) == "needs correction"
  tab.click("Go to Insurance certificate")
  expect tab.texts(css(".note strong")) == ["Underinsured"]
  tab.type("Insured amount", "")
  expect stamp(tab) == "incomplete"
  expect tab.texts(css(".note")) == ["To enter: Insured amount"]
  tab.type("Insured amount", "78,815")
  expect stamp(tab) == "ready to present"
}

test "a difference stays in view whatever is decided about it" {
  var dossier = sample.compliant(today)
  dossier.shipment.line_to_edit(:bill_of_lading, "panels").description = "LIGHTING"
  tab = open_saved(dossier, "check")
  expect tab.texts(css(".tone-correct .found")) == ["LIGHTING"]
  tab.click("Ask the buyer to amend")
  expect tab.texts(css(".tone-amend .found")) == ["LIGHTING"]
  tab.click("Present as it is")
  expect tab.texts(css(".tone-keep .found")) == ["LIGHTING"]
  expect stamp(tab) == "ready to present"
}

test "a double click decides only one difference" {
  var dossier = sample.compliant(today)
  dossier.shipment.line_to_edit(:bill_of_lading, "panels").description = "LIGHTING"
  dossier.shipment.line_to_edit(:bill_of_lading, "downlights").description = "BANANAS"
  tab = open_saved(dossier, "check")

  // Asking about layout moves the test to a real browser, where the rows do shift.
  expect not tab.overflows_horizontally(css("html"))
  tab.double_click(css("article:first-of-type button", text: "Present as it is"))
  expect tab.texts(css(".tone-correct .found")) == ["BANANAS"]
}

test "a forgotten earlier shipment overdraws the credit" {
  tab = open_saved(sample.compliant(today), "earlier")
  tab.click("Add an earlier shipment")
  expect stamp(tab) == "incomplete"
  tab.type(css(".entry + .entry .removable input[inputmode]"), "25,100.01")
  tab.click(css("[role=tab]", showing: "Check"))
  expect tab.texts(css(".tone-amend article p")) == [
    "USD 124,700.01 earlier and USD 71,650.00 now make USD 196,350.01, "
      + "which is USD 0.01 over the limit of USD 196,350.00.",
  ]
}
