// Whose name the buyer may be asked to make the beneficiary.
import test_tabs { css }
import ../../rules/sample
import ../browsing { open_saved, today }
import ./choosing { amend_button, choices_on, expect_no_request, with_amendment_chosen }

with test_tabs

test "the forwarder can't be made the beneficiary, even by a choice that's already saved" {
  var dossier = sample.compliant(today)
  dossier.shipment.document_to_edit(:bill_of_lading).terms[:beneficiary] = "PEARL FORWARDING LTD"
  if each(false, true) {
    dossier = with_amendment_chosen(dossier, :term(:beneficiary))
  }

  tab = open_saved(dossier, "check")
  expect choices_on(tab, "Beneficiary differs") == ["Correct the document", "Present as it is"]
  expect_no_request(tab)
}

test "the beneficiary can be amended to the invoice's wording" {
  name = "SHENZHEN BRIGHTWELL OPTICS CO., LTD."
  var dossier = sample.compliant(today)
  dossier.shipment.document_to_edit(:invoice).terms[:beneficiary] = name
  tab = open_saved(dossier, "check")
  tab.click(amend_button)
  tab.click("See the amendment request")
  expect tab.texts(css(".letter li strong")) == [name]
}
