import test_tabs { css }
import ../rules/sample
import ./browsing { open_saved, today }

with test_tabs

test "compliant documents get a cover schedule, with any difference still beside it" {
  var dossier = sample.compliant(today)
  dossier.shipment.document_to_edit(:origin).terms[:origin] = "China"
  tab = open_saved(dossier, "check")
  tab.click("See the cover schedule")
  expect tab.texts(css(".facts dd"))[3..]
    == ["USD 187,000.00", "USD 99,600.00", "USD 71,650.00", "23 Feb 2027", "16 Mar 2027"]
  expect tab.texts(css(".letter td")).chunks(4).map(row => row.join("|")) == [
    "Commercial invoice|BW-1152|2|2",
    "Packing list|BW-1152-PL|2|2",
    "Bill of lading|YTNHAM408216|3|2",
    "Insurance certificate|MC-773190|1|1",
    "Certificate of origin|CO-4403-5518|1|1",
    "Draft at sight||2|0",
  ]
  expect tab.texts(css(".found")) == ["China"]
  tab.type("Payment instructions", "Credit our account 4411.")
  tab.click("Copy as text")
  expect (tab.copied() else "").contains("at once.\nCredit our account 4411.")
}

test "an amendment request has only the buyer's changes, and allows time for them" {
  tab = open_saved(sample.flawed(today), "check")
  tab.click("See the amendment request")
  expect tab.texts(css(".letter li dd"))
    == ["21 Feb 2027", "23 Feb 2027", "10,000 PCS", "10,800 PCS"]
  expect tab.has_text(css(".alert"), "You still have 2 things to fix or enter")
  tab.type("Days to allow for the amendment", "23")
  expect tab.texts(css(".letter li strong"))
    == ["24 Mar 2027", "23 Feb 2027", "10,800 PCS", "29 days after shipment"]
}

test "there's no letter while a document is wrong" {
  var dossier = sample.compliant(today)
  dossier.shipment.total = 71_560
  tab = open_saved(dossier, "letter")
  expect tab.count(css(".letter")) == 0
  expect tab.texts(css("h3")) == ["Invoice doesn't add up"]
}

test "there's no request while its totals are incomplete" {
  var dossier = sample.flawed(today)
  dossier.earlier[0].amount = none
  tab = open_saved(dossier, "letter")
  expect tab.is_visible("There's no letter yet")
}

test "only the letter is printed" {
  tab = open_saved(sample.flawed(today), "letter")
  expect tab.is_visible("Beneficiary differs") and tab.is_visible("Documents")
  tab.set_printing(true)
  expect tab.is_visible("Amendment request")
  expect not tab.is_visible("Beneficiary differs") and not tab.is_visible("Documents")
}

test "a schedule goes to the bank that's entered, or else to the issuing bank" {
  tab = open_saved(sample.compliant(today), "letter")
  tab.type("Presenting to", "HARBOR BANK")
  tab.type("Payment instructions", "Call Mei.")
  tab.reload()
  expect tab.texts(css(".addressing strong")) == ["HARBOR BANK"]
  expect (tab.value("Presenting to"), tab.value("Payment instructions"))
    == ("HARBOR BANK", "Call Mei.")
  tab.type("Presenting to", "")
  expect tab.texts(css(".addressing strong")) == ["ELBUFER BANK AG, HAMBURG"]
}

test "a request that waits for the papers to agree says so, and shows where they don't" {
  var dossier = sample.flawed(today)
  dossier.shipment.line_to_edit(:packing_list, "panels").quantity = 4_900
  tab = open_saved(dossier, "letter")
  expect tab.count(css(".letter")) == 0
  expect tab.has_text(css("main"), "so those have to be complete and agree")
  expect tab.is_visible("Quantity of item 1 differs")
}

test "there's no schedule for a shipment of nothing" {
  var dossier = sample.compliant(today)
  for _, edit document in dossier.shipment.documents {
    for _, edit line in document.lines { line.quantity = 0 }
  }

  dossier.shipment.total = 0
  tab = open_saved(dossier, "letter")
  expect tab.is_visible("There's no letter yet")
  expect tab.texts(css(".tone-correct h3")) == ["Nothing shipped"]
}
