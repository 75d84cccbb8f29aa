import test_tabs { css, in_row, wait }
import ../rules/helpers { day }
import ../rules/sample
import ./browsing { open_saved, save, show_step, stamp, today }

with test_tabs

test "the sample goes from amendment through correction to its next shipment" {
  tab = open_saved(sample.flawed(today), "letter")
  tab.click("Mark as sent")
  tab.click("Apply to the credit")
  tab.click("Amend")
  expect tab.texts(css("h3"))
    == ["Description of item 1 differs", "Underinsured", "Beneficiary differs"]

  tab.click("Go to Commercial invoice")
  tab.type(css(".entry:first-of-type > .field textarea"), "LED PANEL LIGHT 600X600MM 40W 4000K")
  tab.click(css("[role=tab]", showing: "Insurance"))
  tab.type("Insured amount", "89,727")
  tab.click("Letter")
  expect tab.texts(css(".letter h2")) == ["Cover schedule"]

  tab.click("Start the next shipment")
  tab.click("Close it")
  expect tab.value(css(".entry + .entry textarea")) == "BW-1152"
  tab.click(css("[role=tab]", showing: "Check"))
  expect tab.texts(css(".balance small")) == [
    "181,170.00 + 0.00 of 196,350.00 (with +5%)",
    "10,800 + 0 of 11,340 (with +5%)",
    "15,000 + 0 of 21,000 (with +5%)",
  ]
}

test "canceling leaves the credit unamended" {
  tab = open_saved(sample.flawed(today), "letter")
  tab.click("Mark as sent")
  tab.click("Apply to the credit")
  tab.click("Cancel")
  expect tab.count(css(".letter li")) == 2
}

test "an amendment that arrives days later has the dates that were asked for" {
  var dossier = sample.flawed(today)
  dossier.credit.expiry = today
  tab = open_saved(dossier, "letter")
  tab.click("Mark as sent")
  wait(25h)
  expect tab.texts(css(".letter li strong"))[0] == "9 Mar 2027"
  expect tab.texts(css(".requested strong"))[0] == "8 Mar 2027"
  tab.click("Apply to the credit")
  tab.click("Amend")
  expect tab.texts(css(".deadline strong")) == ["8 Mar 2027"]
}

test "an amendment isn't applied to a credit that another tab has changed meanwhile" {
  var dossier = sample.flawed(today)
  dossier.shipment.requested = [:quantity("panels", 10_800)]
  tab = open_saved(dossier, "letter")
  tab.click("Apply to the credit")
  dossier.credit.items[0].quantity = 12_000
  save(tab, "saved", dossier)
  tab.click("Amend")
  expect tab.is_visible("The credit has changed meanwhile, so nothing was done.")
  tab.click("Credit")
  expect tab.value(in_row("item 1", "Quantity")) == "12,000"
}

test "applying a request leaves the later expiry that the buyer gave" {
  var dossier = sample.compliant(today)
  dossier.credit.expiry = day("2027-02-28")
  dossier.credit.latest_shipment = day("2027-02-21")
  tab = open_saved(dossier, "letter")
  expect tab.texts(css(".letter li strong")) == ["8 Mar 2027", "23 Feb 2027"]
  tab.click("Mark as sent")
  show_step(tab, "Credit")
  tab.type("Expiry date", "30 Apr 2027")
  show_step(tab, "Letter")
  expect tab.texts(css(".requested strong")) == ["8 Mar 2027", "23 Feb 2027"]
  tab.click("Apply to the credit")
  tab.click("Amend")
  expect stamp(tab) == "ready to present"
  show_step(tab, "Credit")
  expect tab.value("Expiry date") == "30 Apr 2027"
  expect tab.value("Latest date of shipment") == "23 Feb 2027"
}
