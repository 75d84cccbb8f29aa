import test_tabs { BrowserTab, becomes_true, css, open_tab, role }
import ./rules/sample
import ./views/browsing { open_saved, today }

with test_tabs

test "a credit's terms are saved as they're typed" {
  tab = open_tab("/")
  tab.click("Enter a credit")
  tab.type("Credit number", "LC-77")
  tab.type("Amount", "125000.5")
  tab.type("Expiry date", "2027-03-31")
  tab.click("Partial shipments allowed")
  tab.reload()
  expect tab.texts(css("h1")) == ["LC-77"]
  expect tab.value("Amount") == "125,000.50"
  expect tab.value("Expiry date") == "31 Mar 2027"
  expect tab.value("Days to present") == "21"
  expect not tab.is_checked("Partial shipments allowed")
}

test "a figure that can't be read is pointed out, and the old one isn't kept" {
  tab = open_tab("/")
  tab.click("Enter a credit")
  tab.type("Amount", "900")
  tab.type("Amount", "12,50")
  tab.type("Amount over, %", "100")
  expect tab.value("Amount") == "12,50"
  expect tab.texts(css(".field [role=alert]"))
    == ["Enter a number such as 1,250.50, with up to 2 decimals.", "Enter a whole number up to 99."]
  tab.reload()
  expect tab.value("Amount") == "12,50"
  tab.type("Amount", "")
  tab.reload()
  expect tab.value("Amount") == ""
}

test "removing an item asks first, and leaves the others as they were" {
  tab = open_tab("/")
  tab.click("Enter a credit")
  tab.click("Add an item")
  tab.type("Description", "BOLTS")
  tab.click("Add an item")
  tab.type(css(".entry + .entry .removable textarea"), "NUTS")
  tab.click("Remove item 1")
  tab.click("Cancel")
  expect tab.count(css(".entry")) == 2
  tab.click("Remove item 1")
  tab.click("Remove")
  expect tab.value("Description") == "NUTS"
}

test "insurance and other documents can be called for" {
  tab = open_tab("/")
  tab.click("Enter a credit")
  expect not tab.is_visible("Insurance cover, %")
  tab.click(role(:checkbox, "Insurance certificate"))
  tab.click("Add another document")
  tab.type("Other document", "Inspection report")
  tab.reload()
  expect tab.value("Insurance cover, %") == "110"
  expect tab.value("Other document") == "Inspection report"
}

fn fill(tab: BrowserTab, entries: [(Str, Str)]) {
  for (label, text) in entries { tab.type(label, text) }
}

test "a blank form is filled in all the way to a cover schedule" {
  set_time_limit(120s)
  tab = open_tab("/")
  tab.click("Enter a credit")
  tab.click("Add an item")
  ports = [("Port of loading", "SHEKOU"), ("Port of discharge", "DURBAN")]
  sale = [
    ("Applicant", "ACME"), ("Beneficiary", "BOLT CO"), ("Currency", "EUR"),
    ("Description", "BOLTS"), ("Unit", "KGS"), ("Unit price", "2.5"),
  ]
  fill(tab, ports)
  fill(tab, sale)
  fill(tab, [
    ("Credit number", "LC-1"),
    ("Issuing bank", "CAPE BANK"),
    ("Amount", "2,500"),
    ("Amount over, %", "4"),
    ("Quantity", "1,000"),
    ("Expiry date", "2027-04-01"),
    ("Latest date of shipment", "2027-02-25"),
    ("Days to present", "10"),
  ])

  tab.click("Next: Earlier shipments")
  tab.click("Add an earlier shipment")
  fill(tab, [("Amount drawn", "1,500"), ("Quantity of item 1", "600")])

  tab.click("Next: Commercial invoice")
  fill(tab, sale)
  fill(tab, [
    ("Number", "INV-2"), ("Originals in hand", "1"), ("Quantity", "440"),
    ("Invoice total", "1,100"),
  ])

  tab.click("Next: Bill of lading")
  fill(tab, ports)
  fill(tab, [
    ("Date of issue", "2027-02-26"), ("Shipped on board", "2027-02-25"), ("Originals issued", "3"),
    ("Originals in hand", "3"),
  ])

  tab.click("Next: Check")
  expect tab.texts(css(".balance b")) == ["0.00 EUR left", "10 KGS left"]
  tab.click("See the cover schedule")
  expect tab.texts(css(".facts dd")) == [
    "LC-1", "CAPE BANK", "EUR 2,500.00", "EUR 1,500.00", "EUR 1,100.00", "25 Feb 2027",
    "7 Mar 2027",
  ]
}

test "retyping a date's month by key leaves the rest of it" {
  tab = open_saved(sample.compliant(today), "credit")

  // Asking about layout moves the test to a real browser, which has a caret to move.
  expect not tab.overflows_horizontally(css("html"))
  tab.focus("Expiry date")
  for key in ["home", "right", "right", "right", "delete", "delete", "a", "p"] { tab.press(key) }
  expect tab.value("Expiry date") == "23 apr 2027"
  tab.press("tab")
  expect tab.value("Expiry date") == "23 Apr 2027"
}

test "two tabs can take turns on one credit without losing either's entries" {
  first = open_saved(sample.compliant(today), "credit")
  second = open_tab("/?credit=saved&step=credit")
  first.type("Amount", "190,000")
  expect becomes_true(5s, () => second.value("Amount") == "190,000.00")
  second.type("Days to present", "15")
  expect becomes_true(5s, () => first.value("Days to present") == "15")
  first.reload()
  expect first.value("Amount") == "190,000.00"
}

test "every step fits a phone" {
  set_time_limit(120s)
  tab = open_saved(sample.flawed(today), "credit")
  tab.resize(360, 740)
  for step in navigation.Step.all {
    tab.click(css(".steps [role=tab]", showing: step.label))
    expect not tab.overflows_horizontally(css("html"))
  }
}

test "random use doesn't break the page" {
  set_time_limit(120s)
  tab = open_saved(sample.flawed(today), each(navigation.Step.all).name)
  tab.run_random_steps(40)
}
