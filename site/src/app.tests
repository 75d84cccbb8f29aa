import test_tabs { css, open_tab, role }

with test_tabs

test "a credit's terms are saved as they're typed" {
  tab = open_tab("/")
  tab.click("Enter a credit")
  tab.type("Credit number", "LC-77")
  tab.type("Amount", "125000.5")
  tab.type("Expiry date", "2027-03-31")
  tab.click("Partial shipments allowed")
  tab.reload()
  expect tab.texts(css("h1")) == ["LC-77"]
  expect tab.value("Amount") == "125,000.50"
  expect tab.value("Expiry date") == "2027-03-31"
  expect tab.value("Days to present") == "21"
  expect not tab.is_checked("Partial shipments allowed")
}

test "a figure that can't be read is pointed out, and the old one isn't kept" {
  tab = open_tab("/")
  tab.click("Enter a credit")
  tab.type("Amount", "900")
  tab.type("Amount", "12,50")
  tab.type("Amount over, %", "100")
  expect tab.value("Amount") == "12,50"
  expect tab.texts(css(".field [role=alert]"))
    == ["Enter a number such as 1,250.50, with up to 2 decimals.", "Enter a whole number up to 99."]
  tab.reload()
  expect tab.value("Amount") == ""
}

test "removing an item asks first, and leaves the others as they were" {
  tab = open_tab("/")
  tab.click("Enter a credit")
  tab.click("Add an item")
  tab.type("Description", "BOLTS")
  tab.click("Add an item")
  tab.type(css(".entry + .entry .removable textarea"), "NUTS")
  tab.click("Remove item 1")
  tab.click("Cancel")
  expect tab.count(css(".entry")) == 2
  tab.click("Remove item 1")
  tab.click("Remove")
  expect tab.value("Description") == "NUTS"
}

test "insurance and other documents can be called for" {
  tab = open_tab("/")
  tab.click("Enter a credit")
  expect not tab.is_visible("Insurance cover, %")
  tab.click(role(:checkbox, "Insurance certificate"))
  tab.click("Add another document")
  tab.type("Other document", "Inspection report")
  tab.reload()
  expect tab.value("Insurance cover, %") == "110"
  expect tab.value("Other document") == "Inspection report"
}
