import test_tabs { css }
import ../rules/sample
import ./browsing { open_saved, today }

with test_tabs

test "each gauge adds this shipment to the earlier ones" {
  tab = open_saved(sample.flawed(today), "check")
  expect tab.texts(css(".balance b")) == ["15,180.00 USD left", "300 PCS over", "6,000 PCS left"]
  expect tab.texts(css(".balance small")) == [
    "99,600.00 + 81,570.00 of 196,350.00 (with +5%)",
    "6,000 + 4,800 of 10,500 (with +5%)",
    "8,000 + 7,000 of 21,000 (with +5%)",
  ]
  expect tab.attribute(css(".is-over .current"), "style") == "left: 55.6%; width: 44.4%;"
  expect tab.attribute(css(".is-over .line"), "style") == "left: 97.2%;"
}

test "a blank credit has no gauges, and says what it needs" {
  tab = open_saved(Dossier {}, "check")
  expect tab.count(css(".gauge")) == 0
  expect tab.is_visible("This needs the credit's amount.")
  expect tab.texts(css(".tone-enter .link")) == ["Credit", "Commercial invoice", "Bill of lading"]
}

test "the quantities' tolerance is separate from the amount's" {
  tab = open_saved(sample.flawed(today), "credit")
  tab.type("Quantity over, %", "10")
  tab.click(css("[role=tab]", showing: "Check"))
  expect tab.texts(css(".balance b")) == ["15,180.00 USD left", "200 PCS left", "7,000 PCS left"]
}
