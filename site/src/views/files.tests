import test_tabs { css, open_tab }
import ../rules/sample
import ./browsing { open_saved, today }

with test_tabs

test "a credit can be saved to a file, deleted, and opened again" {
  tab = open_saved(sample.flawed(today), "check")
  before = tab.texts(css("article"))
  tab.click("More")
  tab.click("Save to a file")
  file = tab.downloads()[0]
  expect file.name == "ELB-LC-204817.json"

  tab.click("More")
  tab.click("Delete this credit")
  tab.click("Delete")
  expect tab.texts(css("h1")) == ["Find the discrepancy before the bank does."]

  tab.add_file(file.name, "application/json", file.body)
  tab.type(css("input[type=file]"), file.name)
  expect tab.texts(css("article")) == before
}

test "any other file is refused" {
  var doubled = sample.compliant(today)
  doubled.credit.items[1].id = "panels"
  tab = open_tab("/")
  tab.add_file(
    "other.json",
    "application/json",
    each("hello", `{"a": 1}`, json.encode(doubled)).bytes,
  )
  tab.type(css("input[type=file]"), "other.json")
  expect tab.is_visible("That isn't a file that this page saved.")
}
