// The example in README.md, step by step.
import test_tabs { css, open_tab }
import ./views/browsing { show_step, stamp }

with test_tabs

test "the example goes from the sample to a printed cover schedule" {
  set_time_limit(120s)
  tab = open_tab("/")
  tab.click("Try a sample")
  expect stamp(tab) == "needs amendment"
  expect tab.texts(css(".tone-amend h3")) == ["Late shipment", "Too much shipped of item 1"]
  expect tab.texts(css(".tone-correct h3")) == ["Description of item 1 differs", "Underinsured"]
  expect tab.texts(css(".tone-keep h3")) == ["Beneficiary differs"]

  tab.click(css(".tone-correct button", text: "Commercial invoice"))
  description = css(".entry:first-of-type > .field textarea")
  expect tab.value(description).ends_with(" 400K")
  tab.type(description, "LED PANEL LIGHT 600X600MM 40W 4000K")
  expect tab.texts(css(".entry:first-of-type > .field .success")) == ["✓ Same as the credit"]

  tab.click(css("[role=tab]", showing: "Insurance"))
  expect tab.is_visible("Underinsured")
  tab.type("Insured amount", "89,727")
  expect not tab.is_visible("Underinsured")

  show_step(tab, "Letter")
  expect tab.texts(css(".letter li dd"))
    == ["21 Feb 2027", "23 Feb 2027", "10,000 PCS", "10,800 PCS"]
  tab.click("Print")

  for button in ["Mark as sent", "Apply to the credit", "Amend"] { tab.click(button) }
  expect stamp(tab) == "ready to present"

  tab.click("See the cover schedule")
  expect tab.is_visible("USD 81,570.00") and tab.count(css(".letter tbody tr")) == 6
  tab.click("Print")
  tab.set_printing(true)
  expect tab.is_visible("Cover schedule") and not tab.is_visible("Print")
}
