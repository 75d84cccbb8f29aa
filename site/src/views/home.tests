import test_tabs { css, open_tab }
import ./browsing { save, today }

with test_tabs

test "credits are listed by deadline, with their status" {
  tab = open_tab("/")
  tab.click("Try a sample")
  tab.back()

  var urgent = sample.compliant(today)
  urgent.credit.expiry = today
  save(tab, "urgent", urgent)
  tab.reload()
  expect tab.texts(css("td")) == [
    "ELB-LC-204817",
    "NORDLICHT HANDELS GMBH, HAMBURG",
    "USD 187,000.00",
    "1 Mar 2027 · Today is the last day",
    "Ready to present",
    "ELB-LC-204817",
    "NORDLICHT HANDELS GMBH, HAMBURG",
    "USD 187,000.00",
    "16 Mar 2027 · 15 days left",
    "Needs amendment",
  ]
}

test "a pasted message starts a credit, and other text is refused" {
  tab = open_tab("/")
  tab.click("Paste a SWIFT message")
  tab.type("Text of the MT700", "Dear Ms Chen")
  tab.click("Fill in the form")
  expect tab.has_text(css("dialog [role=alert]"), "No credit number was found.")
  tab.type("Text of the MT700", ":20:LC-9\n:32B:EUR1250,5\n:45A:40 CARTONS OF BOLTS")
  tab.click("Fill in the form")
  expect tab.value("Amount") == "1,250.50"
  expect tab.has_text(css(".telex"), "40 CARTONS OF BOLTS")
}

test "a pasted date that can't be read counts as if it had been typed" {
  set_time_limit(120s)
  (tag, field) =
    each(("31C", "Date of issue"), ("31D", "Expiry date"), ("44C", "Latest date of shipment"))
  (text, is_readable) = each(("270230", false), ("2702", false), ("270226CHINA", true), ("", true))
  tab = open_tab("/")
  tab.click("Paste a SWIFT message")
  tab.paste("Text of the MT700", ":20:LC-9\n:{tag}:{text}")
  tab.click("Fill in the form")
  expect tab.texts(css(".note", showing: "can't be read"))
    == if is_readable { [] } else { ["To enter: {field} (can't be read)"] }
}
