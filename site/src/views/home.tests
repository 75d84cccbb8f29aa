import test_tabs { BrowserTab, css, open_tab }
import ../rules/helpers { presented }
import ./browsing { open_saved, save, today }

with test_tabs

test "credits are listed by deadline, with their status" {
  tab = open_tab("/")
  tab.click("Try a sample")
  tab.back()

  var urgent = sample.compliant(today)
  urgent.credit.expiry = today
  save(tab, "urgent", urgent)
  tab.reload()
  expect tab.texts(css("td")) == [
    "ELB-LC-204817",
    "NORDLICHT HANDELS GMBH, HAMBURG",
    "USD 187,000.00",
    "1 Mar 2027 · Today is the last day",
    "Ready to present",
    "ELB-LC-204817",
    "NORDLICHT HANDELS GMBH, HAMBURG",
    "USD 187,000.00",
    "16 Mar 2027 · 15 days left",
    "Needs amendment",
  ]
}

// Types in a field of the saved credit, and reads the list's "Present by".
fn listed_after_typing(tab: BrowserTab, step: Str, field: Str, text: Str) -> List<Text> {
  tab.visit("/?credit=saved&step={step}&sheet=bill_of_lading")
  tab.type(field, text)
  tab.click("All credits")
  tab.texts(css("td:nth-child(4)"))
}

test "the list gives no day while the shipping date or the period can't be told" {
  set_time_limit(120s)
  tab = open_saved(sample.compliant(today), "check")
  for (step, field, text, listed) in [
    ("documents", "Shipped on board", "2027/2/23", "Not known"),
    ("documents", "Shipped on board", "", "23 Mar 2027 · 22 days left"),
    ("documents", "Shipped on board", "23 Feb 2027", "16 Mar 2027 · 15 days left"),
    ("credit", "Days to present", "", "Not known"),
    ("credit", "Days to present", "ten", "Not known"),
  ] {
    expect listed_after_typing(tab, step, field, text) == [listed]
  }
}

test "a credit whose day isn't known comes after those that have one, however they're sorted" {
  set_time_limit(120s)
  tab = open_tab("/")
  for name in ["A", "B", "C", "D"] {
    var dossier = sample.compliant(today)
    match name {
      "A" => dossier.credit.period = none
      "B" => dossier.shipment.shipped_on = none
      "D" => dossier = presented(dossier, today)
      else => {}
    }

    save(tab, name, dossier)
  }

  tab.reload()
  (a, b, c) = ("Not known", "23 Mar 2027 · 22 days left", "16 Mar 2027 · 15 days left")
  d = "16 Mar 2027 · Presented on 1 Mar 2027"
  expect tab.texts(css("td:nth-child(4)")) == [c, b, a, d]
  tab.click("Present by")
  expect tab.texts(css("td:nth-child(4)")) == [c, d, b, a]
  tab.click("Present by")
  expect tab.texts(css("td:nth-child(4)")) == [b, c, d, a]
}

test "the dot stays on the deadline's line, however narrow the list is" {
  set_time_limit(120s)
  tab = open_saved(sample.compliant(today), "check")
  tab.click("All credits")
  for width in [360, 480, 640, 760, 900, 1280] {
    tab.resize(width, 740)
    cell = tab.bounding_box(css("td:nth-child(4) > span"))
    dot = tab.bounding_box(css("td small", showing: "·"))
    expect dot.y < cell.y + dot.height / 2.0 and dot.x > cell.x
  }
}

test "a pasted message starts a credit, and other text is refused" {
  tab = open_tab("/")
  tab.click("Paste a SWIFT message")
  tab.type("Text of the MT700", "Dear Ms Chen")
  tab.click("Fill in the form")
  expect tab.has_text(css("dialog [role=alert]"), "No credit number was found.")
  tab.type("Text of the MT700", ":20:LC-9\n:32B:EUR1250,5\n:45A:40 CARTONS OF BOLTS")
  tab.click("Fill in the form")
  expect tab.value("Amount") == "1,250.50"
  expect tab.has_text(css(".telex"), "40 CARTONS OF BOLTS")
}

test "a pasted date that can't be read counts as if it had been typed" {
  set_time_limit(120s)
  (tag, field) =
    each(("31C", "Date of issue"), ("31D", "Expiry date"), ("44C", "Latest date of shipment"))
  (text, is_readable) = each(("270230", false), ("2702", false), ("270226CHINA", true), ("", true))
  tab = open_tab("/")
  tab.click("Paste a SWIFT message")
  tab.paste("Text of the MT700", ":20:LC-9\n:{tag}:{text}")
  tab.click("Fill in the form")
  expect tab.texts(css(".note", showing: "can't be read"))
    == if is_readable { [] } else { ["To enter: {field} (can't be read)"] }
}
