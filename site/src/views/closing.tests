import test_tabs { css }
import ../rules/helpers { late_sample, on_waiver_route }
import ../rules/sample
import ./browsing { open_saved, save, today }

with test_tabs

test "a shipment that another tab has closed isn't closed twice" {
  var dossier = sample.compliant(today)
  tab = open_saved(dossier, "letter")
  tab.click("Start the next shipment")
  drawings.start_next(edit dossier, "second")
  save(tab, "saved", dossier)
  tab.click("Close it")
  expect tab.is_visible("The credit has changed meanwhile, so nothing was done.")
  tab.click("Earlier shipments")
  expect tab.count(css(".entry")) == 2
}

test "a shipment that was presented last month can still be closed" {
  last_month = today.plus_days(-30) else panic("that's this year")
  tab = open_saved(sample.compliant(last_month), "letter")
  tab.click("Start the next shipment")
  tab.click("Close it")
  expect tab.value(css(".entry + .entry textarea")) == "BW-1152"
}

test "papers that never complied can't be closed on the amendment route, early or late" {
  entered_on = today.plus_days(each(0, -30)) else panic("that's this year")
  tab = open_saved(sample.flawed(entered_on), "letter")
  expect tab.is_visible("Amendment request")
  expect not tab.is_visible("Start the next shipment")
}

test "closing is worded for papers that complied, or for those that went with discrepancies" {
  set_time_limit(120s)
  kept = "Its amount and quantities are kept. Its documents are cleared, so print the"
  (dossier, condition, detail, answers) = each(
    (
      sample.compliant(today),
      "these papers reached the bank in time",
      "{kept} schedule first.",
      ["Cancel", "Close it"],
    ),
    (
      on_waiver_route(late_sample(today)),
      "the bank has paid or accepted these papers",
      "If so, this shipment is closed. {kept} letters first.",
      ["No", "Yes"],
    ),
  )
  tab = open_saved(dossier, "letter")
  expect tab.is_visible(
    "If {condition} and more is to follow, count them among the earlier shipments."
  )
  tab.click("Start the next shipment")
  expect tab.is_visible(detail) and answers.all(answer => tab.is_visible(answer))
}
