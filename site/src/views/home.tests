import test_tabs { css, open_tab }
import ./browsing { save, today }

with test_tabs

test "credits are listed by deadline, with their status" {
  tab = open_tab("/")
  tab.click("Try a sample")
  tab.back()

  var urgent = sample.compliant(today)
  urgent.credit.expiry = today
  save(tab, "urgent", urgent)
  tab.reload()
  expect tab.texts(css("td")) == [
    "ELB-LC-204817",
    "NORDLICHT HANDELS GMBH, HAMBURG",
    "USD 187,000.00",
    "1 Mar 2027 · Today is the last day",
    "Ready to present",
    "ELB-LC-204817",
    "NORDLICHT HANDELS GMBH, HAMBURG",
    "USD 187,000.00",
    "16 Mar 2027 · 15 days left",
    "Needs amendment",
  ]
}
