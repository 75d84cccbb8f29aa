import test_tabs { css, wait }
import ../rules/helpers { day }
import ../rules/sample
import ./browsing { open_saved, stamp, today }

with test_tabs

test "the period is drawn as the limit when it ends first" {
  tab = open_saved(sample.compliant(today), "check")
  expect tab.texts(css(".deadline > *")) == ["16 Mar 2027", "15 days left"]
  expect tab.texts(css(".time-limit b")) == ["16 Mar 2027", "23 Mar 2027"]
  expect tab.texts(css(".is-binding span")) == ["21 days after shipment"]

  // The scale is 28 days long. The period is 21 of them, and today is the sixth.
  expect tab.attribute(css(".is-binding .bar"), "style") == "left: 0%; right: 25%;"
  expect tab.attribute(css(".is-binding .line"), "style") == "left: 21%;"
  expect tab.count(css("p.warning")) == 0
}

test "an earlier expiry takes over, and isn't moved for a weekend" {
  var dossier = sample.compliant(today)
  dossier.credit.expiry = day("2027-03-06")
  tab = open_saved(dossier, "check")
  expect tab.texts(css(".deadline > *")) == ["6 Mar 2027", "5 days left"]
  expect tab.texts(css(".is-binding span")) == ["Credit expires"]
  expect tab.count(css("p.warning")) == 1
}

test "planning to present after the deadline needs an amendment" {
  tab = open_saved(sample.compliant(today), "check")
  tab.type("Day you'll present", "2027-03-17")
  expect tab.texts(css("h3")) == ["Late presentation"]
  tab.type("Day you'll present", "")
  expect tab.texts(css("h3")) == []
}

test "a deadline passes while the page is left open" {
  var dossier = sample.compliant(today)
  dossier.credit.expiry = today
  tab = open_saved(dossier, "check")
  expect tab.texts(css(".deadline .tag")) == ["Today is the last day"]
  wait(16h)
  expect tab.texts(css(".deadline .tag")) == ["Passed 1 day ago"]
  expect tab.texts(css("h3")) == ["Credit expired"]
}

test "the countdown changes color at three days left, and again once the day has passed" {
  set_time_limit(120s)
  (expiry, countdown, tone, verdict) = each(
    ("2027-03-05", "4 days left", "tone-ready", "ready to present"),
    ("2027-03-04", "3 days left", "tone-correct", "ready to present"),
    ("2027-03-01", "Today is the last day", "tone-correct", "ready to present"),
    ("2027-02-28", "Passed 1 day ago", "tone-amend", "needs amendment"),
  )
  var dossier = sample.compliant(today)
  dossier.credit.expiry = day(expiry)
  tab = open_saved(dossier, "check")
  expect tab.texts(css(".deadline.{tone} .tag")) == [countdown] and stamp(tab) == verdict
}

test "neither this card nor a form's side panel takes the expiry for the deadline" {
  var dossier = sample.compliant(today)
  dossier.shipment.shipped_on = none
  tab = open_saved(dossier, "check")
  expect tab.is_visible("This needs the expiry date, the days to present and the date of shipment.")
  tab.click("Go to Bill of lading")
  expect not tab.has_text(css("aside"), "Present by")
  tab.type("Shipped on board", "23 Feb 2027")
  expect tab.has_text(css("aside"), "Present by 16 Mar 2027")
}
