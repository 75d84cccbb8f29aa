// Marking papers as presented, and coming back to them on a later day.
import test_tabs { BrowserTab, becomes_true, css, open_tab, wait }
import time { days_between }
import ../navigation
import ../rules/dossier { Dossier }
import ../rules/helpers { day, late_sample, on_waiver_route, presented }
import ../rules/sample
import ../rules/shipment { Shipment }
import ./browsing { open_saved, save, show_letter, show_step, stamp, stored, today }
import ./waiving { late_tick, listed, presentation, request, statuses, too_many_panels }

with test_tabs

const mark = "Mark as presented"
const unmark = "Not presented after all"

fn open_marked(dossier: Dossier) -> BrowserTab {
  tab = open_saved(dossier, "letter")
  tab.click(mark)
  tab
}

// Closes the tab, and opens the same address on a later day.
fn come_back(tab: BrowserTab, on: Str) -> BrowserTab {
  address = tab.address()
  tab.close()
  wait(24h * days_between(time.date(Clock.now()), day(on)))
  open_tab(address)
}

fn letter_date(tab: BrowserTab) -> List<Text> { tab.texts(css(".addressing p + p")) }

// Check, for the clean sample that was presented on 1 March.
fn expect_clean_check(tab: BrowserTab) {
  show_step(tab, "Check")
  expect stamp(tab) == "presented" and tab.texts(css("h3")) == []
  expect tab.texts(css(".deadline > *")) == ["16 Mar 2027", "Presented on 1 Mar 2027"]
  expect tab.attribute(css(".is-binding .line"), "style") == "left: 21%;"
}

test "the check and the cover schedule stay as they were, to copy or print again" {
  set_time_limit(120s)
  in_march = open_saved(sample.compliant(today), "letter")
  in_march.click("Copy as text")
  as_it_went = in_march.copied() else panic("it's copied")
  in_march.click(mark)
  expect not in_march.is_visible(mark)
  in_march.reload()
  expect_clean_check(in_march)

  tab = come_back(in_march, "2027-04-20")
  expect_clean_check(tab)
  tab.click("See the cover schedule")
  expect letter_date(tab) == ["1 Mar 2027"]
  tab.click("Copy as text")
  expect tab.is_visible("The letter is copied.") and tab.copied() == as_it_went
  expect tab.is_visible(unmark)
  tab.set_printing(true)
  expect tab.is_visible("Cover schedule") and not tab.is_visible(unmark)
}

test "presented discrepancies don't grow, and both letters go on following the ticks" {
  set_time_limit(120s)
  in_march = open_saved(on_waiver_route(late_sample(today)), "letter")
  expect in_march.is_visible("Ask for an amendment")
  in_march.click(mark)

  tab = come_back(in_march, "2027-03-24")
  show_step(tab, "Check")
  expect stamp(tab) == "presented with discrepancies"
  tab.click("See the waiver's letters")
  expect tab.texts(css(".letter h2")) == [presentation] and letter_date(tab) == ["1 Mar 2027"]
  expect listed(tab) == ["Late shipment", too_many_panels]
  show_letter(tab, request)
  expect listed(tab) == ["Late shipment", too_many_panels] and letter_date(tab) == ["24 Mar 2027"]
  expect not tab.is_visible("Ask for an amendment") and not tab.is_visible("Ask for a waiver")

  tab.click(late_tick)
  expect listed(tab) == [too_many_panels]
  show_letter(tab, presentation)
  expect statuses(tab) == ["waived by the applicant", "not yet waived"]
  expect letter_date(tab) == ["1 Mar 2027"] and stored(tab).shipment.presented_on == today
  tab.click(late_tick)
  expect statuses(tab) == ["not yet waived", "not yet waived"]
}

test "marking the papers leaves the same letter showing" {
  tab = open_marked(on_waiver_route(late_sample(today)))
  expect tab.is_visible(unmark) and tab.texts(css(".letter h2")) == [request]
}

test "a tick for late presentation doesn't lapse once the papers are presented" {
  set_time_limit(120s)
  on_the_18th = come_back(open_saved(sample.compliant(today), "letter"), "2027-03-18")
  on_the_18th.click("Ask for a waiver")
  shown = "Presentation on 18 Mar 2027, 23 days after shipment on 23 Feb 2027"
  on_the_18th.click("Late presentation: {shown}")
  expect on_the_18th.screen().contains("Day you'll present")
  on_the_18th.click(mark)

  tab = come_back(on_the_18th, "2027-03-25")
  expect tab.texts(css(".letter li dd"))
    == ["Presentation within 21 days after shipment", shown, "waived by the applicant"]
  expect not tab.screen().contains("expired") and not tab.screen().contains("Day you'll present")
  show_step(tab, "Check")
  expect tab.texts(css("h3")) == ["Late presentation"] and not tab.screen().contains("expired")
}

test "taking the mark off leaves the page as if it had never been made" {
  set_time_limit(120s)
  in_march = open_marked(sample.compliant(today))
  in_march.click(unmark)
  expect stored(in_march) == sample.compliant(today)
  show_step(in_march, "Check")
  expect stamp(in_march) == "ready to present" and in_march.is_visible("15 days left")
  show_step(in_march, "Letter")
  in_march.click(mark)

  tab = come_back(in_march, "2027-03-17")
  show_step(tab, "Check")
  tab.click(unmark)
  expect stamp(tab) == "needs amendment" and tab.texts(css("h3")) == ["Late presentation"]
  expect tab.has_text(css("article"), "22 days after shipment")
  show_step(tab, "Letter")
  expect tab.texts(css(".letter h2")) == ["Amendment request"]
}

test "papers with no letter for the bank can't be marked" {
  dossier = each(sample.flawed(today), on_waiver_route(sample.flawed(today)), late_sample(today))
  tab = open_saved(dossier, "letter")
  expect tab.is_visible("Ask for a waiver") and not tab.is_visible(mark)
}

test "papers that are planned for a later day can be marked once it comes" {
  set_time_limit(120s)
  var dossier = each(sample.compliant(today), on_waiver_route(late_sample(today)))
  dossier.shipment.planned_day = day("2027-03-05")
  early = open_saved(dossier, "letter")
  expect early.is_visible("Copy as text") and not early.is_visible(mark)

  tab = come_back(early, "2027-03-05")
  tab.click(mark)
  expect tab.is_visible("Presented on 5 Mar 2027")
  expect stored(tab).shipment.presented_on == day("2027-03-05")
}

// The page looks at the calendar once a minute, so it hasn't yet noticed the new day.
fn open_across_midnight(dossier: Dossier, night: Str) -> BrowserTab {
  closed = open_saved(dossier, "letter")
  address = closed.address()
  closed.close()
  wait((time.parse("{night}T23:59:45Z") else panic("that's a time")) - Clock.now())
  tab = open_tab(address)
  wait(30s)
  tab
}

const day_has_changed = "The day has changed, so nothing was marked. Check the letter again."

test "a click just after the last day marks nothing, and the papers are late" {
  set_time_limit(120s)
  tab = open_across_midnight(sample.compliant(today), "2027-03-16")
  expect letter_date(tab) == ["16 Mar 2027"]
  tab.click(mark)
  expect stored(tab) == sample.compliant(today)
  expect tab.is_visible(day_has_changed) and tab.texts(css(".letter h2")) == ["Amendment request"]
  show_step(tab, "Check")
  expect stamp(tab) == "needs amendment" and tab.texts(css("h3")) == ["Late presentation"]
  expect tab.has_text(css("article"), "22 days after shipment")
}

test "a click just after any midnight marks nothing, and the next one records the new day" {
  set_time_limit(120s)
  dossier = each(sample.compliant(today), on_waiver_route(late_sample(today)))
  tab = open_across_midnight(dossier, "2027-03-01")
  tab.click(mark)
  expect stored(tab) == dossier
  expect tab.is_visible(day_has_changed) and letter_date(tab) == ["2 Mar 2027"]
  wait(2s)
  tab.click(mark)
  expect stored(tab).shipment.presented_on == day("2027-03-02")
  expect tab.is_visible("Presented on 2 Mar 2027")
}

// A route that was chosen earlier doesn't matter to papers that complied.
test "closing clean papers in April asks what it would have in March, and leaves no mark" {
  set_time_limit(120s)
  dossier = each(sample.compliant(today), on_waiver_route(sample.compliant(today)))
  tab = come_back(open_marked(dossier), "2027-04-20")
  tab.click("Start the next shipment")
  expect tab.is_visible("Close this shipment?")
  tab.click("Close it")

  next = stored(tab)
  expect next.earlier.map(drawing => drawing.reference) == ["BW-1107", "BW-1152"]
  closed = next.earlier[1]
  expect (closed.amount, closed.quantity("panels"), closed.quantity("downlights"))
    == (71_650, 4_000, 7_000)
  expect next.shipment == Shipment {} and stamp(tab) == "needs amendment"
}

test "closing papers that went with discrepancies asks about the bank" {
  tab = come_back(open_marked(on_waiver_route(late_sample(today))), "2027-04-20")
  tab.click("Start the next shipment")
  expect tab.is_visible("Has the bank paid or accepted the documents?")
  tab.click("Yes")
  expect stored(tab).earlier[1].amount == 81_570 and stored(tab).shipment == Shipment {}
}

test "neither a form's side panel nor a weekend hurries papers that are presented" {
  var dossier = sample.compliant(today)
  dossier.credit.expiry = day("2027-03-06")
  tab = open_saved(presented(dossier, today), "check")
  expect tab.count(css("p.warning")) == 0
  show_step(tab, "Credit")
  expect stamp(tab) == "presented" and tab.is_visible("Presented on 1 Mar 2027")
  expect not tab.screen().contains("days left")
}

fn deadlines_and_statuses(tab: BrowserTab) -> List<Text> { tab.texts(css("td:nth-child(n + 4)")) }

test "a presented credit is listed below an open one, and its file keeps the day" {
  set_time_limit(120s)
  in_march = open_marked(sample.compliant(today))
  var second = sample.compliant(today)
  second.credit.period = 30
  save(in_march, "second", second)

  tab = come_back(in_march, "2027-03-10")
  tab.click("More")
  tab.click("Save to a file")
  file = tab.downloads()[0]
  tab.click("All credits")
  expect deadlines_and_statuses(tab) == [
    "23 Mar 2027 · 13 days left", "Ready to present",
    "16 Mar 2027 · Presented on 1 Mar 2027", "Presented",
  ]

  tab.add_file(file.name, "application/json", file.body)
  tab.type(css("input[type=file]"), file.name)
  expect not tab.address().contains("saved")
  expect_clean_check(tab)
}

test "presented credits come even after one with no deadline, until a column is sorted" {
  set_time_limit(120s)
  var early = on_waiver_route(late_sample(today))
  early.credit.period = 10
  tab = open_tab("/")
  save(tab, "clean", presented(sample.compliant(today), today))
  save(tab, "early", presented(early, today))
  save(tab, "blank", Dossier {})
  tab.reload()
  marked: List<Text> = [
    "5 Mar 2027 · Presented on 1 Mar 2027", "Presented with discrepancies",
    "16 Mar 2027 · Presented on 1 Mar 2027", "Presented",
  ]
  expect deadlines_and_statuses(tab) == ["", "Incomplete"] + marked
  tab.click("Present by")
  expect deadlines_and_statuses(tab) == marked + ["", "Incomplete"]
  for _ in 0..2 { tab.click("Present by") }
  expect deadlines_and_statuses(tab) == ["", "Incomplete"] + marked
}

test "presented entries can be read but not changed, until the mark is off" {
  set_time_limit(120s)
  (step, control) = each(
    ("Credit", "Expiry date"),
    ("Earlier shipments", "Add an earlier shipment"),
    ("Documents", "Invoice total"),
    ("Check", "Correct the document"),
    ("Letter", "Payment instructions"),
  )
  tab = open_saved(presented(on_waiver_route(late_sample(today)), today), "letter")
  show_step(tab, step)
  expect tab.is_disabled(control)
  show_step(tab, "Letter")
  tab.click(unmark)
  show_letter(tab, presentation)
  show_step(tab, step)
  expect not tab.is_disabled(control)
}

test "every document of a presented shipment can still be opened" {
  set_time_limit(120s)
  tab = open_saved(presented(sample.compliant(today), today), "documents")
  tab.click(css("[role=tab]", showing: "Insurance"))
  expect tab.value("Insured amount") == "78,815.00" and tab.is_disabled("Insured amount")
  tab.click(css("[role=tab]", showing: "Others"))
  expect tab.is_disabled(css("[type=checkbox]"))
  tab.click("Next: Check")
  expect_clean_check(tab)
}

test "a change that one tab has begun doesn't reach papers that another marks meanwhile" {
  set_time_limit(120s)
  editing = open_saved(sample.compliant(today), "earlier")
  marking = open_tab("/?credit=saved&step=letter")
  editing.click("Remove shipment 1")
  marking.click(mark)
  expect becomes_true(5s, () => stamp(editing) == "presented")
  editing.click("Remove")
  expect editing.count(css(".entry")) == 1
  expect stored(marking) == presented(sample.compliant(today), today)
}

test "papers that an earlier release let through are judged by today's rules, as of their day" {
  set_time_limit(120s)
  var dossier = on_waiver_route(sample.compliant(today))
  dossier.shipment.presented_on = today
  edit bill = dossier.shipment.document_to_edit(:bill_of_lading)
  has_other_port = each(false, true)
  if has_other_port {
    bill.terms[:loading_port] = "SHANGHAI, CHINA"
  } else {
    bill.lines["downlights"].description = "LED DOWNLIGHT (-)9W 3000K"
  }

  tab = come_back(open_saved(dossier, "check"), "2027-04-20")
  expect stamp(tab) == "presented with discrepancies"
  expect tab.texts(css(".tone-correct h3"))
    == if has_other_port {
      List.filled(4, Text("Port of loading conflicts with the bill of lading"))
    } else {
      ["Description of item 2 differs"]
    }

  show_step(tab, "Letter")
  expect tab.is_visible("There's no letter yet") and stored(tab) == dossier
}

// A file that was edited by hand may be like this too.
test "marked papers that no letter fits get no request, and can be unmarked" {
  var dossier = late_sample(today)
  dossier.shipment.presented_on = today
  tab = open_saved(dossier, "letter")
  expect tab.is_visible("There's no letter yet") and tab.count(css(".letter")) == 0
  tab.click("Back to the check")
  expect stamp(tab) == "presented with discrepancies"
  tab.click(unmark)
  expect stamp(tab) == "needs amendment"
}

test "presented papers fit a phone, on every step and in the list" {
  set_time_limit(120s)
  tab = open_saved(presented(on_waiver_route(late_sample(today)), today), "credit")
  tab.resize(360, 740)
  for step in navigation.Step.all {
    show_step(tab, step.label)
    expect not tab.overflows_horizontally(css("html"))
  }

  tab.click("All credits")
  expect not tab.overflows_horizontally(css("html"))
}

test "random use doesn't break presented papers" {
  set_time_limit(120s)
  open_marked(on_waiver_route(late_sample(today))).run_random_steps(40)
}
