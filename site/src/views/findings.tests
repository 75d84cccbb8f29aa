import test_tabs { BrowserTab, css }
import ../rules/choices
import ../rules/differences
import ../rules/dossier { Dossier }
import ../rules/sample
import ../rules/shipment { Choice, Decision }
import ../rules/terms { Kind, Subject, listing_order }
import ./browsing { open_saved, show_letter, show_step, stamp, today }

with test_tabs

// The bill of lading and the other documents load at "YANTIAN, CHINA".
fn loading_at(in_credit: Str, on_invoice: Str) -> Dossier {
  var dossier = sample.compliant(today)
  dossier.credit.terms[:loading_port] = in_credit
  dossier.shipment.document_to_edit(:invoice).terms[:loading_port] = on_invoice
  dossier
}

// It uses the keyboard, since a second click in the same spot would be taken for a double click.
fn keep_all_that_may_be(tab: BrowserTab) {
  for at in reverse 1..=tab.count(css(".findings:first-child article")) {
    button =
      css(".findings:not(.tone-keep) article:nth-of-type({at}) button", text: "Present as it is")
    if tab.count(button) == 1 { tab.press_in(button, "enter") }
  }

  expect tab.count(css("[aria-pressed=false]", text: "Present as it is")) == 0
}

// The pairs of wordings that the clerk has to correct.
fn to_correct(tab: BrowserTab) -> List<Text> {
  tab.texts(css(".findings.tone-correct .comparison > *")).chunks(4).map(pair => pair.join("|"))
}

test "two ports in the credit's range still can't contradict each other" {
  var dossier = loading_at("ANY PORT IN CHINA", "SHANGHAI, CHINA")
  were_both_kept = each(false, true)
  if were_both_kept {
    for one in differences.find_all(dossier) { choices.decide(edit dossier, one, :keep) }
  }

  tab = open_saved(dossier, "check")
  keep_all_that_may_be(tab)
  expect stamp(tab) == "needs correction"
  expect to_correct(tab) == [
    "Bill of lading|YANTIAN, CHINA|Commercial invoice|SHANGHAI, CHINA",
    "Credit|ANY PORT IN CHINA|Commercial invoice|SHANGHAI, CHINA",
  ]
  expect not tab.has_text(css(".findings.tone-correct"), "as it is")
}

test "a port with words left out, or in the credit's own words, is no conflict" {
  (on_invoice, differing) = each(("YANTIAN", 5), ("ANY PORT IN CHINA", 4))
  tab = open_saved(loading_at("ANY PORT IN CHINA", on_invoice), "check")
  expect stamp(tab) == "needs correction"
  keep_all_that_may_be(tab)
  expect stamp(tab) == "ready to present"
  expect tab.count(css("article")) == differing
}

test "the clerk decides whether a port is in the credit's range" {
  range = each("CHINA MAIN PORT", "CHINESE PORT", "SHEKOU/YANTIAN")
  tab = open_saved(loading_at(range, "YANTIAN, CHINA"), "check")
  expect stamp(tab) == "needs amendment"
  expect tab.count(
    css("article", showing: "only if this is the credit's port or lies within its range")
  ) == 5
  keep_all_that_may_be(tab)
  tab.click("See the cover schedule")
  expect tab.texts(css(".letter h2")) == ["Cover schedule"]
  expect tab.texts(css(".tone-keep .found")) == List.filled(5, Text("YANTIAN, CHINA"))

  tab.click("Go to Bill of lading")
  tab.type("Port of loading", "NINGBO, CHINA")
  show_step(tab, "Check")
  keep_all_that_may_be(tab)
  expect tab.texts(css(".tone-keep .found")) == ["NINGBO, CHINA"]
  expect to_correct(tab).filter(pair => pair.starts_with("Bill of lading")) == [
    "Bill of lading|NINGBO, CHINA|Commercial invoice|YANTIAN, CHINA",
    "Bill of lading|NINGBO, CHINA|Packing list|YANTIAN, CHINA",
    "Bill of lading|NINGBO, CHINA|Insurance certificate|YANTIAN, CHINA",
    "Bill of lading|NINGBO, CHINA|Certificate of origin|YANTIAN, CHINA",
  ]
  show_step(tab, "Letter")
  expect tab.is_visible("There's no letter yet")
}

// The other four papers repeat the credit's "YANTIAN, CHINA".
fn sailing_from_shanghai() -> Dossier {
  var dossier = sample.compliant(today)
  dossier.shipment.document_to_edit(:bill_of_lading).terms[:loading_port] = "SHANGHAI, CHINA"
  dossier
}

const other_papers = listing_order.filter(kind => kind != :bill_of_lading)

test "repeating the credit is a conflict while the bill of lading's port is to be amended" {
  set_time_limit(120s)
  tab = open_saved(sailing_from_shanghai(), "check")
  expect to_correct(tab)
    == other_papers.map(kind => "Bill of lading|SHANGHAI, CHINA|{kind.title}|YANTIAN, CHINA")
  show_step(tab, "Letter")
  expect tab.texts(css(".letter li strong")) == ["SHANGHAI, CHINA"]
  tab.click("Ask for a waiver")
  expect tab.is_visible("There's no letter yet")

  for kind in other_papers {
    tab.click("Go to {kind.title}")
    tab.type("Port of loading", "SHANGHAI, CHINA")
    show_step(tab, "Letter")
  }

  show_letter(tab, "Presentation with discrepancies")
  expect tab.count(css(".letter li")) == 1
  for kind in Kind.all {
    expect tab.texts(css(".letter li"))[0].lower_ascii().contains(kind.noun)
  }
}

test "it's no conflict once the bill of lading's port is presented as it is" {
  tab = open_saved(sailing_from_shanghai(), "check")
  tab.click("Present as it is")
  expect stamp(tab) == "ready to present" and tab.count(css("article")) == 1
}

const amend_button = css("button", text: "Ask the buyer to amend")

// Item 1 is 100 MT, of which 60 went earlier, and every document says 40,000 KGS.
fn in_kilograms() -> Dossier {
  var dossier = sample.compliant(today)
  edit item = dossier.credit.items[0]
  (item.quantity, item.unit, item.price) = (100, "MT", 1_240)
  dossier.earlier[0].quantities["panels"] = 60
  for kind in Kind.all {
    edit line = dossier.shipment.line_to_edit(kind, "panels")
    (line.quantity, line.unit) = (40_000, "KGS")
  }

  dossier.shipment.line_to_edit(:invoice, "panels").price = 1.24
  dossier
}

test "a unit can't be amended after an earlier shipment, even by a choice that's already saved" {
  var dossier = in_kilograms()
  if each(true, false) {
    dossier.shipment.decisions = [
      Decision { subject: :unit("panels"), expected: "MT", found: "KGS", choice: :amend },
    ]
  }

  tab = open_saved(dossier, "letter")
  expect tab.texts(css(".letter li strong")) == []
  expect tab.is_visible("There's no letter yet")
  show_step(tab, "Check")
  on_the_unit = tab.texts(css("article", showing: "Unit of item 1 differs"))
  expect on_the_unit.size == 5
  for finding in on_the_unit {
    expect not finding.contains("Ask the buyer to amend")
    expect finding.contains("earlier shipments are counted in the credit's unit")
  }
}

test "the currency can be amended only without an earlier shipment, and the finding explains" {
  tab = open_saved(sample.compliant(today), "credit")
  tab.type("Currency", "EUR")
  show_step(tab, "Check")
  expect tab.count(amend_button) == 0
  expect tab.count(css("article"), showing: "are counted in the credit's currency") == 2

  show_step(tab, "Earlier shipments")
  tab.click("Remove shipment 1")
  tab.click("Remove")
  show_step(tab, "Check")
  expect tab.count(amend_button) == 2
  expect tab.count(css("article"), showing: "no figure is converted") == 2
}

fn choices_on(tab: BrowserTab, title: Str) -> List<Text> {
  at = tab.texts(css("article h3")).find(title) else panic("there's no such finding")
  text = tab.texts(css("article"))[at]
  Choice.all.map(choice => Text(choice.label)).filter(label => text.contains(label))
}

fn expect_no_request(tab: BrowserTab) {
  expect stamp(tab) == "needs correction"
  show_step(tab, "Letter")
  expect tab.is_visible("There's no letter yet")
}

// As an earlier release would have saved it.
fn with_amendment_chosen(take dossier: Dossier, subject: Subject) -> Dossier {
  for one in differences.find_all(dossier).filter(one => one.subject == subject) {
    choices.decide(edit dossier, one, :amend)
  }

  dossier
}

test "the forwarder can't be made the beneficiary, even by a choice that's already saved" {
  var dossier = sample.compliant(today)
  dossier.shipment.document_to_edit(:bill_of_lading).terms[:beneficiary] = "PEARL FORWARDING LTD"
  if each(false, true) {
    dossier = with_amendment_chosen(dossier, :term(:beneficiary))
  }

  tab = open_saved(dossier, "check")
  expect choices_on(tab, "Beneficiary differs") == ["Correct the document", "Present as it is"]
  expect_no_request(tab)
}

test "the beneficiary can be amended to the invoice's wording" {
  name = "SHENZHEN BRIGHTWELL OPTICS CO., LTD."
  var dossier = sample.compliant(today)
  dossier.shipment.document_to_edit(:invoice).terms[:beneficiary] = name
  tab = open_saved(dossier, "check")
  tab.click(amend_button)
  tab.click("See the amendment request")
  expect tab.texts(css(".letter li strong")) == [name]
}

test "a price per kilogram can't be asked for per ton, even by a choice that's already saved" {
  var dossier = in_kilograms()
  if each(false, true) { dossier = with_amendment_chosen(dossier, :price("panels")) }
  tab = open_saved(dossier, "check")
  expect choices_on(tab, "Unit price of item 1 differs") == []
  expect tab.has_text(
    css("article", showing: "Unit price of item 1 differs"),
    "Amending it isn't offered while the invoice's unit is still to correct",
  )
  expect_no_request(tab)
}

test "a price can be amended once the invoice's currency is right" {
  set_time_limit(120s)
  var dossier = sample.compliant(today)
  dossier.shipment.line_to_edit(:invoice, "panels").price = 11.5
  dossier.shipment.total = 68_050
  dossier.shipment.document_to_edit(:invoice).terms[:currency] = "EUR"
  tab = open_saved(dossier, "check")
  expect tab.count(amend_button) == 0
  expect tab.has_text(
    css("article", showing: "Unit price of item 1 differs"),
    "Amending it isn't offered while the invoice's currency is still to correct",
  )

  show_step(tab, "Documents")
  tab.type("Currency", "USD")
  show_step(tab, "Check")
  tab.click(amend_button)
  tab.click("See the amendment request")
  expect tab.texts(css(".letter li strong")) == ["USD 11.50"]
}

const panels = "LED PANEL LIGHT 600X600MM 40W 4000K"

// Each of these documents adds something to its description of item 1.
fn adding(endings: [(Kind, Str)]) -> Dossier {
  var dossier = sample.compliant(today)
  for (kind, added) in endings {
    dossier.shipment.line_to_edit(kind, "panels").description = "{panels}{added}"
  }

  dossier
}

// The other documents' wordings in each finding, and whether it has the warning.
fn other_wordings(tab: BrowserTab, finding: Str) -> (List<Text>, Bool) {
  (
    tab.texts(css("{finding} .other-wordings > *")),
    tab.has_text(css(finding), "mustn't contradict each other"),
  )
}

fn finding_on(kind: Kind) -> Text { "article:has([aria-label='Go to {kind.title}'])" }

test "two descriptions that may contradict each other are shown together, even once they're kept" {
  tab = open_saved(adding([(:invoice, " WHITE"), (:packing_list, " BLACK")]), "check")
  for is_kept in [false, true] {
    if is_kept {
      keep_all_that_may_be(tab)
      expect stamp(tab) == "ready to present"
      tab.click("See the cover schedule")
      expect tab.texts(css(".letter h2")) == ["Cover schedule"]
    }

    expect other_wordings(tab, finding_on(:invoice)) == (["Packing list", "{panels} BLACK"], true)
    expect other_wordings(tab, finding_on(:packing_list))
      == (["Commercial invoice", "{panels} WHITE"], true)
  }
}

test "two descriptions that differ only in capitals aren't shown together" {
  tab = open_saved(adding([(:invoice, " WHITE"), (:packing_list, " white")]), "check")
  expect other_wordings(tab, finding_on(:invoice)) == ([], false)
  expect other_wordings(tab, finding_on(:packing_list)) == ([], false)
}

// What's added to a description, and what that means. The credit's own adds nothing.
const additions: List<(Text, Text)> = [
  ("", ""), (" WHITE", "white"), (".", ""), (" BLACK", "black"), (",  (white)", "white"),
  (" OFF WHITE", "off white"),
]

test "whichever documents have them, a finding shows each description with another meaning" {
  set_time_limit(120s)
  shift = each(0..additions.size)
  added = Map.of(Kind.all, kind => (kind, additions[(Int(kind) + shift) % additions.size]))
  var dossier = adding(Kind.all.map(kind => (kind, added[kind].0[..])))
  if each(false, true) { _ = dossier.credit.required.swap_remove(:origin) }
  required = listing_order.filter(kind => kind != :origin or dossier.credit.required.has(kind))
  tab = open_saved(dossier, "check")
  for kind in required.filter(kind => added[kind].0 != "") {
    others = required.filter(other => added[other].1 != "" and added[other].1 != added[kind].1)
    shown =
      others.flat_map(other => [Text(other.title), "{panels}{added[other].0}".replace("  ", " ")])
    expect other_wordings(tab, finding_on(kind)) == (shown, not others.is_empty())
  }
}

test "only a finding on that item's description shows the other wordings" {
  var dossier = adding([(:packing_list, " BLACK")])
  dossier.shipment.line_to_edit(:invoice, "downlights").description = "LAMPS"
  dossier.shipment.line_to_edit(:insurance, "panels").unit = "SETS"
  dossier.shipment.line_to_edit(:origin, "panels").unit = "CTNS"
  tab = open_saved(dossier, "check")
  expect tab.count(css("article")) == 4
  expect other_wordings(tab, "article") == ([], false)
}
