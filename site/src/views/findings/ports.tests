// Ports that differ from the credit's, or conflict with the bill of lading's.
import test_tabs { BrowserTab, css }
import ../../rules/choices
import ../../rules/differences
import ../../rules/dossier { Dossier }
import ../../rules/sample
import ../../rules/terms { Kind, listing_order }
import ../browsing { open_saved, show_letter, show_step, stamp, today }
import ./choosing { keep_all_that_may_be }

with test_tabs

// The bill of lading and the other documents load at "YANTIAN, CHINA".
fn loading_at(in_credit: Str, on_invoice: Str) -> Dossier {
  var dossier = sample.compliant(today)
  dossier.credit.terms[:loading_port] = in_credit
  dossier.shipment.document_to_edit(:invoice).terms[:loading_port] = on_invoice
  dossier
}

// The pairs of wordings that the clerk has to correct.
fn to_correct(tab: BrowserTab) -> List<Text> {
  tab.texts(css(".findings.tone-correct .comparison > *")).chunks(4).map(pair => pair.join("|"))
}

test "two ports in the credit's range still can't contradict each other" {
  var dossier = loading_at("ANY PORT IN CHINA", "SHANGHAI, CHINA")
  were_both_kept = each(false, true)
  if were_both_kept {
    for one in differences.find_all(dossier) { choices.decide(edit dossier, one, :keep) }
  }

  tab = open_saved(dossier, "check")
  keep_all_that_may_be(tab)
  expect stamp(tab) == "needs correction"
  expect to_correct(tab) == [
    "Bill of lading|YANTIAN, CHINA|Commercial invoice|SHANGHAI, CHINA",
    "Credit|ANY PORT IN CHINA|Commercial invoice|SHANGHAI, CHINA",
  ]
  expect not tab.has_text(css(".findings.tone-correct"), "as it is")
}

test "a port with words left out, or in the credit's own words, is no conflict" {
  (on_invoice, differing) = each(("YANTIAN", 5), ("ANY PORT IN CHINA", 4))
  tab = open_saved(loading_at("ANY PORT IN CHINA", on_invoice), "check")
  expect stamp(tab) == "needs correction"
  keep_all_that_may_be(tab)
  expect stamp(tab) == "ready to present"
  expect tab.count(css("article")) == differing
}

test "the clerk decides whether a port is in the credit's range" {
  range = each("CHINA MAIN PORT", "CHINESE PORT", "SHEKOU/YANTIAN")
  tab = open_saved(loading_at(range, "YANTIAN, CHINA"), "check")
  expect stamp(tab) == "needs amendment"
  expect tab.count(
    css("article", showing: "only if this is the credit's port or lies within its range")
  ) == 5
  keep_all_that_may_be(tab)
  tab.click("See the cover schedule")
  expect tab.texts(css(".letter h2")) == ["Cover schedule"]
  expect tab.texts(css(".tone-keep .found")) == List.filled(5, Text("YANTIAN, CHINA"))

  tab.click("Go to Bill of lading")
  tab.type("Port of loading", "NINGBO, CHINA")
  show_step(tab, "Check")
  keep_all_that_may_be(tab)
  expect tab.texts(css(".tone-keep .found")) == ["NINGBO, CHINA"]
  expect to_correct(tab).filter(pair => pair.starts_with("Bill of lading")) == [
    "Bill of lading|NINGBO, CHINA|Commercial invoice|YANTIAN, CHINA",
    "Bill of lading|NINGBO, CHINA|Packing list|YANTIAN, CHINA",
    "Bill of lading|NINGBO, CHINA|Insurance certificate|YANTIAN, CHINA",
    "Bill of lading|NINGBO, CHINA|Certificate of origin|YANTIAN, CHINA",
  ]
  show_step(tab, "Letter")
  expect tab.is_visible("There's no letter yet")
}

// The other four papers repeat the credit's "YANTIAN, CHINA".
fn sailing_from_shanghai() -> Dossier {
  var dossier = sample.compliant(today)
  dossier.shipment.document_to_edit(:bill_of_lading).terms[:loading_port] = "SHANGHAI, CHINA"
  dossier
}

const other_papers = listing_order.filter(kind => kind != :bill_of_lading)

test "repeating the credit is a conflict while the bill of lading's port is to be amended" {
  set_time_limit(120s)
  tab = open_saved(sailing_from_shanghai(), "check")
  expect to_correct(tab)
    == other_papers.map(kind => "Bill of lading|SHANGHAI, CHINA|{kind.title}|YANTIAN, CHINA")
  show_step(tab, "Letter")
  expect tab.texts(css(".letter li strong")) == ["SHANGHAI, CHINA"]
  tab.click("Ask for a waiver")
  expect tab.is_visible("There's no letter yet")

  for kind in other_papers {
    tab.click("Go to {kind.title}")
    tab.type("Port of loading", "SHANGHAI, CHINA")
    show_step(tab, "Letter")
  }

  show_letter(tab, "Presentation with discrepancies")
  expect tab.count(css(".letter li")) == 1
  for kind in Kind.all {
    expect tab.texts(css(".letter li"))[0].lower_ascii().contains(kind.noun)
  }
}

test "it's no conflict once the bill of lading's port is presented as it is" {
  tab = open_saved(sailing_from_shanghai(), "check")
  tab.click("Present as it is")
  expect stamp(tab) == "ready to present" and tab.count(css("article")) == 1
}

test "only the bill of lading's port is asked for, and a paper with less of it has no conflict" {
  var dossier = sample.compliant(today)
  for (kind, port) in [
    (Kind.bill_of_lading, "ROTTERDAM, NETHERLANDS"),
    (Kind.origin, "ROTTERDAM"),
    (Kind.packing_list, ""),
  ] {
    dossier.shipment.document_to_edit(kind).terms[:discharge_port] = port
  }

  tab = open_saved(dossier, "check")
  expect tab.texts(css(".tone-amend header button")) == ["Bill of lading"]
  expect to_correct(tab) == [
    "Bill of lading|ROTTERDAM, NETHERLANDS|Commercial invoice|HAMBURG, GERMANY",
    "Bill of lading|ROTTERDAM, NETHERLANDS|Insurance certificate|HAMBURG, GERMANY",
    "Credit|HAMBURG, GERMANY|Certificate of origin|ROTTERDAM",
  ]
  expect tab.texts(css(".tone-correct .segmented button"))
    == ["Correct the document", "Present as it is"]
  expect tab.count(css("article")) == 4

  show_step(tab, "Letter")
  expect tab.texts(css(".letter li h3")) == ["Field 44F, Port of discharge"]
  expect tab.texts(css(".letter li strong")) == ["ROTTERDAM, NETHERLANDS"]
  expect tab.has_text(css(".alert"), "You still have 3 things to fix or enter")
}
