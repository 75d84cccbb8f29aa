// The other documents' descriptions of an item, which a finding shows beside its own.
import test_tabs { BrowserTab, css }
import ../../rules/dossier { Dossier }
import ../../rules/sample
import ../../rules/terms { Kind, listing_order }
import ../browsing { open_saved, stamp, today }
import ./choosing { keep_all_that_may_be }

with test_tabs

const panels = "LED PANEL LIGHT 600X600MM 40W 4000K"

// Each of these documents adds something to its description of item 1.
fn adding(endings: [(Kind, Str)]) -> Dossier {
  var dossier = sample.compliant(today)
  for (kind, added) in endings {
    dossier.shipment.line_to_edit(kind, "panels").description = "{panels}{added}"
  }

  dossier
}

// The other documents' wordings in each finding, and whether it has the warning.
fn other_wordings(tab: BrowserTab, finding: Str) -> (List<Text>, Bool) {
  (
    tab.texts(css("{finding} .other-wordings > *")),
    tab.has_text(css(finding), "mustn't contradict each other"),
  )
}

fn finding_on(kind: Kind) -> Text { "article:has([aria-label='Go to {kind.title}'])" }

test "two descriptions that may contradict each other are shown together, even once they're kept" {
  tab = open_saved(adding([(:invoice, " WHITE"), (:packing_list, " BLACK")]), "check")
  for is_kept in [false, true] {
    if is_kept {
      keep_all_that_may_be(tab)
      expect stamp(tab) == "ready to present"
      tab.click("See the cover schedule")
      expect tab.texts(css(".letter h2")) == ["Cover schedule"]
    }

    expect other_wordings(tab, finding_on(:invoice)) == (["Packing list", "{panels} BLACK"], true)
    expect other_wordings(tab, finding_on(:packing_list))
      == (["Commercial invoice", "{panels} WHITE"], true)
  }
}

test "two descriptions that differ only in capitals aren't shown together" {
  tab = open_saved(adding([(:invoice, " WHITE"), (:packing_list, " white")]), "check")
  expect other_wordings(tab, finding_on(:invoice)) == ([], false)
  expect other_wordings(tab, finding_on(:packing_list)) == ([], false)
}

// What's added to a description, and what that means. The credit's own adds nothing.
const additions: List<(Text, Text)> = [
  ("", ""), (" WHITE", "white"), (".", ""), (" BLACK", "black"), (",  (white)", "white"),
  (" OFF WHITE", "off white"),
]

test "whichever documents have them, a finding shows each description with another meaning" {
  set_time_limit(120s)
  shift = each(0..additions.size)
  added = Map.of(Kind.all, kind => (kind, additions[(Int(kind) + shift) % additions.size]))
  var dossier = adding(Kind.all.map(kind => (kind, added[kind].0[..])))
  if each(false, true) { _ = dossier.credit.required.swap_remove(:origin) }
  required = listing_order.filter(kind => kind != :origin or dossier.credit.required.has(kind))
  tab = open_saved(dossier, "check")
  for kind in required.filter(kind => added[kind].0 != "") {
    others = required.filter(other => added[other].1 != "" and added[other].1 != added[kind].1)
    shown =
      others.flat_map(other => [Text(other.title), "{panels}{added[other].0}".replace("  ", " ")])
    expect other_wordings(tab, finding_on(kind)) == (shown, not others.is_empty())
  }
}

test "only a finding on that item's description shows the other wordings" {
  var dossier = adding([(:packing_list, " BLACK")])
  dossier.shipment.line_to_edit(:invoice, "downlights").description = "LAMPS"
  dossier.shipment.line_to_edit(:insurance, "panels").unit = "SETS"
  dossier.shipment.line_to_edit(:origin, "panels").unit = "CTNS"
  tab = open_saved(dossier, "check")
  expect tab.count(css("article")) == 4
  expect other_wordings(tab, "article") == ([], false)
}
