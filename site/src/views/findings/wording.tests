// What Check makes of the marks and spaces beside a number.
import test_tabs { BrowserTab, css }
import ../../rules/helpers { describing }
import ../../rules/sample
import ../../rules/terms { Kind }
import ../browsing { open_saved, show_step, stamp, today }

with test_tabs

const amend = "Ask the buyer to amend"
const keep = "Present as it is"
const warning = "only if it's the same number."

// Item 1 is a PANEL with these endings, and the other documents describe it as the credit does.
fn check_panel(in_credit: Str, on_invoice: Str) -> BrowserTab {
  dossier = describing(today, "PANEL {in_credit}", "PANEL {on_invoice}", "PANEL {in_credit}")
  open_saved(dossier, "check")
}

fn expect_ready_once_kept(tab: BrowserTab) {
  expect stamp(tab) == "needs correction"
  expect tab.count(css("article")) == 1 and tab.has_text(css("article"), warning)
  tab.click(keep)
  expect stamp(tab) == "ready to present" and tab.has_text(css("article"), warning)
}

test "a lost sign, range or inch mark holds up the schedule, and may be amended" {
  set_time_limit(120s)
  (in_credit, on_invoice) = each(
    ("+/- 5%", "+ 5%"),
    ("(-)18 C", "18 C"),
    ("5% - 10%", "5%, 10%"),
    (`36" - 42"`, `36", 42"`),
    (`½"`, "½'"),
  )
  tab = check_panel(in_credit, on_invoice)
  expect stamp(tab) == "needs correction"
  expect tab.texts(css("article .segmented button")) == ["Correct the document", amend]
  show_step(tab, "Letter")
  expect tab.is_visible("There's no letter yet")
}

test "a dash that stands apart after a word is kept with a click and a warning" {
  expect_ready_once_kept(check_panel("- 600X600MM", "600X600MM"))
}

test "a dash before a word, and brackets around a number, are shown but need no click" {
  (in_credit, on_invoice) = each(("- WHITE", "WHITE"), ("(40W)", "40W"))
  tab = check_panel(in_credit, on_invoice)
  expect stamp(tab) == "ready to present"
  expect tab.texts(css(".tone-keep h3")) == ["Description of item 1 differs"]
}

test "other spacing beside a number is kept with a click and a warning" {
  set_time_limit(120s)
  (in_credit, on_invoice) = each(
    ("36,38,40", "36, 38, 40"),
    ("JAN 5,2027", "JAN 5, 2027"),
    ("+/- 5%", "+/-5%"),
    ("40W", "40 W"),
  )
  expect_ready_once_kept(check_panel(in_credit, on_invoice))
}

test "it can be kept even if harmless punctuation differs too" {
  name = "SHENZHEN BRIGHTWELL LIGHTING"
  var dossier = sample.compliant(today)
  dossier.credit.terms[:beneficiary] = "{name} CO., LTD., ROOM 1201,12/F"
  for kind in Kind.all {
    dossier.shipment.document_to_edit(kind).terms[:beneficiary] = dossier.credit.term(:beneficiary)
  }

  dossier.shipment.document_to_edit(:invoice).terms[:beneficiary] =
    "{name} CO.,LTD, ROOM 1201, 12/F"
  expect_ready_once_kept(open_saved(dossier, "check"))
}

test "the advice tells a number's spacing from an abbreviation, and both from a range" {
  set_time_limit(120s)
  (in_credit, on_invoice, advice) = each(
    ("PO-7731", "PO 7731", "A number is spaced differently. Present this {warning}"),
    (
      "INTL",
      "INTERNATIONAL",
      "This looks like an abbreviation or another spelling of the same words.",
    ),
    (
      "M8-M12",
      "M8, M12",
      "A mark differs that may make a minus or a range, or may be just a separator. "
        + "Present this {warning}",
    ),
  )
  tab = check_panel(in_credit, on_invoice)
  expect stamp(tab) == "needs correction" and tab.texts(css("article > p")) == [advice]
}
