import test_tabs { BrowserTab, css, open_tab, role }
import ../rules/dossier { Dossier }
import ../rules/helpers { day, late_sample, on_waiver_route }
import ../rules/sample
import ./browsing { open_saved, show_step, stamp, today }

with test_tabs

const request = "Waiver request"
const presentation = "Presentation with discrepancies"
const too_many_panels = "Too much shipped of LED PANEL LIGHT 600X600MM 40W 4000K"

fn open_waiver(dossier: Dossier) -> BrowserTab { open_saved(on_waiver_route(dossier), "letter") }

fn letters_offered(tab: BrowserTab) -> List<Text> {
  tab.texts(css("[aria-label=Letters] [role=tab]"))
}

fn show_letter(tab: BrowserTab, title: Str) {
  tab.click(role(:tab, title))
  expect tab.texts(css(".letter h2")) == [title]
}

fn listed(tab: BrowserTab) -> List<Text> { tab.texts(css(".letter li h3")) }

fn statuses(tab: BrowserTab) -> List<Text> {
  show_letter(tab, presentation)
  tab.texts(css(".letter li dd:last-child"))
}

fn has_no_letter(tab: BrowserTab) -> Bool {
  tab.is_visible("There's no letter yet")
    and tab.count(css(".letter")) == 0
    and not tab.is_visible("Start the next shipment")
}

test "the sample gets both letters once the clerk's own mistakes are put right" {
  set_time_limit(120s)
  tab = open_tab("/")
  tab.click("Try a sample")
  show_step(tab, "Letter")
  expect tab.texts(css(".letter h2")) == ["Amendment request"]
  tab.click("Ask for a waiver")
  expect has_no_letter(tab)
  expect tab.texts(css(".tone-correct h3")) == ["Description of item 1 differs", "Underinsured"]

  tab.click("Go to Commercial invoice")
  tab.type(css(".entry:first-of-type > .field textarea"), "LED PANEL LIGHT 600X600MM 40W 4000K")
  tab.click(css("[role=tab]", showing: "Insurance"))
  tab.type("Insured amount", "89,727")
  show_step(tab, "Check")
  expect stamp(tab) == "needs amendment"
  tab.click("See the waiver's letters")
  expect letters_offered(tab) == [request, presentation]
  for title in [request, presentation] {
    show_letter(tab, title)
    text = tab.texts(css(".letter"))[0]
    expect text.contains("BW-1152") and text.contains("USD 81,570.00")
    expect not text.contains("backdated") and not text.contains("CO.,LTD")
    expect listed(tab) == ["Late shipment", too_many_panels]
    expect tab.texts(css(".letter li dd:nth-of-type(-n + 2)")) == [
      "Shipment by 21 Feb 2027",
      "Shipment on 23 Feb 2027",
      "At most 10,500 PCS, including any tolerance",
      "10,800 PCS (6,000 PCS earlier and 4,800 PCS now)",
    ]
    expect tab.texts(css(".found")) == ["SHENZHEN BRIGHTWELL LIGHTING CO.,LTD"]
    expect tab.is_visible("The bank may still refuse to pay, even after a waiver.")
  }

  expect tab.count(css(".letter tbody tr")) == 6
  expect statuses(tab) == ["not yet waived", "not yet waived"]
}

test "each letter is printed and copied by itself" {
  set_time_limit(120s)
  tab = open_waiver(late_sample(today))
  (title, other) = each((request, presentation), (presentation, request))
  show_letter(tab, title)
  tab.click("Copy as text")
  expect (tab.copied() else "").starts_with(title.upper_ascii())
  tab.set_printing(true)
  expect tab.is_visible(title) and not tab.is_visible(other)
  for aside in ["Ask for a waiver", "Beneficiary differs", "The bank may still refuse"] {
    expect not tab.screen().contains(aside)
  }
}

test "the bank's letter takes the schedule's recipient and instructions" {
  tab = open_waiver(late_sample(today))
  show_letter(tab, presentation)
  tab.type("Presenting to", "")
  tab.type("Payment instructions", "Call Mei.")
  expect tab.texts(css(".addressing strong")) == ["ELBUFER BANK AG, HAMBURG"]
  expect tab.has_text(css(".letter"), "Call Mei.")
}

test "a waiver allows no days for waiting" {
  var dossier = late_sample(today)
  dossier.credit.expiry = day("2027-03-03")
  tab = open_saved(dossier, "letter")
  expect tab.texts(css(".letter li strong"))[0] == "8 Mar 2027"
  tab.click("Ask for a waiver")
  for title in [request, presentation] {
    show_letter(tab, title)
    expect listed(tab) == ["Late shipment", too_many_panels]
  }
}

test "there's neither letter while anything is left to correct or enter" {
  set_time_limit(120s)
  var dossier = late_sample(today)
  dossier.credit.expiry = day("2027-03-03")
  left = each("Quantity of item 1 differs", "Gross weight (can't be read)", "Draft at sight")
  match left {
    "Quantity of item 1 differs" =>
      dossier.shipment.line_to_edit(:packing_list, "panels").quantity = 4_700
    "Draft at sight" => dossier.shipment.enclosures_in_hand = []
    else => {
      dossier.shipment.document_to_edit(:invoice).gross_weight = none
      dossier.unreadable[:stated(:invoice, :gross_weight)] = "12,460 KGS"
    }
  }

  tab = open_waiver(dossier)
  expect has_no_letter(tab) and tab.is_visible(left)
}

test "one port on five documents is one discrepancy, until it's presented as it is" {
  set_time_limit(120s)
  var dossier = sample.compliant(today)
  dossier.credit.terms[:discharge_port] = "BREMERHAVEN, GERMANY"
  tab = open_waiver(dossier)
  for title in [request, presentation] {
    show_letter(tab, title)
    expect listed(tab) == ["Port of discharge differs"]
    expect tab.texts(css(".letter li dd"))[..3] == [
      "BREMERHAVEN, GERMANY",
      "HAMBURG, GERMANY",
      "Commercial invoice, Packing list, Bill of lading, Insurance certificate, Certificate of origin",
    ]
  }

  show_step(tab, "Check")
  expect tab.count(css(".tone-amend h3")) == 5
  tab.click(css("article:first-of-type button", text: "Present as it is"))
  show_step(tab, "Letter")
  expect tab.texts(css(".letter h2")) == ["Cover schedule"]
  expect not tab.is_visible("Ask for a waiver")
}

test "there's neither letter while the currency is to be amended, and the page says why" {
  var dossier = Dossier { ..sample.compliant(today), earlier: [] }
  dossier.credit.terms[:currency] = "EUR"
  tab = open_saved(on_waiver_route(dossier), "check")
  tab.click(css("article:first-of-type button", text: "Ask the buyer to amend"))
  show_step(tab, "Letter")
  expect has_no_letter(tab) and tab.has_text(css("main"), "the shipments couldn't be added up")
  tab.click("Ask for an amendment")
  expect tab.texts(css(".letter li dd")) == ["EUR", "USD"]
}
