import test_tabs { BrowserTab, becomes_true, css, in_row, open_tab, wait }
import ../rules/dossier { Dossier }
import ../rules/helpers { day, late_sample, on_waiver_route }
import ../rules/sample
import ../rules/terms { Kind }
import ./browsing { open_saved, save, show_letter, show_step, stamp, stored, today }
import ./waiving { late_tick, listed, presentation, request, statuses, too_many_panels }

with test_tabs

fn open_waiver(dossier: Dossier) -> BrowserTab { open_saved(on_waiver_route(dossier), "letter") }

fn letters_offered(tab: BrowserTab) -> List<Text> {
  tab.texts(css("[aria-label=Letters] [role=tab]"))
}

fn statuses_for_bank(tab: BrowserTab) -> List<Text> {
  show_letter(tab, presentation)
  statuses(tab)
}

fn has_no_letter(tab: BrowserTab) -> Bool {
  tab.is_visible("There's no letter yet")
    and tab.count(css(".letter")) == 0
    and not tab.is_visible("Start the next shipment")
}

test "the sample gets both letters once the clerk's own mistakes are put right" {
  set_time_limit(120s)
  tab = open_tab("/")
  tab.click("Try a sample")
  show_step(tab, "Letter")
  expect tab.texts(css(".letter h2")) == ["Amendment request"]
  tab.click("Ask for a waiver")
  expect has_no_letter(tab)
  expect tab.texts(css(".tone-correct h3")) == ["Description of item 1 differs", "Underinsured"]

  tab.click("Go to Commercial invoice")
  tab.type(css(".entry:first-of-type > .field textarea"), "LED PANEL LIGHT 600X600MM 40W 4000K")
  tab.click(css("[role=tab]", showing: "Insurance"))
  tab.type("Insured amount", "89,727")
  show_step(tab, "Check")
  expect stamp(tab) == "needs amendment"
  tab.click("See the waiver's letters")
  expect letters_offered(tab) == [request, presentation]
  for title in [request, presentation] {
    show_letter(tab, title)
    text = tab.texts(css(".letter"))[0]
    expect text.contains("BW-1152") and text.contains("USD 81,570.00")
    expect not text.contains("backdated") and not text.contains("CO.,LTD")
    expect listed(tab) == ["Late shipment", too_many_panels]
    expect tab.texts(css(".letter li dd:nth-of-type(-n + 2)")) == [
      "Shipment by 21 Feb 2027",
      "Shipment on 23 Feb 2027",
      "At most 10,500 PCS, including any tolerance",
      "10,800 PCS (6,000 PCS earlier and 4,800 PCS now)",
    ]
    expect tab.texts(css(".found")) == ["SHENZHEN BRIGHTWELL LIGHTING CO.,LTD"]
    expect tab.is_visible("The bank may still refuse to pay, even after a waiver.")
  }

  expect tab.count(css(".letter tbody tr")) == 6
  expect statuses_for_bank(tab) == ["not yet waived", "not yet waived"]
}

test "each letter is printed and copied by itself" {
  set_time_limit(120s)
  tab = open_waiver(late_sample(today))
  (title, other) = each((request, presentation), (presentation, request))
  show_letter(tab, title)
  tab.click("Copy as text")
  expect (tab.copied() else "").starts_with(title.upper_ascii())
  tab.set_printing(true)
  expect tab.is_visible(title) and not tab.is_visible(other)
  for aside in ["Ask for a waiver", "Beneficiary differs", "The bank may still refuse"] {
    expect not tab.screen().contains(aside)
  }
}

test "the bank's letter takes the schedule's recipient and instructions" {
  tab = open_waiver(late_sample(today))
  show_letter(tab, presentation)
  tab.type("Presenting to", "")
  tab.type("Payment instructions", "Call Mei.")
  expect tab.texts(css(".addressing strong")) == ["ELBUFER BANK AG, HAMBURG"]
  expect tab.has_text(css(".letter"), "Call Mei.")
}

test "a waiver allows no days for waiting" {
  var dossier = late_sample(today)
  dossier.credit.expiry = day("2027-03-03")
  tab = open_saved(dossier, "letter")
  expect tab.texts(css(".letter li strong"))[0] == "8 Mar 2027"
  tab.click("Ask for a waiver")
  for title in [request, presentation] {
    show_letter(tab, title)
    expect listed(tab) == ["Late shipment", too_many_panels]
  }
}

test "there's neither letter while anything is left to correct or enter" {
  set_time_limit(120s)
  var dossier = late_sample(today)
  dossier.credit.expiry = day("2027-03-03")
  left = each("Quantity of item 1 differs", "Gross weight (can't be read)", "Draft at sight")
  match left {
    "Quantity of item 1 differs" =>
      dossier.shipment.line_to_edit(:packing_list, "panels").quantity = 4_700
    "Draft at sight" => dossier.shipment.enclosures_in_hand = []
    else => {
      dossier.shipment.document_to_edit(:invoice).gross_weight = none
      dossier.unreadable[:stated(:invoice, :gross_weight)] = "12,460 KGS"
    }
  }

  tab = open_waiver(dossier)
  expect has_no_letter(tab) and tab.is_visible(left)
}

test "one port on five documents is one discrepancy, until it's presented as it is" {
  set_time_limit(120s)
  var dossier = sample.compliant(today)
  dossier.credit.terms[:discharge_port] = "BREMERHAVEN, GERMANY"
  tab = open_waiver(dossier)
  for title in [request, presentation] {
    show_letter(tab, title)
    expect listed(tab) == ["Port of discharge differs"]
    expect tab.texts(css(".letter li dd"))[..3] == [
      "BREMERHAVEN, GERMANY",
      "HAMBURG, GERMANY",
      "Commercial invoice, Packing list, Bill of lading, Insurance certificate, Certificate of origin",
    ]
  }

  show_step(tab, "Check")
  expect tab.count(css(".tone-amend h3")) == 5
  tab.click(css("article:first-of-type button", text: "Present as it is"))
  show_step(tab, "Letter")
  expect tab.texts(css(".letter h2")) == ["Cover schedule"]
  expect not tab.is_visible("Ask for a waiver")
}

test "there's neither letter while the currency is to be amended, and the page says why" {
  var dossier = Dossier { ..sample.compliant(today), earlier: [] }
  dossier.credit.terms[:currency] = "EUR"
  tab = open_saved(on_waiver_route(dossier), "check")
  tab.click(css("article:first-of-type button", text: "Ask the buyer to amend"))
  show_step(tab, "Letter")
  expect has_no_letter(tab) and tab.has_text(css("main"), "the shipments couldn't be added up")
  tab.click("Ask for an amendment")
  expect tab.texts(css(".letter li dd")) == ["EUR", "USD"]
}

const panels_tick = too_many_panels + ": 10,800 PCS (6,000 PCS earlier and 4,800 PCS now)"
const waived = "waived by the applicant"
const not_waived = "not yet waived"

// Types into a field on another step, and comes back to the letter.
fn retype(tab: BrowserTab, step: Str, label: Str, text: Str) {
  show_step(tab, step)
  tab.type(label, text)
  show_step(tab, "Letter")
}

test "ticks last through a reload and a file, and change neither the verdict nor the credit" {
  set_time_limit(120s)
  tab = open_saved(late_sample(today), "letter")
  tab.click("Ask for a waiver")
  tab.click(late_tick)
  tab.reload()
  expect tab.is_checked(late_tick) and not tab.is_checked(panels_tick)
  show_letter(tab, request)
  expect listed(tab) == [too_many_panels]
  expect statuses_for_bank(tab) == [waived, not_waived]

  tab.click(panels_tick)
  tab.click("More")
  tab.click("Save to a file")
  file = tab.downloads()[0]
  tab.click("All credits")
  tab.add_file(file.name, "application/json", file.body)
  tab.type(css("input[type=file]"), file.name)
  expect stamp(tab) == "needs amendment" and not tab.address().contains("saved")
  show_step(tab, "Letter")
  expect letters_offered(tab) == [presentation]
  expect statuses_for_bank(tab) == [waived, waived]

  tab.click("Ask for an amendment")
  expect tab.texts(css(".letter li dd"))
    == ["21 Feb 2027", "23 Feb 2027", "10,000 PCS", "10,800 PCS"]
  show_step(tab, "Credit")
  expect tab.value("Latest date of shipment") == "21 Feb 2027"
  expect tab.value(in_row("item 1", "Quantity")) == "10,000"
}

test "a tick counts only while its facts and the invoice are as they were" {
  set_time_limit(120s)
  tab = open_waiver(late_sample(today))
  tab.click(late_tick)
  tab.click(panels_tick)
  expect tab.texts(css(".letter h2")) == [presentation]
  retype(tab, "Earlier shipments", "Quantity of item 1", "6,100")
  expect statuses_for_bank(tab) == [waived, not_waived]
    and tab.has_text(css(".letter"), "10,900 PCS")
  retype(tab, "Earlier shipments", "Quantity of item 1", "6,000")
  expect statuses_for_bank(tab) == [waived, waived]
  tab.click(late_tick)
  expect statuses_for_bank(tab) == [not_waived, waived]
  tab.click(late_tick)
  retype(tab, "Documents", "Number", "BW-1153")
  expect statuses_for_bank(tab) == [not_waived, not_waived]
  expect not tab.is_checked(late_tick) and not tab.is_checked(panels_tick)
}

test "a waiver of late presentation covers the day that it named and any earlier one" {
  set_time_limit(120s)
  tab = open_waiver(sample.compliant(today))
  retype(tab, "Check", "Day you'll present", "18 Mar 2027")
  shown = "Presentation on 18 Mar 2027, 23 days after shipment on 23 Feb 2027"
  expect tab.texts(css(".letter li dd")) == ["Presentation within 21 days after shipment", shown]
  tab.click("Late presentation: {shown}")
  retype(tab, "Check", "Day you'll present", "17 Mar 2027")
  expect statuses_for_bank(tab) == [waived]
  retype(tab, "Check", "Day you'll present", "19 Mar 2027")
  expect statuses_for_bank(tab) == [not_waived]
  retype(tab, "Check", "Day you'll present", "24 Mar 2027")
  expect statuses_for_bank(tab) == [not_waived, not_waived]
  expect listed(tab) == ["Credit expired", "Late presentation"]
  retype(tab, "Check", "Day you'll present", "")
  expect tab.texts(css(".letter h2")) == ["Cover schedule"] and letters_offered(tab) == []
}

test "with no planned day, a tick for late presentation lapses overnight" {
  var dossier = sample.compliant(today)
  dossier.credit.period = 5
  tab = open_waiver(dossier)
  tab.click("Late presentation: Presentation on 1 Mar 2027, 6 days after shipment on 23 Feb 2027")
  expect statuses_for_bank(tab) == [waived]
  wait(25h)
  expect statuses_for_bank(tab) == [not_waived]
}

test "two tabs can each tick a discrepancy without losing the other's" {
  first = open_waiver(late_sample(today))
  second = open_tab("/?credit=saved&step=letter")
  first.click(late_tick)
  second.click(panels_tick)
  expect becomes_true(5s, () => first.is_checked(panels_tick) and second.is_checked(late_tick))
  expect statuses_for_bank(first) == [waived, waived]
}

const question = "Has the bank paid or accepted the documents?"

test "a shipment with discrepancies is closed in full once the bank has paid, and raises no limit" {
  set_time_limit(120s)
  in_march = open_waiver(late_sample(today))
  in_march.click(late_tick)
  before = stored(in_march)
  in_march.close()
  wait(24h * 50)
  tab = open_tab("/?credit=saved&step=letter")
  expect tab.has_text(css(".addressing"), "20 Apr 2027")
  tab.click("Start the next shipment")
  expect tab.is_visible(question)
  tab.click("No")
  expect stored(tab) == before

  tab.click("Start the next shipment")
  tab.click("Yes")
  expect tab.value(css(".entry + .entry textarea")) == "BW-1152"
  var next = stored(tab)
  expect next.credit == before.credit
  expect next.earlier.map(drawing => drawing.reference) == ["BW-1107", "BW-1152"]
  closed = next.earlier[1]
  expect (closed.amount, closed.quantity("panels"), closed.quantity("downlights"))
    == (81_570, 4_800, 7_000)

  // Only the papers are entered, so the route and the ticks are as closing left them.
  edit shipment = next.shipment
  shipment.documents = before.shipment.documents
  shipment.document_to_edit(:invoice).number = "BW-1200"
  for kind in Kind.all {
    shipment.line_to_edit(kind, "panels").quantity = 0
    shipment.line_to_edit(kind, "downlights").quantity = 1_000
  }

  (shipment.total, shipment.insured, shipment.originals_issued) = (3_150, 3_465, 3)
  shipment.shipped_on = day("2027-02-23")
  shipment.enclosures_in_hand = ["draft"]
  save(tab, "saved", next)
  show_step(tab, "Letter")
  expect tab.texts(css(".letter h2")) == ["Amendment request"]
  expect not tab.is_visible("Start the next shipment")
  tab.click("Ask for a waiver")
  expect listed(tab) == ["Late shipment", "Credit expired", "Late presentation", too_many_panels]
  expect tab.has_text(css(".letter"), "10,800 PCS (10,800 PCS earlier and 0 PCS now)")
  expect statuses_for_bank(tab) == [not_waived, not_waived, not_waived, not_waived]
}

test "closing asks about the bank with no ticks, and even if the papers complied last month" {
  last_month = today.plus_days(-30) else panic("that's this year")
  tab = open_waiver(each(late_sample(today), sample.compliant(last_month)))
  tab.click("Start the next shipment")
  expect tab.is_visible(question)
}

test "both letters and their ticks fit a phone, even with a long word" {
  set_time_limit(120s)
  var dossier = late_sample(today)
  dossier.credit.items[0].description = "600X600MM_".repeat(8)
  for kind in Kind.all {
    dossier.shipment.line_to_edit(kind, "panels").description = dossier.credit.items[0].description
  }

  tab = open_waiver(dossier)
  tab.resize(360, 740)
  for title in [request, presentation] {
    show_letter(tab, title)
    expect not tab.overflows_horizontally(css("html"))
  }
}

test "random use doesn't break the waiver route" {
  set_time_limit(120s)
  open_waiver(late_sample(today)).run_random_steps(40)
}
