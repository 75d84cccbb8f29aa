import test_tabs { BrowserTab, becomes_true, css, open_tab, role }
import ../rules/dossier { Dossier }
import ../rules/helpers { bulk, day }
import ../rules/sample
import ../rules/terms { Kind }
import ./browsing { open_saved, save, show_step, stamp, today }

with test_tabs

// Each place that has something still to enter, followed by what that is.
fn still_to_enter(tab: BrowserTab) -> List<Text> {
  show_step(tab, "Check")
  tab.texts(css(".findings.tone-enter article > *"))
}

fn letter(tab: BrowserTab) -> Text? {
  show_step(tab, "Letter")
  tab.texts(css(".letter h2")).first()
}

fn save_and_open_file(tab: BrowserTab) {
  tab.click("More")
  tab.click("Save to a file")
  file = tab.downloads()[0]
  tab.click("All credits")
  tab.add_file(file.name, "application/json", file.body)
  tab.type(css("input[type=file]"), file.name)
}

test "a weight that can't be read stays in its field, and holds up the schedule" {
  tab = open_saved(sample.compliant(today), "documents")
  tab.type("Gross weight, kg", "12,640 KGS")
  show_step(tab, "Check")
  tab.reload()
  expect stamp(tab) == "incomplete"
  expect still_to_enter(tab) == ["Commercial invoice", "Gross weight (can't be read)"]
  expect letter(tab) is none

  show_step(tab, "Documents")
  expect tab.value("Gross weight, kg") == "12,640 KGS"
  expect tab.has_text(css(".field [role=alert]"), "Enter a number")
  tab.type("Gross weight, kg", "12,640")
  expect tab.texts(css(".comparison dd")) == ["12,460", "12,640"]
  expect stamp(tab) == "needs correction"

  for mended in ["12,460", ""] {
    tab.type("Gross weight, kg", "12,640 KGS")
    tab.type("Gross weight, kg", mended)
    expect stamp(tab) == "ready to present"
  }
}

test "packages that can't be read are saved to a file, and count while their document does" {
  tab = open_saved(sample.compliant(today), "documents&sheet=packing_list")
  tab.type("Packages", "1,010 CTNS")
  save_and_open_file(tab)
  expect letter(tab) is none
  tab.click("Go to Packing list")
  expect tab.value("Packages") == "1,010 CTNS"

  show_step(tab, "Credit")
  tab.click(role(:checkbox, "Packing list"))
  expect stamp(tab) == "ready to present"
  tab.click(role(:checkbox, "Packing list"))
  expect stamp(tab) == "incomplete"
}

test "a tolerance that can't be read isn't taken for the usual one" {
  tab = open_saved(bulk(today, 104, "MT"), "credit")
  tab.type("Amount over, %", "5")
  tab.type("Quantity over, %", "3%")
  expect still_to_enter(tab) == ["Credit", "Quantity over, % (can't be read)"]
  expect tab.texts(css(".balance b")) == ["800.00 USD left"]
  expect letter(tab) is none

  show_step(tab, "Credit")
  tab.type("Quantity over, %", "3")
  show_step(tab, "Check")
  expect tab.texts(css(".tone-amend article p"))
    == ["This shipment is 104 MT, which is 1 MT over the limit of 103 MT."]
  expect letter(tab) == "Amendment request"
}

const figure_field = "input[inputmode]"

fn forms() -> List<Text> {
  Kind.all.map(kind => "documents&sheet={kind.name}") + ["credit", "earlier"]
}

// Finds the figure fields by the Tab key, so that one that's added later is tried too.
fn visit_figures(tab: BrowserTab, visit: fn(Int, Str)) {
  focused = css("{figure_field}:focus")
  tab.focus(css(".steps [aria-selected=true]"))
  for number in 1..=tab.count(css(figure_field)) {
    tab.press("tab")
    while tab.count(focused) == 0 { tab.press("tab") }
    visit(number, focused)
  }
}

// These papers comply, but wouldn't with a blank tolerance, charge, deduction or count of
// originals.
fn with_nothing_usual() -> Dossier {
  var dossier = sample.compliant(today)
  dossier.credit.amount = 170_000
  dossier.credit.items[0].quantity = 9_900
  dossier.credit.required[:bill_of_lading] = Copies { originals: 2, copies: 2 }
  dossier.shipment.document_to_edit(:bill_of_lading).in_hand.originals = 2
  dossier.shipment.charges = 350
  dossier.shipment.deduction = 350
  dossier.shipment.insured = 79_200
  dossier
}

test "any one figure that can't be read is listed once, at its place, until it's corrected" {
  set_time_limit(120s)
  tab = open_saved(with_nothing_usual(), each(forms()))
  visit_figures(tab, (_, field) => {
    readable = tab.value(field)
    tab.type(field, "about {readable}")
    expect stamp(tab) == "incomplete"
    expect tab.texts(css(".note")) is [note] and note.ends_with("(can't be read)")
    expect tab.has_text(css(".note"), tab.name_of(field).cut(',').0)
    tab.type(field, readable)

    // The draft's number was changed on the way, so it has lost its tick, and nothing else.
    if readable != "" and tab.count(css("[aria-label='Draft at sight'] :focus")) == 1 {
      var dossier =
        Dossier.from_file(tab.stored_file("credits/saved")?.text() else "") else panic("it's saved")
      expect dossier.shipment.enclosures_in_hand == []
      dossier.shipment.enclosures_in_hand = ["draft"]
      save(tab, "saved", dossier)
    }

    expect stamp(tab) == "ready to present"
  })
}

test "every figure field has its own text after a reload, readable or not" {
  set_time_limit(120s)
  tab = open_saved(sample.compliant(today), each(forms()))
  for suffix in [" KGS", ""] {
    visit_figures(tab, (number, field) => tab.type(field, "{number}{suffix}"))
    tab.reload()
    visit_figures(tab, (number, field) => {
      expect tab.value(field).replace(".00", "") == "{number}{suffix}"
    })

    complaints = tab.count(css(".field [role=alert]"))
    expect complaints == if suffix == "" { 0 } else { tab.count(css(figure_field)) }
  }
}

test "figures that can't be read hold up a request too, unless they're on the documents" {
  set_time_limit(120s)
  form = each(forms())
  tab = open_saved(sample.flawed(today), form)
  visit_figures(tab, (_, field) => tab.type(field, "?"))
  expect (letter(tab) == "Amendment request") == form.starts_with("documents")
}

test "text that can't be read shows in another tab, and goes from both when it's emptied" {
  first = open_saved(sample.compliant(today), "documents")
  second = open_tab("/?credit=saved&step=documents")
  first.type("Packages", "1,010 CTNS")
  expect becomes_true(5s, () => second.value("Packages") == "1,010 CTNS")
  second.type("Packages", "")
  expect becomes_true(5s, () => first.value("Packages") == "")
}

test "a figure can be typed by key, though it can't be read on the way" {
  tab = open_saved(sample.compliant(today), "documents")
  tab.type("Gross weight, kg", "")
  for key in ["1", "2", ",", "4", "6", "0"] { tab.press(key) }
  expect tab.value("Gross weight, kg") == "12,460"
  expect stamp(tab) == "ready to present"
}

test "a date or a figure stays as it's typed until its field is left" {
  (field, typed, tidied) =
    each(("Expiry date", "march 23, 2027", "23 Mar 2027"), ("Amount", "187000.5", "187,000.50"))
  tab = open_saved(sample.compliant(today), "credit")
  tab.type(field, typed)
  expect tab.is_focused(field) and tab.value(field) == typed
  tab.press("tab")
  expect tab.value(field) == tidied and stamp(tab) == "ready to present"
}

test "days to allow that can't be read allow none, and stay in their field until a reload" {
  set_time_limit(120s)
  (field, changes) = ("Days to allow for the amendment", css(".letter li strong"))
  tab = open_saved(sample.flawed(today), "letter")
  expect tab.texts(changes) == ["23 Feb 2027", "10,800 PCS"]
  tab.type(field, "20")
  expect tab.texts(changes) == ["23 Feb 2027", "10,800 PCS", "26 days after shipment"]

  tab.type(field, "ten")
  tab.press("tab")
  expect tab.value(field) == "ten" and not tab.is_focused(field)
  expect tab.texts(css(".field [role=alert]")) == ["Enter a whole number up to 99."]
  expect tab.texts(changes) == ["23 Feb 2027", "10,800 PCS"]

  tab.reload()
  expect tab.value(field) == "" and tab.count(css(".field [role=alert]")) == 0
  expect tab.texts(changes) == ["23 Feb 2027", "10,800 PCS"]
}

test "the next shipment starts without this one's unreadable text" {
  var dossier = sample.compliant(today)
  dossier.shipment.document_to_edit(:origin).packages = none
  dossier.unreadable[:stated(:origin, :packages)] = "1,010 CTNS"
  _ = dossier.credit.required.swap_remove(:origin)
  tab = open_saved(dossier, "letter")
  tab.click("Start the next shipment")
  tab.click("Close it")
  show_step(tab, "Credit")
  tab.click(role(:checkbox, "Certificate of origin"))
  tab.visit("/?credit=saved&step=documents&sheet=origin")
  expect tab.value("Packages") == ""
}

test "a place is listed once, with both what can't be read and what's blank" {
  var dossier = sample.compliant(today)
  dossier.credit.issuing_bank = ""
  tab = open_saved(dossier, "documents")
  tab.type("Number", "")
  tab.type("Invoice total", "USD 71,650")
  expect still_to_enter(tab)
    == ["Commercial invoice", "Invoice total (can't be read) · Number", "Credit", "Issuing bank"]
}

test "a latest date of shipment with a two-digit year, or no year, isn't taken for none" {
  set_time_limit(120s)
  tab = open_saved(sample.compliant(today), "credit")
  tab.type("Latest date of shipment", "")
  tab.type("Latest date of shipment", each("0027-02-20", "02/20/27", "20 Feb 27", "20 Feb"))
  show_step(tab, "Check")
  tab.reload()
  expect stamp(tab) == "incomplete"
  expect still_to_enter(tab) == ["Credit", "Latest date of shipment (can't be read)"]
  expect letter(tab) is none

  tab.click("Go to Credit")
  tab.type("Latest date of shipment", "20 Feb 2027")
  show_step(tab, "Check")
  expect tab.has_text(css(".findings.tone-amend"), "3 days after the latest date of 20 Feb 2027")
  show_step(tab, "Credit")
  tab.type("Latest date of shipment", "20 Feb")
  tab.type("Latest date of shipment", "")
  expect stamp(tab) == "ready to present"
}

test "30 February isn't taken for the 3rd, here or in a saved file" {
  tab = open_saved(sample.compliant(today), "credit")
  tab.type("Latest date of shipment", each("2027-02-30", "30 Feb 2027"))
  for step in ["Letter", "Check"] {
    show_step(tab, step)
    expect not tab.screen().replace("23 Feb", "").contains("3 Feb")
  }

  expect stamp(tab) == "incomplete"
  save_and_open_file(tab)
  expect stamp(tab) == "incomplete"
  expect still_to_enter(tab) == ["Credit", "Latest date of shipment (can't be read)"]
}

test "a document's impossible date counts until it's corrected or cleared, or the document goes" {
  tab = open_saved(sample.compliant(today), "documents&sheet=packing_list")
  tab.type("Date of issue", "30 Feb 2027")
  expect letter(tab) is none
  if each(some("20 Feb 2027"), some(""), none) is some(mended) {
    tab.click("Go to Packing list")
    tab.type("Date of issue", mended)
  } else {
    show_step(tab, "Credit")
    tab.click(role(:checkbox, "Packing list"))
  }

  expect letter(tab) == "Cover schedule"
}

test "a date that can't be read shows in another tab, and goes from both when it's cleared" {
  first = open_saved(sample.compliant(today), "credit")
  second = open_tab("/?credit=saved&step=credit")
  first.type("Expiry date", "23 Mar")
  expect becomes_true(5s, () => second.value("Expiry date") == "23 Mar")
  second.type("Expiry date", "")
  expect becomes_true(5s, () => first.value("Expiry date") == "")
}

// Any input that takes neither a figure nor a tick.
const date_field = "main input:not([inputmode], [type=checkbox])"

// Each date field, after the form that it's on.
fn date_fields() -> List<(Text, Text)> {
  Kind.all.map(kind => ("documents&sheet={kind.name}", Text("Date of issue"))) + [
    ("credit", "Date of issue"),
    ("credit", "Expiry date"),
    ("credit", "Latest date of shipment"),
    ("earlier", "Shipped on"),
    ("documents&sheet=bill_of_lading", "Shipped on board"),
    ("documents&sheet=insurance", "Cover effective from"),
    ("check", "Day you'll present"),
  ]
}

test "no date field is left out of these tests" {
  set_time_limit(120s)
  form = each(forms() + ["check", "letter"])
  tab = open_saved(sample.compliant(today), form)
  expect tab.count(css(date_field)) == date_fields().count(((on, _)) => on == form)
}

// These papers comply, but wouldn't if today stood in for the day of shipment or of presentation,
// or the insurance certificate's date for the start of its cover.
fn with_no_date_usual() -> Dossier {
  var dossier = sample.compliant(today)
  dossier.credit.latest_shipment = day("2027-03-04")
  dossier.shipment.shipped_on = day("2027-03-03")
  dossier.shipment.covered_from = day("2027-03-02")
  dossier.shipment.planned_day = day("2027-03-08")
  dossier.shipment.document_to_edit(:insurance).date = day("2027-03-05")
  dossier
}

test "any one date that can't be read is listed once, and holds up the schedule until it's whole" {
  set_time_limit(120s)
  (form, field) = each(date_fields())
  tab = open_saved(with_no_date_usual(), form)
  whole = tab.value(field)
  tab.type(field, "0027-02-20")
  tab.reload()
  expect stamp(tab) == "incomplete"
  expect tab.count(css(".field [role=alert]")) == 1
  expect tab.attribute(field, "aria-invalid") == "true"
  expect still_to_enter(tab) is [_, listed]
    and listed.starts_with(field)
    and listed.ends_with("(can't be read)")
    and not listed.contains("·")
  expect letter(tab) is none

  // Its listing leads back to it.
  tab.click(css(".findings.tone-enter button"))
  tab.type(field, whole)
  expect stamp(tab) == "ready to present"
  expect tab.count(css(".field [role=alert]")) == 0
}

test "a date that can't be read holds up a request too, unless it's on a document" {
  set_time_limit(120s)
  (form, field) = each(date_fields())
  tab = open_saved(sample.flawed(today), form)
  tab.type(field, "0027-02-20")
  expect (letter(tab) == "Amendment request") == form.starts_with("documents")
}
