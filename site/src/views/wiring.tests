// Each form is filled in with entries that all differ, and what it saves is compared with a dossier
// that's written by hand. A field that saved and showed another's entry would pass a reload alone.
import test_tabs { BrowserTab, css, in_row, role }
import ../rules/credit { Copies, Credit, Enclosure, Item, StatedTolerance }
import ../rules/dossier { Dossier, Drawing }
import ../rules/figures { Number }
import ../rules/helpers { day }
import ../rules/shipment { Document, Line, Shipment }
import ../rules/terms { Kind, Term }
import ./browsing { open_saved }

with test_tabs

// A field, and what's typed in it.
type Entries = List<(Text, Text)>

// This has every kind of row, and two of each where ids could be mixed up.
fn unfilled() -> Dossier {
  Dossier {
    credit: Credit {
      items: [Item { id: "a" }, Item { id: "b" }],
      required: Map.of(Kind.all, kind => (kind, Copies {})),
      enclosures: [Enclosure { id: "draft" }],
    },
    earlier: [Drawing { id: "first" }, Drawing { id: "second" }],
  }
}

fn saved(tab: BrowserTab) -> Dossier? {
  Dossier.from_file((try tab.stored_file("credits/saved")).text())
}

fn expect_wired(form: Str, entries: Entries, expected: Dossier) {
  tab = open_saved(unfilled(), form)

  // A field that's added later has to be added here too.
  expect tab.count(css("main :is(textarea, select, input:not([type=checkbox]))")) == entries.size
  for (field, text) in entries { tab.type(field, text) }
  tab.reload()
  expect saved(tab) == expected
  for (field, text) in entries { expect (field, tab.value(field)) == (field, text) }
}

fn in_group(name: Str, entries: Entries) -> Entries {
  entries.map(((label, text)) => (in_row(name, label), text))
}

test "each field of the credit saves and shows its own term" {
  set_time_limit(120s)
  var expected = unfilled()
  var entries: Entries = [
    ("Issuing bank", "CAPE BANK"),
    ("Other conditions", "IN ENGLISH"),
    ("Amount", "900.50"),
    ("Date of issue", "1 Jan 2027"),
    ("Expiry date", "2 Apr 2027"),
    ("Latest date of shipment", "3 Mar 2027"),
    ("Days to present", "15"),
    ("Amount over, %", "1"),
    ("Amount under, %", "2"),
    ("Quantity over, %", "3"),
    ("Quantity under, %", "4"),
    ("Insurance cover, %", "120"),
  ]

  expected.credit = Credit {
    ..expected.credit,
    issuing_bank: "CAPE BANK",
    conditions: "IN ENGLISH",
    amount: 900.5,
    issued_on: day("2027-01-01"),
    expiry: day("2027-04-02"),
    latest_shipment: day("2027-03-03"),
    period: 15,
    amount_tolerance: StatedTolerance { plus: 1, minus: 2 },
    quantity_tolerance: StatedTolerance { plus: 3, minus: 4 },
    cover_percent: 120,
  }

  for term in Term.all.filter(term => term is not :vessel | :marks) {
    entries.push((Text(label_of(term)), Text(term.name)))
    expected.credit.terms[term] = term.name
  }

  entries += in_group("item 1", [
    ("Description", "BOLTS"), ("Quantity", "50"), ("Unit", "KG"), ("Unit price", "6.25"),
  ])
  entries += in_group("item 2", [
    ("Description", "NUTS"), ("Quantity", "70"), ("Unit", "PCS"), ("Unit price", "8.75"),
  ])
  expected.credit.items = [
    Item { id: "a", description: "BOLTS", quantity: 50, unit: "KG", price: 6.25 },
    Item { id: "b", description: "NUTS", quantity: 70, unit: "PCS", price: 8.75 },
  ]

  for at, kind in Kind.all {
    entries += in_group(kind.title, [("Originals", "{20 + at}"), ("Copies", "{30 + at}")])
    expected.credit.required[kind] = Copies { originals: 20 + at, copies: 30 + at }
  }

  entries.push(("Other document", "Draft"))
  for at, count in ["41", "42"] {
    entries.push((css("[aria-label=Draft] .pair > :nth-child({at + 1}) input"), Text(count)))
  }

  expected.credit.enclosures = [
    Enclosure { id: "draft", name: "Draft", required: Copies { originals: 41, copies: 42 } },
  ]
  expect_wired("credit", entries, expected)
}

test "each field of an earlier shipment saves and shows its own entry" {
  var expected = unfilled(), entries = Entries()
  for at, edit drawing in expected.earlier {
    n = at + 1
    entries += in_group("shipment {n}", [
      ("Invoice number", "INV-{n}"), ("Shipped on", "{n} Jan 2027"), ("Amount drawn", "{n}00.00"),
      ("Quantity of item 1", "{n}1"), ("Quantity of item 2", "{n}2"),
    ])
    drawing.reference = "INV-{n}"
    drawing.shipped_on = day("2027-01-0{n}")
    drawing.amount = Number(n * 100)
    drawing.quantities["a"] = Number(n * 10 + 1)
    drawing.quantities["b"] = Number(n * 10 + 2)
  }

  expect_wired("earlier", entries, expected)
}

table label_of(term: Term) -> Str {
  :credit_number  => "Credit number"
  :beneficiary    => "Beneficiary"
  :applicant      => "Applicant"
  :consignee      => "Consignee"
  :notify_party   => "Notify party"
  :loading_port   => "Port of loading"
  :discharge_port => "Port of discharge"
  :trade_term     => "Trade term"
  :freight        => "Freight notation"
  :origin         => "Country of origin"
  :currency       => "Currency"
  :vessel         => "Vessel"
  :marks          => "Shipping marks"
}

table label_on(kind: Kind, term: Term) -> Str {
  :bill_of_lading | :beneficiary => "Shipper (beneficiary)"
  :insurance      | :beneficiary => "Insured party (beneficiary)"
  _               | _            => label_of(term)
}

fn terms_on(kind: Kind) -> List<Term> {
  own: List<Term> = match kind {
    :invoice => [:applicant, :trade_term, :origin, :currency]
    :packing_list | :origin => [:applicant, :origin]
    :bill_of_lading => [:consignee, :notify_party, :freight]
    :insurance => [:currency]
  }

  own + [:credit_number, :beneficiary, :loading_port, :discharge_port, :vessel, :marks]
}

// Enters in the shipment what only this kind of document has, and returns how that's typed.
fn particulars(edit shipment: Shipment, kind: Kind) -> Entries {
  match kind {
    :invoice => {
      (shipment.total, shipment.charges, shipment.deduction) = (100, 200, 300)
      [("Invoice total", "100.00"), ("Charges added", "200.00"), ("Deductions", "300.00")]
    }
    :bill_of_lading => {
      (shipment.shipped_on, shipment.originals_issued, shipment.routing) =
        (day("2027-02-02"), 3, :in_containers)
      [("Shipped on board", "2 Feb 2027"), ("Originals issued", "3"), ("Route", "in_containers")]
    }
    :insurance => {
      (shipment.insured, shipment.covered_from) = (400, day("2027-02-03"))
      [("Insured amount", "400.00"), ("Cover effective from", "3 Feb 2027")]
    }
    :packing_list | :origin => []
  }
}

test "each field of a document saves and shows its own entry" {
  set_time_limit(120s)
  kind = each(Kind.all)
  var entries: Entries = [
    ("Number", "NO-1"), ("Date of issue", "1 Feb 2027"), ("Originals in hand", "1"),
    ("Copies in hand", "2"), ("Packages", "40"),
  ]

  var document = Document {
    number: "NO-1",
    date: day("2027-02-01"),
    in_hand: Copies { originals: 1, copies: 2 },
    packages: 40,
  }

  if kind != :insurance {
    entries.push(("Gross weight, kg", "50"))
    document.gross_weight = 50
  }

  for term in terms_on(kind) {
    entries.push((Text(label_on(kind, term)), Text(term.name)))
    document.terms[term] = term.name
  }

  for (id, n) in [("a", 1), ("b", 2)] {
    var line = Line { description: "GOODS {n}", quantity: Number(60 + n), unit: "UNIT {n}" }
    var typed: Entries = [("Description", "GOODS {n}"), ("Quantity", "6{n}"), ("Unit", "UNIT {n}")]
    if kind == :invoice {
      typed.push(("Unit price", "7{n}.00"))
      line.price = Number(70 + n)
    }

    entries += in_group("item {n} ·", typed)
    document.lines[id] = line
  }

  var expected = unfilled()
  expected.shipment.documents[kind] = document
  entries += particulars(edit expected.shipment, kind)
  expect_wired("documents&sheet={kind.name}", entries, expected)
}

// Clicks a checkbox, and then clicks it back.
fn expect_ticked(tab: BrowserTab, label: Str, change: fn(edit Dossier)) {
  var expected = unfilled()
  change(edit expected)
  box = role(:checkbox, label)
  was_checked = tab.is_checked(box)
  tab.click(box)
  tab.reload()
  expect (label, saved(tab), tab.is_checked(box)) == (label, some(expected), not was_checked)
  tab.click(box)
  tab.reload()
  expect (label, saved(tab), tab.is_checked(box)) == (label, some(unfilled()), was_checked)
}

test "each checkbox of the credit changes just its own term" {
  set_time_limit(120s)
  tab = open_saved(unfilled(), "credit")
  expect tab.texts(css("label:has(:checked)")) == [
    "Partial shipments allowed", "Transshipment allowed", "Commercial invoice", "Packing list",
    "Bill of lading", "Insurance certificate", "Certificate of origin",
  ]
  expect tab.count(css("[type=checkbox]:not(:disabled)")) == 7
  expect_ticked(tab, "Partial shipments allowed", it => it.credit.allows_partial = false)
  expect_ticked(tab, "Transshipment allowed", it => it.credit.allows_transshipment = false)
  expect_ticked(tab, "Claused bill of lading allowed", it => it.credit.allows_claused_bill = true)
  expect_ticked(
    tab,
    "Every document must quote the credit's number",
    it => it.credit.wants_number_on_all = true,
  )
  for kind in [Kind.packing_list, :insurance, :origin] {
    expect_ticked(tab, kind.title, it => {
      _ = it.credit.required.swap_remove(kind)
      it.credit.no_longer_required[kind] = Copies {}
    })
  }
}

test "each checkbox of the bill of lading changes just its own entry" {
  tab = open_saved(unfilled(), "documents&sheet=bill_of_lading")
  expect tab.count(css("[type=checkbox]")) == 2 and tab.count(css("[type=checkbox]:checked")) == 2
  expect_ticked(tab, "It says “shipped on board”", it => it.shipment.is_on_board = false)
  expect_ticked(tab, "It's clean, with no remark about damage", it => it.shipment.is_clean = false)
}
