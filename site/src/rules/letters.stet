// The letters that a check can end in: a cover schedule for the bank, an amendment request for the
// buyer, or a waiver request for the buyer and a presentation with discrepancies for the bank.
import fields
import time { Date }
import ./amendment { Request }
import ./checks/papers
import ./credit { Copies, Credit }
import ./dates
import ./discrepancy { Discrepancy, Statement }
import ./dossier { Dossier }
import ./examination { Cleared }
import ./finding { Change }
import ./specs/ticks { has_a_tick }
import ./totals
import ./waivers { Declared, is_waived }

// One line of a cover schedule.
pub data Enclosed { line: Int, name: Text, number: Text, originals: Int, copies: Int }
pub Enclosed is fields.Fields

// One discrepancy in a letter. Only the bank's letter gives it a status.
pub data Noted { statement: Statement, status: Text = "" }

pub type Body =
  | documents(List<Enclosed>)
  | requests(List<Request>)
  | to_waive(List<Noted>)
  | declaration(documents: List<Enclosed>, discrepancies: List<Noted>)

pub const declaration_lead = "The documents have these discrepancies:"

pub data Letter {
  title: Text,
  sender: Text,
  recipient: Text,
  date: Date,
  facts: List<(Text, Text)>,
  opening: Text,
  body: Body,
  closing: Text,
}

pub fn cover_schedule(cleared: Cleared) -> Letter {
  dossier = cleared.dossier
  Letter {
    title: "Cover schedule",
    sender: dossier.credit.term(:beneficiary),
    recipient: bank_for(dossier),
    date: cleared.day,
    facts: credit_facts(dossier.credit) + drawing_facts(dossier),
    opening: "We present the following documents under this credit, and ask for payment according "
      + "to its terms.",
    body: :documents(enclosed(dossier)),
    closing: "Please tell us of any discrepancy at once.\n{dossier.instructions}".trim(),
  }
}

pub fn amendment_request(credit: Credit, changes: [Change], today: Date) -> Letter {
  Letter {
    title: "Amendment request",
    sender: credit.term(:beneficiary),
    recipient: credit.term(:applicant),
    date: today,
    facts: credit_facts(credit),
    opening: "We cannot present complying documents under this credit as it stands. Please instruct "
      + "the issuing bank to amend it as follows.",
    body: :requests(amendment.describe(credit, changes)),
    closing: "All other terms remain unchanged. Please send us a copy of the amendment (SWIFT MT707) "
      + "as soon as it is issued.",
  }
}

pub fn waiver_request(declared: Declared, today: Date) -> Letter? {
  spec unwaived = declared.discrepancies.filter(one => not has_a_tick(declared.dossier, one))
  claim (result is none) == unwaived.is_empty()
  claim if result is some(letter) {
    letter.body is :to_waive(listed) and states(listed, unwaived, declared.dossier.credit)
  }

  (dossier, credit) = (declared.dossier, declared.dossier.credit)
  open = declared.discrepancies.filter(one => not is_waived(dossier, one))
  if open.is_empty() { return none }
  invoice_facts: List<(Text, Text)> = [
    ("Invoice number", dossier.shipment.document(:invoice).number),
    ("Invoice total", credit.money(dossier.shipment.total else panic("the form is filled in"))),
  ]

  Letter {
    title: "Waiver request",
    sender: credit.term(:beneficiary),
    recipient: credit.term(:applicant),
    date: today,
    facts: credit_facts(credit) + invoice_facts,
    opening: "We ask you to waive the following discrepancies in our documents under this credit.",
    body: :to_waive(open.map(one => Noted { statement: one.describe(credit.term(:currency)) })),
    closing: "Please tell the issuing bank that you accept the documents despite these "
      + "discrepancies, and let us know once you have.",
  }
}

pub fn presentation(declared: Declared) -> Letter {
  claim result.body is :declaration(_, listed)
    and states(listed, declared.discrepancies, declared.dossier.credit)
    and every at, one in declared.discrepancies {
      listed[at].status
        == if has_a_tick(declared.dossier, one) {
          "waived by the applicant"
        } else {
          "not yet waived"
        }
    }

  dossier = declared.dossier
  noted = declared.discrepancies.map(one => Noted {
    statement: one.describe(dossier.credit.term(:currency)),
    status: if is_waived(dossier, one) { "waived by the applicant" } else { "not yet waived" },
  })

  Letter {
    title: "Presentation with discrepancies",
    sender: dossier.credit.term(:beneficiary),
    recipient: bank_for(dossier),
    date: declared.day,
    facts: credit_facts(dossier.credit) + drawing_facts(dossier),
    opening: "We present the following documents under this credit.",
    body: :declaration(enclosed(dossier), noted),
    closing: (
      "Please seek the issuing bank's acceptance of the documents despite these "
        + "discrepancies, and tell us of any other at once.\n{dossier.instructions}"
    ).trim(),
  }
}

spec fn states(listed: [Noted], discrepancies: [Discrepancy], credit: Credit) -> Bool {
  listed.size == discrepancies.size and every at, one in discrepancies {
    listed[at].statement == one.describe(credit.term(:currency))
  }
}

fn bank_for(dossier: Dossier) -> Text {
  if dossier.presenting_bank.is_blank() {
    dossier.credit.issuing_bank
  } else {
    dossier.presenting_bank
  }
}

// What a letter says under a discrepancy's title.
pub fn Noted.rows(self) -> List<(Text, Text)> {
  rows: List<(Text, Text)> = [
    ("Credit requires", @statement.required),
    ("Documents show", @statement.shown),
    ("Found on", @statement.documents),
    ("Status", @status),
  ]

  rows.filter(((_, value)) => value != "")
}

fn credit_facts(credit: Credit) -> List<(Text, Text)> {
  var facts: List<(Text, Text)> = [
    ("Credit number", credit.title()),
    ("Issuing bank", credit.issuing_bank),
  ]
  if credit.issued_on is some(date) { facts.push(("Date of issue", dates.show(date))) }
  facts
}

fn drawing_facts(dossier: Dossier) -> List<(Text, Text)> {
  tally = totals.amount_tally(dossier) else panic("the form is filled in")
  [
    ("Credit amount", dossier.credit.money(tally.stated)),
    ("Drawn earlier", dossier.credit.money(tally.earlier)),
    ("This drawing", dossier.credit.money(tally.current)),
    ("Shipped on board", dates.show_entered(dossier.shipment.shipped_on)),
    ("Last day to present", dates.show_entered(dossier.deadline())),
  ]
}

fn enclosed(dossier: Dossier) -> List<Enclosed> {
  var lines = List<Enclosed>()
  for kind in dossier.credit.documents() {
    document = dossier.shipment.document(kind)
    enclose(
      edit lines,
      kind.title,
      document.number,
      document.in_hand.pick(papers.needed(dossier, kind)),
    )
  }

  for other in dossier.credit.enclosures { enclose(edit lines, other.title(), "", other.needed()) }

  lines
}

fn enclose(edit lines: List<Enclosed>, name: Str, number: Str, set: Copies) {
  (originals, copies) = (set.originals else 0, set.copies else 0)
  lines.push(Enclosed { line: lines.size + 1, name, number, originals, copies })
}

// The letter as plain text, to paste into an email.
pub fn Letter.plain_text(self) -> Text {
  paragraphs: List<Text> = [
    "{@title.upper_ascii()}\nTo: {@recipient}\nDate: {dates.show(@date)}",
    @facts.map(((name, value)) => "{name}: {value}").join("\n"),
    @opening,
    body_text(@body),
    @closing,
    "Yours faithfully,\n{@sender}",
  ]

  paragraphs.join("\n\n")
}

fn body_text(body: Body) -> Text {
  match body {
    :documents(lines) => documents_text(lines)
    :requests(requests) => requests_text(requests)
    :to_waive(discrepancies) => discrepancies_text(discrepancies)
    :declaration(lines, discrepancies) =>
      "{documents_text(lines)}\n\n{declaration_lead}\n\n{discrepancies_text(discrepancies)}"
  }
}

fn documents_text(lines: [Enclosed]) -> Text {
  var text = ""
  for one in lines {
    set = Copies { originals: one.originals, copies: one.copies }
    text.add("{one.line}. {"{one.name} {one.number}".trim()}: {set.describe()}\n")
  }

  text.trim()
}

fn requests_text(requests: [Request]) -> Text {
  var text = ""
  for at, request in requests {
    text.add("{at + 1}. Field {request.field}, {request.name}\n")
    text.add("   Now reads: {request.now_reads}\n   Should read: {request.should_read}\n")
    if request.note != "" { text.add("   {request.note}\n") }
  }

  text.trim()
}

fn discrepancies_text(discrepancies: [Noted]) -> Text {
  var text = ""
  for at, noted in discrepancies {
    text.add("{at + 1}. {noted.statement.title}\n")
    for (name, value) in noted.rows() { text.add("   {name}: {value}\n") }
  }

  text.trim()
}
