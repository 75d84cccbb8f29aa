// Fills in a credit from the text of a SWIFT MT700 message.
import time { Date }
import ./credit { Copies, Credit, StatedTolerance }
import ./deadline { Days }
import ./dossier { Dossier }
import ./figures
import ./tally { Percent }
import ./unreadable

// A date that can't be read goes in its field too, since a blank one would mean no limit.
pub fn read_dossier(message: Str) -> Dossier? {
  credit = try read_credit(message)
  dates: List<(Text, unreadable.Field, Date?)> = [
    ("31C", :issued_on, credit.issued_on),
    ("31D", :expiry, credit.expiry),
    ("44C", :latest_shipment, credit.latest_shipment),
  ]

  var dossier = Dossier { credit }
  sent = fields_of(message).filter(field => not field.text.is_blank())
  for (tag, field, date) in dates {
    if date is none and sent.first_where(one => one.tag == tag) is some(first) {
      dossier.unreadable[field] = "{tag}: {first.text.trim()}"
    }
  }

  dossier
}

// Whatever isn't read in full goes among the conditions that are checked by hand, so that no term
// is dropped. The result is none if the text has no credit number.
fn read_credit(message: Str) -> Credit? {
  var credit = Credit {}, unread = List<Text>(), seen = Set<Text>()
  for field in fields_of(message) {
    text = field.text.trim()
    note_free_text(edit credit, field.tag, text)

    // A tag that comes again is from another message, where it may mean something else.
    is_read = not seen.has(field.tag) and read_field(edit credit, field.tag, text)
    if not is_read { unread.push("{field.tag}: {text}") }
    if not text.is_blank() { seen.add(field.tag) }
  }

  if credit.term(:credit_number).is_blank() { return none }
  credit.conditions = unread.join("\n")
  credit
}

data Field { tag: Text, text: Text }

fn fields_of(message: Str) -> List<Field> {
  var found = List<Field>()
  for raw_line in message.lines() {
    line = raw_line.trim()
    if start_of_field(line) is some(field) {
      found.push(field)
    } else if not found.is_empty() and not line.starts_with("-}") {
      found[found.size - 1].text.add("\n{line}")
    }
  }

  found
}

// A field starts with a tag such as ":20:" or ":31D:".
fn start_of_field(line: Str) -> Field? {
  (tag, text) = (try line.strip_prefix(":")).cut(':')
  if not (2 <= tag.size <= 3 and tag[0].is_digit() and tag[1].is_digit()) { return none }
  Field { tag, text: try text }
}

// Returns whether the field needs no further attention.
fn read_field(edit credit: Credit, tag: Str, text: Str) -> Bool {
  match tag {
    "27" => return text == "1/1"
    "20" => credit.terms[:credit_number] = text
    "50" => credit.terms[:applicant] = text
    "59" => credit.terms[:beneficiary] = without_account(text)
    "44E" => credit.terms[:loading_port] = text
    "44F" => credit.terms[:discharge_port] = text
    "52A" | "52D" => credit.issuing_bank = without_account(text)
    "31C" => return read_date(edit credit.issued_on, text)
    "31D" => return read_date(edit credit.expiry, text)
    "44C" => return read_date(edit credit.latest_shipment, text)
    "43P" => return read_permission(edit credit.allows_partial, text)
    "43T" => return read_permission(edit credit.allows_transshipment, text)
    "32B" => return read_amount(edit credit, text)
    "39A" => return read_tolerance(edit credit.amount_tolerance, text)
    "48" => return read_period(edit credit.period, text)
    else => return false
  }

  true
}

// A party's first line may be an account number, which begins with a slash.
fn without_account(text: Str) -> Text {
  if text.starts_with("/") { text.cut('\n').1 else "" } else { text }
}

// A date is YYMMDD. An expiry is followed by its place, which is left for the clerk.
fn read_date(edit date: Date?, text: Str) -> Bool {
  digits = text.first_bytes(6)
  if digits.size < 6 { return false }
  number = digits.parse_digits(10) else return false
  date = Date.of(2000 + number / 10_000, number / 100 % 100, number % 100)
  date is not none and text == digits
}

// "CONDITIONAL" is taken as a prohibition, which is the stricter reading.
fn read_permission(edit is_allowed: Bool, text: Str) -> Bool {
  is_allowed = text == "ALLOWED"
  is_allowed or text == "NOT ALLOWED"
}

// SWIFT writes a comma for the decimal point, as in "USD187000,00".
fn read_amount(edit credit: Credit, text: Str) -> Bool {
  currency = text.first_bytes(3)
  credit.terms[:currency] = currency
  credit.amount = figures.parse(text[currency.size..].replace(",", "."), 2)
  credit.amount is not none
}

fn read_tolerance(edit tolerance: StatedTolerance, text: Str) -> Bool {
  (plus, some(minus)) = text.cut('/') else return false
  tolerance = StatedTolerance { plus: percent(plus), minus: percent(minus) }
  tolerance.plus is not none and tolerance.minus is not none
}

fn percent(text: Str) -> Percent? { Percent.of(try text.parse_digits(10)) }

// Any words beside the number may count it from some other day than the shipment's.
fn read_period(edit period: Days?, text: Str) -> Bool {
  spaced = text.replace("/", " ")
  numbers = spaced.words().list().filter_map(word => word.parse_digits(10))
  period = if numbers is [days] { Days.of(days) } else { none }
  period is not none and text.parse_digits(10) is not none
}

// The goods and the documents are in prose, which the clerk copies from.
fn note_free_text(edit credit: Credit, tag: Str, text: Str) {
  if tag == "45A" { credit.goods_as_sent.add("{text}\n") }
  if tag != "46A" { return }
  credit.documents_as_sent.add("{text}\n")
  prose = text.upper_ascii().words().list().join(" ")
  if prose.contains("PACKING") { credit.required[:packing_list] = Copies {} }
  if prose.contains("INSURANCE") { credit.required[:insurance] = Copies {} }
  if prose.contains("CERTIFICATE OF ORIGIN") { credit.required[:origin] = Copies {} }
}
