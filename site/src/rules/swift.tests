import ./terms { Kind }
import ./helpers { day }

const message = """
  \{1:F01PRBKCNBS}\{4:
  :27:1/1
  :20:LC-5501
  :31C:270105
  :31D:270415CHINA
  :50:ACME IMPORTS
  12 DOCK ROAD
  :59:/4411002
  SHENZHEN BOLT CO
  :32B:USD48250,5
  :39A:10/05
  :43P:NOT ALLOWED
  :43T:ALLOWED
  :44E:SHEKOU
  :44F:DURBAN
  :44C:270331
  :45A:500 CARTONS OF BOLTS
  :46A:+PACKING LIST
  :48:15
  -}
  """

fn read_or_panic(text: Str) -> Credit { read_credit(text) else panic("that's a credit") }

test "a message fills in the credit, whatever its line endings" {
  credit = read_or_panic(message.replace("\n", each("\n", "\r\n")))
  expect credit.term(:applicant) == "ACME IMPORTS\n12 DOCK ROAD"
  expect credit.term(:beneficiary) == "SHENZHEN BOLT CO"
  expect (credit.term(:loading_port), credit.term(:discharge_port)) == ("SHEKOU", "DURBAN")
  expect credit.money(credit.amount else 0) == "USD 48,250.50"
  expect credit.amount_tolerance == StatedTolerance { plus: 10, minus: 5 }
  expect credit.expiry == day("2027-04-15") and credit.latest_shipment == day("2027-03-31")
  expect credit.period == 15
  expect credit.allows_transshipment and not credit.allows_partial
  expect credit.documents() == [:invoice, :packing_list, :bill_of_lading]
  expect credit.conditions == "31D: 270415CHINA\n45A: 500 CARTONS OF BOLTS\n46A: +PACKING LIST"
}

test "a field that can't be read is left for the clerk, and not guessed" {
  credit = read_or_panic(":20:A\n:44C:270231\n:48:TEN DAYS\n:43P:CONDITIONAL\n:32B:USD1,000")
  expect credit.latest_shipment is none and credit.period is none and credit.amount is none
  expect not credit.allows_partial
  expect credit.conditions == "44C: 270231\n48: TEN DAYS\n43P: CONDITIONAL\n32B: USD1,000"
}

test "no text in a field makes the reader panic" (text: Text) {
  expect read_credit(":{each("31D", "32B", "39A", "48", "59")}:{text}\n:20:A") is not none
}

test "each document that field 46A names is required" {
  (named, kind) = each(
    ("PACKING LIST", Kind.packing_list),
    ("INSURANCE POLICY", Kind.insurance),
    ("CERTIFICATE OF ORIGIN", Kind.origin),
  )
  expect read_credit(":20:LC-1\n:46A:+INVOICE\n+{named}")?.required.keys() == [kind]
}

test "the issuing bank is read without its account" {
  tag = each("52A", "52D")
  expect read_credit(":20:LC-1\n:{tag}:/4411\nCAPE BANK")?.issuing_bank == "CAPE BANK"
}

test "an amendment that's pasted below its credit doesn't replace the credit's terms" {
  credit = read_or_panic("{message}\n:20:AMD-1\n:21:LC-5501\n:32B:USD5000,")
  expect (credit.term(:credit_number), credit.amount) == ("LC-5501", 48_250.5)
  expect credit.conditions.ends_with("20: AMD-1\n21: LC-5501\n32B: USD5000,")
}

test "a document is found though its name runs over a line's end, or is in small letters" {
  credit = read_or_panic(":20:LC-1\n:46A:+INVOICE AND CERTIFICATE OF\nORIGIN\n+Packing list")
  expect credit.documents() == [:invoice, :packing_list, :bill_of_lading, :origin]
}

test "a field that comes again changes no term, and is left for the clerk" (number: u8) {
  tag = each(fields_of(message)).tag
  text = each("{number}", "USD{number},", "{number}/{number}", "280101", "ALLOWED", "NOT ALLOWED")
  (once, twice) = (read_or_panic(message), read_or_panic("{message}\n:{tag}:{text}"))
  expect twice.conditions == "{once.conditions}\n{tag}: {text}"

  // The goods and the documents may go on in a second message.
  Credit { conditions, goods_as_sent, documents_as_sent, .. } = once
  expect Credit { ..twice, conditions, goods_as_sent, documents_as_sent } == once
}

test "capitals and line breaks never decide which documents are required" (
  styles: [(Bool, Bool); 8],
) {
  var text = ""
  for at, word in "PACKING LIST AND INSURANCE POLICY CERTIFICATE OF ORIGIN".words().list() {
    (is_small, ends_line) = styles[at]
    text.add(if is_small { word.lower_ascii() } else { Text(word) })
    text.add(if ends_line { " \r\n" } else { " " })
  }

  expect read_or_panic(":20:LC-1\n:46A:{text}").documents().size == Kind.all.size
}

test "an empty field doesn't hide a later one" {
  expect read_credit(":31D:\n:20:\n:20:A")?.title() == "A"
}
