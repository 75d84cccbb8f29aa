import ./amendment
import ./choices
import ./examination { clear }
import ./helpers { january_8, outline }
import ./sample
import ./shipment { Choice }
import ./terms { Term }

test may_be_one_port {
  "YANTIAN, CHINA", "yantian/china"             => true
  "YANTIAN, CHINA", "YAN TIAN"                  => true
  "SHEKOU/YANTIAN", "YANTIAN"                   => true
  "XI'AN", "XIAN（CHINA）"                      => true
  "PIER-5, HAMBURG", "PIER 5"                   => true
  "MAWAN INT'L TERMINAL", "MAWAN INTERNATIONAL" => true
  "盐田，中国", "盐田"                          => true
  "盐田，中国", "上海，中国"                    => false
  "YANTIAN, CHINA", "SHANGHAI, CHINA"           => false
  "YANTIAN, CHINA", "YANTIAN PORT"              => false
  "YANTIAN, CHINA", "CHINA, YANTIAN"            => false
  "YANTIAN, CHINA", "YANTAI, CHINA"             => false
  "NANSHAN, CHINA", "NANSHA"                    => false
  "YANTIAN, CHINA", "-"                         => false
}

table Piece  | text: Str {
  name       | "Xian"
  chinese    | "盐田"
  number     | "5"
  space      | " "
  comma      | "，"
  slash      | "/"
  ampersand  | "&"
  apostrophe | "'"
  curly      | "’"
}

test "a word ends at any mark but an apostrophe, and an ampersand is a word" (pieces: List<Piece>) {
  text = pieces.map(piece => piece.text).join("")
  var spaced = text.lower_ascii().replace("&", " & ")
  for (mark, gap) in [("，", " "), ("/", " "), ("'", ""), ("’", "")] {
    spaced = spaced.replace(mark, gap)
  }

  expect words(text) == spaced.words().list().map(word => Text(word))
}

table Range | text: Str {
  any_port  | "ANY PORT IN CHINA"
  main_port | "CHINA MAIN PORT"
  chinese   | "CHINESE PORT"
  either    | "HONG KONG/YANTIAN"
  region    | "FAR EAST"
}

type Harbor = unnamed | hong_kong | yantian
type Style = plain | abbreviated | small | slashed | run_together
data Wording { harbor: Harbor, has_terminal: Bool, style: Style }

fn Wording.parts(self) -> List<Text> {
  var parts: List<Text> = match @harbor {
    :unnamed => ["CHINA"]
    :hong_kong => ["HONG KONG", "CHINA"]
    :yantian => ["YANTIAN", "CHINA"]
  }

  if @has_terminal { parts.push("INTERNATIONAL TERMINAL") }
  parts
}

fn Wording.text(self) -> Text {
  plain = @parts().join(", ")
  match @style {
    :plain => plain
    :abbreviated => plain.replace("INTERNATIONAL", "INTL.")
    :small => plain.lower_ascii()
    :slashed => @parts().join("/")
    :run_together => plain.replace("HONG KONG", "HONGKONG")
  }
}

fn Wording.includes(self, other: Wording) -> Bool { other.parts().all(part => @parts().has(part)) }

// Only the credit, the bill of lading and one other document name this port.
fn naming(port: Term, in_credit: Str, on_bill: Str, kind: Kind, on_other: Str) -> Dossier {
  var dossier = sample.compliant(january_8)
  dossier.credit.terms[port] = in_credit
  for any_kind in Kind.all { dossier.shipment.document_to_edit(any_kind).terms[port] = "" }
  dossier.shipment.document_to_edit(:bill_of_lading).terms[port] = on_bill
  dossier.shipment.document_to_edit(kind).terms[port] = on_other
  dossier
}

fn is_cleared_once_kept(take dossier: Dossier) -> Bool {
  for one in differences.find_all(dossier) { choices.decide(edit dossier, one, :keep) }
  clear(dossier, january_8) is not none
}

test "kept ports are cleared just when one paper's says all that the other's does" (
  range: Range,
  on_bill: Wording,
  on_other: Wording,
) {
  port = each(Term.loading_port, Term.discharge_port)
  kind = each(Kind.all.filter(kind => kind != :bill_of_lading))
  dossier = naming(port, range.text, on_bill.text(), kind, on_other.text())
  expect is_cleared_once_kept(dossier) == (on_bill.includes(on_other) or on_other.includes(on_bill))
}

test "a document may repeat the credit, whatever its capitals, spacing and punctuation" {
  repeated =
    each("ANY PORT IN CHINA", "Any port in China.", "ANY PORT IN/CHINA", "ANYPORT IN CHINA")
  expect is_cleared_once_kept(
    naming(:loading_port, "ANY PORT IN CHINA", "YANTIAN", :invoice, repeated)
  )
}

test "a document that isn't required conflicts with nothing" {
  var dossier = naming(:loading_port, "ANY PORT", "YANTIAN", :origin, "SHANGHAI")
  _ = dossier.credit.required.swap_remove(:origin)
  expect is_cleared_once_kept(dossier)
}

test "a conflict is shown once and can only be corrected, even while the credit's port is blank" {
  dossier = naming(:discharge_port, each("", "ANY PORT"), "ANY GERMAN PORT", :origin, "ROTTERDAM")
  found = examination.examine(dossier, january_8).filter(one => one.difference?.source is not none)
  expect outline(found) == [(:correct, "Port of discharge conflicts with the bill of lading")]
  for one in differences.find_all(dossier).filter(one => one.kind == :origin) {
    expect choices.offered(dossier, one) == [:correct]
  }
}

fn conflicting_kinds(dossier: Dossier) -> List<Kind> { conflicts(dossier).map(one => one.kind) }

test "repeating the credit is a conflict just while the bill of lading's port is to be amended" {
  (port, choice) = (each(Term.loading_port, Term.discharge_port), each(Choice.all))
  in_credit = each("YANTIAN, CHINA", "ANY PORT IN CHINA")
  var dossier =
    naming(port, in_credit, "SHANGHAI, CHINA", :origin, each(in_credit, in_credit.lower_ascii()))
  choices.decide(edit dossier, differences.find_all(dossier)[0], choice)
  expect conflicting_kinds(dossier) == if choice == :amend { [:origin] } else { [] }
}

test "it's a conflict too if another paper's choice asks for the bill of lading's port" {
  var dossier = naming(:loading_port, "YANTIAN", "SHANGHAI, CHINA", :origin, "YANTIAN")
  dossier.shipment.document_to_edit(:invoice).terms[:loading_port] = "Shanghai China"
  choices.decide(edit dossier, differences.find_all(dossier)[0], :keep)
  expect amendment.changes_needed(dossier, january_8)
    == [:wording(:term(:loading_port), "SHANGHAI, CHINA")]
  expect conflicting_kinds(dossier) == [:origin]
}

test "an amendment of one port excuses the other as before, and so does a port that's only longer" {
  var dossier = naming(:loading_port, "YANTIAN", "YANTIAN, CHINA", :origin, "YANTIAN")
  dossier.credit.terms[:discharge_port] = "ANY PORT IN GERMANY"
  dossier.shipment.document_to_edit(:origin).terms[:discharge_port] = "ANY PORT IN GERMANY"
  choices.decide(edit dossier, differences.find_all(dossier)[0], :amend)
  expect is_to_be_amended(dossier, :term(:loading_port)) and conflicts(dossier) == []
}
