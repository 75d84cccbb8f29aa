// Whatever a number's sign, range and inch mark are, and however they're laid out, they get to the
// bank as the credit has them, or else the clerk has had a say.
import ./checks/texts
import ./choices
import ./differences
import ./examination { clear }
import ./helpers { describing, january_8 }

table Sign | text: Str {
  unsigned | ""
  minus    | "-"
  plus     | "+"
  either   | "+/-"
  reversed | "-/+"
}

table Digits | text: Str {
  whole      | "18"
  decimal    | "1.5"
  small      | ".5"
  fraction   | "1/2"
  half       | "½"
  full_width | "１８"
}

table Ending | text: Str {
  bare       | ""
  percent    | "%"
  unit       | "MM"
  feet       | "'"
  inches     | "\""
  doubled    | "''"
  curly      | "”"
}

table Link | text: Str {
  list     | ","
  range    | "-"
}

data Measure { sign: Sign, digits: Digits, ending: Ending }
data Sizes { first: Measure, link: Link, second: Measure }

// None of the rest changes what's meant.
table Wrapping | before: Str | after: Str {
  tight        | ""          | ""
  space_after  | ""          | " "
  spaced       | " "         | " "
  bracketed    | "("         | ")"
  roomy        | " [ "       | " ] "
}

data Layout {
  signs: [Wrapping; 2],
  digits: [Wrapping; 2],
  spaces: [Bool; 2],
  has_long_dashes: Bool,
  has_colon: Bool,
}

fn Wrapping.around(self, text: Str) -> Text {
  if text == "" { "" } else { "{@before}{text}{@after}" }
}

fn Layout.of(self, sizes: Sizes) -> Text {
  var text = if @has_colon { "PANEL: " } else { "PANEL " }
  for at, measure in [sizes.first, sizes.second] {
    text.add(@signs[at].around(measure.sign.text))
    text.add(@digits[at].around(measure.digits.text) + measure.ending.text)
    if @spaces[at] { text.add(" ") }
    if at == 0 { text.add(sizes.link.text) }
  }

  if @has_long_dashes { text.replace("-", "–") } else { text }
}

// Only the invoice describes item 1.
fn is_cleared(in_credit: Str, on_invoice: Str) -> Bool {
  clear(describing(january_8, in_credit, on_invoice, ""), january_8) is not none
}

// Each way to give one number another sign or mark, or to turn a range into a list or back.
fn altered(sizes: Sizes) -> List<Sizes> {
  var all = Link.all.map(link => Sizes { ..sizes, link })
  for sign in Sign.all {
    all.push(Sizes { ..sizes, first: Measure { ..sizes.first, sign } })
    all.push(Sizes { ..sizes, second: Measure { ..sizes.second, sign } })
  }

  for ending in Ending.all {
    all.push(Sizes { ..sizes, first: Measure { ..sizes.first, ending } })
    all.push(Sizes { ..sizes, second: Measure { ..sizes.second, ending } })
  }

  all.filter(other => other != sizes)
}

test "no other sign, range or mark is cleared without the clerk's say" (
  sizes: Sizes,
  in_credit: Layout,
  on_invoice: Layout,
) {
  for other in altered(sizes) {
    expect not is_cleared(in_credit.of(sizes), on_invoice.of(other))
  }
}

test "the same numbers can be kept in any layout, with a warning if that takes a click" (
  sizes: Sizes,
  in_credit: Layout,
  on_invoice: Layout,
) {
  var dossier = describing(january_8, in_credit.of(sizes), on_invoice.of(sizes), "")
  if clear(dossier, january_8) is not none { return }
  expect texts.check(dossier)[0].detail.ends_with("only if it's the same number.")
  choices.decide(edit dossier, differences.find_all(dossier)[0], :keep)
  expect clear(dossier, january_8) is not none
}

test "nor is a sign or a range that doesn't touch its number" {
  (marked, unmarked) = each(
    ("PANEL 5% +/-", "PANEL 5% +"),
    ("PANEL +/- USD 5", "PANEL + USD 5"),
    ("PANEL -$5", "PANEL $5"),
    ("PANEL USD 5 - USD 10", "PANEL USD 5, USD 10"),
    ("PANEL M8-M12", "PANEL M8, M12"),
    ("PANEL -20 ... +40 C", "PANEL -20, +40 C"),
    ("PANEL 5 - 10", "PANEL 5, - 10"),
    ("PANEL 5 -10", "PANEL 5, -10"),
    ("PANEL 5MM--10", "PANEL 5MM,-10"),
    ("PANEL 5 ... -10", "PANEL 5, -10"),
    ("PANEL A - 5 B 6", "PANEL A 5 B - 6"),
  )
  expect not is_cleared(marked, unmarked)
  expect not is_cleared(unmarked, marked)
}
