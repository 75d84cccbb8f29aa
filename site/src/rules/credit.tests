fn sold_by(unit: Str) -> Item { Item { id: "goods", unit } }

test "only goods that are weighed or measured get 5% without asking" {
  expect Credit {}.tolerance_on(sold_by(each("KGS", "kg.", "Metric Tons")))
    == Tolerance { plus: 5, minus: 5 }
  expect Credit {}.tolerance_on(sold_by(each("PCS", "CARTONS", "25 KG BAGS", ""))) == Tolerance {}
}

test "a stated tolerance replaces the usual one, even if it's zero" {
  exact = StatedTolerance { plus: 0 }
  credit = Credit { quantity_tolerance: exact, amount_tolerance: exact }
  expect credit.tolerance_on(sold_by("KGS")) == Tolerance {}
  expect credit.tolerance_on_amount() == Tolerance {}
  expect Credit {}.tolerance_on_amount() == Tolerance { plus: 0, minus: 5 }
}

const measured: List<Text> = [
  "KG", "KILO", "KILOGRAM", "LB", "MT", "TON", "TONNE", "METRIC TON", "M", "MTR", "METER", "METRE",
  "YD", "YARD", "SQM", "M2", "CBM", "M3", "LITER", "LITRE",
]

// Most of these begin or end like a measure, or have one inside.
const counted: List<Text> = [
  "PC", "CTN", "SET", "TONER", "CARTON", "MM", "M4", "KGSS", "25 KG BAG", "MT BAG", "GALLON", "",
]

table Mark   | text: Str {
  nothing    | ""
  dot        | "."
  slash      | "/"
  space      | " "
  spaced_dot | " ."
  wide_dot   | "．"
  wide_slash | "\u{ff0f}"
}

// Each letter may be small, and have a mark after it.
data Spelling { is_plural: Bool, letters: [(Bool, Mark); 11] }

fn Spelling.of(self, unit: Str) -> Text {
  var text = ""
  for at, letter in "{unit}{if @is_plural { "S" } else { "" }}".bytes {
    (is_small, mark) = @letters[at]
    text.add(if is_small { "{Char(letter)}".lower_ascii() } else { "{Char(letter)}" })
    text.add(mark.text)
  }

  text
}

test "spelling never decides whether a unit is measured or counted" (spelling: Spelling) {
  for unit in measured {
    expect Credit {}.tolerance_on(sold_by(spelling.of(unit))) == Tolerance { plus: 5, minus: 5 }
  }

  for unit in counted {
    expect Credit {}.tolerance_on(sold_by(spelling.of(unit))) == Tolerance {}
  }
}
