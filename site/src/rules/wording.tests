test "capitals, spacing and punctuation are cosmetic" {
  expect likeness("LUMEN CO., LTD.", "Lumen Co.,Ltd") == :cosmetic
  expect likeness("YANTIAN, CHINA", "YANTIAN，\u{3000}CHINA ") == :cosmetic
  expect likeness("NO.5 KEJI ROAD\nSHENZHEN", "No. 5 Keji Road, Shenzhen") == :cosmetic
}

test "punctuation in a number is never cosmetic" {
  expect likeness("CABLE 1.5 MM", "CABLE 15 MM") == :different
  expect likeness("CABLE 1.5 MM", "CABLE 1,5 MM") == :different
  expect likeness("CABLE .5 MM", "CABLE 5 MM") == :different
  expect likeness("KEPT AT -18 C", "KEPT AT 18 C") == :different
}

test "abbreviations and joined words are respellings" {
  expect likeness("LUMEN CO., LTD.", "LUMEN COMPANY LIMITED") == :respelled
  expect likeness("HONG KONG", "HONGKONG") == :respelled
}

test "a number that's parted from its word is respaced, even along with an abbreviation" {
  expect likeness("PANEL 40W", "PANEL 40 W") == :respaced
  expect likeness("ACME LTD 40W", "ACME LIMITED 40 W") == :respaced
  expect likeness("ACME LTD 40W", "ACME LIMITED 40W") == :respelled
}

test "added, dropped, changed and reordered words are told apart" {
  expect likeness("HAMBURG", "HAMBURG, GERMANY") == :longer
  expect likeness("LED PANEL 40W", "LED PANEL") == :shorter
  expect likeness("LED PANEL 40W", "LED PANEL 48W") == :different
  expect likeness("STEEL ON COPPER", "COPPER ON STEEL") == :different
  expect likeness("HAMBURG", "-") == :different
}

test "slashes, apostrophes and quotation marks are punctuation too" {
  expect likeness("YANTIAN, CHINA", "YANTIAN/CHINA") == :cosmetic
  expect likeness("PEOPLE'S REPUBLIC OF CHINA", "PEOPLE’S REPUBLIC OF CHINA") == :cosmetic
  expect likeness("MARKED “FRAGILE”", "MARKED FRAGILE") == :cosmetic
}

test "after a digit they're part of the size" {
  expect likeness("PIPE 1/2", "PIPE 1 2") == :different
  expect likeness("PIPE 1/2", "PIPE 12") == :different
  expect likeness("PIPE 5'", "PIPE 5\"") == :different
  expect likeness("PIPE 5 '", "PIPE 5 \"") == :different
}

test "a word that punctuation splits is a respelling, even if it's an abbreviation" {
  expect likeness("MT", each("M.T.", "M/T", "M T")) == :respelled
  expect likeness("PEOPLE'S", "PEOPLES") == :respelled
}

test "each usual abbreviation is a respelling of its word" {
  (short, full) = each(
    ("&", "AND"),
    ("CO", "COMPANY"),
    ("CORP", "CORPORATION"),
    ("INC", "INCORPORATED"),
    ("IND", "INDUSTRY"),
    ("INTL", "INTERNATIONAL"),
    ("INT'L", "INTERNATIONAL"),
    ("KG", "KILOGRAMS"),
    ("KGS", "KILOGRAMS"),
    ("LTD", "LIMITED"),
    ("MFR", "MANUFACTURER"),
    ("MT", "METRIC TONS"),
    ("PCS", "PIECES"),
  )
  expect likeness("ACME {short}", "ACME {full}") == :respelled
}

test "a word processor's dashes and a Chinese keyboard's marks are punctuation too" {
  expect likeness("NORDLICHT CO-OP", "NORDLICHT CO–OP") == :cosmetic
  expect likeness("LAMP - WHITE", "LAMP — WHITE") == :cosmetic
  expect likeness("LAMP (WHITE)", each("LAMP [WHITE]", "LAMP【WHITE】")) == :cosmetic
  expect likeness("LUMEN CO., LTD.", "LUMEN CO．, LTD．") == :cosmetic
}

test "a slash that only follows a number is punctuation" {
  expect likeness("PO 7731, HAMBURG", each("PO 7731/HAMBURG", "PO 7731 / HAMBURG")) == :cosmetic
}

test "a hyphen between a word and a number is the clerk's to judge, since it may be a minus" {
  expect likeness("CIF INCOTERMS 2020", "CIF INCOTERMS-2020") == :respaced
  expect likeness("ELB-LC-204817", "ELB LC 204817") == :respaced
  expect likeness("KEPT AT -18 C", "KEPT AT-18 C") == :respaced
}

// Unicode's dashes, brackets and quotation marks, and what ends a clause in English or Chinese.
fn every_mark() -> List<Char> {
  var marks = List<Char>()
  for mark in ".,;:!?/'\"。，、；：！？．\u{ff0f}".chars { marks.push(mark) }
  for category in ["Pd", "Ps", "Pe", "Pi", "Pf"] {
    for range in (unicode.category_ranges(category) else panic("that's a category")).chunks(2) {
      for point in range[0]..=range[1] { marks.push(Char.of(point) else panic("it's assigned")) }
    }
  }

  marks
}

test "no mark between two words is more than cosmetic" {
  for mark in every_mark() {
    for gap in ["{mark}", "{mark} ", " {mark} "] {
      expect likeness("LED PANEL", "LED{gap}PANEL") == :cosmetic
    }
  }
}

test "no mark between a word and a number makes them other words, unless it's a size's or a sign" {
  for mark in every_mark() {
    expect likeness("ORDER 7731", "ORDER{mark}7731") is :cosmetic | :respelled | :respaced
    if mark is '\'' | '"' | '‘' | '’' | '“' | '”' { continue }
    expect likeness("7731 HAMBURG", "7731{mark}HAMBURG") == :cosmetic
  }
}

test "another number is never a harmless difference" {
  expect likeness("SHOES, SIZES 36 - 42", "SHOES, SIZES 36, 42") is not :cosmetic | :respelled
    | :respaced
  expect likeness("KEPT AT -.5 C", "KEPT AT .5 C") == :different
  expect likeness("PIPE 1 1/2", "PIPE 11/2") is not :cosmetic | :respelled | :respaced
  expect likeness("NO. 2 50W", "NO. 250W") is not :cosmetic | :respelled | :respaced
}

// Each row is another thing to order, in the ways that it might be spaced.
const sizes: List<List<Text>> = [
  ["AB"],
  ["A B"],
  ["A.B"],
  ["-A.B"],
  ["A-B", "A - B", "A -B", "A- B", "A – B"],
  ["A/B", "A / B", "A /B", "A/ B"],
  [".AB"],
  ["-.AB", "–.AB"],
  ["-AB", "–AB"],
]

test "two sizes are called harmless just if they're the same size" (a: u8, b: u8) {
  (first, second) = (each(sizes), each(sizes))
  texts = [each(first), each(second)].map(size => {
    "PIPE {size.replace("A", "{a}").replace("B", "{b}")} MM"
  })

  expect (likeness(texts[0], texts[1]) is :cosmetic | :respelled | :respaced) == (first == second)
}

test "a dash before a number may be a separator only if it stands apart after a word" {
  for dashed in ["AT - 18 C", "AT- 18 C", "AT: - 18 C", "(AT) -- 18 C", "AT\n— (18 C)"] {
    expect likeness(dashed, "AT 18 C") == :dashed
  }

  expect likeness("AT - 18 C", "AT -18 C") == :dashed
  expect likeness("AT - 18 KG", "AT 18 KILOGRAMS") == :dashed
  expect likeness("AT - 18 C", "at – 18 C.") == :cosmetic
  expect likeness(each("AT (-)18 C", "AT ( - ) 18 C", "AT -(18) C"), "AT 18 C") == :shorter
  expect likeness("- 18 C", "18 C") == :shorter
}

test "a separator before a number doesn't hide that words are only added" {
  expect likeness("PANEL - 600X600MM", "PANEL 600X600MM WHITE") == :longer
}

test "punctuation that's no part of a number stays cosmetic, even beside one" {
  expect likeness("PO 7731 - HAMBURG 20457", "PO 7731, HAMBURG 20457") == :cosmetic
  expect likeness("40W, TEMP: -18 C", "40W TEMP -18 C") == :cosmetic
  expect likeness("AT 5, -18 C", "AT 5，-18 C") == :cosmetic
  expect likeness(`PIPE 36" "WHITE"`, `PIPE 36" WHITE`) == :cosmetic
}

test "spacing beside a number may differ along with an abbreviation, but not with another mark" {
  expect likeness("ACME LTD, ROOM 1201,12/F", "ACME LIMITED ROOM 1201, 12/F") == :regrouped
  expect likeness("SIZES 36,38, 40", "SIZES 36, 38 40") == :regrouped
  expect likeness("CABLE 1.5 MM", "CABLE 1, 5 MM") == :different
  expect likeness("NO. X .5", "NO. X 5") == :different
}
