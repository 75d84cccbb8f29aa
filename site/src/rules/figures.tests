test "figures are read with or without commas" {
  expect parse("12,500.50", 2) == 12_500.5
  expect parse(" 12500 ", 2) == 12_500
  expect parse("5,000", 3) == 5_000
  expect parse("0.0125", 4) == 0.0125
  expect parse("7.", 2) == 7
}

test "text that could be misread is refused" {
  text = each("", "12,50", "0,500", "1.234,50", "1234,567", "-5", "1e3", "5 PCS", "1.005", "1.2.3")
  expect parse(text, 2) is none
  expect parse("1,000,000,000,000", 2) is none
}

test "numbers are shown without rounding or needless zeros" {
  expect show(5_000) == "5,000"
  expect show(-0.5) == "-0.5"
  expect money("USD", 1_234.5) == "USD 1,234.50"
  expect money("", 0.0125) == "0.0125"
  expect measure(12.25, "MT") == "12.25 MT"
}

test "what's shown reads back" (figure: Figure) { expect parse(show(figure), 4) == figure }

test "a line's value is rounded half up to the cent" {
  expect line_value(3, 0.335) == 1.01
  expect line_value(3, 0.3349) == 1
  expect line_value(999_999_999_999, 999_999_999_999) is none
}
