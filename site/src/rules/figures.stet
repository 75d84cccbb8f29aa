// Amounts, prices and quantities, as trade documents write them.

// Unit prices run to four places, and one exact type serves for every figure.
pub type Number = Decimal(4)

// A number that someone entered. A SWIFT message has room for twelve digits before the cents.
pub type Figure = Number where 0 <= it < 1_000_000_000_000

// Reads "12,500.50" or "12500.5". A comma has to be followed by three digits, so that a European
// "12,50" is refused instead of being taken for 1250.
pub fn parse(text: Str, places: Size) -> Figure? {
  (whole, fraction) = text.trim().cut('.')
  decimals = fraction else ""
  if not is_well_grouped(whole) or not is_digits(decimals) or decimals.size > places { return none }
  Figure.of(try Number.read("{whole.replace(",", "")}.{decimals.pad_end(4, fill: '0')}"))
}

fn is_well_grouped(whole: Str) -> Bool {
  groups = whole.split(',').list()
  for at, group in groups {
    if group.is_empty() or not is_digits(group) { return false }
    if at > 0 and group.size != 3 { return false }
    if at == 0 and groups.size > 1 and (group.size > 3 or group.starts_with("0")) { return false }
  }

  true
}

fn is_digits(text: Str) -> Bool { text.bytes.all(byte => byte.is_digit()) }

// Writes a number with commas and at least `places` decimals. It never rounds.
pub fn show(number: Number, places: Size = 0) -> Text {
  // Figures are compared by their text, so no two of them may look alike, and none may look blank.
  claim if number >= 0 { units_in(result) == number.units and not result.is_blank() }

  units = number.units.abs()
  var decimals = (units % 10_000).zero_pad(4)
  proof int_reads_back(units % 10_000, 4)
  while decimals.size > places and decimals.ends_with("0") {
    invariant decimals.size <= 4 and units_in_decimals(decimals) == units % 10_000

    decimals.truncate(decimals.size - 1)
  }

  sign = if number < 0 { "-" } else { "" }
  point = if decimals.is_empty() { "" } else { "." }
  proof decimal_without_commas(units / 10_000)
  proof decimal_back(units / 10_000)
  proof cut_join(decimal_with_commas(units / 10_000), '.', decimals)
  "{sign}{(units / 10_000).with_commas()}{point}{decimals}"
}

// The ten-thousandths that a reader sees in a written figure.
pub spec fn units_in(text: [u8]) -> Int {
  opaque
  (whole, decimals) = text.cut('.')
  value_of_digits(whole.filter(byte => byte != ','), 10) * 10_000
    + units_in_decimals(decimals else "")
}

spec fn units_in_decimals(digits: [u8]) -> Int {
  value_of_digits(digits, 10) * match digits.size {
    1 => 1000
    2 => 100
    3 => 10
    else => 1
  }
}

pub fn money(currency: Str, amount: Number) -> Text {
  "{currency} {show(amount, places: 2)}".trim()
}

pub fn measure(quantity: Number, unit: Str) -> Text { "{show(quantity)} {unit}".trim() }

// What an invoice line comes to, to the nearest cent. It's none if no credit could be that large.
pub fn line_value(quantity: Figure, price: Figure) -> Figure? {
  spec cents = (quantity.units * price.units + 500_000) / 1_000_000
  claim if result is some(value) {
    value.units == cents * 100
  } else {
    cents >= 100_000_000_000_000
  }

  Figure.of(try quantity.mul_to_places(price, 2, :half_up))
}

pub fn show_entered(figure: Figure?, places: Size = 0) -> Text {
  claim result.is_blank() == (figure is none)
  claim if figure is some(entered) { units_in(result) == entered.units }

  show(figure else return "", places: places)
}
