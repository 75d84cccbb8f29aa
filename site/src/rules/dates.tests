import ./helpers { day }

test "a date is read with its month's name, or with its year first" {
  text = each(
    "3 Sep 2027",
    "03 SEPTEMBER 2027",
    "3-sep-2027",
    "SEPT. 3, 2027",
    "Sep.03,2027",
    "2027-09-03",
    " 2027/09/03 ",
    "2027.09.03",
  )
  expect parse(text) == day("2027-09-03")
}

test "a date that's incomplete or impossible, or has a two-digit year, isn't read" {
  text = each(
    "",
    "20 Feb",
    "Feb 2027",
    "02/20",
    "2027-02",
    "2027-02-2",
    "20 Ju 2027",
    "20 Feb 2027 1",
    "30 Feb 2027",
    "29 Feb 2027",
    "2027-02-30",
    "2027-13-01",
    "0 Feb 2027",
    "20 Febx 2027",
    "20 Feb 27",
    "02/20/27",
    "27-02-20",
    "0027-02-20",
    "20 Feb 0027",
    "20 Feb 20277",
  )
  expect parse(text) is none
}

test "day and month are never guessed from two numbers before a year" {
  (first, second) = (each(1, 2, 12, 13, 28), each(1, 2, 12, 13, 28))
  expect parse("{first}/{second}/2027") is none
  expect parse("{first.zero_pad(2)}.{second.zero_pad(2)}.2027") is none
}

test "a date reads back once it's whole, and as no date before that" (date: Date) {
  for text in [show(date), "{date}", "{months[date.month - 1]} {date.day}, {date.year}"] {
    expect parse(text) == if date.year >= 1000 { some(date) } else { none }
    for size in 0..text.size { expect parse(text.first_bytes(size)) is none }
  }
}

test "no other text makes up for a missing year" (text: Text) {
  expect parse("{text} 20 Feb") is none and parse("20 {text} 27") is none
}
