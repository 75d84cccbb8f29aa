// Banks read these letters in English, and a month's name can't be mistaken for a day.
import time { Date }

const months: List<Text> = [
  "January", "February", "March", "April", "May", "June",
  "July", "August", "September", "October", "November", "December",
]

pub fn show(date: Date) -> Text {
  "{date.day} {months[date.month - 1].first_bytes(3)} {date.year}"
}

pub fn show_entered(date: Date?) -> Text { show(date else return "") }

pub fn days(count: Int) -> Text { count.with_noun("day", "days") }

// Reads "3 Feb 2027", "FEB. 3, 2027" or "2027-02-03". It refuses "02/03/2027", where either number
// could be the month, and "2027-02-3", which may be on its way to the 30th.
pub fn parse(text: Str) -> Date? {
  var spaced = Text(text)
  for mark in ["-", "/", ".", ","] { spaced = spaced.replace(mark, " ") }
  [first, second, third] = spaced.words().list() else return none
  if month_named(second) is some(month) { return date_of(third, month, first) }
  if month_named(first) is some(month) { return date_of(third, month, second) }
  if second.size != 2 or third.size != 2 { return none }
  date_of(first, try second.parse_digits(10), third)
}

// A name may be cut short after its third letter, as in "Sep" or "Sept".
fn month_named(word: Str) -> Int? {
  if word.size < 3 { return none }
  1 + try months.find_where(name => name.lower_ascii().starts_with(word.lower_ascii()))
}

fn date_of(year: Str, month: Int, day: Str) -> Date? {
  if year.size != 4 or year.starts_with("0") or day.size > 2 { return none }
  Date.of(try year.parse_digits(10), month, try day.parse_digits(10))
}
