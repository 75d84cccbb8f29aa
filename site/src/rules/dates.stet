// Banks read these letters in English, and a month's name can't be mistaken for a day.
import time { Date }

const months: List<Text> = [
  "Jan", "Feb", "Mar", "Apr", "May", "Jun", "Jul", "Aug", "Sep", "Oct", "Nov", "Dec",
]

pub fn show(date: Date) -> Text { "{date.day} {months[date.month - 1]} {date.year}" }

pub fn show_entered(date: Date?) -> Text { show(date else return "") }

pub fn days(count: Int) -> Text { count.with_noun("day", "days") }
