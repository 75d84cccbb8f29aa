// When the documents have to reach the bank.
import time { Date, days_between }

// A credit gives its presentation period in at most three digits.
pub type Days = Int where 0 <= it <= 999

// The last day to present: the earlier of the expiry and the end of the period after shipment.
pub fn last_day(expiry: Date, shipped_on: Date, period: Days) -> Date {
  claim result == expiry or days_between(shipped_on, result) == period

  // A day is in time exactly if it meets both limits.
  claim every day: Date {
    (day <= result) == (day <= expiry and days_between(shipped_on, day) <= period)
  }

  // A period that runs off the end of the calendar ends after any expiry.
  period_end = shipped_on.plus_days(period) else return expiry
  if period_end < expiry { period_end } else { expiry }
}

// The day that the documents are judged for. A plan that has gone stale mustn't make late papers
// look punctual, and nothing can be presented before the goods are on board.
pub fn presentation_day(today: Date, planned: Date?, shipped_on: Date?) -> Date {
  claim result >= today and result >= (planned else today) and result >= (shipped_on else today)
  claim result == today or result == planned or result == shipped_on

  later(today, later(planned else today, shipped_on else today))
}

fn later(a: Date, b: Date) -> Date {
  if a < b { b } else { a }
}
