import time { Date }
import ./finding { Finding, Remedy }

pub fn day(text: Str) -> Date { Date.parse(text) else panic("that isn't a date") }

// On this day the sample was shipped on 2 January, and its credit expires on the 30th.
pub const today = day("2027-01-08")

pub fn outline(findings: [Finding]) -> List<(Remedy, Text)> {
  findings.map(found => (found.remedy, found.title))
}
