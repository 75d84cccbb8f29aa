// Something that the check noticed, and who has to act on it.
import json { Json }
import time { Date }
import ./deadline { Days }
import ./differences { Difference }
import ./discrepancy { Discrepancy }
import ./figures { Figure }
import ./terms { Kind, Subject }

// A change to the credit, which only the buyer can ask the issuing bank for.
pub type Change =
  | expiry(Date)
  | latest_shipment(Date)
  | period(Days)
  | amount(Figure)
  | quantity(id: Text, quantity: Figure)
  | wording(subject: Subject, text: Text)
  | allow_partial
  | allow_transshipment
  | allow_claused_bill

pub Change is Json

pub type Remedy =
  | amend    // The buyer has to have the credit amended.
  | correct  // The clerk can put the document right.
  | enter    // The form lacks something that the check needs.
  | keep     // The wording differs, but may be presented as it is.

// The part of the form that a finding is about.
pub type Place = credit | earlier | document(Kind) | enclosures | presentation

pub fn Place.title(self) -> Text {
  match self {
    :credit => "Credit"
    :earlier => "Earlier shipments"
    :document(kind) => kind.title
    :enclosures => "Others"
    :presentation => "Presentation"
  }
}

// A finding is the buyer's just when it says what to ask for, and what to declare instead.
pub data Finding {
  remedy: Remedy = :correct,
  place: Place,
  title: Text,
  detail: Text = "",
  // This is the article of UCP 600 that a bank would cite.
  article: Text = "",
  change: Change? = none,
  discrepancy: Discrepancy? = none,
  difference: Difference? = none,
} where (remedy == :amend) == (change is not none) and (change is none) == (discrepancy is none)

// Makes a finding the buyer's. The change is none if no credit could hold it, as with a period of
// ten years. That's surely a slip in the form, so the finding then stays with the clerk.
pub fn Finding.needing(take self, take change: Change?, take discrepancy: Discrepancy) -> Finding {
  if change is none {
    return Finding { ..self, remedy: :correct, change, discrepancy: none }
  }

  Finding { ..self, remedy: :amend, change, discrepancy }
}

pub fn Finding.is_open(self) -> Bool { @remedy != :keep }

// A request quotes the credit, its running totals and the day of presentation, so those have to be
// complete.
pub fn can_quote(findings: [Finding]) -> Bool {
  not findings.any(
    found => found.remedy == :enter and found.place is :credit | :earlier | :presentation
  )
}

// Whether these findings leave nothing in the way of presenting.
pub fn are_settled(findings: [Finding]) -> Bool { findings.all(finding => not finding.is_open()) }

// The buyer's findings, as the bank is told of them. Those on one wording come to one discrepancy.
pub fn discrepancies(findings: [Finding]) -> List<Discrepancy> {
  claim every one: Discrepancy { result.has(one) == reports(findings, one) }
  claim every later in 0..result.size { not result[..later].has(result[later]) }

  var listed = List<Discrepancy>()
  for at, found in findings {
    // The list has just the discrepancies of the findings so far.
    invariant every one: Discrepancy { listed.has(one) == reports(findings[..at], one) }

    if found.discrepancy is some(one) and not listed.has(one) { listed.push(one) }
  }

  listed
}

pub spec fn reports(findings: [Finding], discrepancy: Discrepancy) -> Bool {
  any found in findings { found.discrepancy == discrepancy }
}

// Whether these findings leave nothing in the way but what's listed.
pub spec fn are_settled_but_for(findings: [Finding], listed: [Discrepancy]) -> Bool {
  every found in findings {
    found.remedy == :keep or (found.discrepancy is some(one) and listed.has(one))
  }
}

pub spec fn asks_for(findings: [Finding], change: Change) -> Bool {
  any found in findings { found.change == change }
}

pub spec fn awaits_entry(findings: [Finding]) -> Bool {
  any found in findings { found.remedy == :enter }
}
