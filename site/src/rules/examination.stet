// Runs every check, and decides whether the documents may go to the bank.
import time { Date }
import ./checks/gaps
import ./checks/limits
import ./checks/papers
import ./checks/texts
import ./checks/timing
import ./discrepancy { Discrepancy }
import ./dossier { Dossier }
import ./finding {
  Change, Finding, are_settled, are_settled_but_for, asks_for, awaits_entry, can_quote, reports,
}
import ./specs/blanks { filled_in_has_figures, is_filled_in, is_quotable }
import ./specs/compliance { complies }
import ./specs/decisions { is_all_accepted, kept_is_accepted }
import ./specs/declarations { complies_but_for, is_real }
import ./specs/entries { shows_every_difference }
import ./specs/form { is_readable }
import ./specs/remedies { is_called_for }
import ./specs/sums { is_as_ordered, limits_protect_the_buyer, shipped, shipped_earlier }

pub fn examine(dossier: Dossier, today: Date) -> List<Finding> {
  // Every difference is reported, however harmless it looks and whatever the clerk has decided.
  claim shows_every_difference(dossier, result)

  spec day = dossier.presentation_day(today)
  claim are_settled(result) == complies(dossier, day)

  // These say who has to act. Any other finding that's open is the clerk's to correct.
  claim every change: Change {
    asks_for(result, change) == is_called_for(dossier, day, change)
  }

  claim awaits_entry(result) == not (is_readable(dossier) and is_filled_in(dossier))
  claim can_quote(result) == is_quotable(dossier)

  // The buyer's findings have their facts right, and those are all that's wrong if no other is
  // open.
  claim every one: Discrepancy {
    if reports(result, one) { is_real(dossier, day, one) }
  }

  claim every listed: List<Discrepancy> {
    if are_settled_but_for(result, listed) { complies_but_for(dossier, day, listed) }
  }

  proof filled_in_has_figures(dossier)
  late = timing.check(dossier, dossier.presentation_day(today))
  excessive = limits.check(dossier)
  missing = gaps.check(dossier)
  joined(
    joined(late, excessive),
    joined(joined(texts.check(dossier), papers.check(dossier)), missing),
  )
}

fn joined(first: [Finding], second: [Finding]) -> List<Finding> {
  claim are_settled(result) == (are_settled(first) and are_settled(second))
  claim every found in first { result.has(found) }
  claim every found in second { result.has(found) }
  claim every change: Change {
    asks_for(result, change) == (asks_for(first, change) or asks_for(second, change))
  }

  claim awaits_entry(result) == (awaits_entry(first) or awaits_entry(second))
  claim can_quote(result) == (can_quote(first) and can_quote(second))
  claim every one: Discrepancy {
    reports(result, one) == (reports(first, one) or reports(second, one))
  }

  claim every listed: List<Discrepancy> {
    are_settled_but_for(result, listed)
      == (are_settled_but_for(first, listed) and are_settled_but_for(second, listed))
  }

  first + second
}

pub type Verdict =
  | needs_amendment
  | needs_correction
  | incomplete
  | ready
  | presented_with_discrepancies
  | presented

// The slowest remedy comes first, since that's the one to start on.
pub fn verdict(dossier: Dossier, findings: [Finding]) -> Verdict {
  spec is_marked = dossier.shipment.presented_on is not none
  claim (result is :presented | :presented_with_discrepancies) == is_marked
  claim (result is :ready | :presented) == are_settled(findings)
  claim if not is_marked {
    (result == :needs_amendment) == any found in findings { found.change is not none }
  }

  claim if not is_marked {
    (result == :incomplete)
      == (awaits_entry(findings) and every found in findings { found.remedy is :enter | :keep })
  }

  if dossier.is_presented() {
    return if are_settled(findings) { :presented } else { :presented_with_discrepancies }
  }

  if findings.any(found => found.remedy == :amend) { return :needs_amendment }
  if findings.any(found => found.remedy == :correct) { return :needs_correction }
  if findings.any(found => found.remedy == :enter) { :incomplete } else { :ready }
}

// Documents that may be presented on `day`. Only `clear` makes one, and a cover schedule can't be
// written without it.
pub type Cleared { pub readonly dossier: Dossier, pub readonly day: Date }
  claim complies(@dossier, @day)
  claim is_as_ordered(@dossier)
  claim is_all_accepted(@dossier)
  claim any item in @dossier.credit.items {
    shipped(@dossier, item) > shipped_earlier(@dossier, item)
  }

pub fn clear(dossier: Dossier, today: Date) -> Cleared? {
  claim (result is not none) == complies(dossier, dossier.presentation_day(today))
  claim (result is not none) == are_settled(examine(dossier, today))
  claim if result is some(cleared) { identical(cleared.dossier, dossier) }
  claim if result is some(cleared) { cleared.day >= (dossier.shipment.presented_on else today) }
  claim if result is some(cleared) { cleared.day == dossier.presentation_day(today) }

  if not are_settled(examine(dossier, today)) { return none }
  proof kept_is_accepted(dossier)
  proof filled_in_has_figures(dossier)
  proof limits_protect_the_buyer(dossier)
  Cleared { dossier, day: dossier.presentation_day(today) }
}
