// What can be done about a difference. Only the clerk knows whether the document or the credit is
// the one that's wrong, so there's a usual choice, which the clerk can change within limits.
//
// A difference is first taken alone, in options.stet. Another finding may then leave no choice but
// to correct it: a conflict does that to a port, and a wrong unit or currency to a price.
import ./differences { Difference }
import ./dossier { Dossier }
import ./options { Options, is_about }
import ./ports
import ./shipment { Choice, Decision }
import ./specs/decisions { has_decided }
import ./specs/entries { on_paper }
import ./specs/harbors { is_conflicting }
import ./terms { Subject }
import ./wording

// A difference's options, once the other findings have had their say.
pub fn options_for(dossier: Dossier, difference: Difference) -> Options {
  if difference.subject.is_port() { return ports.options_for(dossier, difference) }
  alone = Options.alone(dossier, difference)

  // A price means nothing without its currency and its unit, so it waits for either that's wrong.
  :price(id) = difference.subject else return alone
  wrong = [Subject.term(:currency), :unit(id)].first_where(
    measure => has_wrong_unit_or_currency(dossier, measure)
  )
  if wrong is some(measure) { alone.only_correcting(:wrong_measure(measure)) } else { alone }
}

// Whether the invoice has this unit or the currency still to correct, and not just spelled another
// way. It can't ask `chosen`, which depends on this for a price. Nor need it, since no other
// finding limits the choice on a unit or the currency.
pub fn has_wrong_unit_or_currency(dossier: Dossier, measure: Subject) -> Bool {
  difference = differences.find(dossier, :invoice, measure) else return false
  alone = Options.alone(dossier, difference)
  not alone.likeness.has_same_words() and alone.pick(dossier, difference) == :correct
}

// The choices that the clerk is shown.
pub fn offered(dossier: Dossier, difference: Difference) -> List<Choice> {
  // The page knows no geography, so the credit's wording alone never rules a port out.
  claim if difference.subject is :term(:loading_port | :discharge_port)
      and difference.source is none {
    result.has(:keep) == not is_conflicting(dossier, difference.kind, difference.subject)
  }

  options = options_for(dossier, difference)
  Choice.all.filter(choice => options.allows(choice))
}

// The one of those that's in force.
pub fn chosen(dossier: Dossier, difference: Difference) -> Choice {
  claim options_for(dossier, difference).allows(result)

  // No saved decision lets a wrong figure through.
  claim if difference.subject.is_figure() { result != :keep }

  // Nor does one let through a port that contradicts the bill of lading.
  claim if is_conflicting(dossier, difference.kind, difference.subject) { result != :keep }

  // The buyer is never asked to settle a disagreement between the seller's own documents.
  claim if difference.source is not none { result != :amend }

  // Nor to give the credit another number.
  claim if difference.subject == :term(:credit_number) { result != :amend }

  // Nor to take a unit or a currency that the totals aren't in, or the earlier shipments weren't.
  claim if result == :amend and difference.subject is :unit(_) | :term(:currency) {
    on_paper(dossier, :invoice, difference.subject) == :wording(difference.found)
      and dossier.earlier.is_empty()
  }

  // Nor to pay anyone but the seller on the invoice.
  claim if result == :amend and difference.subject == :term(:beneficiary) {
    on_paper(dossier, :invoice, difference.subject) == :wording(difference.found)
  }

  // Only the clerk lets through more than capitals, spacing and punctuation.
  claim if result == :keep {
    wording.likeness(difference.expected, difference.found) == :cosmetic
      or has_decided(dossier, difference, :keep)
  }

  // Those need no decision.
  claim if options_for(dossier, difference).likeness == :cosmetic
      and not is_conflicting(dossier, difference.kind, difference.subject) {
    result == :keep or has_decided(dossier, difference, :correct)
  }

  // A choice that's on offer is never overruled.
  claim every choice: Choice {
    if has_decided(dossier, difference, choice)
        and options_for(dossier, difference).allows(choice) {
      has_decided(dossier, difference, result)
    }
  }

  // Only a port goes to the buyer without the clerk's say, and only once the carrier has named it.
  claim if result == :amend and difference.subject.is_port() {
    on_paper(dossier, :bill_of_lading, difference.subject) != :blank
  }

  claim if result == :amend {
    difference.subject.is_port() or has_decided(dossier, difference, :amend)
  }

  // These are why the rules that `chosen` depends on can do without it.
  claim if difference.subject is :unit(_) | :term(:currency) {
    result == Options.alone(dossier, difference).pick(dossier, difference)
  }

  claim if difference.subject.is_port() {
    (result == :amend) == (ports.choice_before_conflicts(dossier, difference) == :amend)
  }

  options_for(dossier, difference).pick(dossier, difference)
}

// The choice applies to every document that has the same difference. A credit can only be amended
// to one text, so asking for this one withdraws any request for another.
pub fn decide(edit dossier: Dossier, difference: Difference, choice: Choice) {
  claim every other: Choice { has_decided(dossier, difference, other) == (other == choice) }

  edit decisions = dossier.shipment.decisions
  decisions.retain(other => not is_about(other, difference))
  if choice == :amend {
    decisions.retain(other => other.subject != difference.subject or other.choice != :amend)
  }

  decisions.push(Decision {
    subject: difference.subject,
    expected: difference.expected,
    found: difference.found,
    choice,
  })
}
