// What can be done about a difference. Only the clerk knows whether the document or the credit is
// the one that's wrong, so there's a usual choice, which the clerk can change within limits.
import ./differences { Difference }
import ./dossier { Dossier }
import ./ports
import ./shipment { Choice, Decision }
import ./specs/decisions { has_decided }
import ./specs/entries { on_paper }
import ./specs/harbors { is_bills_port_to_amend, is_conflicting }
import ./terms { Kind, Subject }
import ./wording { Likeness }

pub fn likeness(difference: Difference) -> Likeness {
  if difference.subject.is_figure() { return :different }
  wording.likeness(difference.expected, difference.found)
}

pub fn offered(dossier: Dossier, difference: Difference) -> List<Choice> {
  // The page knows no geography, so the credit's wording alone never rules a port out.
  claim if difference.subject is :term(:loading_port | :discharge_port)
      and difference.source is none {
    result.has(:keep) == not is_conflicting(dossier, difference.kind, difference.subject)
  }

  Choice.all.filter(choice => is_offered(dossier, difference, choice))
}

fn is_offered(dossier: Dossier, difference: Difference, choice: Choice) -> Bool {
  choice == :correct
    or (not must_correct(dossier, difference) and is_possible(dossier, difference, choice))
}

// Whether some other finding leaves the clerk no choice about this one.
fn must_correct(dossier: Dossier, difference: Difference) -> Bool {
  is_in_conflict(dossier, difference) or measure_in_the_way(dossier, difference) is not none
}

// A price means nothing without its currency and its unit, so it waits for either that's wrong.
pub fn measure_in_the_way(dossier: Dossier, difference: Difference) -> Subject? {
  :price(id) = difference.subject else return none
  [Subject.term(:currency), :unit(id)].first_where(measure => is_wrong(dossier, measure))
}

// Whether the invoice's unit or currency is still to correct, and isn't just another spelling.
pub fn is_wrong(dossier: Dossier, measure: Subject) -> Bool {
  difference = differences.find(dossier, :invoice, measure) else return false
  wording.likeness(difference.expected, difference.found) is not :cosmetic | :respelled
    and preferred(dossier, difference) == :correct
}

// What's on offer, unless another finding rules it out.
fn is_possible(dossier: Dossier, difference: Difference, choice: Choice) -> Bool {
  match choice {
    :correct => true
    :amend => may_amend(dossier, difference)
    :keep => may_keep(difference) or is_other_port(difference)
  }
}

fn may_amend(dossier: Dossier, difference: Difference) -> Bool {
  if difference.source is not none or likeness(difference) == :cosmetic { return false }
  match difference.subject {
    :term(:credit_number) => false
    :term(term) if term.is_port() => is_where_the_ship_went(dossier, difference)
    // A request's totals are the invoice's, so they're in its unit and its currency. An earlier
    // shipment's figures are in the credit's, and nothing converts them.
    :unit(_) | :term(:currency) =>
      dossier.earlier.is_empty() and is_on_the_invoice(dossier, difference)
    // The beneficiary is who's paid, and another paper may name a forwarder or an agent.
    :term(:beneficiary) => is_on_the_invoice(dossier, difference)
    else => true
  }
}

fn is_on_the_invoice(dossier: Dossier, difference: Difference) -> Bool {
  differences.is_stated(dossier, :invoice, difference.subject)
    and dossier.shipment.says(:invoice, difference.subject) == difference.found
}

fn is_where_the_ship_went(dossier: Dossier, difference: Difference) -> Bool {
  on_the_bill = dossier.shipment.says(:bill_of_lading, difference.subject)
  not on_the_bill.is_blank()
    and not ports.names_another(dossier, difference.kind, difference.subject)
    and wording.likeness(on_the_bill, difference.found) == :cosmetic
}

// Whether a bank might accept the text as it is, going by its words alone.
fn may_keep(difference: Difference) -> Bool {
  how = likeness(difference)
  if how is :cosmetic | :respelled | :regrouped | :dashed { return true }
  match difference.subject {
    // Only the invoice has to repeat the credit's description (UCP 600, 14(e) and 18(c)).
    :description(_) => difference.kind != :invoice or how == :longer
    // The shipper needn't be the beneficiary, and is often its export agent (UCP 600, 14(k)).
    :term(:beneficiary) if difference.kind == :bill_of_lading => true
    :term(term) => names_a_range(difference) or (not term.is_strict and how != :different)
    else => false
  }
}

// A credit may say "ANY CHINESE PORT", and the documents then have to name the real one.
pub fn names_a_range(difference: Difference) -> Bool {
  is_about_a_port(difference) and wording.words(difference.expected).has("any")
}

// A port that looks unlike the credit's, though the clerk may know that it's within its range.
pub fn is_other_port(difference: Difference) -> Bool {
  is_about_a_port(difference) and difference.source is none and not may_keep(difference)
}

pub fn is_about_a_port(difference: Difference) -> Bool {
  difference.subject is :term(term) and term.is_port()
}

pub fn is_in_conflict(dossier: Dossier, difference: Difference) -> Bool {
  claim result == is_conflicting(dossier, difference.kind, difference.subject)

  ports.conflict(dossier, difference.kind, difference.subject) is not none
}

// Whether the buyer is to be asked for the bill of lading's port. Papers that word it differently
// have a choice each, and any of those can ask for it.
pub fn is_port_to_amend(dossier: Dossier, subject: Subject) -> Bool {
  claim result == is_bills_port_to_amend(dossier, subject)

  Kind.all.any(kind => {
    differences.find(dossier, kind, subject) is some(one) and preferred(dossier, one) == :amend
  })
}

// The clerk's choice, or else the usual one, unless another finding rules it out.
pub fn preferred(dossier: Dossier, difference: Difference) -> Choice {
  for decision in dossier.shipment.decisions {
    if is_about(decision, difference) and is_possible(dossier, difference, decision.choice) {
      return decision.choice
    }
  }

  if likeness(difference) == :cosmetic { return :keep }

  // Retyping a document can't change where the ship went.
  if is_other_port(difference) and may_amend(dossier, difference) { :amend } else { :correct }
}

pub fn chosen(dossier: Dossier, difference: Difference) -> Choice {
  claim is_offered(dossier, difference, result)

  // No saved decision lets a wrong figure through.
  claim if difference.subject.is_figure() { result != :keep }

  // Nor does one let through a port that contradicts the bill of lading.
  claim if is_in_conflict(dossier, difference) { result != :keep }

  // The buyer is never asked to settle a disagreement between the seller's own documents.
  claim if difference.source is not none { result != :amend }

  // Nor to give the credit another number.
  claim if difference.subject == :term(:credit_number) { result != :amend }

  // Nor to take a unit or a currency that the totals aren't in, or the earlier shipments weren't.
  claim if result == :amend and difference.subject is :unit(_) | :term(:currency) {
    on_paper(dossier, :invoice, difference.subject) == :wording(difference.found)
      and dossier.earlier.is_empty()
  }

  // Nor to pay anyone but the seller on the invoice.
  claim if result == :amend and difference.subject == :term(:beneficiary) {
    on_paper(dossier, :invoice, difference.subject) == :wording(difference.found)
  }

  // Only the clerk lets through more than capitals, spacing and punctuation.
  claim if result == :keep {
    wording.likeness(difference.expected, difference.found) == :cosmetic
      or has_decided(dossier, difference, :keep)
  }

  // Those need no decision.
  claim if likeness(difference) == :cosmetic and not is_in_conflict(dossier, difference) {
    result == :keep or has_decided(dossier, difference, :correct)
  }

  // A choice that's on offer is never overruled.
  claim every choice: Choice {
    if has_decided(dossier, difference, choice) and is_offered(dossier, difference, choice) {
      has_decided(dossier, difference, result)
    }
  }

  // Only a port goes to the buyer without the clerk's say, and only once the carrier has named it.
  claim if result == :amend and is_about_a_port(difference) {
    on_paper(dossier, :bill_of_lading, difference.subject) != :blank
  }

  claim if result == :amend {
    is_about_a_port(difference) or has_decided(dossier, difference, :amend)
  }

  if must_correct(dossier, difference) { :correct } else { preferred(dossier, difference) }
}

// The choice applies to every document that has the same difference. A credit can only be amended
// to one text, so asking for this one withdraws any request for another.
pub fn decide(edit dossier: Dossier, difference: Difference, choice: Choice) {
  claim every other: Choice { has_decided(dossier, difference, other) == (other == choice) }

  edit decisions = dossier.shipment.decisions
  decisions.retain(other => not is_about(other, difference))
  if choice == :amend {
    decisions.retain(other => other.subject != difference.subject or other.choice != :amend)
  }

  decisions.push(Decision {
    subject: difference.subject,
    expected: difference.expected,
    found: difference.found,
    choice,
  })
}

fn is_about(decision: Decision, difference: Difference) -> Bool {
  decision.subject == difference.subject
    and decision.expected == difference.expected
    and decision.found == difference.found
}
