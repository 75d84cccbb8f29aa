// What may be done about a difference when it's taken alone, as if there were no other finding.
// ports.stet adds the rules on ports, and choices.stet gives the final answer.
import ./differences { Difference }
import ./dossier { Dossier }
import ./shipment { Choice, Decision }
import ./terms { Kind, Subject }
import ./wording { Likeness }

// Why the buyer can't be asked to amend the credit.
pub type Obstacle =
  | nothing_to_amend        // The credit is silent, or the difference is only cosmetic.
  | credit_number           // No amendment gives a credit another number.
  | not_as_on(Kind)         // Only that document's wording may go into the credit.
  | earlier_shipments       // Those are counted in the credit's unit and currency.
  | port_conflict           // The port conflicts with the bill of lading's.
  | wrong_measure(Subject)  // The price is in a unit or a currency that's still to correct.

// A document may always be corrected.
pub data Options {
  likeness: Likeness,
  obstacle_to_amending: Obstacle?,
  may_keep: Bool,
  // This holds until the clerk chooses otherwise.
  usual: Choice,
}

pub fn Options.alone(dossier: Dossier, difference: Difference) -> Options {
  likeness: Likeness = if difference.subject.is_figure() {
    :different
  } else {
    wording.likeness(difference.expected, difference.found)
  }

  Options {
    likeness,
    obstacle_to_amending: obstacle_to_amending(dossier, difference, likeness),
    may_keep: may_keep(difference, likeness),
    usual: if likeness == :cosmetic { :keep } else { :correct },
  }
}

fn obstacle_to_amending(dossier: Dossier, difference: Difference, likeness: Likeness) -> Obstacle? {
  if difference.source is not none or likeness == :cosmetic { return :nothing_to_amend }
  match difference.subject {
    :term(:credit_number) => :credit_number
    // Nothing converts an earlier shipment's figures.
    :unit(_) | :term(:currency) if not dossier.earlier.is_empty() => :earlier_shipments
    // A request's totals are in the invoice's unit and currency. The beneficiary is who's paid, and
    // another paper may name a forwarder or an agent.
    :unit(_) | :term(:currency | :beneficiary) if not is_on_the_invoice(dossier, difference) =>
      :not_as_on(:invoice)
    else => none
  }
}

fn is_on_the_invoice(dossier: Dossier, difference: Difference) -> Bool {
  differences.is_stated(dossier, :invoice, difference.subject)
    and dossier.shipment.says(:invoice, difference.subject) == difference.found
}

// Whether a bank might accept the text as it is.
fn may_keep(difference: Difference, likeness: Likeness) -> Bool {
  if likeness.is_close() { return true }
  match difference.subject {
    // Only the invoice has to repeat the credit's description (UCP 600, 14(e) and 18(c)).
    :description(_) => difference.kind != :invoice or likeness == :longer
    // The shipper needn't be the beneficiary, and is often its export agent (UCP 600, 14(k)).
    :term(:beneficiary) if difference.kind == :bill_of_lading => true
    :term(term) => not term.is_strict and likeness != :different
    else => false
  }
}

// What's left when another finding stands in the way.
pub fn Options.only_correcting(self, obstacle: Obstacle) -> Options {
  Options { likeness: @likeness, obstacle_to_amending: obstacle, may_keep: false, usual: :correct }
}

pub fn Options.allows(self, choice: Choice) -> Bool {
  match choice {
    :correct => true
    :amend => @obstacle_to_amending is none
    :keep => @may_keep
  }
}

// The clerk's saved choice if it's among these, and otherwise the usual one.
pub fn Options.pick(self, dossier: Dossier, difference: Difference) -> Choice {
  for decision in dossier.shipment.decisions {
    if is_about(decision, difference) and @allows(decision.choice) { return decision.choice }
  }

  @usual
}

pub fn is_about(decision: Decision, difference: Difference) -> Bool {
  decision.subject == difference.subject
    and decision.expected == difference.expected
    and decision.found == difference.found
}
