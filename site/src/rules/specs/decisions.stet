// When a difference no longer stands in the way.
import ../choices
import ../differences { Difference }
import ../dossier { Dossier }
import ../finding { Change }
import ../options { Options }
import ../ports
import ../shipment { Choice, Decision }
import ../terms { Kind, Subject }
import ../wording
import ./entries { Entry, differs, expected, on_paper }
import ./form { is_removed }
import ./harbors { is_bills_port_to_amend, is_conflicting, ports_agree }
import ./remedies { wording_calls_for }

// "Present as it is" is the choice in force for every difference.
pub spec fn are_differences_kept(dossier: Dossier) -> Bool {
  opaque
  every subject: Subject {
    every kind: Kind {
      if not is_removed(dossier.credit, subject) and differs(dossier, kind, subject) {
        differences.find(dossier, kind, subject) is some(one)
          and choices.chosen(dossier, one) == :keep
      }
    }
  }
}

pub spec fn has_decided(dossier: Dossier, difference: Difference, choice: Choice) -> Bool {
  Difference { subject, expected, found, .. } = difference
  dossier.shipment.decisions.has(Decision { subject, expected, found, choice })
}

// This is the harm, whatever the choices are: nothing goes to the bank with a figure that's wrong,
// or with other words that the clerk hasn't seen and accepted.
pub spec fn is_all_accepted(dossier: Dossier) -> Bool {
  opaque
  every subject: Subject {
    every kind: Kind {
      is_removed(dossier.credit, subject) or is_accepted(dossier, kind, subject)
    }
  }
}

spec fn is_accepted(dossier: Dossier, kind: Kind, subject: Subject) -> Bool {
  match (expected(dossier, subject), on_paper(dossier, kind, subject)) {
    (_, :blank) => true
    (:figure(wanted), :figure(found)) => found == wanted
    (:wording(wanted), :wording(found)) => found == wanted
      or wording.likeness(wanted, found) == :cosmetic
      or dossier.shipment.decisions.has(Decision {
        subject,
        expected: wanted,
        found,
        choice: :keep,
      })
    else => false
  }
}

// The choices in force, and so the conflicts, follow from the wordings and the decisions alone.
pub proof fn choices_are_the_same(before: Dossier, after: Dossier) {
  require identical(after.credit, before.credit) and identical(after.earlier, before.earlier)
  require identical(after.shipment.documents, before.shipment.documents)
  require identical(after.shipment.decisions, before.shipment.decisions)

  claim every subject: Subject {
    every kind: Kind {
      differences.find(after, kind, subject) == differences.find(before, kind, subject)
    }
  }

  claim every one: Difference {
    Options.alone(after, one).pick(after, one) == Options.alone(before, one).pick(before, one)
  }

  claim every one: Difference {
    ports.choice_before_conflicts(after, one) == ports.choice_before_conflicts(before, one)
  }

  claim every subject: Subject {
    is_bills_port_to_amend(after, subject) == is_bills_port_to_amend(before, subject)
  }

  claim every subject: Subject {
    every kind: Kind {
      is_conflicting(after, kind, subject) == is_conflicting(before, kind, subject)
    }
  }

  claim every measure: Subject {
    choices.has_wrong_unit_or_currency(after, measure)
      == choices.has_wrong_unit_or_currency(before, measure)
  }

  claim every one: Difference { choices.chosen(after, one) == choices.chosen(before, one) }
  claim ports_agree(after) == ports_agree(before)
  claim are_differences_kept(after) == are_differences_kept(before)
  claim every change: Change {
    wording_calls_for(after, change) == wording_calls_for(before, change)
  }
}

pub proof fn kept_is_accepted(dossier: Dossier) {
  require are_differences_kept(dossier)

  claim is_all_accepted(dossier)

  prove every subject: Subject {
    every kind: Kind {
      if not is_removed(dossier.credit, subject) { is_accepted(dossier, kind, subject) }
    }
  } by {
    cases differs(dossier, kind, subject)
  }
}

pub proof fn all_are_kept(dossier: Dossier, all: [Difference]) {
  require differences.are_all(dossier, all)

  claim if are_differences_kept(dossier) {
    every one in all { choices.chosen(dossier, one) == :keep }
  }

  claim if every one in all { choices.chosen(dossier, one) returns :keep } {
    are_differences_kept(dossier)
  }
}
