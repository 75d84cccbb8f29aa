// When a difference no longer stands in the way.
import ../choices
import ../differences { Difference }
import ../dossier { Dossier }
import ../shipment { Choice, Decision }
import ../terms { Kind, Subject }
import ../wording
import ./entries { Entry, differs, expected, on_paper }
import ./form { is_removed }

// "Present as it is" is the choice in force for every difference.
pub spec fn are_differences_kept(dossier: Dossier) -> Bool {
  opaque
  every subject: Subject {
    every kind: Kind {
      if not is_removed(dossier.credit, subject) and differs(dossier, kind, subject) {
        differences.find(dossier, kind, subject) is some(one)
          and choices.chosen(dossier, one) == :keep
      }
    }
  }
}

pub spec fn has_decided(dossier: Dossier, difference: Difference, choice: Choice) -> Bool {
  Difference { subject, expected, found, .. } = difference
  dossier.shipment.decisions.has(Decision { subject, expected, found, choice })
}

// This is the harm, whatever the choices are: nothing goes to the bank with a figure that's wrong,
// or with other words that the clerk hasn't seen and accepted.
pub spec fn is_all_accepted(dossier: Dossier) -> Bool {
  opaque
  every subject: Subject {
    every kind: Kind {
      is_removed(dossier.credit, subject) or is_accepted(dossier, kind, subject)
    }
  }
}

spec fn is_accepted(dossier: Dossier, kind: Kind, subject: Subject) -> Bool {
  match (expected(dossier, subject), on_paper(dossier, kind, subject)) {
    (_, :blank) => true
    (:figure(wanted), :figure(found)) => found == wanted
    (:wording(wanted), :wording(found)) => found == wanted
      or wording.likeness(wanted, found) == :cosmetic
      or dossier.shipment.decisions.has(Decision {
        subject,
        expected: wanted,
        found,
        choice: :keep,
      })
    else => false
  }
}

pub proof fn kept_is_accepted(dossier: Dossier) {
  require are_differences_kept(dossier)

  claim is_all_accepted(dossier)
}

pub proof fn all_are_kept(dossier: Dossier, all: [Difference]) {
  require differences.are_all(dossier, all)

  claim if are_differences_kept(dossier) {
    every one in all { choices.chosen(dossier, one) == :keep }
  }

  claim if every one in all { choices.chosen(dossier, one) returns :keep } {
    are_differences_kept(dossier)
  }
}
