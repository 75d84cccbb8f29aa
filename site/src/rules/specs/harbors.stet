// When a document's port conflicts with the bill of lading's.
import unicode
import ../choices
import ../differences
import ../dossier { Dossier }
import ../ports
import ../terms { Kind, Subject, Term }
import ../wording
import ./entries { on_paper }
import ./remedies { wording_calls_for }

pub spec fn ports_agree(dossier: Dossier) -> Bool {
  opaque
  every kind: Kind {
    not is_conflicting(dossier, kind, :term(:loading_port))
      and not is_conflicting(dossier, kind, :term(:discharge_port))
  }
}

pub spec fn is_conflicting(dossier: Dossier, kind: Kind, subject: Subject) -> Bool {
  opaque
  :term(port) = subject else return false
  :wording(on_other) = on_paper(dossier, kind, subject) else return false
  is_another_port(dossier, kind, subject)
    and (letters_in(on_other) != letters_in(dossier.credit.terms.get(port) else "")
      or is_bills_port_to_amend(dossier, subject))
}

// The lemma below says what this comes to in the findings.
pub spec fn is_bills_port_to_amend(dossier: Dossier, subject: Subject) -> Bool {
  opaque
  any kind: Kind {
    differences.find(dossier, kind, subject) is some(one)
      and ports.choice_before_conflicts(dossier, one) == :amend
  }
}

pub spec fn is_another_port(dossier: Dossier, kind: Kind, subject: Subject) -> Bool {
  :wording(on_bill) = on_paper(dossier, :bill_of_lading, subject) else return false
  :wording(on_other) = on_paper(dossier, kind, subject) else return false
  subject is :term(:loading_port | :discharge_port) and not are_one_port(on_bill, on_other)
}

// A port counts as to be amended just when the findings ask the buyer for the bill of lading's.
pub proof fn a_port_to_amend_is_asked_for(dossier: Dossier, port: Term) {
  spec subject = Subject.term(port)

  require port is :loading_port | :discharge_port

  claim is_bills_port_to_amend(dossier, subject)
    == (on_paper(dossier, :bill_of_lading, subject) is :wording(text)
      and wording_calls_for(dossier, :wording(subject, text)))

  prove every kind: Kind {
    if differences.find(dossier, kind, subject) is some(one) {
      (choices.chosen(dossier, one) == :amend)
        == (ports.choice_before_conflicts(dossier, one) == :amend)
    }
  }
}

// Whether each paper that names this port names the bill of lading's, whatever the credit says.
pub spec fn all_follow_the_bill(dossier: Dossier, subject: Subject) -> Bool {
  :wording(on_bill) = on_paper(dossier, :bill_of_lading, subject) else return false
  every kind: Kind {
    if on_paper(dossier, kind, subject) is :wording(on_other) { are_one_port(on_bill, on_other) }
  }
}

// This is the harm: the buyer is never asked for a port while a paper with another gets no finding.
pub proof fn no_conflict_waits_for_the_amendment(dossier: Dossier, port: Term, text: Text) {
  require port is :loading_port | :discharge_port
  require wording_calls_for(dossier, :wording(:term(port), text))

  claim all_follow_the_bill(dossier, :term(port)) or not ports_agree(dossier)
  claim every kind: Kind {
    if is_another_port(dossier, kind, :term(port)) { is_conflicting(dossier, kind, :term(port)) }
  }

  a_port_to_amend_is_asked_for(dossier, port)
}

pub spec fn are_one_port(first: Str, second: Str) -> Bool {
  opaque
  letters_in(first) == letters_in(second) or is_part_of(first, second) or is_part_of(second, first)
}

// What's left of a wording without its capitals, spacing and punctuation.
pub spec fn letters_in(text: Str) -> List<u8> {
  opaque
  letters_among(utf8_chars(unicode.lowered(text)))
}

pub spec fn letters_among(points: [Int]) -> List<u8> {
  points.flat_map(point => if is_letter(point) { utf8_of(point) } else { [] })
}

spec fn is_letter(point: Int) -> Bool {
  char = Char.of(point) else return false
  char == '&' or (unicode.is_word_char(char) and char is not '\'' | '’')
}

// Where one word ends and the next begins, and what each abbreviation stands for, is taken from the
// code.
spec fn is_part_of(shorter: Str, longer: Str) -> Bool {
  letters = ports.words(shorter).map(word => wording.spelled_out(word)).join("")
  letters.size > 0
    and is_picked_from(letters, ports.words(longer).map(word => wording.spelled_out(word)))
}

// Whether leaving out some of these words gives just these letters.
pub spec fn is_picked_from(letters: [u8], words: [Text]) -> Bool {
  decreases words.size

  last = words.last() else return letters.size == 0
  rest = words[..words.size - 1]
  is_picked_from(letters, rest)
    or (letters.ends_with(last) and is_picked_from(letters[..letters.size - last.size], rest))
}
