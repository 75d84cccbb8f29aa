// Finds documents that name another port than the bill of lading does. Comparing each with the
// credit isn't enough, since a credit may allow several ports.
import unicode
import ./differences { Difference, is_stated }
import ./dossier { Dossier }
import ./terms { Kind, Subject, Term }
import ./wording

pub spec fn agree(dossier: Dossier) -> Bool {
  every kind: Kind {
    every term: Term { conflict(dossier, kind, :term(term)) is none }
  }
}

pub fn conflicts(dossier: Dossier) -> List<Difference> {
  claim result.is_empty() == agree(dossier)

  Term.all.flat_map(term => Kind.all.filter_map(kind => conflict(dossier, kind, :term(term))))
}

pub fn conflict(dossier: Dossier, kind: Kind, subject: Subject) -> Difference? {
  if not (subject is :term(term) and term.is_port()) { return none }
  if not is_stated(dossier, kind, subject) or not is_stated(dossier, :bill_of_lading, subject) {
    return none
  }

  expected = dossier.shipment.says(:bill_of_lading, subject)
  found = dossier.shipment.says(kind, subject)
  if may_be_one_port(expected, found) or repeats(dossier.credit.says(subject), found) {
    return none
  }

  Difference { kind, subject, source: :bill_of_lading, expected, found }
}

// Whether two wordings are the same but for capitals, spacing and punctuation.
fn repeats(first: Str, second: Str) -> Bool { words(first).join("") == words(second).join("") }

// Besides those, usual abbreviations may be used, and words may be only added or only left out.
fn may_be_one_port(first: Str, second: Str) -> Bool {
  first_words = words(first).map(word => wording.spelled_out(word))
  second_words = words(second).map(word => wording.spelled_out(word))
  repeats(first, second)
    or is_spelled_by_some(first_words.join(""), second_words)
    or is_spelled_by_some(second_words.join(""), first_words)
}

// No mark changes which port is meant, as one can change a size in a description of goods. So this
// drops more of them than `wording.words` does, such as the one in "SHEKOU/YANTIAN".
fn words(text: Str) -> List<Text> {
  plain = unicode.lower(text).replace("&", " & ").replace("'", "").replace("’", "")
  parts = unicode.split_where(plain, char => char != '&' and not unicode.is_word_char(char))
  parts.filter(part => part != "").map(part => Text(part))
}

// Whether some of the words, in their order, make up these letters. Going by letters finds
// "YAN TIAN" in "YANTIAN, CHINA".
fn is_spelled_by_some(letters: Str, all_words: [Text]) -> Bool {
  var reached = Set.of([0])
  for word in all_words {
    for at in copy reached {
      if letters.bytes[at..].starts_with(word) { reached.add(at + word.size) }
    }
  }

  letters != "" and reached.has(letters.size)
}
