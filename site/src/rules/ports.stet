// Finds documents that name another port than the bill of lading does. Comparing each with the
// credit isn't enough, since a credit may allow several ports.
import unicode
import ./choices
import ./differences { Difference, is_stated }
import ./dossier { Dossier }
import ./specs/entries { on_paper }
import ./specs/harbors {
  are_one_port, is_another_port, is_conflicting, is_picked_from, letters_among, letters_in,
  ports_agree,
}
import ./terms { Kind, Subject, Term }
import ./wording

pub fn conflicts(dossier: Dossier) -> List<Difference> {
  claim result.is_empty() == ports_agree(dossier)
  claim every one in result { one.source == :bill_of_lading }

  found =
    Term.all.flat_map(term => Kind.all.filter_map(kind => conflict(dossier, kind, :term(term))))
  prove every term: Term {
    every kind: Kind {
      if conflict(dossier, kind, :term(term)) is some(one) { found.has(one) }
    }
  } by {
    spec on_term = Kind.all.filter_map(other => conflict(dossier, other, :term(term)))
    prove every listed in on_term { found.has(listed) }
  }

  found
}

pub fn conflict(dossier: Dossier, kind: Kind, subject: Subject) -> Difference? {
  claim (result is not none) == is_conflicting(dossier, kind, subject)
  claim if result is some(one) {
    one.kind == kind
      and one.subject == subject
      and one.source == :bill_of_lading
      and on_paper(dossier, :bill_of_lading, subject) == :wording(one.expected)
      and on_paper(dossier, kind, subject) == :wording(one.found)
  }

  if not names_another(dossier, kind, subject) { return none }
  expected = dossier.shipment.says(:bill_of_lading, subject)
  found = dossier.shipment.says(kind, subject)

  // Repeating the credit is an excuse only while the credit is to stay as it is.
  if repeats(dossier.credit.says(subject), found)
      and not choices.is_port_to_amend(dossier, subject) {
    return none
  }

  Difference { kind, subject, source: :bill_of_lading, expected, found }
}

// Whether a document names another port than the bill of lading does, whatever the credit says.
pub fn names_another(dossier: Dossier, kind: Kind, subject: Subject) -> Bool {
  claim result == is_another_port(dossier, kind, subject)

  subject is :term(term)
    and term.is_port()
    and is_stated(dossier, kind, subject)
    and is_stated(dossier, :bill_of_lading, subject)
    and not may_be_one_port(
      dossier.shipment.says(:bill_of_lading, subject),
      dossier.shipment.says(kind, subject),
    )
}

// Whether two wordings are the same but for capitals, spacing and punctuation.
fn repeats(first: Str, second: Str) -> Bool {
  claim result == (letters_in(first) == letters_in(second))

  words(first).join("") == words(second).join("")
}

// Besides those, usual abbreviations may be used, and words may be only added or only left out.
fn may_be_one_port(first: Str, second: Str) -> Bool {
  claim result == are_one_port(first, second)

  first_words = words(first).map(word => wording.spelled_out(word))
  second_words = words(second).map(word => wording.spelled_out(word))
  repeats(first, second)
    or is_spelled_by_some(first_words.join(""), second_words)
    or is_spelled_by_some(second_words.join(""), first_words)
}

// No mark changes which port is meant, as one can change a size in a description of goods. So this
// drops more of them than `wording.words` does, such as the one in "SHEKOU/YANTIAN".
pub fn words(text: Str) -> List<Text> {
  claim result.join("") == letters_in(text)

  plain = unicode.lower(text)
  var found = List<Text>(), word = ""
  for char in plain.chars {
    invariant found.join("") + word + letters_among(utf8_chars(_rest)) == letters_in(text)

    if char is '\'' | '’' { continue }
    if char != '&' and unicode.is_word_char(char) {
      word.push_char(char)
      continue
    }

    if word != "" { found.push(replace(edit word, "")) }
    if char == '&' { found.push("&") }
  }

  if word != "" { found.push(word) }
  found
}

// Whether some of the words, in their order, make up these letters. Going by letters finds
// "YAN TIAN" in "YANTIAN, CHINA".
fn is_spelled_by_some(letters: Str, all_words: [Text]) -> Bool {
  claim result == (letters != "" and is_picked_from(letters, all_words))

  // Each entry says whether the words so far can make up that many of the letters.
  var reached = List.filled_by(letters.size + 1, end => end == 0)
  for count, word in all_words {
    invariant every end in 0..=letters.size {
      reached[end] == is_picked_from(letters.bytes[..end], all_words[..count])
    }

    reached = List.filled_by(reached.size, end => {
      reached[end] or (letters.bytes[..end].ends_with(word) and reached[end - word.size])
    })
  }

  letters != "" and reached[letters.size]
}
