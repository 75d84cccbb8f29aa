// The rules on ports. A port is compared with the credit's, as any wording is. It's also compared
// with the bill of lading's, since a credit may allow several ports and a ship uses only one.
import unicode
import ./differences { Difference, is_stated }
import ./dossier { Dossier }
import ./options { Options }
import ./shipment { Choice }
import ./specs/entries { on_paper }
import ./specs/harbors {
  are_one_port, is_another_port, is_bills_port_to_amend, is_conflicting, is_picked_from,
  letters_among, letters_in, ports_agree,
}
import ./terms { Kind, Subject, Term }
import ./wording { Likeness }

// What may be done about a difference in a port.
pub fn options_for(dossier: Dossier, difference: Difference) -> Options {
  options = options_before_conflicts(dossier, difference)
  is_in_conflict = conflict(dossier, difference.kind, difference.subject) is not none
  if is_in_conflict { options.only_correcting(:port_conflict) } else { options }
}

fn options_before_conflicts(dossier: Dossier, difference: Difference) -> Options {
  var options = Options.alone(dossier, difference)

  // The page knows no geography, so the clerk may keep any port in place of the credit's.
  if difference.source is none or names_a_range(difference) { options.may_keep = true }

  if not options.allows(:amend) { return options }
  if not is_where_the_ship_went(dossier, difference) {
    options.obstacle_to_amending = :not_as_on(:bill_of_lading)
  } else if is_unlike_the_credits(difference, options.likeness) {
    // Retyping a document can't change where the ship went.
    options.usual = :amend
  }

  options
}

// This is what `is_to_be_amended` goes by, and the specs with it.
pub fn choice_before_conflicts(dossier: Dossier, difference: Difference) -> Choice {
  options_before_conflicts(dossier, difference).pick(dossier, difference)
}

// A credit may say "ANY CHINESE PORT", and the documents then have to name the real one.
pub fn names_a_range(difference: Difference) -> Bool {
  difference.subject.is_port() and wording.words(difference.expected).has("any")
}

// Whether this looks like another port than the credit's, though the clerk may know better.
pub fn is_unlike_the_credits(difference: Difference, likeness: Likeness) -> Bool {
  difference.subject.is_port()
    and difference.source is none
    and likeness == :different
    and not names_a_range(difference)
}

fn is_where_the_ship_went(dossier: Dossier, difference: Difference) -> Bool {
  on_the_bill = dossier.shipment.says(:bill_of_lading, difference.subject)
  not on_the_bill.is_blank()
    and not is_unlike_the_bills(dossier, difference.kind, difference.subject)
    and wording.likeness(on_the_bill, difference.found) == :cosmetic
}

// Documents may punctuate a port in different ways, and the credit should follow the carrier's.
pub fn wording_to_ask_for(dossier: Dossier, subject: Subject) -> Text {
  dossier.shipment.says(:bill_of_lading, subject)
}

// Whether the buyer is to be asked for the bill of lading's port. Papers that word it differently
// have a choice each, and any of those can ask for it.
//
// Conflicts depend on this, so it can't ask `choices.chosen`, which depends on them. Nor need it,
// since only the bill of lading's own port can be asked for, and that's never in conflict.
fn is_to_be_amended(dossier: Dossier, subject: Subject) -> Bool {
  claim result == is_bills_port_to_amend(dossier, subject)

  Kind.all.any(kind => {
    differences.find(dossier, kind, subject) is some(one)
      and choice_before_conflicts(dossier, one) == :amend
  })
}

pub fn conflicts(dossier: Dossier) -> List<Difference> {
  claim result.is_empty() == ports_agree(dossier)
  claim every one in result { one.source == :bill_of_lading }

  found =
    Term.all.flat_map(term => Kind.all.filter_map(kind => conflict(dossier, kind, :term(term))))
  prove every term: Term {
    every kind: Kind {
      if conflict(dossier, kind, :term(term)) is some(one) { found.has(one) }
    }
  } by {
    spec on_term = Kind.all.filter_map(other => conflict(dossier, other, :term(term)))
    prove every listed in on_term { found.has(listed) }
  }

  found
}

fn conflict(dossier: Dossier, kind: Kind, subject: Subject) -> Difference? {
  claim (result is not none) == is_conflicting(dossier, kind, subject)
  claim if result is some(one) {
    one.kind == kind
      and one.subject == subject
      and one.source == :bill_of_lading
      and on_paper(dossier, :bill_of_lading, subject) == :wording(one.expected)
      and on_paper(dossier, kind, subject) == :wording(one.found)
  }

  if not is_unlike_the_bills(dossier, kind, subject) { return none }
  expected = dossier.shipment.says(:bill_of_lading, subject)
  found = dossier.shipment.says(kind, subject)

  // Repeating the credit is an excuse only while the credit is to stay as it is.
  if repeats(dossier.credit.says(subject), found) and not is_to_be_amended(dossier, subject) {
    return none
  }

  Difference { kind, subject, source: :bill_of_lading, expected, found }
}

// Whether a document names another port than the bill of lading does, whatever the credit says.
fn is_unlike_the_bills(dossier: Dossier, kind: Kind, subject: Subject) -> Bool {
  claim result == is_another_port(dossier, kind, subject)

  subject.is_port()
    and is_stated(dossier, kind, subject)
    and is_stated(dossier, :bill_of_lading, subject)
    and not may_be_one_port(
      dossier.shipment.says(:bill_of_lading, subject),
      dossier.shipment.says(kind, subject),
    )
}

// Whether two wordings are the same but for capitals, spacing and punctuation.
fn repeats(first: Str, second: Str) -> Bool {
  claim result == (letters_in(first) == letters_in(second))

  words(first).join("") == words(second).join("")
}

// Besides those, usual abbreviations may be used, and words may be only added or only left out.
fn may_be_one_port(first: Str, second: Str) -> Bool {
  claim result == are_one_port(first, second)

  first_words = words(first).map(word => wording.spelled_out(word))
  second_words = words(second).map(word => wording.spelled_out(word))
  repeats(first, second)
    or is_spelled_by_some(first_words.join(""), second_words)
    or is_spelled_by_some(second_words.join(""), first_words)
}

// No mark changes which port is meant, as one can change a size in a description of goods. So this
// drops more of them than `wording.words` does, such as the one in "SHEKOU/YANTIAN".
pub fn words(text: Str) -> List<Text> {
  claim result.join("") == letters_in(text)

  plain = unicode.lower(text)
  var found = List<Text>(), word = ""
  for char in plain.chars {
    invariant found.join("") + word + letters_among(utf8_chars(_rest)) == letters_in(text)

    if char is '\'' | '’' { continue }
    if char != '&' and unicode.is_word_char(char) {
      word.push_char(char)
      continue
    }

    if word != "" { found.push(replace(edit word, "")) }
    if char == '&' { found.push("&") }
  }

  if word != "" { found.push(word) }
  found
}

// Whether some of the words, in their order, make up these letters. Going by letters finds
// "YAN TIAN" in "YANTIAN, CHINA".
fn is_spelled_by_some(letters: Str, all_words: [Text]) -> Bool {
  claim result == (letters != "" and is_picked_from(letters, all_words))

  // Each entry says whether the words so far can make up that many of the letters.
  var reached = List.filled_by(letters.size + 1, end => end == 0)
  for count, word in all_words {
    invariant every end in 0..=letters.size {
      reached[end] == is_picked_from(letters.bytes[..end], all_words[..count])
    }

    reached = List.filled_by(reached.size, end => {
      reached[end] or (letters.bytes[..end].ends_with(word) and reached[end - word.size])
    })
  }

  letters != "" and reached[letters.size]
}
