// How alike two wordings are. This decides what may be kept, and never hides a difference.
import unicode
import ./punctuation { Piece, Role, is_comma, is_numeral, is_quotation_mark, pieces_of }

pub type Likeness =
  | cosmetic   // Only capitals, spacing or punctuation differ.
  | respelled  // A usual abbreviation is used, or words are run together.
  | regrouped  // Only the spacing beside a number differs, which may make another number.
  | dashed     // Only a mark differs that may make a minus or a range, or may just part words.
  | longer     // All the expected words are there, in order, along with others.
  | shorter    // Some of the expected words are left out.
  | different

pub fn likeness(expected: Str, found: Str) -> Likeness {
  (wanted, got) = (pieces_of(expected), pieces_of(found))
  how = likeness_of_words(wanted, got)
  has_same_words = how is :cosmetic | :respelled
  if not has_same_words and not are_respaced(wanted, got) { return how }
  if doubtful_marks(wanted) != doubtful_marks(got) { return :dashed }
  if has_same_words { how } else { :regrouped }
}

fn likeness_of_words(expected: [Piece], found: [Piece]) -> Likeness {
  (wanted, got) = (words_with(expected, in_words), words_with(found, in_words))
  (bare_wanted, bare_got) = (without_marks(wanted), without_marks(got))
  if bare_wanted == bare_got { return :cosmetic }
  if wanted.is_empty() or got.is_empty() { return :different }
  if are_run_together(bare_wanted, bare_got) { return :respelled }
  if are_run_together(without_hyphens(expected), without_hyphens(found)) { return :respelled }

  (full_wanted, full_got) = (wanted.map(spelled_out), got.map(spelled_out))
  if are_run_together(full_wanted, full_got) { return :respelled }
  if appear_in_order(full_wanted, full_got) { return :longer }
  if appear_in_order(full_got, full_wanted) { :shorter } else { :different }
}

const in_words: List<Role> = [:plain, :firm, :hyphen]

// The words of a text in lower case, without the punctuation between them.
pub fn words(text: Str) -> List<Text> { words_with(pieces_of(text), in_words) }

// A piece with any other role ends a word.
fn words_with(pieces: [Piece], roles: [Role]) -> List<Text> {
  var plain = ""
  for piece in pieces {
    plain.push_char(if roles.has(piece.role) { piece.char } else { ' ' })
  }

  unicode.words(plain).map(word => Text(word))
}

// The words that have a part of a number in them, which tell "40W" from "40 W".
pub fn numbers(text: Str) -> List<Text> {
  without_marks(words(text)).filter(word => word.chars.any(char => is_numeral(char) or char == '-'))
}

// Splits words at slashes and quotation marks too, except where they give a size, as in 1/2" PIPE.
fn without_marks(marked: [Text]) -> List<Text> {
  text = marked.join(" ")
  var plain = "", follows_numeral = false, follows_feet = false
  for (at, char) in unicode.char_indices(text) {
    is_gap = if char == '/' {
      not (follows_numeral and starts_with_numeral(text[at + 1..].trim()))
    } else {
      // Inches may be typed as two marks for feet.
      is_quotation_mark(char) and not follows_numeral and not follows_feet
    }

    plain.push_char(if is_gap { ' ' } else { char })
    follows_feet = follows_numeral and char is '\'' | '‘' | '’'
    if char != ' ' { follows_numeral = is_numeral(char) }
  }

  unicode.words(plain).map(word => Text(word))
}

fn without_hyphens(pieces: [Piece]) -> List<Text> {
  without_marks(words_with(pieces, [:plain, :firm]))
}

// Whether two wordings differ only in where their words are split.
fn are_run_together(first: [Text], second: [Text]) -> Bool { joined(first) == joined(second) }

// Two numbers stay apart, since 1 1/2 isn't 11/2.
fn joined(parts: [Text]) -> Text {
  var text = "", follows_numeral = false
  for part in parts {
    if follows_numeral and starts_with_numeral(part) { text.add(" ") }
    text.add(part)
    follows_numeral = is_numeral(part.chars.next_back() else ' ')
  }

  text
}

fn starts_with_numeral(text: Str) -> Bool { is_numeral(text.chars.next() else ' ') }

// Whether two wordings are the same but for spacing, and for marks that aren't firm.
fn are_respaced(first: [Piece], second: [Piece]) -> Bool {
  (one, other) = (words_with(first, [:plain]), words_with(second, [:plain]))
  has_same_letters = without_marks(one).join("") == without_marks(other).join("")
    or one.map(spelled_out).join("") == other.map(spelled_out).join("")
  has_same_letters and has_marks_of(first, second) and has_marks_of(second, first)
}

// Spacing can change a mark's role, as in "1,5" and "1, 5", so a firm one need only be there.
fn has_marks_of(pieces: [Piece], other: [Piece]) -> Bool {
  appear_in_order(
    marks(other, piece => piece.role == :firm),
    marks(pieces, piece => piece.role == :firm or piece.is_before_number),
  )
}

// Any comma is as good as another.
fn doubtful_marks(pieces: [Piece]) -> List<Mark> {
  marks(pieces, piece => piece.role == :doubtful)
    .map(mark => if is_comma(mark.char) { Mark { ..mark, char: ',' } } else { mark })
}

// A mark's place is the number of numerals before it, which no spacing or abbreviation changes.
data Mark { place: Int, char: Char }

fn marks(pieces: [Piece], is_wanted: fn(Piece) -> Bool) -> List<Mark> {
  var found = List<Mark>(), place = 0
  for piece in pieces {
    if is_numeral(piece.char) { place += 1 }
    if is_wanted(piece) { found.push(Mark { place, char: piece.char }) }
  }

  found
}

// Banks accept these abbreviations (ISBP 821, A1).
pub fn spelled_out(word: Str) -> Text {
  match word {
    "&" => "and"
    "co" => "company"
    "corp" => "corporation"
    "inc" => "incorporated"
    "ind" => "industry"
    "intl" | "int'l" => "international"
    "kg" | "kgs" => "kilograms"
    "ltd" => "limited"
    "mfr" => "manufacturer"
    "mt" => "metrictons"
    "pcs" => "pieces"
    else => word
  }
}

fn appear_in_order<T: Equal>(some_parts: [T], all_parts: [T]) -> Bool {
  var matched = 0
  for part in all_parts {
    if matched < some_parts.size and some_parts[matched] == part { matched += 1 }
  }

  matched == some_parts.size
}
