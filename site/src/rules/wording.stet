// How alike two wordings are. This decides what may be kept, and never hides a difference.
import unicode
import ./punctuation {
  Piece, Role, is_comma, is_numeral, pieces_of, split_at_loose_marks, starts_with_numeral,
}

pub type Likeness =
  | cosmetic   // Only capitals, spacing or punctuation differ.
  | respelled  // A usual abbreviation is used, or words are run together, as in HONGKONG.
  | respaced   // A number is parted from its word or joined to it, as in 40W and 40 W.
  | regrouped  // Spacing within a number or a list of them differs, as in 36,38 and 36, 38.
  | dashed     // Only a mark differs that may make a minus or a range, or may just part words.
  | longer     // All the expected words are there, in order, along with others.
  | shorter    // Some of the expected words are left out.
  | different

// Whether the two have the same words, however those are spelled or split.
pub fn Likeness.has_same_words(self) -> Bool { self is :cosmetic | :respelled | :respaced }

// Whether the two may well mean the same, though only the clerk can tell if a number does.
pub fn Likeness.is_close(self) -> Bool { @has_same_words() or self is :regrouped | :dashed }

// The words are compared first, and two closer looks at the numbers may then overrule that.
pub fn likeness(expected: Str, found: Str) -> Likeness {
  (wanted, got) = (pieces_of(expected), pieces_of(found))
  var how = likeness_of_words(wanted, got)

  // A space can make two words of "36,38", so words that differ get a second look without spaces.
  if not how.has_same_words() and are_regrouped(wanted, got) { how = :regrouped }

  // Both of those pass over a doubtful mark. It comes last, since its warning mustn't be lost to
  // either, and it mustn't make words that really differ look close.
  if how.is_close() and doubtful_marks(wanted) != doubtful_marks(got) { :dashed } else { how }
}

// The closest likeness is tried first, since wordings that pass one test may pass a later one too.
fn likeness_of_words(expected: [Piece], found: [Piece]) -> Likeness {
  (wanted, got) = (words_with(expected, in_words), words_with(found, in_words))
  (bare_wanted, bare_got) = (split_at_loose_marks(wanted), split_at_loose_marks(got))
  if bare_wanted == bare_got { return :cosmetic }
  if wanted.is_empty() or got.is_empty() { return :different }

  if are_run_together(bare_wanted, bare_got)
      or are_run_together(without_hyphens(expected), without_hyphens(found)) {
    return respelling(bare_wanted, bare_got)
  }

  // These go by the words with their marks, since INT'L is an abbreviation only while it's whole.
  (full_wanted, full_got) = (wanted.map(spelled_out), got.map(spelled_out))
  if are_run_together(full_wanted, full_got) { return respelling(bare_wanted, bare_got) }
  if appear_in_order(full_wanted, full_got) { return :longer }
  if appear_in_order(full_got, full_wanted) { :shorter } else { :different }
}

// Tells whether another spelling of the same words leaves their numbers alone.
fn respelling(wanted: [Text], got: [Text]) -> Likeness {
  if wanted.filter(is_numeric) == got.filter(is_numeric) { :respelled } else { :respaced }
}

// Whether a word has a numeral in it, or a number's dash.
fn is_numeric(word: Str) -> Bool { word.chars.any(char => is_numeral(char) or char == '-') }

const in_words: List<Role> = [:plain, :firm, :hyphen]

// The words of a text in lower case, without the punctuation between them.
pub fn words(text: Str) -> List<Text> { words_with(pieces_of(text), in_words) }

// A piece with any other role ends a word.
fn words_with(pieces: [Piece], roles: [Role]) -> List<Text> {
  var plain = ""
  for piece in pieces {
    plain.push_char(if roles.has(piece.role) { piece.char } else { ' ' })
  }

  unicode.words(plain).map(word => Text(word))
}

fn without_hyphens(pieces: [Piece]) -> List<Text> {
  split_at_loose_marks(words_with(pieces, [:plain, :firm]))
}

// Whether two wordings differ only in where their words are split.
fn are_run_together(first: [Text], second: [Text]) -> Bool { joined(first) == joined(second) }

// Two numbers stay apart, since 1 1/2 isn't 11/2.
fn joined(parts: [Text]) -> Text {
  var text = "", follows_numeral = false
  for part in parts {
    if follows_numeral and starts_with_numeral(part) { text.add(" ") }
    text.add(part)
    follows_numeral = is_numeral(part.chars.next_back() else ' ')
  }

  text
}

// Whether two wordings are the same but for spacing, and for marks that aren't firm.
fn are_regrouped(first: [Piece], second: [Piece]) -> Bool {
  (one, other) = (words_with(first, [:plain]), words_with(second, [:plain]))
  has_same_letters = split_at_loose_marks(one).join("") == split_at_loose_marks(other).join("")
    or one.map(spelled_out).join("") == other.map(spelled_out).join("")
  has_same_letters and has_marks_of(first, second) and has_marks_of(second, first)
}

// Spacing can change a mark's role, as in "1,5" and "1, 5", so a firm one need only be there.
fn has_marks_of(pieces: [Piece], other: [Piece]) -> Bool {
  appear_in_order(
    marks(other, piece => piece.role == :firm),
    marks(pieces, piece => piece.role == :firm or piece.is_before_number),
  )
}

// Any comma is as good as another.
fn doubtful_marks(pieces: [Piece]) -> List<Mark> {
  marks(pieces, piece => piece.role == :doubtful)
    .map(mark => if is_comma(mark.char) { Mark { ..mark, char: ',' } } else { mark })
}

// A mark's place is the number of numerals before it, which no spacing or abbreviation changes.
data Mark { place: Int, char: Char }

fn marks(pieces: [Piece], is_wanted: fn(Piece) -> Bool) -> List<Mark> {
  var found = List<Mark>(), place = 0
  for piece in pieces {
    if is_numeral(piece.char) { place += 1 }
    if is_wanted(piece) { found.push(Mark { place, char: piece.char }) }
  }

  found
}

// Banks accept these abbreviations (ISBP 821, A1).
pub fn spelled_out(word: Str) -> Text {
  match word {
    "&" => "and"
    "co" => "company"
    "corp" => "corporation"
    "inc" => "incorporated"
    "ind" => "industry"
    "intl" | "int'l" => "international"
    "kg" | "kgs" => "kilograms"
    "ltd" => "limited"
    "mfr" => "manufacturer"
    "mt" => "metrictons"
    "pcs" => "pieces"
    else => word
  }
}

fn appear_in_order<T: Equal>(some_parts: [T], all_parts: [T]) -> Bool {
  var matched = 0
  for part in all_parts {
    if matched < some_parts.size and some_parts[matched] == part { matched += 1 }
  }

  matched == some_parts.size
}
