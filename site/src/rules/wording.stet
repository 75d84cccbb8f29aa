// How alike two wordings are. This decides what may be kept, and never hides a difference.
import unicode

pub type Likeness =
  | cosmetic   // Only capitals, spacing or punctuation differ.
  | respelled  // A usual abbreviation is used, or words are run together.
  | regrouped  // Only spaces between digits differ, which may make another number.
  | longer     // All the expected words are there, in order, along with others.
  | shorter    // Some of the expected words are left out.
  | different

pub fn likeness(expected: Str, found: Str) -> Likeness {
  (wanted, got) = (words(expected), words(found))
  (bare_wanted, bare_got) = (without_marks(wanted), without_marks(got))
  if bare_wanted == bare_got { return :cosmetic }
  if wanted.is_empty() or got.is_empty() { return :different }
  if are_run_together(bare_wanted, bare_got) { return :respelled }
  if are_run_together(without_hyphens(bare_wanted), without_hyphens(bare_got)) { return :respelled }

  full_wanted = wanted.map(word => spelled_out(word))
  full_got = got.map(word => spelled_out(word))
  if are_run_together(full_wanted, full_got) { return :respelled }
  if full_wanted.join("") == full_got.join("") { return :regrouped }
  if appear_in_order(full_wanted, full_got) { return :longer }
  if appear_in_order(full_got, full_wanted) { :shorter } else { :different }
}

// The words of a text in lower case, without the punctuation between them.
pub fn words(text: Str) -> List<Text> {
  var chars = List<Char>()
  for char in unicode.lower(text).chars { chars.push(plain_form(char)) }

  var plain = ""
  for at, char in chars {
    is_kept = not is_separator(char) or is_in_number(chars, at)
    plain.push_char(if is_kept { char } else { ' ' })
  }

  unicode.words(plain).map(word => Text(word))
}

// Splits words at slashes and quotation marks too, except where they give a size, as in 1/2" PIPE.
fn without_marks(marked: [Text]) -> List<Text> {
  text = marked.join(" ")
  var plain = "", follows_digit = false
  for (at, char) in unicode.char_indices(text) {
    is_gap = if char == '/' {
      not (follows_digit and starts_with_digit(text[at + 1..].trim()))
    } else {
      is_quotation_mark(char) and not follows_digit
    }

    plain.push_char(if is_gap { ' ' } else { char })
    if char != ' ' { follows_digit = char.is_digit() }
  }

  unicode.words(plain).map(word => Text(word))
}

// Splits words at a hyphen after a letter. Only the clerk can tell "PO-7731" from "AT-18 C".
fn without_hyphens(marked: [Text]) -> List<Text> {
  var plain = "", follows_letter = false
  for char in marked.join(" ").chars {
    plain.push_char(if char == '-' and follows_letter { ' ' } else { char })
    follows_letter = unicode.is_letter(char)
  }

  unicode.words(plain).map(word => Text(word))
}

// Whether two wordings differ only in where their words are split.
fn are_run_together(first: [Text], second: [Text]) -> Bool { joined(first) == joined(second) }

// Two numbers stay apart, since 1 1/2 isn't 11/2.
fn joined(parts: [Text]) -> Text {
  var text = "", follows_digit = false
  for part in parts {
    if follows_digit and starts_with_digit(part) { text.add(" ") }
    text.add(part)
    follows_digit = part.bytes.last() is some('0'..='9')
  }

  text
}

fn starts_with_digit(text: Str) -> Bool { text.bytes.first() is some('0'..='9') }

// A word processor has its own dashes, and a Chinese keyboard types full-width marks.
fn plain_form(char: Char) -> Char {
  match char {
    '\u{ff0e}' => '.'
    '\u{ff0f}' => '/'
    else => if unicode.category(char) == :dash_punctuation { '-' } else { char }
  }
}

fn is_separator(char: Char) -> Bool {
  match unicode.category(char) {
    :dash_punctuation | :open_punctuation | :close_punctuation => true
    :initial_punctuation | :final_punctuation => not is_quotation_mark(char)
    else =>
      char is '.' | ',' | ';' | ':' | '!' | '?' | '。' | '，' | '、' | '；' | '：' | '！' | '？'
  }
}

// These may also be an apostrophe, or stand for feet or inches.
fn is_quotation_mark(char: Char) -> Bool { char is '\'' | '"' | '‘' | '’' | '“' | '”' }

// The marks in "1.5 MM", "-18 C" and "36 - 42" change the meaning, while the one in "NO.5" doesn't.
fn is_in_number(chars: [Char], at: Size) -> Bool {
  if chars[at] == '-'
      and (chars[at + 1..] is ['.', '0'..='9', ..] or is_between_numbers(chars, at)) {
    return true
  }

  if not (chars.get(at + 1) else ' ').is_digit() { return false }
  before = chars.get(at - 1) else ' '
  match chars[at] {
    '-' => true
    '.' => not unicode.is_letter(before)
    else => before.is_digit()
  }
}

fn is_between_numbers(chars: [Char], at: Size) -> Bool {
  chars[..at].last_where(char => not char.is_space()) is some('0'..='9')
    and chars[at + 1..].first_where(char => not char.is_space()) is some('0'..='9')
}

// Banks accept these abbreviations (ISBP 821, A1).
pub fn spelled_out(word: Str) -> Text {
  match word {
    "&" => "and"
    "co" => "company"
    "corp" => "corporation"
    "inc" => "incorporated"
    "ind" => "industry"
    "intl" | "int'l" => "international"
    "kg" | "kgs" => "kilograms"
    "ltd" => "limited"
    "mfr" => "manufacturer"
    "mt" => "metrictons"
    "pcs" => "pieces"
    else => word
  }
}

fn appear_in_order(some_words: [Text], all_words: [Text]) -> Bool {
  var matched = 0
  for word in all_words {
    if matched < some_words.size and some_words[matched] == word { matched += 1 }
  }

  matched == some_words.size
}
