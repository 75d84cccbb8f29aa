// Tells the punctuation that only parts words from the marks that belong to a number. `pieces_of`
// judges dashes, dots, commas and brackets. `split_at_loose_marks` judges slashes and quotation
// marks afterward, so that a word such as INT'L can be looked up whole first.
import unicode

pub type Role =
  | plain     // It's a letter, a numeral, a space, a symbol, a slash or a quotation mark.
  | gap       // It only parts words, as in "LAMP - WHITE" and "NO.5".
  | firm      // It belongs to a number, as in "1.5", "(-)18" and "5% - 10%".
  | hyphen    // It ties a word to a number. Only the clerk can tell "PO-7731" from "AT-18 C".
  | doubtful  // It may be a gap, or may make a minus or a range, as in "AT - 18 C".

pub data Piece { char: Char, role: Role, is_before_number: Bool }

// Each character of a text, in lower case.
pub fn pieces_of(text: Str) -> List<Piece> {
  chars = unicode.lower(text).char_list().map(plain_form)
  leads = leads_to_number(chars)
  var pieces = List<Piece>(), follows_word = false, follows_number = false
  for at, char in chars {
    (before, after) = (chars[..at], chars[at + 1..])
    role: Role = if not is_separator(char) {
      :plain
    } else if char == '-' {
      role_of_dash(before, after, follows_word, leads[at])
    } else if is_in_number(before, char, after) {
      :firm
    } else if follows_number and leads[at] and decides_on_a_range(before, char, after) {
      :doubtful
    } else {
      :gap
    }

    pieces.push(Piece { char, role, is_before_number: leads[at] })
    if is_numeral(char) { follows_number = true }
    if is_opening(char) or not (is_separator(char) or is_quotation_mark(char) or is_space(char)) {
      follows_word = unicode.is_letter(char)
    }
  }

  pieces
}

// Splits words at each slash and quotation mark, unless it gives a size, as both do in 1/2" PIPE.
pub fn split_at_loose_marks(marked: [Text]) -> List<Text> {
  text = marked.join(" ")
  var plain = "", follows_numeral = false, follows_feet = false
  for (at, char) in unicode.char_indices(text) {
    is_gap = if char == '/' {
      not (follows_numeral and starts_with_numeral(text[at + 1..].trim()))
    } else {
      // Inches may be typed as two marks for feet.
      is_quotation_mark(char) and not follows_numeral and not follows_feet
    }

    plain.push_char(if is_gap { ' ' } else { char })
    follows_feet = follows_numeral and char is '\'' | '‘' | '’'
    if char != ' ' { follows_numeral = is_numeral(char) }
  }

  unicode.words(plain).map(word => Text(word))
}

// For each character, whether a number follows it, with no word or end of a clause between.
fn leads_to_number(chars: [Char]) -> List<Bool> {
  var leads = List.filled(chars.size, false)
  for at in reverse 1..chars.size {
    next = chars[at]
    leads[at - 1] =
      is_numeral(next) or (leads[at] and not unicode.is_letter(next) and not is_comma(next))
  }

  leads
}

fn role_of_dash(before: [Char], after: [Char], follows_word: Bool, is_before_number: Bool) -> Role {
  if is_plus_and_slash(before) { return :firm }
  if not is_before_number {
    return if are_labeled_alike(before, after) { :doubtful } else { :gap }
  }

  if follows_word and (is_space(after[0]) or after[0] == '-') { return :doubtful }
  if unicode.is_letter(before.last() else ' ') { :hyphen } else { :firm }
}

// The dash in "+/-" is a minus, wherever its number is.
fn is_plus_and_slash(before: [Char]) -> Bool {
  slash = before.find_last_where(char => not is_space(char)) else return false
  before[slash] == '/' and last_visible(before[..slash]) == '+'
}

// Whether these may be the two ends of a range, as in "M8-M12" and "USD 5 - USD 10".
fn are_labeled_alike(before: [Char], after: [Char]) -> Bool {
  if not is_numeral(last_visible(before)) { return false }
  label = after[..after.find_where(is_numeral) else return false]
  start = label.find_where(unicode.is_letter) else return false
  end = label.find_last_where(unicode.is_letter) else panic("it has a letter")
  last_letter = before.find_last_where(unicode.is_letter) else return false
  before[..=last_letter].ends_with(label[start..=end])
}

// The mark in "1.5 MM" changes the meaning, while the one in "NO.5" doesn't.
fn is_in_number(before: [Char], mark: Char, after: [Char]) -> Bool {
  previous = before.last() else ' '
  is_numeral(after.first() else ' ')
    and if mark == '.' { not unicode.is_letter(previous) } else { is_numeral(previous) }
}

// The dots in "5 ... 10" make a range, and the comma in "5, -10" unmakes one.
fn decides_on_a_range(before: [Char], mark: Char, after: [Char]) -> Bool {
  if mark == '.' { return before.last() == '.' and after[0] == '.' }
  is_comma(mark) and after.first_where(char => not is_space(char) and not is_opening(char)) == '-'
}

fn last_visible(chars: [Char]) -> Char { chars.last_where(char => not is_space(char)) else ' ' }

// A word processor has its own dashes, and a Chinese keyboard types full-width marks.
fn plain_form(char: Char) -> Char {
  match char {
    '\u{ff0e}' => '.'
    '\u{ff0f}' => '/'
    else => if unicode.category(char) == :dash_punctuation { '-' } else { char }
  }
}

fn is_separator(char: Char) -> Bool {
  match unicode.category(char) {
    :dash_punctuation | :open_punctuation | :close_punctuation => true
    :initial_punctuation | :final_punctuation => not is_quotation_mark(char)
    else => is_comma(char) or char is '.' | ':' | '!' | '?' | '。' | '：' | '！' | '？'
  }
}

// Any of these parts the items of a list.
pub fn is_comma(char: Char) -> Bool { char is ',' | ';' | '，' | '、' | '；' }

fn is_opening(char: Char) -> Bool { unicode.category(char) == :open_punctuation }

fn is_space(char: Char) -> Bool {
  char.is_space() or unicode.category(char) == :space_separator
}

// These may also be an apostrophe, or stand for feet or inches.
fn is_quotation_mark(char: Char) -> Bool { char is '\'' | '"' | '‘' | '’' | '“' | '”' }

// That includes ½ and the full-width digits.
pub fn is_numeral(char: Char) -> Bool { unicode.category(char) is :decimal_number | :other_number }

pub fn starts_with_numeral(text: Str) -> Bool { is_numeral(text.chars.next() else ' ') }
