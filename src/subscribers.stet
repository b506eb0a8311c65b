// Tells who a typed subscriber number belongs to.
import unicode
import ./characters { is_invisible }
import ./symbol_marks { without_symbol_marks }
import ./tamil

// A subscription number. Only `Subscriber.read` makes one, so that typing a number another way
// can't get around the entry limit.
pub type Subscriber { pub readonly number: Text }

// Returns none if nothing is left of what was typed.
pub fn Subscriber.read(typed: Str) -> Subscriber? {
  var number = ""
  for part in unicode.split_where(in_plain_characters(typed), unicode.is_punctuation_or_symbol) {
    // Punctuation and symbols only matter between digits, where they tell 12/345 from 123/45.
    if number.bytes.last()?.is_digit() == true and part.get(0)?.is_digit() == true {
      number.push('-')
    }

    number.add(part)
  }

  if number.is_empty() { return none }

  // A spreadsheet drops a plain number's leading zeros in some weeks and not in others.
  is_plain = number.bytes.all(byte => byte.is_digit())
  zeros = if is_plain { min(number.skip(0, "0"), number.size - 1) } else { 0 }
  Subscriber { number: tamil.compose(number[zeros..]) }
}

// Whether a spreadsheet has cut a long number down to its first digits, as in 9.19877E+11.
pub fn is_abbreviated(typed: Str) -> Bool {
  typed.has('+') and (is_float_with_exponent(typed) or has_exponent_between_digits(typed))
}

// The scan below misses 9.E+11, which has no digit right before its E. That form only counts when
// it's the whole cell, so S9.E+11 is still a subscriber's number.
fn is_float_with_exponent(typed: Str) -> Bool {
  typed.upper_ascii().contains("E+") and typed.to_float() is not none
}

// Looks for a digit, E+ and a digit anywhere, so that neither a decimal comma nor anything pasted
// beside the number hides it.
fn has_exponent_between_digits(typed: Str) -> Bool {
  visible = unicode.split_where(typed, is_invisible).join("")
  var is_in_exponent = false
  for part in visible.split('+') {
    plain = in_plain_characters(part)
    if is_in_exponent and plain.bytes is ['0'..='9', ..] { return true }
    is_in_exponent = plain.bytes is [.., '0'..='9', 'E']
  }

  false
}

// In capitals, with ASCII digits and symbols, and nothing invisible.
fn in_plain_characters(typed: Str) -> Text {
  // Symbols go first, or ™ would become letters and ´ an accent.
  var plain = ""
  for char in unicode.upper(unicode.nfkd(with_ascii_symbols(typed))).chars {
    if unicode.digit_value(char) is some(digit) {
      plain.add_int(digit)
    } else if not is_invisible(char) {
      plain.push_char(char)
    }
  }

  // That can uncover more, such as the slash of ½ or a stray mark that now comes first.
  with_ascii_symbols(plain)
}

// All punctuation and symbols act alike, so a backtick can stand for any, however it's stored.
fn with_ascii_symbols(text: Str) -> Text {
  if text.is_ascii() { return text }  // The usual case.

  // Composing first keeps a symbol from taking a mark that only follows it.
  var plain = ""
  for char in without_symbol_marks(unicode.nfc(text).char_list()) {
    plain.push_char(if unicode.is_punctuation_or_symbol(char) { '`' } else { char })
  }

  plain
}
