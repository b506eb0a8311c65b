// Tells who a typed subscriber number belongs to.
import unicode
import ./tamil

// A subscription number. Only `Subscriber.read` makes one, so that typing a number another way
// can't get around the entry limit.
pub type Subscriber { pub readonly number: Text }

// Returns none if nothing is left of what was typed.
pub fn Subscriber.read(typed: Str) -> Subscriber? {
  var number = ""
  for part in unicode.split_where(in_plain_characters(typed), unicode.is_punctuation_or_symbol) {
    // Punctuation and symbols only matter between digits, where they tell 12/345 from 123/45.
    if number.bytes.last()?.is_digit() == true and part.get(0)?.is_digit() == true {
      number.push('-')
    }

    number.add(part)
  }

  if number.is_empty() { return none }

  // A spreadsheet drops a plain number's leading zeros in some weeks and not in others.
  is_plain = number.bytes.all(byte => byte.is_digit())
  zeros = if is_plain { min(number.skip(0, "0"), number.size - 1) } else { 0 }
  Subscriber { number: tamil.compose(number[zeros..]) }
}

// Decomposed, in capitals and ASCII digits, with nothing invisible.
fn in_plain_characters(typed: Str) -> Text {
  var plain = ""
  for char in unicode.upper(unicode.nfkd(typed)).chars {
    if unicode.digit_value(char) is some(digit) {
      plain.add_int(digit)
    } else if not tamil.is_invisible(char) {
      plain.push_char(char)
    }
  }

  plain
}
