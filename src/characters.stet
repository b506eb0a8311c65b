// The kinds of character that matter in answers, subscriber numbers and the editor's names.
import unicode

// Spaces, control characters, and the joiners and marks that keyboards add without showing them.
// The last three are the blank symbols: a Braille cell, a picture's placeholder and a notehead.
pub fn is_invisible(char: Char) -> Bool {
  char.is_space()
    or unicode.is_default_ignorable(char)
    or unicode.category(char) is :control | :format
    or char is '\u{2800}' | '\u{fffc}' | '\u{1d159}'
}

pub fn is_in_tamil_block(char: Char) -> Bool { char is '\u{b80}'..='\u{bff}' }

pub spec fn is_tamil(code: Int) -> Bool { 0xb80 <= code <= 0xbff }

// A vowel sign, the pulli, or another script's combining mark.
pub fn is_sign(char: Char) -> Bool {
  claim result == is_mark(char)

  unicode.category(char).label.starts_with("M")
}

pub spec fn is_mark(char: Char) -> Bool {
  opaque
  unicode.category(char) is :nonspacing_mark | :spacing_mark | :enclosing_mark
}

// What an answer is marked without: all that's invisible, punctuation or a symbol, unless it's in
// the Tamil block.
pub fn is_ignored(char: Char) -> Bool {
  claim if is_tamil(Int(char)) { not result }

  not is_in_tamil_block(char) and (is_invisible(char) or unicode.is_punctuation_or_symbol(char))
}
