// Turns typed text into whole Tamil letters, however they were stored.
import unicode

// What fills one square of the grid: a base character with all of its signs, such as கொ or ழ்.
pub type Letter = List<Char>

// Only `Word.new` makes one, so `==` never compares text that hasn't been normalized. Copies share
// their letters, since thousands of entries give the same answer.
pub type Word { pub readonly letters: Frozen<List<Letter>> }

pub fn Word.new(typed: Str) -> Word {
  Word { letters: Frozen.of(split_letters(normalize(typed).char_list())) }
}

pub fn Word.is_blank(self) -> Bool { @letters.is_empty() }

pub fn Word.text(self, between: Str = "") -> Text {
  var text = ""
  for at, letter in @letters {
    if at > 0 { text.add(between) }
    for char in letter { text.push_char(char) }
  }

  text
}

// Unicode calls two texts equivalent if they have the same decomposition.
pub proof fn equivalent_encodings_are_one_word(a: Str, b: Str) {
  require unicode.nfd(a) == unicode.nfd(b)
  claim Word(a) == Word(b)
}

pub fn is_all_tamil(typed: Str) -> Bool {
  typed.char_list().all(char => unicode.script(char) == :tamil or is_invisible(char))
}

// Spaces, and the joiners and marks that keyboards add without showing them.
pub fn is_invisible(char: Char) -> Bool { char.is_space() or unicode.is_default_ignorable(char) }

pub fn is_punctuation(char: Char) -> Bool { unicode.category(char).label.starts_with("P") }

// A vowel sign, the pulli, or another script's combining mark.
fn is_sign(char: Char) -> Bool { unicode.category(char).label.starts_with("M") }

fn normalize(typed: Str) -> Text {
  var kept = ""
  for char in unicode.nfd(typed).chars {
    if not is_invisible(char) and not is_punctuation(char) { kept.push_char(char) }
  }

  // Composing comes after the filter, since a joiner may have stood between the halves of a sign.
  // Shri has had two encodings since Unicode 4.1, which no normal form unites.
  unicode.nfc(kept).replace("ஶ்ரீ", "ஸ்ரீ")
}

fn split_letters(chars: [Char]) -> List<Letter> {
  // No sign is lost, and none is parted from the character before it.
  claim result.flat_map(letter => letter) == chars
  claim every at, letter in result { letter.size > 0 and (at == 0 or not is_sign(letter[0])) }

  var letters = List<Letter>(), start = 0
  while start < chars.size {
    var end = start + base_size(chars[start..])
    while end < chars.size and is_sign(chars[end]) { end += 1 }
    letters.push(copy chars[start..end])
    start = end
  }

  letters
}

// How many characters a letter has before its vowel sign. க்ஷ and ஸ்ரீ are each written as one.
fn base_size(chars: [Char]) -> Int {
  match chars {
    ['க', '\u{bcd}', 'ஷ', ..] | ['ஸ', '\u{bcd}', 'ர', '\u{bc0}', ..] => 3
    else => 1
  }
}
