// Turns typed text into whole Tamil letters, however they were stored.
part proofs/tamil

import unicode
import unicode/forms
import ./characters { is_ignored, is_invisible, is_mark, is_sign, is_tamil }
import ./symbol_marks { without_symbol_marks }

// What fills one square of the grid: a base character with all of its signs, such as கொ or ழ்.
pub type Letter = List<Char>

// Only `Word.new` makes one, so `==` never compares text that hasn't been normalized. Copies share
// their letters, since thousands of entries give the same answer.
pub type Word { pub readonly letters: Frozen<List<Letter>> }
  claim every letter in @letters { letter.size > 0 and is_one_letter(letter) }
  claim every at in 1..@letters.size {
    not is_mark(@letters[at][0]) and not parts_a_conjunct(@letters[at - 1], @letters[at])
  }

pub fn Word.new(typed: Str) -> Word {
  // No sign is lost, added, changed or moved, however long the word is. Nor is any other Tamil
  // character, except that this says nothing of ஶ and ஸ.
  claim if is_tamil_text(typed) {
    spelling(codes(result.letters.flat_map(letter => letter))) == spelling(utf8_chars(typed))
  }

  Word { letters: Frozen.of(split_letters(normalize(typed).char_list())) }
}

pub fn Word.is_blank(self) -> Bool { @letters.is_empty() }

pub fn Word.text(self, between: Str = "") -> Text {
  claim if between == "" {
    utf8_chars(result) == codes(@letters.flat_map(letter => letter))
  }

  var text = ""
  for at, letter in @letters {
    if at > 0 { text.add(between) }
    spec before = utf8_chars(text)
    for nth, char in letter {
      invariant utf8_chars(text) == before + codes(letter[..nth])

      proof utf8_push(text, Int(char))
      text.push_char(char)
    }
  }

  text
}

spec fn codes(chars: [Char]) -> [Int] { chars.map(char => Int(char)) }

spec fn decomposed(text: [Int]) -> [Int] {
  opaque
  forms.normalize_spec(:nfd, text)
}

// The vowel signs, the pulli, and the second half of the sign in கௌ.
spec fn is_tamil_sign(code: Int) -> Bool {
  code is 0xbbe..=0xbc2 | 0xbc6..=0xbc8 | 0xbca..=0xbcd | 0xbd7
}

// ஶ and ஸ are left out, since shri may be written with either.
spec fn is_spelling(code: Int) -> Bool { is_tamil(code) and code is not 0xbb6 | 0xbb8 }
spec fn spelling(text: [Int]) -> [Int] { decomposed(text).filter(code => is_spelling(code)) }

// All of it is in Unicode's Tamil block, or else is ignored.
spec fn is_tamil_text(typed: Str) -> Bool {
  every char: Char {
    if decomposed(utf8_chars(typed)).has(Int(char)) { is_ignored(char) or is_tamil(Int(char)) }
  }
}

pub fn is_all_tamil(typed: Str) -> Bool {
  typed.char_list().all(char => {
    is_invisible(char) or (unicode.script(char) == :tamil and not is_ignored(char))
  })
}

// False for a numeral, and for a sign that's doubled or has no consonant, which may not show.
pub fn is_in_alphabet(letter: [Char]) -> Bool {
  match letter {
    [alone] => alone is 'ஃ'..='ஹ' | 'ௐ' and unicode.is_letter(alone)
    [base, sign] => base is 'க'..='ஹ' and unicode.is_letter(base) and is_whole_sign(sign)
    ['க', '\u{bcd}', 'ஷ'] | ['ஸ', '\u{bcd}', 'ர', '\u{bc0}'] => true
    ['க', '\u{bcd}', 'ஷ', sign] => is_whole_sign(sign)
    else => false
  }
}

fn is_whole_sign(char: Char) -> Bool { char is '\u{bbe}'..='\u{bcd}' and is_sign(char) }

fn without_ignored(chars: [Char]) -> Text {
  claim utf8_chars(result) == codes(chars.filter(char => not is_ignored(char)))

  var kept = ""
  for char in chars {
    proof utf8_push(kept, Int(char))
    if not is_ignored(char) { kept.push_char(char) }
  }

  kept
}

fn normalize(typed: Str) -> Text {
  claim if is_tamil_text(typed) { spelling(utf8_chars(result)) == spelling(utf8_chars(typed)) }

  whole = unicode.nfd(typed).char_list()
  kept = without_ignored(without_symbol_marks(whole))
  composed = compose(kept)
  spec united = unite_shri(kept)
  proof forms.form_matches_spec(:nfd, typed)
  prove codes(whole) == decomposed(utf8_chars(typed))
  prove if is_tamil_text(typed) {
    spelling(utf8_chars(composed)) == spelling(utf8_chars(typed))
  } by {
    ignoring_keeps_spelling(whole, utf8_chars(kept))
    uniting_keeps_spelling(kept, united)
    composing_loses_nothing(united, composed)
  }

  composed
}

// Gives each letter of a decomposed text its one encoding. Drop any characters first, since one may
// stand between the halves of a sign.
pub fn compose(text: Str) -> Text { unicode.nfc(unite_shri(text)) }

// Shri has had two encodings since Unicode 4.1, which no normal form unites.
fn unite_shri(text: Str) -> Text { text.replace("ஶ்ரீ", "ஸ்ரீ") }

// Whether the consonant at `at` is the second one of க்ஷ or ஸ்ரீ.
spec fn ends_conjunct(chars: [Char], at: Int) -> Bool {
  2 <= at < chars.size
    and chars[at - 1] == '\u{bcd}'
    and ((chars[at - 2] == 'க' and chars[at] == 'ஷ')
      or (chars[at - 2] == 'ஸ' and chars[at] == 'ர' and chars.get(at + 1) == '\u{bc0}'))
}

// After its first character it has only signs, and perhaps the rest of a conjunct.
spec fn is_one_letter(letter: [Char]) -> Bool {
  every at in 1..letter.size {
    is_mark(letter[at]) or (at == 2 and ends_conjunct(letter, at))
  }
}

spec fn parts_a_conjunct(letter: [Char], next: [Char]) -> Bool {
  letter.size == 2 and ends_conjunct(letter + next, 2)
}

fn split_letters(chars: [Char]) -> List<Letter> {
  // No sign is lost, and none is parted from the character before it.
  claim result.flat_map(letter => letter) == chars
  claim every at, letter in result { letter.size > 0 and (at == 0 or not is_mark(letter[0])) }

  // Two letters never come back as one, nor a conjunct as two.
  claim every letter in result { is_one_letter(letter) }
  claim every at in 1..result.size { not parts_a_conjunct(result[at - 1], result[at]) }

  var letters = List<Letter>(), start = 0
  while start < chars.size {
    invariant if letters.last() is some(last) and start < chars.size {
      not is_mark(chars[start]) and not parts_a_conjunct(last, chars[start..])
    }

    end = start + letter_size(chars[start..])
    letters.push(copy chars[start..end])
    start = end
  }

  letters
}

// How many characters the first letter has.
fn letter_size(chars: [Char]) -> Size {
  require chars.size > 0
  claim 0 < result <= chars.size and is_one_letter(chars[..result])
  claim result == chars.size or not is_mark(chars[result])
  claim not parts_a_conjunct(chars[..result], chars[result..])

  proof tamil_signs_are_marks('\u{bc0}')
  var end = base_size(chars)
  while end < chars.size and is_sign(chars[end]) { end += 1 }
  end
}

// How many characters a letter has before its vowel sign. க்ஷ and ஸ்ரீ are each written as one.
fn base_size(chars: [Char]) -> Int {
  match chars {
    ['க', '\u{bcd}', 'ஷ', ..] | ['ஸ', '\u{bcd}', 'ர', '\u{bc0}', ..] => 3
    else => 1
  }
}
