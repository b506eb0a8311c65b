// Proves which texts are the same word, by following a text's spelling through each step of
// normalizing it.
part of tamil

// Unicode calls two texts equivalent if they have the same decomposition.
pub proof fn equivalent_encodings_are_one_word(a: Str, b: Str) {
  require unicode.nfd(a) == unicode.nfd(b)
  claim Word(a) == Word(b)
}

// Two texts that differ in one vowel sign are different words, wherever it is and however each is
// stored.
pub proof fn another_sign_is_another_word(
  a: Str,
  b: Str,
  before: [Int],
  after: [Int],
  mine: Char,
  yours: Char,
) {
  require is_tamil_text(a), is_tamil_text(b), Word(a) returns _, Word(b) returns _
  require is_tamil_sign(Int(mine)), is_tamil_sign(Int(yours)), mine != yours
  require decomposed(utf8_chars(a)) == before + decomposed([Int(mine)]) + after
  require decomposed(utf8_chars(b)) == before + decomposed([Int(yours)]) + after
  claim Word(a) != Word(b)

  sign_decomposes(Int(mine))
  sign_decomposes(Int(yours))  // Different signs have different halves, which `Word.new` keeps.
  signs_differ(before, after, halves(Int(mine)), halves(Int(yours)))
}

// This checks Unicode's tables against the Tamil block, so the claims on letters don't rest on
// them.
pub proof fn tamil_signs_are_marks(char: Char) {
  claim if char is '\u{bbe}'..='\u{bc2}' | '\u{bc6}'..='\u{bc8}' | '\u{bca}'..='\u{bcd}'
      | '\u{bd7}' {
    is_mark(char)
  }

  claim if char is 'ஃ'..='ஹ' { not is_mark(char) }
}

// In the Tamil block, and not one of the four characters that have two halves.
spec fn is_basic(code: Int) -> Bool { is_tamil(code) and code is not 0xb94 | 0xbca..=0xbcc }

spec fn are_basic(text: [Int]) -> Bool {
  every code in text { is_basic(code) }
}

spec fn only_spelling(text: [Int]) -> [Int] { text.filter(code => is_spelling(code)) }

spec fn halves(sign: Int) -> [Int] {
  match sign {
    0xbca => [0xbc6, 0xbbe]
    0xbcb => [0xbc7, 0xbbe]
    0xbcc => [0xbc6, 0xbd7]
    else => [sign]
  }
}

proof fn sign_decomposes(sign: Int) {
  require is_tamil_sign(sign)
  claim decomposed([sign]) == halves(sign)

  if is_basic(sign) {
    basic_text_is_decomposed([sign])
    decomposing_again_changes_nothing([sign])
  } else {
    prove decomposed([0xbca]) == [0xbc6, 0xbbe]
    prove decomposed([0xbcb]) == [0xbc7, 0xbbe]
    prove decomposed([0xbcc]) == [0xbc6, 0xbd7]
  }
}

proof fn signs_differ(before: [Int], after: [Int], mine: [Int], yours: [Int]) {
  require mine != yours,
    every code in mine { is_tamil_sign(code) },
    every code in yours { is_tamil_sign(code) }
  claim only_spelling(before + mine + after) != only_spelling(before + yours + after)

  prove only_spelling(before + mine + after) == only_spelling(before) + mine + only_spelling(after)
}

proof fn ignoring_keeps_spelling(whole: [Char], kept: [Int]) {
  require forms.is_decomposed(codes(whole))
  require every char in whole { is_ignored(char) or is_tamil(Int(char)) }
  require kept == codes(whole.filter(char => not is_ignored(char)))
  claim are_basic(kept)
  claim only_spelling(kept) == only_spelling(codes(whole))

  decomposed_text_has_only_halves(codes(whole))
  nothing_tamil_is_ignored(whole)
}

proof fn decomposed_text_has_only_halves(text: [Int]) {
  require forms.is_decomposed(text)
  claim not text.has(0xb94) and not text.has(0xbca) and not text.has(0xbcb) and not text.has(0xbcc)
}

proof fn nothing_tamil_is_ignored(chars: [Char]) {
  claim only_spelling(codes(chars.filter(char => not is_ignored(char))))
    == only_spelling(codes(chars))

  if chars.size > 0 { nothing_tamil_is_ignored(chars[..chars.size - 1]) }
}

proof fn uniting_keeps_spelling(kept: Str, united: Str) {
  require are_basic(utf8_chars(kept)), united == kept.bytes.replace("ஶ்ரீ", "ஸ்ரீ")
  claim are_basic(utf8_chars(united))
  claim only_spelling(utf8_chars(united)) == only_spelling(utf8_chars(kept))

  utf8_chars_replaced(kept, "ஶ்ரீ", "ஸ்ரீ", code => is_spelling(code))
  utf8_chars_replaced(kept, "ஶ்ரீ", "ஸ்ரீ", code => not is_basic(code))
}

proof fn composing_loses_nothing(text: Str, composed: Str) {
  require are_basic(utf8_chars(text)), composed == unicode.nfc_spec(text)
  claim decomposed(utf8_chars(composed)) == utf8_chars(text)

  prove decomposed(utf8_chars(composed)) == decomposed(utf8_chars(text)) by {
    forms.form_matches_spec(:nfc, text)
    forms.form_is_idempotent(:nfc, text)
    forms.same_form_iff_equivalent(:nfc, text, composed)
  }

  basic_text_is_decomposed(utf8_chars(text))
  decomposing_again_changes_nothing(utf8_chars(text))
}

proof fn basic_text_is_decomposed(text: [Int]) {
  require are_basic(text)
  claim forms.is_decomposed(text)
}

proof fn decomposing_again_changes_nothing(text: [Int]) {
  require forms.is_decomposed(text)
  claim decomposed(text) == text

  if text.size > 0 { decomposing_again_changes_nothing(text[..text.size - 1]) }
}

// Real words meet the conditions of `another_sign_is_another_word`, so it isn't true of nothing.
pub proof fn the_rule_about_signs_applies(a: Str, b: Str, before: [Int], after: [Int]) {
  require are_basic(before), are_basic(after), Word(a) returns _, Word(b) returns _
  require utf8_chars(a) == before + halves(0xbca) + after
  require utf8_chars(b) == before + halves(0xbcb) + after
  claim Word(a) != Word(b)

  basic_text_is_decomposed(utf8_chars(b))
  decomposing_again_changes_nothing(utf8_chars(a))
  sign_decomposes(0xbca)
  another_sign_is_another_word(a, b, before, after, '\u{bca}', '\u{bcb}')
}
