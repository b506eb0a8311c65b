// Some symbols can be stored as a base and marks, as ≠ is = and a stroke. This drops those marks,
// so that such a symbol acts like any other in an answer or a subscriber number.
import unicode
import ./characters { is_ignored, is_in_tamil_block, is_invisible, is_sign, is_tamil }

data SymbolPart { base: Char, mark: Char }

const symbol_parts: List<SymbolPart> = find_symbol_parts()

// Leaves just the base of each symbol that's in parts. Answers come here decomposed, and numbers
// composed. Even composed text can have such marks: a few symbols, such as U+2ADC, never compose,
// and a stray mark may come first.
pub fn without_symbol_marks(chars: [Char]) -> List<Char> {
  claim if every char in chars { is_ignored(char) or is_tamil(Int(char)) } { result == chars }

  if not chars.any(char => is_part_of_symbol(char, none)) { return chars }  // The usual case.
  var kept = List<Char>(), base: Char? = none
  for char in chars {
    if is_part_of_symbol(char, base) { continue }
    kept.push(char)
    if is_sign(char) or is_invisible(char) { continue }
    if base is not none or not is_ignored(char) { base = char }
  }

  kept
}

// Whether `char` is a mark that some symbol has on `base`. Before the text's first letter or digit
// there's no `base`, and any symbol's mark will do. Otherwise, typing = before a text that began
// with a stroke would make ≠, and so change the answer or the subscriber.
fn is_part_of_symbol(char: Char, base: Char?) -> Bool {
  claim if is_ignored(char) or is_tamil(Int(char)) { not result }

  not is_in_tamil_block(char)
    and not is_ignored(char)
    and symbol_parts.any(part => part.mark == char and (base is none or base == part.base))
}

fn find_symbol_parts() -> List<SymbolPart> {
  ranges = unicode.category_ranges("S") else panic("S is a category")
  var parts = List<SymbolPart>()
  for range in ranges.chunks(2) {
    for code in range[0]..=range[1] {
      symbol = Char.of(u32(code)) else panic("a symbol is a character")
      chars = unicode.nfd("{symbol}").char_list()
      for mark in chars[1..] { parts.push(SymbolPart { base: chars[0], mark }) }
    }
  }

  parts
}
