import ./samples {
  alphabet, awkward_symbols, chars_where, invisible_chars, symbols, whole_and_decomposed,
}

fn spelled_out(typed: Str) -> Text { Word(typed).text(between: " ") }

test "a word is split into whole letters" {
  expect spelled_out("தமிழ்") == "த மி ழ்"
  expect spelled_out("எஃகு") == "எ ஃ கு"
  expect spelled_out("பொங்கல்") == "பொ ங் க ல்"
  expect spelled_out("லக்ஷ்மி") == "ல க்ஷ் மி"
  expect spelled_out("ஸ்ரீரங்கம்") == "ஸ்ரீ ர ங் க ம்"
  expect spelled_out("இஸ்ரேல்") == "இ ஸ் ரே ல்"
}

test "a stray sign or another script is kept, so that it's marked wrong" {
  expect spelled_out("\u{bc6}கா") == "\u{bc6} கா"
  expect spelled_out("கா\u{bbe}டு") == "கா\u{bbe} டு"
  expect spelled_out("kaடல்") == "k a ட ல்"
}

test "spaces, punctuation and invisible characters are ignored" {
  expect Word("\u{feff} தமிழ்\u{200c}\u{a0}நாடு.\n") == Word("தமிழ்நாடு")
  expect Word("த\u{1}மி\u{7f}ழ்\u{9f}") == Word("தமிழ்")
  expect Word(each("", " ", "-", "?", "\u{200b}")).is_blank()
}

test "no invisible character changes a word, wherever it is" {
  for char in invisible_chars() {
    expect Word("_க_\u{bc6}_\u{bbe}_டி_".replace("_", "{char}")) == Word("கொடி")
  }
}

test "both encodings of shri are one letter" {
  expect Word("\u{bb6}\u{bcd}\u{bb0}\u{bc0}") == Word("\u{bb8}\u{bcd}\u{bb0}\u{bc0}")
}

test "look-alikes are different letters" {
  expect Word("கெள") != Word("கௌ")
  expect Word("அவ\u{bbe}\u{bcd}") != Word("அவர்")
}

test "every encoding of every letter is that one letter, even with joiners inside it" {
  for encodings in alphabet() {
    for stored in encodings {
      with_joiners = stored.char_list().map(char => "{char}").join("\u{200d}")
      expect Word(stored).letters.value == [encodings[0].char_list()]
      expect Word(with_joiners) == Word(stored)
    }
  }
}

test "no two letters of the alphabet are taken for each other" {
  expect Set.of(alphabet().map(encodings => Word(encodings[0]))).size == 247 + 6 * 13 + 1
}

// The only pairs of letters that are written as one.
fn is_conjunct(first: Str, second: Str) -> Bool {
  (first == "க்" and second.starts_with("ஷ")) or (first is "ஸ்" | "ஶ்" and second == "ரீ")
}

test "any two letters inside a word stay two, and keep their signs, in every encoding" {
  stored = alphabet().flat_map(encodings => encodings.map(typed => (copy typed, copy encodings[0])))
  for (first_typed, first) in stored {
    for (second_typed, second) in stored {
      middle = if is_conjunct(first, second) {
        first.replace("ஶ", "ஸ") + second
      } else {
        "{first} {second}"
      }

      expect spelled_out("பொ{first_typed}{second_typed}ல்") == "பொ {middle} ல்"
    }
  }
}

const signs = "\u{bcd}\u{bbe}\u{bbf}\u{bc0}\u{bc1}\u{bc2}\u{bc6}\u{bc7}\u{bc8}\u{bca}\u{bcb}\u{bcc}"

// The proof leaves out text that has another script in it.
test "each sign, or none, makes a different word, whatever is around it" (
  before: Text,
  after: Text,
) {
  var words = Set.of([Word("{before}க{after}")])
  for sign in signs.chars { expect words.add(Word("{before}க{sign}{after}")) }
}

test "only shri makes ஶ and ஸ the same" {
  for rest in ["", "\u{bcd}", "\u{bc0}", "\u{bcd}ர", "\u{bcd}ரி", "ரீ"] {
    expect Word("ஶ{rest}") != Word("ஸ{rest}")
  }
}

test "a word's text reads back as the same word" (typed: Text) {
  expect Word(Word(typed).text()) == Word(typed)
}

test "no symbol before or after an answer changes it, however it's stored" {
  // The last ones begin with a mark that the symbol could take for its own, or be sorted around.
  typed = each("", "மலை", "கடல்", "ma", "\u{bc6}கா", "\u{338}மலை", ". \u{301}பூ", "\u{bcd}\u{301}க")
  for symbol in whole_and_decomposed(symbols()) {
    expect (symbol, Word(symbol + typed)) == (symbol, Word(typed))
    expect (symbol, Word(typed + symbol)) == (symbol, Word(typed))
  }
}

test "no symbol before or after any text changes it" (typed: Text) {
  for symbol in awkward_symbols {
    expect Word(symbol + typed) == Word(typed) and Word(typed + symbol) == Word(typed)
  }
}

test "an emoji of several characters is ignored whole" {
  flag = "🏴\u{e0067}\u{e0062}\u{e0065}\u{e006e}\u{e0067}\u{e007f}"
  emoji = each("👍🏽", "❤\u{fe0f}", "👩\u{200d}👩\u{200d}👧", "🇮🇳", flag)
  expect Word("{emoji}மலை{emoji}") == Word("மலை")
}

test "a symbol inside a letter takes no vowel sign with it" {
  for symbol in symbols() {
    expect Word("க{symbol}\u{bc6}{symbol}\u{bbe}டி") == Word("கொடி")
    for sign in signs.chars { expect Word("க{symbol}{sign}") == Word("க{sign}") }
  }
}

test "a mark that's no part of a symbol still makes a different word" {
  for mark in chars_where(char => is_sign(char) and not is_invisible(char)) {
    expect Word("மலை{mark}") != Word("மலை")
    expect Word("மலை~{mark}") == Word("மலை{mark}")
    expect Word("≠மலை{mark}") == Word("மலை{mark}")
  }
}

test "the Tamil block's symbols are kept" {
  for symbol in "௳௴௵௶௷௸௹௺".chars { expect spelled_out("மலை{symbol}") == "ம லை {symbol}" }
}
