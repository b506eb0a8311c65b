// Builds subscribers, contests, letters and symbols for the other tests.
import unicode
import ./contest { Contest, Terms }
import ./mailbag { Entry, Mailbag }
import ./marking { Clue, Solution }
import ./prizes { Rupees }
import ./subscribers { Subscriber }
import ./tamil { Word }

pub fn subscriber(typed: Str) -> Subscriber { Subscriber.read(typed) else panic("it isn't blank") }

// A contest that shares its fund 60 to 40 and allows two entries each. `key` has a word for each
// clue, or "-" for a withdrawn one. An entry is a subscriber and then their answers.
pub fn sample_contest(key: Str, entries: [Str], added: Rupees = 1000) -> Contest {
  var clues = List<Clue>(), mail = Mailbag(2)
  for at, word in key.words().list() {
    clues.push(Clue {
      label: "{at + 1}",
      ruling: if word == "-" { :withdrawn } else { :stands(Solution { words: [Word(word)] }) },
    })
  }

  for line, entry in entries {
    words = entry.words().list()
    sender = subscriber(words[0])
    mail.add(sender, Entry { line, name: "", answers: words[1..].map(word => Word(word)) })
  }

  Contest { terms: Terms { name: "sample", added, shares: [60, 40] }, clues, mail }
}

// Each way to store each letter, with the Grantha ones. This doesn't use the library's tables.
pub fn alphabet() -> List<List<Text>> {
  var letters: List<List<Text>> = [["\u{b94}", "\u{b92}\u{bd7}"], ["ஸ்ரீ", "ஶ்ரீ"]]
  for vowel in "அ ஆ இ ஈ உ ஊ எ ஏ ஐ ஒ ஓ ஃ".words() { letters.push([vowel]) }
  for base in "க ங ச ஞ ட ண த ந ப ம ய ர ல வ ழ ள ற ன ஜ ஶ ஷ ஸ ஹ க்ஷ".words() {
    letters.push([base])
    for sign in "\u{bcd}\u{bbe}\u{bbf}\u{bc0}\u{bc1}\u{bc2}\u{bc6}\u{bc7}\u{bc8}".chars {
      letters.push(["{base}{sign}"])
    }

    letters.push(["{base}\u{bca}", "{base}\u{bc6}\u{bbe}"])
    letters.push(["{base}\u{bcb}", "{base}\u{bc7}\u{bbe}"])
    letters.push(["{base}\u{bcc}", "{base}\u{bc6}\u{bd7}"])
  }

  letters
}

pub fn chars_where(is_wanted: fn(Char) -> Bool) -> List<Char> {
  var chars = List<Char>()
  for code in 0..=0x10ffff {
    if Char.of(u32(code)) is some(char) and is_wanted(char) { chars.push(char) }
  }

  chars
}

// Unicode files these as marks, letters or symbols, though they leave nothing on the page.
const blanks = "\u{34f}\u{115f}\u{1160}\u{2800}\u{3164}\u{fe0f}\u{ffa0}\u{fffc}\u{1d159}"

pub fn invisible_chars() -> List<Char> {
  chars_where(char => unicode.category(char).label is "Cc" | "Cf" | "Zs" | "Zl" | "Zp")
    + blanks.char_list()
}

// Pairs of texts that look the same.
pub fn twins() -> List<(Text, Text)> {
  alphabet().flat_map(encodings => encodings.map(stored => (copy encodings[0], copy stored)))
    + invisible_chars().map(char => ("க\u{bca}", "{char}க\u{bc6}\u{200d}\u{bbe}{char}"))
}

// All that Unicode classes as symbols, apart from those in its Tamil block.
pub fn symbols() -> List<Char> {
  chars_where(char => {
    unicode.category(char).label is "Sm" | "Sc" | "Sk" | "So" and char is not '\u{b80}'..='\u{bff}'
  })
}

// The Tamil block's are among these.
pub fn punctuation_and_symbols() -> List<Char> {
  chars_where(char => unicode.category(char).label[0] is 'P' | 'S')
}

pub fn whole_and_decomposed(chars: [Char]) -> Set<Text> {
  Set.of(chars.map(char => "{char}") + chars.map(char => unicode.nfd("{char}")))
}

// For tests that are too slow to try every symbol. Most of these can take a mark, or decompose.
pub const awkward_symbols: List<Text> = [
  "`",
  "~",
  "=",
  "≠",
  "¨",
  "\u{385}",
  "\u{2adc}",
  "\u{1d160}",
  "№",
  "\u{2800}",
  "🙏",
]
