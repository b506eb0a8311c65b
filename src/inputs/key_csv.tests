import ../samples { alphabet, chars_where, invisible_chars, symbols }
import ./sheet { refusal }

pub fn key(rows: Str) -> List<Clue> { read_key("clue,answers,spellings,withdrawn\n{rows}") }

test "a key has answers, spellings and withdrawn clues" {
  words = [Word("ஐயா"), Word("அப்பா"), Word("அய்யா")]
  expect key("1,ஐயா | அப்பா,அய்யா,no\n2,,,Yes") == [
    Clue { label: "1", ruling: :stands(Solution { words }) },
    Clue { label: "2", ruling: :withdrawn },
  ]
}

test "withdrawn is yes or no, in English or Tamil" {
  expect key("1,பூ,,{each("yes", "YES", "ஆம்")}")[0].ruling is :withdrawn
  expect key("1,பூ,,{each("", "no", "இல்லை")}")[0].ruling is :stands(_)
}

test "a wrong key is refused" {
  expect refusal(() => key("")) == "1: there are no clues"
  expect refusal(() => key("1,,அய்யா,")) == "2: the clue has no answer"
  expect refusal(() => key("1,பூ,,maybe")) == "2: withdrawn must be yes, no or empty"
  expect refusal(() => key("1a,பூ,,\n1A,பூ,,")) == "3: clue 1A is listed twice"
  expect refusal(() => key("Name,பூ,,")) == "2: a clue can't be called \"Name\""
  expect refusal(() => key("1,{each("பூ/மலர்", "fly;")},,")).contains("in Tamil letters only")
  expect refusal(() => read_key("clue,answers,spellings,withdrwan\n1,பூ,,yes"))
    == "1: no column is headed \"withdrawn\""
}

test "clues whose labels look different are different" {
  expect key("11,பூ,,\n1 1,பூ,,\n1.1,பூ,,\nகொ,பூ,,\nகோ,பூ,,").size == 5
}

test "an answer that only looks like Tamil letters is refused" {
  // A doubled pulli, a sign before its consonant, the digit ௧ for க, and an anusvara for a pulli.
  typed = each("கடல்\u{bcd}", "\u{bc6}காடி", "\u{be7}டல்", "கடல\u{b82}")
  expect refusal(() => key("1,{typed},,")).contains("which isn't a Tamil letter")
}

fn is_spelled_with(letters: [Text], typed: Str) -> Bool {
  typed.is_empty() or letters.any(letter => {
    typed.strip_prefix(letter) is some(rest) and is_spelled_with(letters, rest)
  })
}

test "a key takes an answer exactly when it's spelled with the alphabet" {
  letters: List<Text> = alphabet().flat_map(encodings => copy encodings) + ["ௐ"]
  for char in chars_where(other => other is '\u{b80}'..='\u{bff}') {
    for before in letters + [""] {
      typed = "{before}{char}"
      is_taken = refusal(() => key("1,பூ|{typed},,")) == "accepted"
      expect (typed, is_taken) == (typed, is_spelled_with(letters, typed))
    }
  }
}

test "an allowed spelling may be a look-alike that isn't spelled with the alphabet" {
  expect key("1,அவர்,அவ\u{bbe}\u{bcd},")[0].ruling
    == :stands(Solution { words: [Word("அவர்"), Word("அவ\u{bbe}\u{bcd}")] })
}

// The second is one letter to a reader, who may part it with a space.
const parted_words = ["மலை_குன்று", "புக்_ஷாப்", "பூ|மலை\u{200c}_\u{200c}குன்று|கடல்"]

test "a key refuses every space between letters, and ignores what else can't be seen" {
  (row, word) = (each("\"*\",", "பூ,\"*\""), each(parted_words))
  for char in invisible_chars() {
    rows = "1,பூ,,\n2,{row.replace("*", word)},"
    typed = rows.replace("_", "{char}")
    if char.is_space() {
      said = refusal(() => key(typed))
      expect said.starts_with("3: ") and said.contains("has a space or a line break")
    } else {
      expect key(typed) == key(rows.replace("_", ""))
    }
  }
}

test "a key may have spaces beside |, and anywhere in a withdrawn clue" {
  rows = "1,\"_மலை_|_|_குன்று_\",\"_வரை_|_\",\n2,\"கடல்_ஆழி\",\"கடல்_ஆழி\",yes"
  for char in invisible_chars() {
    expect key(rows.replace("_", "{char} {char}")) == key(rows.replace("_", ""))
  }
}

test "a key can't have a symbol that would be ignored in a reader's answer" {
  row = each("\"மலை_\",", "மலை,\"_வரை\"", "மலை,\"_\"")
  for symbol in symbols().filter(char => char != '|' and not is_invisible(char)) {
    said = refusal(() => key("1,{row.replace("_", "{symbol}")},"))
    expect (symbol, said.starts_with("2: ")) == (symbol, true)
  }
}
