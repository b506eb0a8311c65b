import ./samples {
  alphabet, awkward_symbols, invisible_chars, punctuation_and_symbols, subscriber,
  whole_and_decomposed,
}

test "a subscriber is the same however their number is typed" {
  expect subscriber(each("MD107", " md-107 ", "MD ௧௦௭", "M\u{200b}D/107", "ＭＤ107")).number
    == "MD107"
  expect subscriber(each("42", "0042", "௦௪௨")).number == "42"
  expect Subscriber.read(each("", " ", "-")) is none
}

test "every encoding of every letter makes the same number, whatever is ignored inside it" {
  between = each("", " ", "\u{200d}", "-")
  for encodings in alphabet() {
    for stored in encodings {
      typed = stored.char_list().map(char => "{char}").join(between)
      expect subscriber("{typed}1").number == "{encodings[0]}1"
    }
  }
}

test "every punctuation mark and symbol acts as a backtick does, however it's stored" {
  (shape, number) = each(
    ("_S_1_", "S1"),
    ("_Ｓ１__", "S1"),
    ("_042", "42"),
    ("12_3", "12-3"),
    ("க_\u{bc6}_\u{bbe}ல_\u{bcd}1", "கொல்1"),
    ("S1_\u{323}", "S1\u{323}"),
    ("_", "no number"),
  )
  for symbol in whole_and_decomposed(punctuation_and_symbols()) {
    sender = Subscriber.read(shape.replace("_", symbol))
    expect (symbol, sender?.number else "no number") == (symbol, number)
  }
}

test "no symbol before or after a number changes it, even if it could take the number's marks" {
  typed = each("\u{338}S1", "\u{344}1", "\u{323}\u{301}S", "௹ \u{338}1", "\u{1d165}", "S1\u{338}")
  for symbol in whole_and_decomposed(punctuation_and_symbols()) {
    expect (symbol, Subscriber.read(symbol + typed)) == (symbol, Subscriber.read(typed))
    expect (symbol, Subscriber.read(typed + symbol)) == (symbol, Subscriber.read(typed))
  }
}

test "no symbol before or after any text makes another subscriber" (typed: Text) {
  for symbol in awkward_symbols + ["௹"] {
    expect Subscriber.read(symbol + typed) == Subscriber.read(typed)
    expect Subscriber.read(typed + symbol) == Subscriber.read(typed)
  }
}

test "a mark that's no part of a symbol still makes a different number" {
  (symbol, mark) = (each("", "`", "≠", "´", "\u{385}"), each("\u{338}", "\u{301}"))
  expect subscriber("S1{symbol}{mark}").number == "S1{mark}"
}

test "no invisible character makes another subscriber" {
  // The three blank symbols act as the other symbols do.
  for char in invisible_chars()
      .filter(other => other is not '\u{2800}' | '\u{fffc}' | '\u{1d159}') {
    expect subscriber("_S_1_2_".replace("_", "{char}")).number == "S12"
  }
}

test "a printed number reads back as the same subscriber" (typed: Text) {
  if Subscriber.read(typed) is some(sender) { expect Subscriber.read(sender.number) == sender }
}

test "different subscribers aren't run together" {
  expect subscriber(each("12/345", "12 -- 345")).number == "12-345"
  expect subscriber("123/45").number == "123-45"
  expect subscriber("1½").number == "11-2"
  expect subscriber("07A").number == "07A"
  expect subscriber("000").number == "0"
}
