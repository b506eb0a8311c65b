import ./samples { alphabet, chars_where, invisible_chars }

fn subscriber(typed: Str) -> Subscriber { Subscriber.read(typed) else panic("it isn't blank") }

test "a subscriber is the same however their number is typed" {
  expect subscriber(each("MD107", " md-107 ", "MD ௧௦௭", "M\u{200b}D/107", "ＭＤ107")).number
    == "MD107"
  expect subscriber(each("42", "0042", "௦௪௨")).number == "42"
  expect Subscriber.read(each("", " ", "-")) is none
}

test "every encoding of every letter makes the same number, whatever is ignored inside it" {
  between = each("", " ", "\u{200d}", "-")
  for encodings in alphabet() {
    for stored in encodings {
      typed = stored.char_list().map(char => "{char}").join(between)
      expect subscriber("{typed}1").number == "{encodings[0]}1"
    }
  }
}

// Some symbols stand for letters, digits or accents, as Ⓢ does for S.
fn spells_something(char: Char) -> Bool {
  unicode.nfkd("{char}").char_list().any(part => unicode.category(part).label[0] is 'L' | 'M' | 'N')
}

test "no punctuation mark or symbol makes another subscriber" {
  symbols = chars_where(char => unicode.category(char).label[0] is 'P' | 'S')
  for char in symbols.filter(symbol => not spells_something(symbol)) {
    expect subscriber("{char}S{char}1{char}").number == "S1"
  }
}

test "no invisible character makes another subscriber" {
  for char in invisible_chars() {
    expect subscriber("_S_1_2_".replace("_", "{char}")).number == "S12"
  }
}

test "a printed number reads back as the same subscriber" (typed: Text) {
  if Subscriber.read(typed) is some(sender) { expect Subscriber.read(sender.number) == sender }
}

test "different subscribers aren't run together" {
  expect subscriber(each("12/345", "12 -- 345")).number == "12-345"
  expect subscriber("123/45").number == "123-45"
  expect subscriber("07A").number == "07A"
  expect subscriber("000").number == "0"
}
