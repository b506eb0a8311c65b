// Each kind of cell has to be read alike in every file that has it.
import ../samples { invisible_chars, punctuation_and_symbols, twins }
import ../tamil { Word }
import ./contests_csv { contests, dated_contests }
import ./entries_csv { entries, read_entries }
import ./key_csv { key }
import ./sheet { refusal }
import ./subscribers_csv { roll_of }

test "a contest, a clue or a column has one name, however that's stored" {
  for (one, other) in twins() {
    expect refusal(() => contests("{one},1,100,1\n\"{other}\",1,100,1")).ends_with("listed twice")
    expect refusal(() => key("{one},பூ,,yes\n\"{other}\",பூ,,")).ends_with("listed twice")
    mail = read_entries("subscriber,x,\"{other}\"\n7,மலை,பூ", key("{one},பூ,,"), 1)
    expect mail.bundles.values()[0].counted[0].answers == [Word("பூ")]
  }
}

test "no invisible character changes a ruling or a fixed heading" {
  for char in invisible_chars() {
    expect key("1,பூ,,\"ஆம்{char}\"\n2,பூ,,\"{char}\"") == key("1,பூ,,yes\n2,பூ,,no")
    mail = entries("\"{char}subscriber\",\"name{char}\",1A,2D\n7,மீனா,,")
    expect mail.bundles.values()[0].name() == "மீனா"
  }
}

test "a name is read without whatever is invisible around it" {
  name = each("", "அ. மீனா")
  for char in invisible_chars() {
    mail = entries("subscriber,name,1A,2D\n7,\"{char} {name} {char}\",,")
    expect mail.bundles.values()[0].counted[0].name == name
  }
}

test "two subscribers whose numbers a spreadsheet rounded aren't taken for one" {
  expect refusal(() => entries("subscriber,1A,2D\n9.19877E+11,கடன்,\n9.19877E+11,கடல்,"))
    == "2: a spreadsheet has rounded the subscriber number to 9.19877E+11"
}

test "a whole number is read as it is, and any rounded one is refused" (number: u64) {
  digits = "{number}"
  expect entries("subscriber,1A,2D\n{digits},,").bundles.keys()[0].number == digits
  expect refusal(() => entries("subscriber,1A,2D\n{digits}E11,,")) == "accepted"

  for kept in 1..=digits.size {
    mantissa = "{digits[..1]}.{digits[1..kept]}".trim_suffix(".")
    for exponent in ["E+11", "e+15", "E+019"] {
      expect refusal(() => entries("subscriber,1A,2D\n{mantissa}{exponent},,"))
        .starts_with("2: a spreadsheet has rounded")
    }
  }
}

// Entries and the roll have to agree.
fn is_refused_as_rounded(typed: Str) -> Bool {
  in_entries = refusal(() => entries("subscriber,1A,2D\n\"{typed}\",,"))
  on_roll = refusal(() => roll_of("\"{typed}\",,,"))
  expect in_entries == on_roll.replace("the row", "the entry")
  in_entries.starts_with("2: a spreadsheet has rounded")
}

test "a number is rounded exactly when it has a digit, E+ and a digit, or is a float with E+" {
  typed = List.filled_by(5, _ => each("1", "E", "+", ".", "S")).join("")
  expect is_refused_as_rounded(typed) == (typed.contains("1E+1") or typed == "1.E+1")
}

test "nothing invisible inside a rounded number hides it, nor any symbol around it" {
  for char in invisible_chars() {
    expect is_refused_as_rounded("_9.2_e_+_11_".replace("_", "{char}"))
  }

  for char in punctuation_and_symbols().filter(other => other != '"') {
    expect is_refused_as_rounded("_9_2E+11_".replace("_", "{char}"))
  }
}

test "a rounded number's digits and E match as they do in any number" {
  for typed in ["௯.௨E+௧௧", "９Ｅ+１１", "9E+999", "+91 9E+11"] {
    expect is_refused_as_rounded(typed)
  }

  for typed in ["12E3", "12E-3", "12Ⓔ+3", "12E＋3"] { expect not is_refused_as_rounded(typed) }
}

test "a date must be a real day, written as 2027-01-08" {
  typed = each(
    "2027-02-29",
    "2100-02-29",
    "2027-04-31",
    "2027-13-01",
    "2027-00-01",
    "2027-01-00",
    "2027-1-8",
    "08-01-2027",
    "2027/01/08",
    "20270108",
    "2027-01-08 00:00",
    "+027-01-08",
    "௨௦௨௭-01-08",
    "\u{0}",
    "2027-01-08\u{200b}",
  )
  said = "2: \"{typed}\" must be a real day, written as 2027-01-08"
  expect refusal(() => roll_of("S1,,{typed},")) == said
  expect refusal(() => roll_of("S1,,,{typed}")) == said
  expect refusal(() => dated_contests("a,1,100,1,{typed}")) == said
}

test "no text makes a reader panic" (cell: Text) {
  _ = refusal(() => roll_of("{cell},{cell},{cell},{cell}"))
  _ = refusal(() => dated_contests("a,1,100,1,{cell}"))
  _ = refusal(() => contests("{cell},{cell},{cell},{cell}"))
  _ = refusal(() => key("1,{cell},{cell},"))
  _ = refusal(() => entries("subscriber,1A,2D\n{cell},{cell},{cell}"))
}
