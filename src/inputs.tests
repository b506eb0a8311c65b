import unicode
import ./samples { alphabet, chars_where, invisible_chars, punctuation_and_symbols }
import ./inputs/contests_csv { contests, dated_contests }
import ./inputs/key_csv { key }
import ./inputs/sheet { refusal }
import ./inputs/subscribers_csv { roll_of }

fn entries(text: Str) -> Mailbag { read_entries(text, key("1A,கடல்,,\n2D,மலை,,"), 2) }

test "entries are read by heading, as a spreadsheet saves them" {
  mail = entries("\u{feff}2d,Town, Subscriber ,1a,Name\r\n,,,,\r\nமழை,\"Salem, TN\",7,,மீனா\r\n")
  expect mail.bundles.values().map(bundle => bundle.counted)
    == [[Entry { line: 3, name: "மீனா", answers: [Word(""), Word("மழை")] }]]
}

// Pairs of texts that look the same.
fn twins() -> List<(Text, Text)> {
  alphabet().flat_map(encodings => encodings.map(stored => (copy encodings[0], copy stored)))
    + invisible_chars().map(char => ("க\u{bca}", "{char}க\u{bc6}\u{200d}\u{bbe}{char}"))
}

test "a contest, a clue or a column has one name, however that's stored" {
  for (one, other) in twins() {
    expect refusal(() => contests("{one},1,100,1\n\"{other}\",1,100,1")).ends_with("listed twice")
    expect refusal(() => key("{one},பூ,,yes\n\"{other}\",பூ,,")).ends_with("listed twice")
    mail = read_entries("subscriber,x,\"{other}\"\n7,மலை,பூ", key("{one},பூ,,"), 1)
    expect mail.bundles.values()[0].counted[0].answers == [Word("பூ")]
  }
}

test "no invisible character changes a ruling or a fixed heading" {
  for char in invisible_chars() {
    expect key("1,பூ,,\"ஆம்{char}\"\n2,பூ,,\"{char}\"") == key("1,பூ,,yes\n2,பூ,,no")
    mail = entries("\"{char}subscriber\",\"name{char}\",1A,2D\n7,மீனா,,")
    expect mail.bundles.values()[0].name() == "மீனா"
  }
}

test "a name is read without whatever is invisible around it" {
  name = each("", "அ. மீனா")
  for char in invisible_chars() {
    mail = entries("subscriber,name,1A,2D\n7,\"{char} {name} {char}\",,")
    expect mail.bundles.values()[0].counted[0].name == name
  }
}

test "an empty row or an unused column doesn't stop the run" {
  padded = each(
    ",,\nsubscriber,1A,2D\n7,கடல்,மலை",
    "subscriber,1A,2D\n7,கடல்,மலை\n \n",
    "subscriber,1A,2D\n7,கடல்,மலை\n,\u{200e},",
    "subscriber,1A,2D,Address,Address\n7,கடல்,மலை,1 Car St,Salem",
  )
  expect refusal(() => entries(padded)) == "accepted"
}

test "entries are read only if every numbered column has a clue, standing or withdrawn" {
  labels = ["1", "2A", "மேல் ௩"]
  rulings = labels.map(_ => each("yes", "no", "missing"))
  var rows = "x,பூ,,"
  for at, ruling in rulings {
    if ruling != "missing" { rows.add("\n{labels[at]},பூ,,{ruling}") }
  }

  said = refusal(() => read_entries("\nsubscriber,x,{labels.join(",")}\n7,,,,", key(rows), 1))
  if rulings.find("missing") is some(at) {
    expect said.starts_with("2: \"{labels[at]}\" isn't a clue in the key")
  } else {
    expect said == "accepted"
  }
}

test "an unused heading is refused exactly when it has a digit, of any script" {
  clues = key("1A,பூ,,")
  for char in chars_where(other => unicode.category(other).label is "Nd" | "Nl" | "No" | "Lu") {
    for heading in ["{char}", "Q{char}", "{char} கீழ்"] {
      said = refusal(() => read_entries("subscriber,{heading},phone,1a\n7,,12,பூ", clues, 1))
      if unicode.category(char).label == "Nd" {
        expect said.starts_with("1: \"{heading}\" isn't a clue in the key")
      } else {
        expect said == "accepted"
      }
    }
  }
}

test "a later row is refused exactly when it's a row of headings that differs from the file's" {
  headings = ["subscriber", "name", "1A", "கொ"]
  clues = key("1A,பூ,,\nகொ,பூ,,{each("yes", "no")}")
  cells = headings.map(_ => each(headings[..] + ["", "1 A"]))
  said =
    refusal(() => read_entries("{headings.join(",")}\n7,\"\n\",,\n{cells.join(",")}", clues, 1))
  if cells != headings and cells.has("subscriber") and cells.has("1A") and cells.has("கொ") {
    expect said.starts_with("4: these headings differ")
  } else if cells[0] == "" and cells.any(cell => cell != "") {
    expect said == "4: the entry has no subscriber"
  } else {
    expect said == "accepted"
  }
}

test "a later row of headings matches whatever its case, encoding or invisible characters" {
  word = each("Subscriber", "SUBSCRIBER", "\u{feff}subscriber", " ſub\u{200d}scriber ")
  for (one, other) in twins() {
    (clues, first) = (key("{one},பூ,,\n1A,பூ,,"), "subscriber,{one},1A")
    expect refusal(() => read_entries("{first}\n{word},\"{other}\",1a", clues, 1)) == "accepted"
    expect refusal(() => read_entries("{first}\n1a,\"{other}\",{word}", clues, 1))
      .starts_with("2: these headings differ")
  }
}

test "no other character can stand for the b of subscriber" {
  expect chars_where(char => tamil.name_key("{char}").has('b')) == ['B', 'b']
}

test "a batch's headings are named, and not what its entries seem to lack" {
  expect refusal(() => entries("subscriber,name,1A,2D\nname,subscriber,1A,2D\n,7,??,"))
    .starts_with("2: these headings differ")
}

test "of several mistakes in the entries, the kind decides which is reported, and not the line" {
  // Each is a message, and what to replace to bring it about. The later rows' kinds come first.
  kinds = [
    ("1: no column is headed \"subscriber\"", "subscriber,name", "sender,name"),
    ("1: two columns are headed \"name\"", "town", "name"),
    ("1: \"3\" isn't a clue in the key", "phone", "3"),
    ("1: no column is headed \"2D\"", "2D\n", "down\n"),
    ("4: these headings differ", "9,,,,,", "1A,2D,subscriber,,,"),
    ("3: the Tamil has become ??", "8,,,,,", "8,,,,??,"),
    ("2: a spreadsheet has rounded", "7,,,,,", "7E+11,,,,,"),
  ]
  made = kinds.filter(_ => each(false, true))
  var text = "subscriber,name,town,phone,1A,2D\n7,,,,,\n8,,,,,\n9,,,,,"
  for (_, right, wrong) in made { text = text.replace(right, wrong) }
  expect refusal(() => entries(text)).starts_with(made.first()?.0 else "accepted")
}

test "a mistyped clue heading is named" {
  expect refusal(() => entries("subscriber,1A,௨D\n7,,")).starts_with("1: \"௨D\" isn't a clue")
}

test "a damaged entry is refused, and not skipped" {
  expect refusal(() => entries("")) == "1: no column is headed \"subscriber\""
  expect refusal(() => entries("subscriber,1A\n7,கடல்")) == "1: no column is headed \"2D\""
  expect refusal(() => entries("subscriber,1A,2D\n,கடல்,மலை")) == "2: the entry has no subscriber"
  expect refusal(() => entries("subscriber,1A,2D\n7,கடல்")).starts_with("2: ")
  expect refusal(() => entries("subscriber,1A,2D\n7,\"கடல்,மலை\n8,,")) == "2: a quote isn't closed"
}

test "two subscribers whose numbers a spreadsheet rounded aren't taken for one" {
  expect refusal(() => entries("subscriber,1A,2D\n9.19877E+11,கடன்,\n9.19877E+11,கடல்,"))
    == "2: a spreadsheet has rounded the subscriber number to 9.19877E+11"
}

test "a whole number is read as it is, and any rounded one is refused" (number: u64) {
  digits = "{number}"
  expect entries("subscriber,1A,2D\n{digits},,").bundles.keys()[0].number == digits
  expect refusal(() => entries("subscriber,1A,2D\n{digits}E11,,")) == "accepted"

  for kept in 1..=digits.size {
    mantissa = "{digits[..1]}.{digits[1..kept]}".trim_suffix(".")
    for exponent in ["E+11", "e+15", "E+019"] {
      expect refusal(() => entries("subscriber,1A,2D\n{mantissa}{exponent},,"))
        .starts_with("2: a spreadsheet has rounded")
    }
  }
}

// Entries and the roll have to agree.
fn is_refused_as_rounded(typed: Str) -> Bool {
  in_entries = refusal(() => entries("subscriber,1A,2D\n\"{typed}\",,"))
  on_roll = refusal(() => roll_of("\"{typed}\",,,"))
  expect in_entries == on_roll.replace("the row", "the entry")
  in_entries.starts_with("2: a spreadsheet has rounded")
}

test "a number is rounded exactly when it has a digit, E+ and a digit, or is a float with E+" {
  typed = List.filled_by(5, _ => each("1", "E", "+", ".", "S")).join("")
  expect is_refused_as_rounded(typed) == (typed.contains("1E+1") or typed == "1.E+1")
}

test "nothing invisible inside a rounded number hides it, nor any symbol around it" {
  for char in invisible_chars() {
    expect is_refused_as_rounded("_9.2_e_+_11_".replace("_", "{char}"))
  }

  for char in punctuation_and_symbols().filter(other => other != '"') {
    expect is_refused_as_rounded("_9_2E+11_".replace("_", "{char}"))
  }
}

test "a rounded number's digits and E match as they do in any number" {
  for typed in ["௯.௨E+௧௧", "９Ｅ+１１", "9E+999", "+91 9E+11"] {
    expect is_refused_as_rounded(typed)
  }

  for typed in ["12E3", "12E-3", "12Ⓔ+3", "12E＋3"] { expect not is_refused_as_rounded(typed) }
}

test "entries are refused if they've lost their Tamil, but not for ?? beside a Tamil answer" {
  for encodings in alphabet() {
    word = "{encodings[0]}க"
    lost = "?".repeat(word.char_count())
    for rows in ["7,,\n8,_,", "7,kadal,-\n8,,_", "7,?,\n8,_ _,_."] {
      text = "subscriber,1A,2D\n{rows}"
      expect refusal(() => entries(text.replace("_", lost))).starts_with("3: the Tamil has become")
      kept = text.replace("_", word)
      expect refusal(() => entries("{kept}\n9,{lost},??")).starts_with("4: the Tamil has become")
      expect refusal(() => entries("{kept}\n9,{word},??")) == "accepted"
      expect refusal(() => entries(text.replace("_", ""))) == "accepted"
    }
  }
}

test "each entry is judged alone for lost Tamil, and the first that lost it is named" {
  // A Tamil name or a withdrawn clue's answer saves nothing, and nor does being over the limit.
  kinds = [
    ("மீனா,கடல்,மலை,", false),
    ("????,??,மலை,??", false),
    ("????,,,??", false),
    (",?,?,", false),
    (",kadal,? ?,", false),
    ("????,????,???,????", true),
    ("மீனா,,??,கடல்", true),
    (",kadal,ma??,", true),
  ]
  sent = List.filled_by(3, _ => each(kinds))
  text = "subscriber,name,1,2,3\n{sent.map(entry => "7,{entry.0}").join("\n")}"
  said = refusal(() => read_entries(text, key("1,கடல்,,\n2,மலை,,\n3,,,yes"), 1))
  if sent.find_where(entry => entry.1) is some(at) {
    expect said.starts_with("{at + 2}: the Tamil has become ??")
  } else {
    expect said == "accepted"
  }
}

test "what's written for a withdrawn clue doesn't decide whether the entries are refused" {
  clues = key("1,பூ,,\n2,,,yes")
  written = each("", "??", "கடல்")
  expect refusal(() => read_entries("subscriber,1,2\n7,,{written}", clues, 1)) == "accepted"
  expect refusal(() => read_entries("subscriber,1,2\n7,??,{written}", clues, 1)).starts_with("2: ")
}

test "a date must be a real day, written as 2027-01-08" {
  typed = each(
    "2027-02-29",
    "2100-02-29",
    "2027-04-31",
    "2027-13-01",
    "2027-00-01",
    "2027-01-00",
    "2027-1-8",
    "08-01-2027",
    "2027/01/08",
    "20270108",
    "2027-01-08 00:00",
    "+027-01-08",
    "௨௦௨௭-01-08",
    "\u{0}",
    "2027-01-08\u{200b}",
  )
  said = "2: \"{typed}\" must be a real day, written as 2027-01-08"
  expect refusal(() => roll_of("S1,,{typed},")) == said
  expect refusal(() => roll_of("S1,,,{typed}")) == said
  expect refusal(() => dated_contests("a,1,100,1,{typed}")) == said
}

test "no text makes a reader panic" (cell: Text) {
  _ = refusal(() => roll_of("{cell},{cell},{cell},{cell}"))
  _ = refusal(() => dated_contests("a,1,100,1,{cell}"))
  _ = refusal(() => contests("{cell},{cell},{cell},{cell}"))
  _ = refusal(() => key("1,{cell},{cell},"))
  _ = refusal(() => entries("subscriber,1A,2D\n{cell},{cell},{cell}"))
}
