import ../samples { alphabet, chars_where, twins }
import ./key_csv { key }
import ./sheet { refusal }

pub fn entries(text: Str) -> Mailbag { read_entries(text, key("1A,கடல்,,\n2D,மலை,,"), 2) }

test "entries are read by heading, as a spreadsheet saves them" {
  mail = entries("\u{feff}2d,Town, Subscriber ,1a,Name\r\n,,,,\r\nமழை,\"Salem, TN\",7,,மீனா\r\n")
  expect mail.bundles.values().map(bundle => bundle.counted)
    == [[Entry { line: 3, name: "மீனா", answers: [Word(""), Word("மழை")] }]]
}

test "an empty row or an unused column doesn't stop the run" {
  padded = each(
    ",,\nsubscriber,1A,2D\n7,கடல்,மலை",
    "subscriber,1A,2D\n7,கடல்,மலை\n \n",
    "subscriber,1A,2D\n7,கடல்,மலை\n,\u{200e},",
    "subscriber,1A,2D,Address,Address\n7,கடல்,மலை,1 Car St,Salem",
  )
  expect refusal(() => entries(padded)) == "accepted"
}

test "entries are read only if every numbered column has a clue, standing or withdrawn" {
  labels = ["1", "2A", "மேல் ௩"]
  rulings = labels.map(_ => each("yes", "no", "missing"))
  var rows = "x,பூ,,"
  for at, ruling in rulings {
    if ruling != "missing" { rows.add("\n{labels[at]},பூ,,{ruling}") }
  }

  said = refusal(() => read_entries("\nsubscriber,x,{labels.join(",")}\n7,,,,", key(rows), 1))
  if rulings.find("missing") is some(at) {
    expect said.starts_with("2: \"{labels[at]}\" isn't a clue in the key")
  } else {
    expect said == "accepted"
  }
}

test "an unused heading is refused exactly when it has a digit, of any script" {
  clues = key("1A,பூ,,")
  for char in chars_where(other => unicode.category(other).label is "Nd" | "Nl" | "No" | "Lu") {
    for heading in ["{char}", "Q{char}", "{char} கீழ்"] {
      said = refusal(() => read_entries("subscriber,{heading},phone,1a\n7,,12,பூ", clues, 1))
      if unicode.category(char).label == "Nd" {
        expect said.starts_with("1: \"{heading}\" isn't a clue in the key")
      } else {
        expect said == "accepted"
      }
    }
  }
}

test "a later row is refused exactly when it's a row of headings that differs from the file's" {
  headings = ["subscriber", "name", "1A", "கொ"]
  clues = key("1A,பூ,,\nகொ,பூ,,{each("yes", "no")}")
  cells = headings.map(_ => each(headings[..] + ["", "1 A"]))
  said =
    refusal(() => read_entries("{headings.join(",")}\n7,\"\n\",,\n{cells.join(",")}", clues, 1))
  if cells != headings and cells.has("subscriber") and cells.has("1A") and cells.has("கொ") {
    expect said.starts_with("4: these headings differ")
  } else if cells[0] == "" and cells.any(cell => cell != "") {
    expect said == "4: the entry has no subscriber"
  } else {
    expect said == "accepted"
  }
}

test "a later row of headings matches whatever its case, encoding or invisible characters" {
  word = each("Subscriber", "SUBSCRIBER", "\u{feff}subscriber", " ſub\u{200d}scriber ")
  for (one, other) in twins() {
    (clues, first) = (key("{one},பூ,,\n1A,பூ,,"), "subscriber,{one},1A")
    expect refusal(() => read_entries("{first}\n{word},\"{other}\",1a", clues, 1)) == "accepted"
    expect refusal(() => read_entries("{first}\n1a,\"{other}\",{word}", clues, 1))
      .starts_with("2: these headings differ")
  }
}

test "no other character can stand for the b of subscriber" {
  expect chars_where(char => name_key("{char}").has('b')) == ['B', 'b']
}

test "a batch's headings are named, and not what its entries seem to lack" {
  expect refusal(() => entries("subscriber,name,1A,2D\nname,subscriber,1A,2D\n,7,??,"))
    .starts_with("2: these headings differ")
}

test "of several mistakes in the entries, the kind decides which is reported, and not the line" {
  // Each is a message, and what to replace to bring it about. The later rows' kinds come first.
  kinds = [
    ("1: no column is headed \"subscriber\"", "subscriber,name", "sender,name"),
    ("1: two columns are headed \"name\"", "town", "name"),
    ("1: \"3\" isn't a clue in the key", "phone", "3"),
    ("1: no column is headed \"2D\"", "2D\n", "down\n"),
    ("4: these headings differ", "9,,,,,", "1A,2D,subscriber,,,"),
    ("3: the Tamil has become ??", "8,,,,,", "8,,,,??,"),
    ("2: a spreadsheet has rounded", "7,,,,,", "7E+11,,,,,"),
  ]
  made = kinds.filter(_ => each(false, true))
  var text = "subscriber,name,town,phone,1A,2D\n7,,,,,\n8,,,,,\n9,,,,,"
  for (_, right, wrong) in made { text = text.replace(right, wrong) }
  expect refusal(() => entries(text)).starts_with(made.first()?.0 else "accepted")
}

test "a mistyped clue heading is named" {
  expect refusal(() => entries("subscriber,1A,௨D\n7,,")).starts_with("1: \"௨D\" isn't a clue")
}

test "a damaged entry is refused, and not skipped" {
  expect refusal(() => entries("")) == "1: no column is headed \"subscriber\""
  expect refusal(() => entries("subscriber,1A\n7,கடல்")) == "1: no column is headed \"2D\""
  expect refusal(() => entries("subscriber,1A,2D\n,கடல்,மலை")) == "2: the entry has no subscriber"
  expect refusal(() => entries("subscriber,1A,2D\n7,கடல்")).starts_with("2: ")
  expect refusal(() => entries("subscriber,1A,2D\n7,\"கடல்,மலை\n8,,")) == "2: a quote isn't closed"
}

test "entries are refused if they've lost their Tamil, but not for ?? beside a Tamil answer" {
  for encodings in alphabet() {
    word = "{encodings[0]}க"
    lost = "?".repeat(word.char_count())
    for rows in ["7,,\n8,_,", "7,kadal,-\n8,,_", "7,?,\n8,_ _,_."] {
      text = "subscriber,1A,2D\n{rows}"
      expect refusal(() => entries(text.replace("_", lost))).starts_with("3: the Tamil has become")
      kept = text.replace("_", word)
      expect refusal(() => entries("{kept}\n9,{lost},??")).starts_with("4: the Tamil has become")
      expect refusal(() => entries("{kept}\n9,{word},??")) == "accepted"
      expect refusal(() => entries(text.replace("_", ""))) == "accepted"
    }
  }
}

test "each entry is judged alone for lost Tamil, and the first that lost it is named" {
  // A Tamil name or a withdrawn clue's answer saves nothing, and nor does being over the limit.
  kinds = [
    ("மீனா,கடல்,மலை,", false),
    ("????,??,மலை,??", false),
    ("????,,,??", false),
    (",?,?,", false),
    (",kadal,? ?,", false),
    ("????,????,???,????", true),
    ("மீனா,,??,கடல்", true),
    (",kadal,ma??,", true),
  ]
  sent = List.filled_by(3, _ => each(kinds))
  text = "subscriber,name,1,2,3\n{sent.map(entry => "7,{entry.0}").join("\n")}"
  said = refusal(() => read_entries(text, key("1,கடல்,,\n2,மலை,,\n3,,,yes"), 1))
  if sent.find_where(entry => entry.1) is some(at) {
    expect said.starts_with("{at + 2}: the Tamil has become ??")
  } else {
    expect said == "accepted"
  }
}

test "what's written for a withdrawn clue doesn't decide whether the entries are refused" {
  clues = key("1,பூ,,\n2,,,yes")
  written = each("", "??", "கடல்")
  expect refusal(() => read_entries("subscriber,1,2\n7,,{written}", clues, 1)) == "accepted"
  expect refusal(() => read_entries("subscriber,1,2\n7,??,{written}", clues, 1)).starts_with("2: ")
}
