// Everything that stops a run, and what only resembles it.
import unicode
import server/scenarios { CommandResult, run_command, write_file }
import /src/main {
  contest_headings, contests, dated_contest, dated_headings, entries_1, entries_2, key_1, key_2,
  key_headings, one_contest, refused, roll_headings, rounded_headings, two_clues, two_entries,
  two_winners, with_contest, with_example, with_files, with_roll,
}
import /src/samples { chars_where }
import ./subscriber_roll { with_lapsed_subscriber, with_made_up_numbers }

pub fn expect_every_command_to_stop(message: Str) {
  for command in ["report s", "winners s", "uncounted s", "marks s S1"] {
    expect run_command(command) == refused(message)
  }
}

// The season's folder and contests.csv

fn unlisted(name: Str) -> Text {
  "contests.csv doesn't list any contest for the entries in s/{name}, "
    + "so add its row or move that folder out of the season's"
}

test "a mistake is reported with its place, and no results are printed" with scenarios {
  with_example(() => {
    expect run_command("report x") == refused("x/contests.csv: no such file or folder")
    expect run_command("report s --contest week-9") == refused("contests.csv doesn't list week-9")

    write_file("s/contests.csv", contests.replace("10000", "{Int.max_value()}"))
    expect run_command("report s") == refused("the funds up to week-2 are too large to add up")

    write_file("s/week-1/entries.csv", "{entries_1},மீனா,,,\n")
    expect run_command("report s") == refused("s/week-1/entries.csv:6: the entry has no subscriber")

    write_file("s/week-1/entries.csv", [0xff, 0xfe])
    expect run_command("report s") == refused("s/week-1/entries.csv: it isn't UTF-8 text")

    write_file("s/contests.csv", contests.lines()[0])
    expect run_command("report s") == refused(unlisted("week-1"))

    write_file("new/contests.csv", contests.lines()[0])
    expect run_command("report new") == refused("contests.csv doesn't list any contest")
  })
}

test "last week's winners aren't paid again when this week isn't listed" with scenarios {
  with_contest(two_entries, () => {
    write_file("s/week-2/key.csv", "{key_headings}\n{two_clues}\n")
    write_file("s/week-2/entries.csv", "subscriber,name,1,2\nS9,z,தமிழ்,மலை\n")
    expect_every_command_to_stop(unlisted("week-2"))
    expect run_command("winners s --contest w1") == CommandResult { stdout: two_winners }
  })
}

test "without --contest, there are results exactly when every folder of entries is listed"
    with scenarios {
  // These are in sorted order, on both sides of w1.
  names = [".old", "w10", "வாரம் 2"]
  states = names.map(_ => each("listed", "unlisted", "no entries", "a file"))
  var rows = ""
  for at, name in reverse names {
    if states[at] == "listed" { rows.add("{name},0,100,1\n") }
  }

  with_contest(two_entries, listed: "{contest_headings}\n{rows}w1,1000,60 40,1\n", () => {
    for at, name in reverse names {
      match states[at] {
        "listed" => {
          write_file("s/{name}/key.csv", key_1)
          write_file("s/{name}/entries.csv", entries_1)
        }
        "unlisted" => write_file("s/{name}/entries.csv", "")
        "no entries" => {
          write_file("s/{name}/key.csv", key_1)
          write_file("s/{name}/deeper/entries.csv", entries_1)
        }
        else => write_file("s/{name}", entries_1)
      }
    }

    write_file("s/entries.csv", entries_1)
    expect run_command("winners s --contest w1") == CommandResult { stdout: two_winners }
    if states.find("unlisted") is some(first) {
      expect_every_command_to_stop(unlisted(names[first]))
    } else {
      expect run_command("winners s") == CommandResult { stdout: two_winners }
    }
  })
}

test "a folder counts as listed exactly when --contest takes its name" with scenarios {
  listed = "w க\u{bca}"
  (name, is_listed) = each(
    ("W க\u{bca}", true),
    ("w க\u{bc6}\u{bbe}", true),
    ("w க\u{bca}\u{200b} ", true),
    ("wக\u{bca}", false),
    ("w க\u{bcb}", false),
  )
  files = [
    ("s/contests.csv", "{contest_headings}\n{listed},1000,100,1\n"),
    ("s/{listed}/key.csv", key_1),
    ("s/{listed}/entries.csv", entries_1),
    ("s/{name}/entries.csv", entries_2),
  ]
  with_files(files.map(file => (file.0[..], file.1[..])), () => {
    asked = run_command("winners s --contest '{name}'")
    expect (asked.exit_code == 0) == is_listed
    expect run_command("winners s") == if is_listed { asked } else { refused(unlisted(name)) }
  })
}

test "a wrong round_to stops the run, even in a later contest" with scenarios {
  message = "s/contests.csv:3: round_to must be whole rupees, 1 or more, such as 10"
  listed = "{rounded_headings}\nw1,1000,100,1,10\nw2,1000,100,1,0\n"
  with_contest(["subscriber,name,1,2", "S1,மீனா,தமிழ்,மலை"], listed: listed, () => {
    expect_every_command_to_stop(message)
    expect run_command("winners s --contest w1") == refused(message)
  })
}

test "with a roll, a contest with no date stops the run, even if it's a later one" with scenarios {
  with_made_up_numbers(listed: one_contest, () => {
    expect_every_command_to_stop("s/contests.csv:1: no column is headed \"date\"")
  })

  with_made_up_numbers(listed: "{dated_headings}\nw1,1,100,1,2027-01-08\nw2,1,100,1,\n", () => {
    expect run_command("report s --contest w1")
      == refused("s/contests.csv:3: with a roll, every contest needs a date")
  })
}

// The key

const space_advice = "has a space or a line break, so put | between answers or join the words"

test "a space typed for | stops the run" with scenarios {
  entries = [
    "subscriber,name,1,2",
    "S1,மீனா,தமிழ்,மலை",
    "S2,கயல்,தமிழ்,குன்று",
    "S3,அன்பு,தமிழ்,மழை",
  ]
  with_contest(entries, clues: "1,தமிழ்,,\n2,மலை குன்று,,", () => {
    expect_every_command_to_stop("s/w1/key.csv:3: \"மலை குன்று\" {space_advice}")
  })
}

test "a line break between allowed spellings stops the run" with scenarios {
  entries = ["subscriber,name,1,2", "S1,மீனா,தமிழ்,அவ்வை"]
  with_contest(entries, clues: "1,தமிழ்,,\n2,ஔவை,\"அவ்வை\nஅவ்வய்\",", () => {
    expect_every_command_to_stop("s/w1/key.csv:3: \"அவ்வை\\x0aஅவ்வய்\" {space_advice}")
  })
}

// The entries

test "a clue that's missing from the key stops the run" with scenarios {
  entries = ["subscriber,name,1,2,3", "S1,மீனா,தமிழ்,மழை,பொங்கல்", "S2,கயல்,தமிழ்,மலை,"]
  with_contest(entries, () => {
    expect_every_command_to_stop(
      "s/w1/entries.csv:1: \"3\" isn't a clue in the key, "
        + "so add it to key.csv or correct the heading"
    )
  })
}

const other_headings =
  "these headings differ from the file's, so put this batch in the same columns and remove this row"

test "a second batch with its columns in another order stops the run" with scenarios {
  entries = ["subscriber,name,1,2", "S1,a,தமிழ்,மழை", "Subscriber,name,2,1", "S2,b,மலை,தமிழ்"]
  message = "s/w1/entries.csv:3: {other_headings}"
  with_contest(entries, () => expect_every_command_to_stop(message))
  with_roll("S1,,,\nS2,,,", entries, () => expect_every_command_to_stop(message))
}

test "a second batch's headings are reported before an earlier entry's lost Tamil" with scenarios {
  entries = ["subscriber,name,1,2", "S1,a,?????,???", "subscriber,name,2,1", "S2,b,மலை,தமிழ்"]
  with_contest(entries, () => expect_every_command_to_stop("s/w1/entries.csv:3: {other_headings}"))
}

const lost_tamil = "the Tamil has become ??, so this wasn't saved as UTF-8. Restore the entry, "
  + "or if the reader really typed ??, emptying those cells will do"

test "entries that lost their Tamil stop the run, though others kept theirs" with scenarios {
  entries = ["subscriber,name,1,2", "S1,மீனா,தமில்,மழை", "S2,????,?????,???", "S3,?????,?????,??????"]
  with_contest(entries, () => {
    expect_every_command_to_stop("s/w1/entries.csv:3: {lost_tamil}")
  })
}

test "a fund isn't paid again when its contest's entries were saved without their Tamil"
    with scenarios {
  with_example(() => {
    saved = entries_1.char_list().map(char => if char.utf8_size() > 1 { "?" } else { "{char}" })
    write_file("s/week-1/entries.csv", saved.join(""))
    expect run_command("winners s") == refused("s/week-1/entries.csv:2: {lost_tamil}")
  })
}

test "a rounded number stops the run, even with a comma or something beside it" with scenarios {
  typed = each("9,19877E+11", "9.19877E+11\u{200e}", "\u{200b}9.19877E+11", "'9.19877E+11")
  entries = ["subscriber,name,1,2", "\"_\",a,தமிழ்,மழை", "\"_\",b,தமிழ்,மலை"].join("\n")
  escaped = typed.replace("\u{200e}", `\xe2\x80\x8e`)
  said = "a spreadsheet has rounded the subscriber number to {escaped}"
  with_contest([entries.replace("_", typed)], () => {
    expect_every_command_to_stop("s/w1/entries.csv:2: {said}")
  })

  with_roll("S1,a,,\n\"{typed}\",b,,", two_entries, () => {
    expect_every_command_to_stop("s/subscribers.csv:3: {said}")
  })
}

test "a rounded number stops the run, even with no digit after its point" with scenarios {
  with_contest(["subscriber,name,1,2", "S1,a,தமிழ்,மழை", "9.E+11,b,தமிழ்,மலை"], () => {
    expect_every_command_to_stop(
      "s/w1/entries.csv:3: a spreadsheet has rounded the subscriber number to 9.E+11"
    )
  })
}

// Stray quotes

pub const swallowed =
  "a cell has a line break and a row's worth of commas, so remove the stray quotes or the break"

test "two stray quotes that swallow entries stop the run" with scenarios {
  entries = [
    "subscriber,name,1,2",
    "S1,மீனா,தமிழ்,\"மழை",
    "S2,கயல்,தமிழ்,மலை",
    "S3,அன்பு,தமில்,மழை\"",
  ]
  with_contest(entries, () => {
    expect_every_command_to_stop("s/w1/entries.csv:2: {swallowed}")
  })
}

test "two stray quotes stop the run in any column of any file" with scenarios {
  (path, text) = each(
    ("s/contests.csv", contests),
    ("s/week-2/key.csv", key_2),
    ("s/week-2/entries.csv", entries_2),
  )
  var rows = text.lines().map(line => "{line},unused".split(',').map(cell => copy cell))
  (column, first) = (each(0..rows[0].size), each(0, 1))
  rows[first][column].insert(0, "\"")
  rows[2][column].push('"')
  with_example(() => {
    write_file(path, rows.map(cells => cells.join(",")).join("\n"))
    expect_every_command_to_stop("{path}:{first + 1}: {swallowed}")
  })
}

// The roll

test "a mistake in the roll stops the run" with scenarios {
  with_lapsed_subscriber(() => {
    write_file("s/subscribers.csv", "{roll_headings}\nS1,மீனா,,2028-02-29\nS2,கயல்,,2027-02-29\n")
    expect_every_command_to_stop(
      "s/subscribers.csv:3: \"2027-02-29\" must be a real day, written as 2027-01-08"
    )

    write_file("s/subscribers.csv", "{roll_headings}\nS1,\"மீனா,,\nS2,கயல்\",,\n")
    expect_every_command_to_stop("s/subscribers.csv:2: {swallowed}")

    write_file("s/subscribers.csv", [0xff, 0xfe])
    expect_every_command_to_stop("s/subscribers.csv: it isn't UTF-8 text")
  })
}

test "damage stops the run even in an entry that would be set aside" with scenarios {
  (row, said) = each(
    ("9.19877E+11,Raja,தமிழ்,மலை", "a spreadsheet has rounded the subscriber number to 9.19877E+11"),
    (",Raja,?????,???", lost_tamil),
    ("S9,Raja,\"மழை,மலை\nS1,Meena,தமிழ்\",மலை", swallowed),
    ("S2,Raja,தமிழ்", "a row has a different number of cells than the header"),
  )
  with_made_up_numbers(() => {
    write_file("s/w1/entries.csv", "subscriber,name,1,2\nS1,Meena,தமிழ்,மலை\n{row}\n")
    expect_every_command_to_stop("s/w1/entries.csv:3: {said}")
  })
}

// Zero bytes

pub const zero_byte =
  "the row has a zero byte, as a crash can leave, so restore the file from a good copy"

test "zero bytes that a crash left stop the run" with scenarios {
  (name, kept, zeros, line) = each(
    ("w1/entries.csv", "subscriber,name,1,2\nS1,a,தமிழ்,மழை", 32, 2),
    ("w1/key.csv", "{key_headings}\n1,தமிழ்,,\n2,மலை|குன்று,,", 4, 3),
    ("subscribers.csv", "subscriber,from,until,name\nS1,,,a", 8, 2),
    ("contests.csv", "contest,fund,shares,entry_limit,date\nw1,1000,60 40,1,2027-", 33, 2),
  )
  with_contest(two_entries, listed: dated_contest, () => {
    write_file("s/{name}", kept + "\u{0}".repeat(zeros))
    expect_every_command_to_stop("s/{name}:{line}: {zero_byte}")
  })
}

test "a zero byte on a row's second line is reported at its first" with scenarios {
  entries = ["subscriber,name,1,2", "S1,\"a\nb\",தமிழ்,மழை", "S2,\"c\nd\u{0}\",தமிழ்,மலை"]
  with_contest(entries, () => expect_every_command_to_stop("s/w1/entries.csv:4: {zero_byte}"))
}

// Each file is given as its rows. They have quotes, line breaks, unused columns and a withdrawn
// clue.
const files_by_row: List<(Text, List<Text>)> = [
  (
    "s/contests.csv",
    ["{dated_headings},x\n", "w0,0,100,1,2027-01-01,\n", "w1,1000,60 40,1,2027-01-08,"],
  ),
  ("s/subscribers.csv", ["\u{feff}{roll_headings}\r\n", "S1,a,,\r\n", "\r\n", "S2,b,,\r\n"]),
  ("s/w0/key.csv", ["{key_headings}\n", "1,\"பூ|\nமலர்\",,\n", "2,ஆ,,yes\n"]),
  ("s/w0/entries.csv", ["subscriber,1,2,\"a\nb\"\n", ",,\n", "S1,பூ,ஆ,\"\"\"\n\n\"\n", "S2,,,\n"]),
]

test "zeros anywhere in any file stop the run, at the line where their row begins" with scenarios {
  (path, rows) = each(files_by_row)
  is_to_the_end = each(false, true)
  with_contest(two_entries, () => {
    for (name, whole) in files_by_row { write_file(name, whole.join("")) }
    expect run_command("winners s") == CommandResult { stdout: two_winners }

    var before = ""
    for row in rows {
      for first in before.size..before.size + row.size {
        var damaged = rows.join("").into_bytes()
        end = if is_to_the_end { damaged.size } else { first + 1 }
        for edit byte in damaged[first..end] { byte = 0 }
        write_file(path, damaged)
        expect run_command("winners s") == refused("{path}:{1 + before.count("\n")}: {zero_byte}")
      }

      before.add(row)
    }
  })
}

test "a file in UTF-16 is refused for that, and not for its zero bytes" with scenarios {
  saved: [u8; 4] = each([0xff, 0xfe, 's', 0], [0xfe, 0xff, 0, 's'])
  with_contest(two_entries, () => {
    write_file("s/w1/entries.csv", saved)
    expect run_command("winners s") == refused("s/w1/entries.csv: it isn't UTF-8 text")
  })
}

// What doesn't stop a run

test "no other control character stops the run, nor a zero byte in a file that isn't read"
    with scenarios {
  with_contest(two_entries, () => {
    write_file("s/w1/entries.xls", [0])
    for char in chars_where(other => unicode.category(other) is :control and other != '\u{0}') {
      write_file("s/w1/entries.csv", two_entries.join("\n").replace("மலை", "\"மலை{char}\""))
      expect run_command("winners s") == CommandResult { stdout: two_winners }
    }
  })

  with_contest(
    two_entries,
    listed: "{rounded_headings}\nw1,1000,60 40,1,\nw2,1000,100,1,\n",
    () => {
      write_file("s/w2/entries.csv", [0])
      expect run_command("winners s --contest w1") == CommandResult { stdout: two_winners }
    },
  )
}

test "files that only resemble those slips are read" with scenarios {
  entries = [
    "subscriber,name,phone,address,1,2,3",
    "S1,மீனா,9876543210,\"12, Car Street,\nMadurai\",தமிழ்,\"குன்\nறு\",கடல்",
    "S2,கயல்,,,தமிழ்,??,",
    "S3,அன்பு,,,,,??",
  ]
  with_contest(entries, clues: "1,தமிழ்,,\n2,மலை | குன்று,,\n3,கடல் ஆழி,,yes", () => {
    expect run_command("winners s")
      == CommandResult { stdout: "subscriber,name,score,prize\nS1,மீனா,5,600\nS2,கயல்,3,400\n" }
  })
}
