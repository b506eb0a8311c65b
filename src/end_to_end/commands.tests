// What each command prints.
import server/scenarios { CommandResult, run_command, write_file }
import /src/main {
  contest_headings, dated_headings, entries_2, example_report, refused, two_entries,
  uncounted_headings, with_contest, with_example,
}

// report

test "the report is on the last contest" with scenarios {
  with_example(() => {
    expect run_command("report s") == CommandResult { stdout: example_report }
  })
}

test "shorter lists keep tied leaders, and say how many wrong answers they leave out"
    with scenarios {
  with_example(() => {
    short = run_command("report s --leaders 1 --wrong 1").stdout
    expect short.contains("S101") and short.contains("S102") and not short.contains("S103")
    expect short.contains("மலை: மழை (2) and 1 more\n")
    expect run_command("report s --leaders 2 --wrong 1").stdout == short
    expect run_command("report s --leaders 5 --wrong 2").stdout == example_report
    expect run_command("report s --wrong {Int.max_value()}").stdout == example_report
    expect run_command("report s --leaders 0").exit_code == 2
  })
}

test "a short report on a large fund is laid out in lakhs" with scenarios {
  entries = """
    subscriber,name,1,2
    S2,கயல்,தமிழ்,மழை
    S1,மீனா,தமிழ்,மாலை
    S3,அன்பு,தமில்,மழை
    """
  expected = """
    Contest          w1
    Subscribers      3
    Entries          3 counted, 0 over the limit of 1 each
    Full marks       5
    Withdrawn clues  none

    PRIZES
    Tier  Share  Score  Winners       Each      Total
       1    50%      4        2  ₹1,25,000  ₹2,50,000
       2    30%      3        1  ₹1,25,000  ₹1,25,000
       3    20%      -        0          -         ₹0

    Brought forward         ₹0
    Added            ₹5,00,000
    Fund             ₹5,00,000
    Prizes           ₹3,75,000
    Carried over     ₹1,25,000

    SEASON STANDINGS after 1 contest
    Rank  Score  Contests        Won  Subscriber  Name
       1      4         1  ₹1,25,000  S1          மீனா
       1      4         1  ₹1,25,000  S2          கயல்

    CLUES THAT FOOLED MOST PEOPLE
    Clue  Fooled  Blank  Answer: commonest wrong answers
    2          3      0  மலை: மழை (2) and 1 more
    1          1      0  தமிழ்: தமில் (1)

    """
  with_contest([entries], listed: "{contest_headings}\nw1,500000,50 30 20,1\n", () => {
    expect run_command("report s --leaders 1 --wrong 1") == CommandResult { stdout: expected }
  })
}

test "a list can't be cut to nothing" with scenarios {
  with_contest(two_entries, () => {
    expect run_command("report s --leaders 0") == CommandResult {
      exit_code: 2,
      stderr: "puzzle: --leaders must be at least 1 (see --help)\n",
    }
  })
}

test "an earlier contest is judged without the later ones" with scenarios {
  with_example(() => {
    write_file("s/week-2/key.csv", "")
    expect run_command("report s --contest week-1").stdout.contains("Carried over      ₹2,000\n")
  })
}

test "the report shows a tier that nobody reached, and that no clue was withdrawn" with scenarios {
  tiers = """
    Withdrawn clues  none

    PRIZES
    Tier  Share  Score  Winners    Each   Total
       1    50%      7        1  ₹5,000  ₹5,000
       2    30%      6        3  ₹1,000  ₹3,000
       3    20%      -        0       -      ₹0

    """
  with_example(() => {
    expect run_command("report s --contest week-1").stdout.contains(tiers)
  })
}

// winners

test "the winners are listed with their prizes" with scenarios {
  expected = """
    subscriber,name,score,prize
    S102,முருகன்,8,6000
    S101,மீனா,7,1800
    S105,யாழினி,7,1800
    S103,கயல்,6,1800

    """
  with_example(() => {
    expect run_command("winners s") == CommandResult { stdout: expected }
  })
}

// uncounted

test "entries over the limit are listed by the lines where they begin" with scenarios {
  entries = [
    "subscriber,1,2",
    "S1,தமிழ்,மழை",
    "S2,\"தமிழ்\n\",மலை",
    "S2,தமில்,",
    "s-1,தமிழ்,மலை",
  ]
  expected = "{uncounted_headings}5,S2,,2,over the limit\n6,S1,,5,over the limit\n"

  // There's no roll, so the date is ignored.
  with_contest(entries, listed: "{dated_headings}\nw1,1000,60 40,1,next Friday", () => {
    expect run_command("uncounted s") == CommandResult { stdout: expected }

    write_file("s/w1/entries.csv", "subscriber,1,2\nS1,,\n\nS1,\"தமிழ்\n\",\n")
    expect run_command("uncounted s").stdout == "{uncounted_headings}4,S1,,3,over the limit\n"
  })
}

test "the uncounted entries are one contest's, and a withdrawn clue adds nothing to their scores"
    with scenarios {
  with_example(() => {
    expect run_command("uncounted s").stdout == "{uncounted_headings}7,S103,கயல்,8,over the limit\n"
    expect run_command("uncounted s --contest week-1")
      == CommandResult { stdout: uncounted_headings }
  })
}

// marks

test "a subscriber's marks are shown entry by entry" with scenarios {
  expected = """
    Contest     week-2
    Subscriber  S103
    Score       6
    Prize       ₹1,800

    The entry on line 4 scores 6
    Clue  Marks      Letters
    1     3 of 4     போ ங் க ல்
    2     2 of 2     ஐ யா
    3     1 of 2     ம ழை
    4     withdrawn  க ட ல்

    The entry on line 6 scores 4
    Clue  Marks      Letters
    1     3 of 4     போ ங் க ல்
    2     0 of 2     -
    3     1 of 2     ம ழை
    4     withdrawn  க ட ல்

    The entry on line 7 is over the limit

    """
  with_example(() => {
    expect run_command("marks s s103") == CommandResult { stdout: expected }
    expect run_command("marks s S105 --contest week-1") == refused("S105 has no entry in week-1")
  })
}

test "marks shows each counted entry, though only the best one wins" with scenarios {
  entries = """
    subscriber,name,1,2,3
    S1,மீனா,போங்கல்,அய்யா,கடல்
    S2,கயல்,பொங்கல்,ஐயா,
    S1,மீனா,பொங்கல்,,
    S1,மீனா,பொங்கல்,ஐயா,கடல்
    """
  expected = """
    Contest     w1
    Subscriber  S1
    Score       5
    Prize       ₹400

    The entry on line 2 scores 5
    Clue  Marks      Letters
    1     3 of 4     போ ங் க ல்
    2     2 of 2     அ ய் யா
    3     withdrawn  க ட ல்

    The entry on line 4 scores 4
    Clue  Marks      Letters
    1     4 of 4     பொ ங் க ல்
    2     0 of 2     -
    3     withdrawn  -

    The entry on line 5 is over the limit

    """
  clues = "1,பொங்கல்,,\n2,ஐயா,அய்யா,\n3,கடல்,,yes"
  with_contest([entries], clues: clues, listed: "{contest_headings}\nw1,1000,60 40,2\n", () => {
    expect run_command("marks s s-1") == CommandResult { stdout: expected }
  })
}

// What a reader types can't spoil any of them.

test "a reader's name can't run as a formula or control the terminal" with scenarios {
  with_example(() => {
    write_file("s/week-2/entries.csv", entries_2.replace("முருகன்", "=A1\u{1b}[2J"))
    expect run_command("winners s").stdout.contains("'=A1\u{fffd}[2J")
    expect run_command("report s").stdout.contains("=A1\u{fffd}[2J")
  })
}

test "a winner's row is quoted if the name is a formula, and stays on one line" with scenarios {
  entries = ["subscriber,name,1,2", "S1,=A1,தமிழ்,மலை", "S2,\"மீனா\nசுந்தரம்\",தமிழ்,மழை"]
  expected = """
    subscriber,name,score,prize
    "S1","'=A1","5","600"
    S2,மீனா\u{fffd}சுந்தரம்,4,400

    """
  with_contest(entries, () => {
    expect run_command("winners s") == CommandResult { stdout: expected }
  })
}

test "an uncounted entry's name can't run as a formula, control the terminal or add a row"
    with scenarios {
  (typed, printed) = each(
    ("=A1\u{1b}[2J", "\"3\",\"S1\",\"'=A1\u{fffd}[2J\",\"0\",\"over the limit\""),
    ("\"x\"\"\n9,y\"", "3,S1,\"x\"\"\u{fffd}9,y\",0,over the limit"),
  )
  with_contest(["subscriber,name,1,2", "S1,,,", "S1,{typed},,"], () => {
    expect run_command("uncounted s").stdout == "{uncounted_headings}{printed}\n"
  })
}

test "one reader's long number doesn't widen every row of the standings" with scenarios {
  with_example(() => {
    write_file("s/week-2/entries.csv", entries_2.replace("S105", "X".repeat(1000)))
    expect run_command("report s").stdout.lines().count(line => line.size > 1000) <= 1
  })
}

test "no cell of an entry adds much more than its own length to any output" with scenarios {
  long = "X".repeat(10_000)
  var cells: List<Text> = ["S106", "நிலா", "பொங்கல்", "ஐயா", "மலை", "கடல்"]
  cells[each(0..cells.size)] = long
  command = each("report s --wrong 9", "winners s", "marks s {cells[0]}")
  with_example(() => {
    write_file("s/week-2/entries.csv", "{entries_2}{cells.join(",")}\n")
    printed = run_command(command)
    expect printed.exit_code == 0

    // `marks` puts a space after each letter on purpose.
    expect printed.stdout.replace("X ", "X").size < 2 * long.size
  })
}
