// These tests run the real main on a simulated machine, which has the example season.
import server/scenarios { CommandResult, run_command, write_file }
import ./samples { alphabet }
import ./end_to_end/stops { expect_every_command_to_stop, swallowed, zero_byte }

pub const contests: Str = embed "../example/contests.csv"
pub const key_1: Str = embed "../example/week-1/key.csv"
pub const entries_1: Str = embed "../example/week-1/entries.csv"
pub const key_2: Str = embed "../example/week-2/key.csv"
pub const entries_2: Str = embed "../example/week-2/entries.csv"
const example_report: Str = embed "../test/example-report.txt"

pub fn with_files(files: [(Str, Str)], scene: fn()) {
  scenarios.run(main, autostart: false, files: files.map(x => (x.0, x.1.bytes)), scene)
}

pub fn with_example(scene: fn()) {
  files = [
    ("s/contests.csv", contests),
    ("s/week-1/key.csv", key_1),
    ("s/week-1/entries.csv", entries_1),
    ("s/week-2/key.csv", key_2),
    ("s/week-2/entries.csv", entries_2),
  ]
  with_files(files, scene)
}

pub const contest_headings = "contest,fund,shares,entry_limit"
pub const dated_headings = "{contest_headings},date"
pub const rounded_headings = "{contest_headings},round_to"
pub const key_headings = "clue,answers,spellings,withdrawn"
pub const roll_headings = "subscriber,name,from,until"
pub const uncounted_headings = "line,subscriber,name,score,reason\n"

// These share 1,000 rupees 60 to 40, and allow one entry each.
pub const one_contest = "{contest_headings}\nw1,1000,60 40,1\n"
pub const dated_contest = "{dated_headings}\nw1,1000,60 40,1,2027-01-08\n"

pub const two_clues = "1,தமிழ்,,\n2,மலை|குன்று,,"
pub const two_entries = ["subscriber,name,1,2", "S1,a,தமிழ்,மழை", "S2,b,தமிழ்,மலை"]
pub const two_winners = "subscriber,name,score,prize\nS2,b,5,600\nS1,a,4,400\n"

// A season with the one folder w1. `entries` are the lines of entries.csv and `clues` are the rows
// of the key, while `listed` is all of contests.csv and `roll` is all of subscribers.csv.
pub fn with_contest(
  entries: [Str],
  clues: Str = two_clues,
  listed: Str = one_contest,
  roll: Str? = none,
  scene: fn(),
) {
  (key, sent) = ("{key_headings}\n{clues}\n", "{entries.join("\n")}\n")
  var files: List<(Str, Str)> = [
    ("s/contests.csv", listed),
    ("s/w1/key.csv", key),
    ("s/w1/entries.csv", sent),
  ]
  if roll is some(subscribed) { files.push(("s/subscribers.csv", subscribed)) }
  with_files(files, scene)
}

// The same, with a date for the contest and a roll that has these rows.
pub fn with_roll(rows: Str, entries: [Str], scene: fn()) {
  with_contest(entries, listed: dated_contest, roll: "{roll_headings}\n{rows}\n", scene)
}

pub fn refused(message: Str) -> CommandResult {
  CommandResult { exit_code: 1, stderr: "puzzle: {message}\n" }
}

test "the report is on the last contest" with scenarios {
  with_example(() => {
    expect run_command("report s") == CommandResult { stdout: example_report }
  })
}

test "shorter lists keep tied leaders, and say how many wrong answers they leave out"
    with scenarios {
  with_example(() => {
    short = run_command("report s --leaders 1 --wrong 1").stdout
    expect short.contains("S101") and short.contains("S102") and not short.contains("S103")
    expect short.contains("மலை: மழை (2) and 1 more\n")
    expect run_command("report s --leaders 2 --wrong 1").stdout == short
    expect run_command("report s --leaders 5 --wrong 2").stdout == example_report
    expect run_command("report s --wrong {Int.max_value()}").stdout == example_report
    expect run_command("report s --leaders 0").exit_code == 2
  })
}

test "an earlier contest is judged without the later ones" with scenarios {
  with_example(() => {
    write_file("s/week-2/key.csv", "")
    expect run_command("report s --contest week-1").stdout.contains("Carried over      ₹2,000\n")
  })
}

test "the report shows a tier that nobody reached, and that no clue was withdrawn" with scenarios {
  tiers = """
    Withdrawn clues  none

    PRIZES
    Tier  Share  Score  Winners    Each   Total
       1    50%      7        1  ₹5,000  ₹5,000
       2    30%      6        3  ₹1,000  ₹3,000
       3    20%      -        0       -      ₹0

    """
  with_example(() => {
    expect run_command("report s --contest week-1").stdout.contains(tiers)
  })
}

test "the winners are listed with their prizes" with scenarios {
  expected = """
    subscriber,name,score,prize
    S102,முருகன்,8,6000
    S101,மீனா,7,1800
    S105,யாழினி,7,1800
    S103,கயல்,6,1800

    """
  with_example(() => {
    expect run_command("winners s") == CommandResult { stdout: expected }
  })
}

test "a reader's name can't run as a formula or control the terminal" with scenarios {
  with_example(() => {
    write_file("s/week-2/entries.csv", entries_2.replace("முருகன்", "=A1\u{1b}[2J"))
    expect run_command("winners s").stdout.contains("'=A1\u{fffd}[2J")
    expect run_command("report s").stdout.contains("=A1\u{fffd}[2J")
  })
}

test "a subscriber's marks are shown entry by entry" with scenarios {
  expected = """
    Contest     week-2
    Subscriber  S103
    Score       6
    Prize       ₹1,800

    The entry on line 4 scores 6
    Clue  Marks      Letters
    1     3 of 4     போ ங் க ல்
    2     2 of 2     ஐ யா
    3     1 of 2     ம ழை
    4     withdrawn  க ட ல்

    The entry on line 6 scores 4
    Clue  Marks      Letters
    1     3 of 4     போ ங் க ல்
    2     0 of 2     -
    3     1 of 2     ம ழை
    4     withdrawn  க ட ல்

    The entry on line 7 is over the limit

    """
  with_example(() => {
    expect run_command("marks s s103") == CommandResult { stdout: expected }
    expect run_command("marks s S105 --contest week-1") == refused("S105 has no entry in week-1")
  })
}

test "what anyone wrote for a withdrawn clue changes nothing, that week or later" (typed: Text)
    with scenarios {
  with_example(() => {
    write_file("s/week-1/key.csv", "{key_1}4,கடல்,,yes\n")
    commands = ["report s", "winners s", "report s --contest week-1", "winners s --contest week-1"]
    quoted = "\"{typed.replace("\"", "\"\"")}\""
    var outputs = List<List<CommandResult>>()
    for column in [["4", "", "", "", ""], ["4", quoted, "கடன்", "", "கடல்"]] {
      var entries = ""
      for at, line in entries_1.lines() { entries.add("{line},{column[at]}\n") }
      write_file("s/week-1/entries.csv", entries)
      outputs.push(commands.map(command => run_command(command)))
    }

    // These are damage to the file, in any column.
    if typed.has('\u{0}') {
      expect outputs[1].all(output => output == refused("s/week-1/entries.csv:2: {zero_byte}"))
      return
    }

    if (typed.has('\n') or typed.has('\r')) and typed.count(",") >= 5 {
      expect outputs[1].all(output => output == refused("s/week-1/entries.csv:2: {swallowed}"))
      return
    }

    expect outputs[0] == outputs[1]
    expect outputs[1].all(output => output.exit_code == 0)
    expect outputs[1][0].stdout == example_report
  })
}

test "a clue is withdrawn by a ஆம் that ends in a joiner" with scenarios {
  with_example(() => {
    write_file("s/week-2/key.csv", key_2.replace("yes", "ஆம்\u{200c}"))
    expect run_command("report s") == CommandResult { stdout: example_report }
  })
}

test "names aren't dropped when their heading has an invisible character" with scenarios {
  with_example(() => {
    write_file("s/week-2/entries.csv", entries_2.replace("name", "name\u{200b}"))
    expect run_command("winners s").stdout.contains("S102,முருகன்,")
  })
}

test "--contest finds a contest however its name is stored" with scenarios {
  encodings = each(alphabet().filter(letter => letter.size > 1))
  (listed, asked) = (each(encodings), each(encodings))
  with_example(() => {
    write_file("s/contests.csv", contests.replace("week-1", listed))
    write_file("s/{listed}/key.csv", key_1)
    write_file("s/{listed}/entries.csv", entries_1)
    expect run_command("report s --contest {asked}").stdout.contains("Carried over      ₹2,000\n")
  })
}

test "a name that can't be seen doesn't replace a leader's real one" with scenarios {
  with_example(() => {
    write_file("s/week-2/entries.csv", entries_2.replace("முருகன்", "\u{200c}"))
    expect run_command("report s").stdout.contains("S102        முருகன்\n")
  })
}

test "one reader's long number doesn't widen every row of the standings" with scenarios {
  with_example(() => {
    write_file("s/week-2/entries.csv", entries_2.replace("S105", "X".repeat(1000)))
    expect run_command("report s").stdout.lines().count(line => line.size > 1000) <= 1
  })
}

test "no cell of an entry adds much more than its own length to any output" with scenarios {
  long = "X".repeat(10_000)
  var cells: List<Text> = ["S106", "நிலா", "பொங்கல்", "ஐயா", "மலை", "கடல்"]
  cells[each(0..cells.size)] = long
  command = each("report s --wrong 9", "winners s", "marks s {cells[0]}")
  with_example(() => {
    write_file("s/week-2/entries.csv", "{entries_2}{cells.join(",")}\n")
    printed = run_command(command)
    expect printed.exit_code == 0

    // `marks` puts a space after each letter on purpose.
    expect printed.stdout.replace("X ", "X").size < 2 * long.size
  })
}

test "a right answer with an emoji is paid as one with a full stop is" with scenarios {
  entries = [
    "subscriber,name,1,2",
    "S1,மீனா,தமிழ்,மலை🙏",
    "S2,கயல்,தமிழ்,மலை.",
    "S3,அன்பு,தமிழ்,மழை🙏",
    "S4,யாழினி,தமிழ்~,❤\u{fe0f}குன்று|",
  ]
  expected = """
    subscriber,name,score,prize
    S1,மீனா,5,200
    S2,கயல்,5,200
    S4,யாழினி,5,200
    S3,அன்பு,4,200

    """
  with_contest(entries, () => {
    expect run_command("winners s") == CommandResult { stdout: expected }
  })
}

test "symbols alone are blank, and don't make another wrong answer" with scenarios {
  entries = [
    "subscriber,name,1,2",
    "S1,மீனா,தமிழ்,🤔",
    "S2,கயல்,தமிழ்,மழை👍🏽",
    "S3,அன்பு,தமிழ்,மழை",
    "S4,யாழினி,தமிழ்,மலை₹",
  ]
  expected = """
    Contest          w1
    Subscribers      4
    Entries          4 counted, 0 over the limit of 1 each
    Full marks       5
    Withdrawn clues  none

    PRIZES
    Tier  Share  Score  Winners  Each  Total
       1    60%      5        1  ₹600   ₹600
       2    40%      4        2  ₹200   ₹400

    Brought forward      ₹0
    Added            ₹1,000
    Fund             ₹1,000
    Prizes           ₹1,000
    Carried over         ₹0

    SEASON STANDINGS after 1 contest
    Rank  Score  Contests   Won  Subscriber  Name
       1      5         1  ₹600  S4          யாழினி
       2      4         1  ₹200  S2          கயல்
       2      4         1  ₹200  S3          அன்பு
       4      3         1    ₹0  S1          மீனா

    CLUES THAT FOOLED MOST PEOPLE
    Clue  Fooled  Blank  Answer: commonest wrong answers
    2          2      1  மலை: மழை (2)
    1          0      0  தமிழ்: none

    """
  with_contest(entries, () => {
    expect run_command("report s") == CommandResult { stdout: expected }
  })
}

test "entries over the limit are listed by the lines where they begin" with scenarios {
  entries = [
    "subscriber,1,2",
    "S1,தமிழ்,மழை",
    "S2,\"தமிழ்\n\",மலை",
    "S2,தமில்,",
    "s-1,தமிழ்,மலை",
  ]
  expected = "{uncounted_headings}5,S2,,2,over the limit\n6,S1,,5,over the limit\n"

  // There's no roll, so the date is ignored.
  with_contest(entries, listed: "{dated_headings}\nw1,1000,60 40,1,next Friday", () => {
    expect run_command("uncounted s") == CommandResult { stdout: expected }

    write_file("s/w1/entries.csv", "subscriber,1,2\nS1,,\n\nS1,\"தமிழ்\n\",\n")
    expect run_command("uncounted s").stdout == "{uncounted_headings}4,S1,,3,over the limit\n"
  })
}

test "the uncounted entries are one contest's, and a withdrawn clue adds nothing to their scores"
    with scenarios {
  with_example(() => {
    expect run_command("uncounted s").stdout == "{uncounted_headings}7,S103,கயல்,8,over the limit\n"
    expect run_command("uncounted s --contest week-1")
      == CommandResult { stdout: uncounted_headings }
  })
}

test "an uncounted entry's name can't run as a formula, control the terminal or add a row"
    with scenarios {
  (typed, printed) = each(
    ("=A1\u{1b}[2J", "\"3\",\"S1\",\"'=A1\u{fffd}[2J\",\"0\",\"over the limit\""),
    ("\"x\"\"\n9,y\"", "3,S1,\"x\"\"\u{fffd}9,y\",0,over the limit"),
  )
  with_contest(["subscriber,name,1,2", "S1,,,", "S1,{typed},,"], () => {
    expect run_command("uncounted s").stdout == "{uncounted_headings}{printed}\n"
  })
}

test "a symbol in a number doesn't get around the entry limit" with scenarios {
  entries = """
    subscriber,name,1,2
    S1,a,தமிழ்,மலை
    S1´,a,தமிழ்,மலை
    S1≠,a,தமிழ்,மலை
    Ｓ１™,a,தமிழ்,மலை
    №101,b,தமிழ்,மலை
    101,b,தமிழ்,மலை
    12´3,c,தமிழ்,மழை
    12/3,c,தமிழ்,மலை
    12E3,d,தமிழ்,மழை
    """
  paid = "subscriber,name,score,prize\n101,b,5,300\nS1,a,5,300\n12-3,c,4,200\n12E3,d,4,200\n"
  with_contest([entries], () => {
    expect run_command("winners s") == CommandResult { stdout: paid }

    write_file("s/w1/entries.csv", "subscriber,name,1,2\n´,a,தமிழ்,மலை\n")
    expect_every_command_to_stop("s/w1/entries.csv:2: the entry has no subscriber")
  })
}
