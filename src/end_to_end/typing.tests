// What readers and the editor may type without changing the results.
import server/scenarios { CommandResult, run_command, write_file }
import /src/main {
  contests, entries_1, entries_2, example_report, key_1, key_2, refused, with_contest, with_example,
}
import /src/samples { alphabet }
import ./stops { expect_every_command_to_stop, swallowed, zero_byte }

// Withdrawn clues

test "what anyone wrote for a withdrawn clue changes nothing, that week or later" (typed: Text)
    with scenarios {
  with_example(() => {
    write_file("s/week-1/key.csv", "{key_1}4,கடல்,,yes\n")
    commands = ["report s", "winners s", "report s --contest week-1", "winners s --contest week-1"]
    quoted = "\"{typed.replace("\"", "\"\"")}\""
    var outputs = List<List<CommandResult>>()
    for column in [["4", "", "", "", ""], ["4", quoted, "கடன்", "", "கடல்"]] {
      var entries = ""
      for at, line in entries_1.lines() { entries.add("{line},{column[at]}\n") }
      write_file("s/week-1/entries.csv", entries)
      outputs.push(commands.map(command => run_command(command)))
    }

    // These are damage to the file, in any column.
    if typed.has('\u{0}') {
      expect outputs[1].all(output => output == refused("s/week-1/entries.csv:2: {zero_byte}"))
      return
    }

    if (typed.has('\n') or typed.has('\r')) and typed.count(",") >= 5 {
      expect outputs[1].all(output => output == refused("s/week-1/entries.csv:2: {swallowed}"))
      return
    }

    expect outputs[0] == outputs[1]
    expect outputs[1].all(output => output.exit_code == 0)
    expect outputs[1][0].stdout == example_report
  })
}

test "a clue is withdrawn by a ஆம் that ends in a joiner" with scenarios {
  with_example(() => {
    write_file("s/week-2/key.csv", key_2.replace("yes", "ஆம்\u{200c}"))
    expect run_command("report s") == CommandResult { stdout: example_report }
  })
}

// Symbols

test "a right answer with an emoji is paid as one with a full stop is" with scenarios {
  entries = [
    "subscriber,name,1,2",
    "S1,மீனா,தமிழ்,மலை🙏",
    "S2,கயல்,தமிழ்,மலை.",
    "S3,அன்பு,தமிழ்,மழை🙏",
    "S4,யாழினி,தமிழ்~,❤\u{fe0f}குன்று|",
  ]
  expected = """
    subscriber,name,score,prize
    S1,மீனா,5,200
    S2,கயல்,5,200
    S4,யாழினி,5,200
    S3,அன்பு,4,200

    """
  with_contest(entries, () => {
    expect run_command("winners s") == CommandResult { stdout: expected }
  })
}

test "symbols alone are blank, and don't make another wrong answer" with scenarios {
  entries = [
    "subscriber,name,1,2",
    "S1,மீனா,தமிழ்,🤔",
    "S2,கயல்,தமிழ்,மழை👍🏽",
    "S3,அன்பு,தமிழ்,மழை",
    "S4,யாழினி,தமிழ்,மலை₹",
  ]
  expected = """
    Contest          w1
    Subscribers      4
    Entries          4 counted, 0 over the limit of 1 each
    Full marks       5
    Withdrawn clues  none

    PRIZES
    Tier  Share  Score  Winners  Each  Total
       1    60%      5        1  ₹600   ₹600
       2    40%      4        2  ₹200   ₹400

    Brought forward      ₹0
    Added            ₹1,000
    Fund             ₹1,000
    Prizes           ₹1,000
    Carried over         ₹0

    SEASON STANDINGS after 1 contest
    Rank  Score  Contests   Won  Subscriber  Name
       1      5         1  ₹600  S4          யாழினி
       2      4         1  ₹200  S2          கயல்
       2      4         1  ₹200  S3          அன்பு
       4      3         1    ₹0  S1          மீனா

    CLUES THAT FOOLED MOST PEOPLE
    Clue  Fooled  Blank  Answer: commonest wrong answers
    2          2      1  மலை: மழை (2)
    1          0      0  தமிழ்: none

    """
  with_contest(entries, () => {
    expect run_command("report s") == CommandResult { stdout: expected }
  })
}

test "a symbol in a number doesn't get around the entry limit" with scenarios {
  entries = """
    subscriber,name,1,2
    S1,a,தமிழ்,மலை
    S1´,a,தமிழ்,மலை
    S1≠,a,தமிழ்,மலை
    Ｓ１™,a,தமிழ்,மலை
    №101,b,தமிழ்,மலை
    101,b,தமிழ்,மலை
    12´3,c,தமிழ்,மழை
    12/3,c,தமிழ்,மலை
    12E3,d,தமிழ்,மழை
    """
  paid = "subscriber,name,score,prize\n101,b,5,300\nS1,a,5,300\n12-3,c,4,200\n12E3,d,4,200\n"
  with_contest([entries], () => {
    expect run_command("winners s") == CommandResult { stdout: paid }

    write_file("s/w1/entries.csv", "subscriber,name,1,2\n´,a,தமிழ்,மலை\n")
    expect_every_command_to_stop("s/w1/entries.csv:2: the entry has no subscriber")
  })
}

// Encodings and invisible characters

test "names aren't dropped when their heading has an invisible character" with scenarios {
  with_example(() => {
    write_file("s/week-2/entries.csv", entries_2.replace("name", "name\u{200b}"))
    expect run_command("winners s").stdout.contains("S102,முருகன்,")
  })
}

test "a name that can't be seen doesn't replace a leader's real one" with scenarios {
  with_example(() => {
    write_file("s/week-2/entries.csv", entries_2.replace("முருகன்", "\u{200c}"))
    expect run_command("report s").stdout.contains("S102        முருகன்\n")
  })
}

test "--contest finds a contest however its name is stored" with scenarios {
  encodings = each(alphabet().filter(letter => letter.size > 1))
  (listed, asked) = (each(encodings), each(encodings))
  with_example(() => {
    write_file("s/contests.csv", contests.replace("week-1", listed))
    write_file("s/{listed}/key.csv", key_1)
    write_file("s/{listed}/entries.csv", entries_1)
    expect run_command("report s --contest {asked}").stdout.contains("Carried over      ₹2,000\n")
  })
}
