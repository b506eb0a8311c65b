// Seasons whose prizes are paid in round sums.
import server/scenarios { CommandResult, run_command }
import /src/main { key_headings, rounded_headings, two_clues, with_contest, with_files }

// Two contests, of which only the first is paid in tens.
fn with_round_prizes(scene: fn()) {
  first = """
    subscriber,name,1,2
    S1,மீனா,தமிழ்,மலை
    S2,கயல்,தமிழ்,மலை
    S3,முருகன்,தமிழ்,மலை
    S4,அன்பு,தமிழ்,மழை
    S5,யாழினி,தமில்,மழை
    S6,செல்வி,தமில்,மழை
    S7,குமரன்,,குன்று
    """
  second = """
    subscriber,name,1,2
    S1,மீனா,தமிழ்,மழை
    S2,கயல்,தமிழ்,மலை
    S3,முருகன்,தமிழ்,மலை
    S4,அன்பு,தமிழ்,மழை
    S5,யாழினி,தமிழ்,மழை
    """
  listed = "{rounded_headings}\nw1,1000,50 30 20,1,10\nw2,1001,60 40,1,\n"
  key = "{key_headings}\n{two_clues}\n"
  files: List<(Str, Str)> = [
    ("s/contests.csv", listed),
    ("s/w1/key.csv", key),
    ("s/w1/entries.csv", first),
    ("s/w2/key.csv", key),
    ("s/w2/entries.csv", second),
  ]
  with_files(files, scene)
}

test "winners and marks show the rounded prizes" with scenarios {
  listed = """
    subscriber,name,score,prize
    S1,மீனா,5,170
    S2,கயல்,5,170
    S3,முருகன்,5,170
    S4,அன்பு,4,170
    S5,யாழினி,3,100
    S6,செல்வி,3,100

    """
  marked = """
    Contest     w1
    Subscriber  S4
    Score       4
    Prize       ₹170

    The entry on line 5 scores 4
    Clue  Marks   Letters
    1     3 of 3  த மி ழ்
    2     1 of 2  ம ழை

    """
  with_round_prizes(() => {
    expect run_command("winners s --contest w1") == CommandResult { stdout: listed }
    expect run_command("marks s S4 --contest w1") == CommandResult { stdout: marked }
  })
}

test "what's brought forward and the standings follow the rounded prizes" with scenarios {
  expected = """
    Contest          w2
    Subscribers      5
    Entries          5 counted, 0 over the limit of 1 each
    Full marks       5
    Withdrawn clues  none

    PRIZES
    Tier  Share  Score  Winners  Each  Total
       1    60%      5        2  ₹336   ₹672
       2    40%      4        3  ₹149   ₹447

    Brought forward    ₹120
    Added            ₹1,001
    Fund             ₹1,121
    Prizes           ₹1,119
    Carried over         ₹2

    SEASON STANDINGS after 2 contests
    Rank  Score  Contests   Won  Subscriber  Name
       1     10         2  ₹506  S2          கயல்
       1     10         2  ₹506  S3          முருகன்
       3      9         2  ₹319  S1          மீனா
       4      8         2  ₹319  S4          அன்பு
       5      7         2  ₹249  S5          யாழினி
       6      3         1  ₹100  S6          செல்வி
       7      2         1    ₹0  S7          குமரன்

    CLUES THAT FOOLED MOST PEOPLE
    Clue  Fooled  Blank  Answer: commonest wrong answers
    2          3      0  மலை: மழை (3)
    1          0      0  தமிழ்: none

    """
  with_round_prizes(() => {
    expect run_command("report s") == CommandResult { stdout: expected }
  })
}

test "one tier may be rounded up past its share, and another down" with scenarios {
  entries = """
    subscriber,name,1,2
    S1,மீனா,தமிழ்,மலை
    S2,கயல்,தமிழ்,மலை
    S3,முருகன்,தமிழ்,மலை
    S4,அன்பு,தமிழ்,மழை
    S5,யாழினி,தமிழ்,மழை
    S6,செல்வி,தமிழ்,மழை
    S7,குமரன்,தமிழ்,மழை
    S8,வள்ளி,தமிழ்,மழை
    """
  expected = """
    subscriber,name,score,prize
    S1,மீனா,5,90
    S2,கயல்,5,90
    S3,முருகன்,5,90
    S4,அன்பு,4,30
    S5,யாழினி,4,30
    S6,செல்வி,4,30
    S7,குமரன்,4,30
    S8,வள்ளி,4,30

    """
  with_contest([entries], listed: "{rounded_headings}\nw1,425,60 40,1,10\n", () => {
    expect run_command("winners s") == CommandResult { stdout: expected }
  })
}

test "a small tier may go up where a larger, better one can't" with scenarios {
  entries = """
    subscriber,name,1,2
    S1,a,தமிழ்,மலை
    S2,b,தமிழ்,மலை
    S3,c,தமிழ்,குன்று
    S4,d,தமிழ்,மழை
    """
  expected = "subscriber,name,score,prize\nS1,a,5,70\nS2,b,5,70\nS3,c,5,70\nS4,d,4,30\n"
  with_contest([entries], listed: "{rounded_headings}\nw1,250,90 10,1,10\n", () => {
    expect run_command("winners s") == CommandResult { stdout: expected }
  })
}

test "a tier that rounds to nothing is in the report, but not among the winners" with scenarios {
  entries = """
    subscriber,name,1,2
    S1,மீனா,தமிழ்,மழை
    S2,கயல்,தமிழ்,மலை
    S3,முருகன்,தமிழ்,மழை
    """
  expected = """
    Contest          w1
    Subscribers      3
    Entries          3 counted, 0 over the limit of 1 each
    Full marks       5
    Withdrawn clues  none

    PRIZES
    Tier  Share  Score  Winners  Each  Total
       1    80%      5        1  ₹300   ₹300
       2    20%      4        2    ₹0     ₹0

    Brought forward    ₹0
    Added            ₹400
    Fund             ₹400
    Prizes           ₹300
    Carried over     ₹100

    SEASON STANDINGS after 1 contest
    Rank  Score  Contests   Won  Subscriber  Name
       1      5         1  ₹300  S2          கயல்
       2      4         1    ₹0  S1          மீனா
       2      4         1    ₹0  S3          முருகன்

    CLUES THAT FOOLED MOST PEOPLE
    Clue  Fooled  Blank  Answer: commonest wrong answers
    2          2      0  மலை: மழை (2)
    1          0      0  தமிழ்: none

    """
  with_contest([entries], listed: "{rounded_headings}\nw1,400,80 20,1,100\n", () => {
    expect run_command("report s") == CommandResult { stdout: expected }
    expect run_command("winners s")
      == CommandResult { stdout: "subscriber,name,score,prize\nS2,கயல்,5,300\n" }
  })
}

test "prizes are rounded in a season that has a roll" with scenarios {
  entries = """
    subscriber,name,1,2
    S1,மீனா,தமிழ்,மலை
    S2,கயல்,தமிழ்,மலை
    S3,முருகன்,தமிழ்,மலை
    S4,அன்பு,தமிழ்,மலை
    """
  expected = """
    subscriber,name,score,prize
    S1,மீனா,5,110
    S3,முருகன்,5,110
    S4,அன்பு,5,110

    """
  listed = "contest,Round_To,fund,shares,entry_limit,date\nw1,5,338,100,1,2027-01-08\n"
  subscribed = "subscriber,from,until\nS1,,\nS2,,2027-01-07\nS3,,\nS4,,\n"
  with_contest([entries], listed: listed, roll: subscribed, () => {
    expect run_command("winners s") == CommandResult { stdout: expected }
  })
}

test "rounding doesn't pay out more than the fund" with scenarios {
  entries = List.filled_by(6, at => "S{at},தமிழ்,மலை").join("\n")
  with_contest(
    ["subscriber,1,2", entries],
    listed: "{rounded_headings}\nw1,1000,100,1,10\n",
    () => {
      printed = run_command("report s").stdout
      expect printed.contains("6  ₹160   ₹960\n") and printed.contains("Carried over        ₹40\n")
    },
  )
}
