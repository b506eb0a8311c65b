// Seasons that have a roll. The mistakes in one that stop the run are in stops.tests.
import server/scenarios { CommandResult, run_command, write_file }
import /src/main {
  dated_contest, dated_headings, key_headings, refused, roll_headings, two_clues, two_winners,
  uncounted_headings, with_contest, with_files, with_roll,
}

// One contest, whose readers made up numbers, mistyped them and left them out.
pub fn with_made_up_numbers(listed: Str = dated_contest, scene: fn()) {
  subscribed = """
    {roll_headings}
    S1,மீனா,,
    001001,,2026-04-01,2027-03-31
    s-2,கயல்,2027-01-09,
    S1,,2020-01-01,2020-12-31

    """
  entries = [
    "subscriber,name,1,2",
    "S01,Meena,தமிழ்,மலை",
    "s-1,Meena,தமிழ்,மழை",
    "S001,Meena,தமிழ்,குன்று",
    "",
    "\"1,001\",முருகன்,தமிழ்,மலை",
    "௧௦௦௧,முருகன்,தமில்,மழை",
    "subscriber,name,1,2",
    ",\"Devi, R\",தமிழ்,மாலை",
    "S2,Kayal,தமிழ்,மலை",
    "S1,M,தமிழ்,மலை",
  ]
  with_contest(entries, listed: listed, roll: subscribed, scene)
}

test "with a roll, the entries that it sets aside are listed among those over the limit"
    with scenarios {
  expected = """
    line,subscriber,name,score,reason
    2,S01,Meena,5,not on the roll
    4,S001,Meena,5,not on the roll
    6,1-001,முருகன்,5,not on the roll
    8,SUBSCRIBER,name,0,not on the roll
    9,,"Devi, R",4,no number
    10,S2,Kayal,5,not subscribed
    11,S1,M,5,over the limit

    """
  with_made_up_numbers(() => {
    expect run_command("uncounted s") == CommandResult { stdout: expected }
  })
}

test "made-up numbers win nothing, and cheques go to the names on the roll" with scenarios {
  with_made_up_numbers(() => {
    expect run_command("winners s")
      == CommandResult { stdout: "subscriber,name,score,prize\nS1,மீனா,4,600\n1001,முருகன்,3,400\n" }
  })
}

test "the roll's last name for a number is used, or else the one that was typed" with scenarios {
  names = List.filled_by(3, _ => each("", "\u{200c}", "மீனா", "கயல்"))
  expected = names.last_where(name => name is "மீனா" | "கயல்") else "Meena"
  with_made_up_numbers(() => {
    // Only the first row's period includes the contest.
    rows = "S1,{names[0]},,\ns-1,{names[1]},2030-01-01,\nS௧,{names[2]},,2020-01-01"
    write_file("s/subscribers.csv", "{roll_headings}\n{rows}\nS3,அன்பு,,\n")
    expect run_command("winners s").stdout.lines()[1..] == ["S1,{expected},4,600"]
    expect run_command("report s").stdout.contains("S1          {expected}\n")
  })
}

test "the report says none only if nothing was set aside" with scenarios {
  (row, said) = each(("S1,,தமிழ்,", "none"), (",Devi,,", "1 (best score 0)"))
  with_made_up_numbers(() => {
    write_file("s/w1/entries.csv", "subscriber,name,1,2\nS1,,,\n{row}\n")
    expect run_command("report s").stdout.lines()[3] == "Set aside        {said}"
  })
}

test "marks doesn't take the entries with no number for one subscriber's" with scenarios {
  with_made_up_numbers(() => {
    expect run_command("marks s /") == refused("/ has no entry in w1")
  })
}

// Two contests. S1's subscription has a gap at the second, and S2's is for just that day.
pub fn with_lapsed_subscriber(scene: fn()) {
  subscribed = """
    {roll_headings}
    S1,மீனா,2027-01-16,
    S1,மீனாட்சி,,2027-01-08
    S2,கயல்,2027-01-15,2027-01-15
    S3,,,
    S4,அன்பு,,

    """
  first = """
    subscriber,name,1,2
    S1,Meena,தமிழ்,மலை
    S2,Kayal,தமிழ்,மலை
    S3,முருகன்,தமிழ்,மழை

    """
  second = """
    subscriber,name,1,2,3
    S1,Meena,தொசை,பொங்கல்,கடல்
    S2,Kayal,தோசை,போங்கல்,ஆழி
    S1,Meena,தோசை,பொங்கல்,கடல்
    S3,,ஆசை,போங்கல்,கடல்
    S9,Raja,தொசை,,
    S3,,தோசை,பொங்கல்,

    """
  listed = "{dated_headings}\nw1,1001,60 40,1,2027-01-08\nw2,1000,60 40,1,2027-01-15\n"
  first_key = "{key_headings}\n{two_clues}\n"
  files: List<(Str, Str)> = [
    ("s/contests.csv", listed),
    ("s/subscribers.csv", subscribed),
    ("s/w1/key.csv", first_key),
    ("s/w1/entries.csv", first),
    ("s/w2/key.csv", "{key_headings}\n1,தோசை,,\n2,பொங்கல்,,\n3,கடல்,,yes\n"),
    ("s/w2/entries.csv", second),
  ]
  with_files(files, scene)
}

test "the report counts what was set aside, and a lapsed subscriber keeps their earlier results"
    with scenarios {
  expected = """
    Contest          w2
    Subscribers      2
    Entries          2 counted, 1 over the limit of 1 each
    Set aside        3 (best score 6)
    Full marks       6
    Withdrawn clues  3

    PRIZES
    Tier  Share  Score  Winners  Each  Total
       1    60%      5        1  ₹600   ₹600
       2    40%      4        1  ₹400   ₹400

    Brought forward      ₹1
    Added            ₹1,000
    Fund             ₹1,001
    Prizes           ₹1,000
    Carried over         ₹1

    SEASON STANDINGS after 2 contests
    Rank  Score  Contests   Won  Subscriber  Name
       1      8         2  ₹800  S3          முருகன்
       2      5         1  ₹600  S1          மீனாட்சி
       2      5         1  ₹600  S2          கயல்

    CLUES THAT FOOLED MOST PEOPLE
    Clue  Fooled  Blank  Answer: commonest wrong answers
    2          2      0  பொங்கல்: போங்கல் (2)
    1          1      0  தோசை: ஆசை (1)

    """
  with_lapsed_subscriber(() => {
    expect run_command("report s") == CommandResult { stdout: expected }
  })
}

test "marks says why each of a number's entries was set aside" with scenarios {
  lapsed = """
    Contest     w2
    Subscriber  S1

    The entry on line 2 is set aside: not subscribed

    The entry on line 4 is set aside: not subscribed

    """
  with_lapsed_subscriber(() => {
    expect run_command("marks s s-1") == CommandResult { stdout: lapsed }
    expect run_command("marks s S9").stdout
      == "Contest     w2\nSubscriber  S9\n\nThe entry on line 6 is set aside: not on the roll\n"
    expect run_command("marks s S1 --contest w1").stdout.contains("Prize       ₹600\n")
    expect run_command("marks s S4") == refused("S4 has no entry in w2")
  })
}

test "a symbol in a number doesn't part an entry from the roll, or from marks" with scenarios {
  with_roll("S1,a,,\n₨S2,b,,", ["subscriber,1,2", "S1´,தமிழ்,மழை", "S2,தமிழ்,மலை", "´,,"], () => {
    expect run_command("winners s") == CommandResult { stdout: two_winners }
    expect run_command("uncounted s").stdout == "{uncounted_headings}4,,,0,no number\n"
    expect run_command("marks s S1™").stdout.contains("Subscriber  S1\nScore       4\n")
  })
}
