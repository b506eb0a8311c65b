// Runs the real main on a simulated machine, with a season in the folder s. The tests that use
// this are in end_to_end/, with a file for each subject.
import server/scenarios { CommandResult }

pub const contests: Str = embed "../example/contests.csv"
pub const key_1: Str = embed "../example/week-1/key.csv"
pub const entries_1: Str = embed "../example/week-1/entries.csv"
pub const key_2: Str = embed "../example/week-2/key.csv"
pub const entries_2: Str = embed "../example/week-2/entries.csv"
pub const example_report: Str = embed "../test/example-report.txt"

pub fn with_files(files: [(Str, Str)], scene: fn()) {
  scenarios.run(main, autostart: false, files: files.map(x => (x.0, x.1.bytes)), scene)
}

pub fn with_example(scene: fn()) {
  files = [
    ("s/contests.csv", contests),
    ("s/week-1/key.csv", key_1),
    ("s/week-1/entries.csv", entries_1),
    ("s/week-2/key.csv", key_2),
    ("s/week-2/entries.csv", entries_2),
  ]
  with_files(files, scene)
}

pub const contest_headings = "contest,fund,shares,entry_limit"
pub const dated_headings = "{contest_headings},date"
pub const rounded_headings = "{contest_headings},round_to"
pub const key_headings = "clue,answers,spellings,withdrawn"
pub const roll_headings = "subscriber,name,from,until"
pub const uncounted_headings = "line,subscriber,name,score,reason\n"

// These share 1,000 rupees 60 to 40, and allow one entry each.
pub const one_contest = "{contest_headings}\nw1,1000,60 40,1\n"
pub const dated_contest = "{dated_headings}\nw1,1000,60 40,1,2027-01-08\n"

pub const two_clues = "1,தமிழ்,,\n2,மலை|குன்று,,"
pub const two_entries = ["subscriber,name,1,2", "S1,a,தமிழ்,மழை", "S2,b,தமிழ்,மலை"]
pub const two_winners = "subscriber,name,score,prize\nS2,b,5,600\nS1,a,4,400\n"

// A season with the one folder w1. `entries` are the lines of entries.csv and `clues` are the rows
// of the key, while `listed` is all of contests.csv and `roll` is all of subscribers.csv.
pub fn with_contest(
  entries: [Str],
  clues: Str = two_clues,
  listed: Str = one_contest,
  roll: Str? = none,
  scene: fn(),
) {
  (key, sent) = ("{key_headings}\n{clues}\n", "{entries.join("\n")}\n")
  var files: List<(Str, Str)> = [
    ("s/contests.csv", listed),
    ("s/w1/key.csv", key),
    ("s/w1/entries.csv", sent),
  ]
  if roll is some(subscribed) { files.push(("s/subscribers.csv", subscribed)) }
  with_files(files, scene)
}

// The same, with a date for the contest and a roll that has these rows.
pub fn with_roll(rows: Str, entries: [Str], scene: fn()) {
  with_contest(entries, listed: dated_contest, roll: "{roll_headings}\n{rows}\n", scene)
}

pub fn refused(message: Str) -> CommandResult {
  CommandResult { exit_code: 1, stderr: "puzzle: {message}\n" }
}
