import ./mailbag { Entry }
import ./prizes { Rupees }
import ./samples { sample_contest, subscriber }
import ./tamil { Word }

test "a prize of one rupee is listed, and one that rounds down to nothing isn't" {
  week = sample_contest("கடல்", ["b கடல்", "c கடன்", "a கடல்", "d கடன்", "e மலை"], added: 4)
  outcome = week.judge(0)
  expect as_csv(outcome) == "subscriber,name,score,prize\nA,,3,1\nB,,3,1\n"
  expect outcome.carryover == 2
}

test "a contest that nobody wins has only the headings" {
  expect as_csv(sample_contest("கடல்", []).judge(0)) == "subscriber,name,score,prize\n"
}

// Reads the list back, as whoever pays from it would.
fn expect_list_to_add_up(added: Rupees, names: [Text]) {
  var week = sample_contest("கடல்", [], added)
  for line, name in names {
    sender = subscriber("{line}x{name}")
    week.mail.add(sender, Entry { line, name, answers: [Word(["கடல்", "கடன்", "கடை"][line % 3])] })
  }

  outcome = week.judge(0)
  rows = csv.rows(as_csv(outcome), ',')
  expect rows.all(row => row.size == 4)
  expect rows[1..].sum(row => row[3].to_int() else panic("a prize is a number")) + outcome.carryover
    == added
}

test "the printed prizes and the carryover add up to the fund" (added: Rupees, names: List<Text>) {
  expect_list_to_add_up(added, names)
}

test "a reader's name can't add a row or a prize to the list" {
  expect_list_to_add_up(1000, ["x,3,500\nS9,y", "x\",3,500\r\nS9,\"y", "\""])
}

test "a control character in a number doesn't get its subscriber paid twice" {
  outcome = sample_contest("கடல்", ["a\u{1b}c கடல்", "ac கடல்", "ac\u{1} கடல்"]).judge(0)
  expect as_csv(outcome) == "subscriber,name,score,prize\nAC,,3,600\n"
}

test "storing a number's letters another way doesn't get its subscriber paid twice" {
  (first, second) = each(("ஸ்ரீ1", "ஶ்ரீ1"), ("கோ1", "க\u{bc7}-\u{bbe}1"))
  outcome = sample_contest("கடல்", ["{first} கடல்", "{second} கடல்"]).judge(0)
  expect as_csv(outcome) == "subscriber,name,score,prize\n{first},,3,600\n"
}

test "a symbol in a number doesn't get its subscriber paid twice" {
  outcome = sample_contest("கடல்", ["S-1 கடல்", "S\u{2212}1 கடல்", "`S1 கடல்", "S|1 கடல்"]).judge(0)
  expect as_csv(outcome) == "subscriber,name,score,prize\nS1,,3,600\n"
}
