import ./mailbag
import ./samples { sample_contest, subscriber }

test "what one contest doesn't pay joins the next one's fund" {
  var season = Season()
  season.play(sample_contest("கடல்", []))
  season.play(sample_contest("கடல்", ["a கடல்"]))
  season.play(sample_contest("கடல்", ["a கடல்", "b கடன்"]))
  expect season.outcomes.map(outcome => outcome.fund) == [1000, 2000, 1800]
  expect season.carryover == 0
}

test "standings add up each contest's best scores, and ties share a rank" {
  var season = Season()
  season.play(sample_contest("கடல்", ["c கடல்", "a கடல்", "a கடன்", "b கடை"]))
  season.play(sample_contest("மலை", ["d மழை", "b மலை", "a மலை"]))
  rows = season.standings().map(row => {
    "{row.rank} {row.subscriber.number}: {row.score} in {row.contests}, won {row.won}"
  })

  expect rows == [
    "1 A: 5 in 2, won 630",
    "2 B: 3 in 2, won 630",
    "2 C: 3 in 1, won 300",
    "4 D: 1 in 1, won 330",
  ]
}

test "funds that are too large to add up are refused" {
  var season = Season()
  season.play(sample_contest("கடல்", [], added: Int.max_value()))
  expect season.play(sample_contest("கடல்", [])) fails FundsTooLarge {}
  expect season.outcomes.size == 1 and season.carryover == Int.max_value()
}

test "the standings use the latest contest that gives a name, and its first counted one" {
  var season = Season()
  for names in [["old", "", ""], ["first", "second", ""], ["", "", "over the limit"]] {
    var week = sample_contest("", [])
    for line, name in names {
      week.mail.add(subscriber("a"), mailbag.Entry { line, name, answers: [] })
    }

    season.play(week)
  }

  expect season.standings().map(row => row.name) == ["first"]
}
