import ./samples { sample_contest }

fn summary(outcome: Outcome) -> List<Text> {
  outcome.players.map(
    player => "{player.subscriber.number} scores {player.score}, wins {player.prize}"
  )
}

test "a subscriber wins once, by their best entry" {
  outcome = sample_contest("கடல்", ["a கடை", "b கடல்", "a கடல்", "b கடல்", "c கடன்"]).judge(100)
  expect summary(outcome)
    == ["A scores 3, wins 330", "B scores 3, wins 330", "C scores 2, wins 330"]
  expect outcome.carryover == 110
}

test "a right entry that's over the limit wins nothing" {
  outcome = sample_contest("கடல்", ["a மலை", "a நதி", "a கடல்"]).judge(0)
  expect summary(outcome) == ["A scores 0, wins 0"]
}
