// Returns each score's prize, and the carryover.
fn paid(fund: Rupees, shares: Shares, scores: [Int]) -> (List<Int>, Int) {
  division = divide(fund, shares, scores)
  (scores.map(score => Int(prize_for(division.tiers, score))), division.carryover)
}

test "the best scores share their tiers" {
  expect paid(1000, [50, 30, 20], [7, 9, 8, 6, 7]) == ([100, 500, 300, 0, 100], 0)
}

test "odd rupees carry over" {
  expect paid(1000, [100], [5, 5, 5]) == ([333, 333, 333], 1)
  expect paid(2, [100], [5, 5, 5]) == ([0, 0, 0], 2)
}

test "a tier that nobody reaches carries over, and zero wins nothing" {
  expect paid(1000, [50, 30, 20], [4, 0]) == ([500, 0], 500)
  expect paid(1000, [50, 30, 20], []) == ([], 1000)
}

test "a lone runner-up gets no more than each of a crowd of winners" {
  expect paid(1000, [60, 40], [9, 9, 9, 8]) == ([200, 200, 200, 200], 200)
}

test "the largest fund doesn't overflow" {
  expect paid(Int.max_value(), [100], [1]) == ([Int.max_value()], 0)
}
