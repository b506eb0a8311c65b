// Returns each score's prize, and the carryover.
fn paid(fund: Rupees, shares: Shares, scores: [Int], round_to: RoundTo = 1) -> (List<Int>, Int) {
  division = divide(fund, shares, round_to, scores)
  (scores.map(score => Int(prize_for(division.tiers, score))), division.carryover)
}

test "the best scores share their tiers" {
  expect paid(1000, [50, 30, 20], [7, 9, 8, 6, 7]) == ([100, 500, 300, 0, 100], 0)
}

test "odd rupees carry over" {
  expect paid(1000, [100], [5, 5, 5]) == ([333, 333, 333], 1)
  expect paid(2, [100], [5, 5, 5]) == ([0, 0, 0], 2)
}

test "a tier that nobody reaches carries over, and zero wins nothing" {
  expect paid(1000, [50, 30, 20], [4, 0]) == ([500, 0], 500)
  expect paid(1000, [50, 30, 20], []) == ([], 1000)
}

test "a lone runner-up gets no more than each of a crowd of winners" {
  expect paid(1000, [60, 40], [9, 9, 9, 8]) == ([200, 200, 200, 200], 200)
}

test "the largest fund doesn't overflow" {
  expect paid(Int.max_value(), [100], [1]) == ([Int.max_value()], 0)
}

test "a prize goes to the nearest multiple, and halfway goes up" {
  (whole, round) = each((42, 40), (74, 70), (75, 80), (166, 170), (90, 90), (4, 0), (5, 10))
  expect paid(2 * whole, [50, 50], [1], round_to: 10) == ([round], 2 * whole - round)
}

test "a prize is worked out in whole rupees before it's rounded" {
  expect paid(338, [100], [5, 5, 5], round_to: 5) == ([110, 110, 110], 8)
}

test "what a lower tier gives up can pay for a higher one to go up" {
  expect paid(110, [60, 40], [9, 8], round_to: 10) == ([70, 40], 0)
}

test "a prize goes down if the fund can't pay for it to go up" {
  expect paid(1000, [100], [5; 6], round_to: 10) == (List.filled(6, 160), 40)
  expect paid(109, [60, 40], [9, 8], round_to: 10) == ([60, 40], 9)
  expect paid(99, [100], [5], round_to: 100) == ([0], 99)
}

test "if only one tier can go up, it's the better one" {
  expect paid(100, [65, 35], [9, 8], round_to: 10) == ([70, 30], 0)
}

test "a runner-up doesn't go up past winners who couldn't" {
  expect paid(280, [80, 20], [9, 9, 9, 9, 8], round_to: 10) == ([50, 50, 50, 50, 50], 30)
}

test "a tier that can't go up doesn't hold back a smaller prize that can" {
  expect paid(250, [90, 10], [9, 9, 9, 8], round_to: 10) == ([70, 70, 70, 30], 10)
}

test "the largest funds and multiples don't overflow" {
  most = Int.max_value()
  expect paid(most, [100], [1], round_to: 10) == ([most - 7], 7)
  expect paid(most, [100], [1], round_to: most) == ([most], 0)
  expect paid(most, [60, 40], [2, 1], round_to: most) == ([most, 0], 0)
  expect paid(most, [100], [1, 1], round_to: most - 1) == ([0, 0], most)
}
