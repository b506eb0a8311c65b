// Proves that the standings depend only on what counts, as `Contest.counts_the_same_as` defines it.
part of season

// Nothing calls this: it's a proof. The seasons stay equal, so it also covers every later contest.
pub fn only_what_counts_decides_standings(so_far: Season, a: Contest, b: Contest) -> Bool {
  proved require a.counts_the_same_as(b), a.terms.added <= Int.max_value() - so_far.funds
  claim succeeds and result

  var mine = copy so_far, yours = copy so_far
  mine.play(a)
  yours.play(b)
  proof contest.only_what_counts_decides_prizes(a, b, so_far.carryover)
  mine == yours and mine.standings() == yours.standings()
}

// What `add_up` knows of the players that it has seen so far.
spec fn has_totals(totals: Map<Subscriber, Standing>, players: [Player]) -> Bool {
  (every subscriber, total in totals { total.subscriber == subscriber and total.adds_up(players) })
    and (every player in players { totals.has(player.subscriber) })
    and totals.values().sum(total => total.won) == players.sum(player => player.prize)
}
