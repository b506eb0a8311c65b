// Carries the fund from one contest to the next, and ranks the subscribers over all of them.
part proofs/season

import ./contest { Contest, Outcome, Player }
import ./prizes { Rupees }
import ./subscribers { Subscriber }

// `funds` is all the money that the contests so far have added.
pub type Season {
  pub readonly outcomes: List<Outcome> = [],
  pub readonly funds: Rupees = 0,
  pub readonly carryover: Rupees = 0,
}
  claim @outcomes.sum(outcome => outcome.players.sum(player => player.prize)) + @carryover == @funds
  claim @carryover == (@outcomes.last()?.carryover else 0)

pub data FundsTooLarge {}

pub fn Season.new() -> Season { Season {} }

pub fn Season.play(edit self, next: Contest) {
  claim fails == (old @funds + next.terms.added > Int.max_value())
  claim if succeeds { @funds == old @funds + next.terms.added }
  claim if succeeds {
    @outcomes.last() is some(last) and last.fund == old @carryover + next.terms.added
  }

  // The new outcome is that of judging this contest, and the earlier ones stay as they were.
  claim if succeeds { @outcomes == old @outcomes + [next.judge(old @carryover)] }
  claim if fails { identical(self, old self) }

  funds = @funds.checked_add(next.terms.added) else fail FundsTooLarge {}
  outcome = next.judge(@carryover)
  @funds = funds
  @carryover = outcome.carryover
  @outcomes.push(outcome)
}

pub data Standing {
  subscriber: Subscriber,
  name: Text = "",
  rank: Int = 0,
  contests: Int = 0,
  score: Int = 0,
  won: Rupees = 0,
}

// Each subscriber's result in each contest, from the earliest contest on.
spec fn all_players(outcomes: [Outcome]) -> [Player] {
  outcomes.flat_map(outcome => outcome.players)
}

spec fn Standing.adds_up(self, players: [Player]) -> Bool {
  mine = players.filter(player => player.subscriber == @subscriber)
  0 < @contests == mine.size
    and @score == mine.sum(player => player.score)
    and @won == mine.sum(player => player.prize)
    and @name == (mine.filter(player => player.name != "").last()?.name else "")
}

// Everyone who entered is there once, with their own totals, and nobody else is.
spec fn are_totals(standings: [Standing], players: [Player]) -> Bool {
  standings.all_distinct(standing => standing.subscriber)
    and (every standing in standings { standing.adds_up(players) })
    and every player in players {
      any standing in standings { standing.subscriber == player.subscriber }
    }
}

spec fn is_best_first(standings: [Standing]) -> Bool {
  every low in 0..standings.size {
    every high in 0..low { standings[high].score >= standings[low].score }
  }
}

// Best first. Equal totals share a rank, as in 1, 2, 2, 4.
pub fn Season.standings(self) -> List<Standing> {
  claim are_totals(result, all_players(@outcomes)) and is_best_first(result)
  claim every me in result { me.rank == 1 + result.count(you => you.score > me.score) }

  // The standings show no rupee that wasn't paid, and leave none out.
  claim result.sum(standing => standing.won) + @carryover == @funds

  var sorted = add_up(@outcomes)
  sorted.sort_by(standing => (-standing.score, standing.subscriber.number[..]))
  with_ranks(sorted)
}

fn add_up(outcomes: [Outcome]) -> List<Standing> {
  claim are_totals(result, all_players(outcomes))
  claim result.sum(total => total.won)
    == outcomes.sum(outcome => outcome.players.sum(player => player.prize))

  var totals = Map<Subscriber, Standing>()
  for week, outcome in outcomes {
    invariant has_totals(totals, all_players(outcomes[..week]))

    for at, player in outcome.players {
      invariant has_totals(totals, all_players(outcomes[..week]) + outcome.players[..at])

      edit total =
        totals.get_or_insert(player.subscriber, Standing { subscriber: player.subscriber })
      total.contests += 1
      total.score += player.score
      total.won += player.prize
      if not player.name.is_empty() { total.name = player.name }
    }
  }

  proof sum_by_pieces(
    all_players(outcomes),
    outcomes.map(outcome => outcome.players),
    player => player.prize,
  )
  totals.values()
}

fn with_ranks(take sorted: List<Standing>) -> List<Standing> {
  proved require is_best_first(sorted)
  claim result.size == old sorted.size
  claim every at, me in result { me == Standing { ..(old sorted)[at], rank: me.rank } }
  claim every me in result {
    me.rank == 1 + (old sorted).count(you => you.score > me.score)
  }

  for at in 0..sorted.size {
    is_tied = at > 0 and sorted[at].score == sorted[at - 1].score
    sorted[at].rank = if is_tied { sorted[at - 1].rank } else { at + 1 }
  }

  sorted
}
