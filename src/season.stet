// Carries the fund from one contest to the next, and ranks the subscribers over all of them.
import ./contest { Contest, Outcome }
import ./mailbag { Subscriber }
import ./prizes { Rupees }

// `funds` is all the money that the contests so far have added.
pub type Season {
  pub readonly outcomes: List<Outcome> = [],
  pub readonly funds: Rupees = 0,
  pub readonly carryover: Rupees = 0,
}
  claim @outcomes.sum(outcome => outcome.players.sum(player => player.prize)) + @carryover == @funds
  claim @carryover == (@outcomes.last()?.carryover else 0)

pub data FundsTooLarge {}

pub fn Season.new() -> Season { Season {} }

pub fn Season.play(edit self, next: Contest) {
  claim fails == (old @funds + next.added > Int.max_value())
  claim if succeeds { @funds == old @funds + next.added }
  claim if succeeds {
    @outcomes.last() is some(last) and last.fund == old @carryover + next.added
  }

  // The new outcome is that of judging this contest, and the earlier ones stay as they were.
  claim if succeeds { @outcomes == old @outcomes + [next.judge(old @carryover)] }
  claim if fails { identical(self, old self) }

  funds = @funds.checked_add(next.added) else fail FundsTooLarge {}
  outcome = next.judge(@carryover)
  @funds = funds
  @carryover = outcome.carryover
  @outcomes.push(outcome)
}

pub data Standing {
  subscriber: Subscriber,
  name: Text = "",
  rank: Int = 0,
  contests: Int = 0,
  score: Int = 0,
  won: Rupees = 0,
}

// Best first. Equal totals share a rank, as in 1, 2, 2, 4.
pub fn Season.standings(self) -> List<Standing> {
  var totals = Map<Subscriber, Standing>()
  for outcome in @outcomes {
    for player in outcome.players {
      edit total =
        totals.get_or_insert(player.subscriber, Standing { subscriber: player.subscriber })
      total.contests += 1
      total.score += player.score
      total.won += player.prize
      if not player.name.is_empty() { total.name = player.name }
    }
  }

  var ranked = totals.values()
  ranked.sort_by(standing => (-standing.score, standing.subscriber.number[..]))
  for at in 0..ranked.size {
    is_tied = at > 0 and ranked[at].score == ranked[at - 1].score
    ranked[at].rank = if is_tied { ranked[at - 1].rank } else { at + 1 }
  }

  ranked
}
