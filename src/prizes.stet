// Divides a fund among the best scores.

pub type Rupees = Int where it >= 0
pub type Percent = Int where 1 <= it <= 100

// The part of the fund for the best score, the second best, and so on.
pub type Shares = List<Percent> where it.sum() == 100

// Prizes are paid in multiples of this many rupees.
pub type RoundTo = Int where it >= 1

// All who have one score, and what each of them receives.
pub data Tier { score: Int, winners: Size, prize: Rupees }

pub data Division { tiers: List<Tier>, carryover: Rupees }

pub fn prize_for(tiers: [Tier], score: Int) -> Rupees {
  claim if tiers.all(tier => tier.score != score) {
    result == 0
  } else {
    any tier in tiers { tier.score == score and tier.prize == result }
  }

  tiers.first_where(tier => tier.score == score)?.prize else 0
}

pub fn divide(fund: Rupees, shares: Shares, round_to: RoundTo, scores: [Int]) -> Division {
  in_whole_rupees(fund, shares, scores).rounded(round_to)
}

// A score of zero wins nothing.
fn awaits_tier(score: Int, lowest: Tier?) -> Bool {
  score > 0 and (lowest is not some(tier) or score < tier.score)
}

// Rounding down keeps the prizes equal, since nobody gets an odd rupee.
fn equal_part(fund: Rupees, share: Percent, winners: Size) -> Rupees {
  require winners > 0
  claim 100 * winners * result <= fund * share < 100 * winners * (result + 1)

  Int(i128(fund) * share / (i128(winners) * 100))
}

// The tiers run from the best score down, and skip nobody.
spec fn are_best_scores(tiers: [Tier], scores: [Int]) -> Bool {
  (every tier in tiers {
    tier.score > 0 and 0 < tier.winners == scores.count(s => s == tier.score)
  })
    and (every low in 0..tiers.size {
      every high in 0..low { tiers[high].score > tiers[low].score }
    })
    and every score in scores {
      if tiers.last() is some(lowest) and score >= lowest.score {
        any tier in tiers { tier.score == score }
      }
    }
}

spec fn pay_their_shares(tiers: [Tier], fund: Rupees, shares: Shares) -> Bool {
  tiers.size <= shares.size and every at, tier in tiers {
    tier.winners > 0
      and tier.prize == min(
        equal_part(fund, shares[at], tier.winners),
        if at == 0 { fund } else { tiers[at - 1].prize },
      )
  }
}

fn in_whole_rupees(fund: Rupees, shares: Shares, scores: [Int]) -> Division {
  claim are_best_scores(result.tiers, scores) and pay_their_shares(result.tiers, fund, shares)
  claim result.tiers.size == shares.size or every score in scores {
    score <= 0 or any tier in result.tiers { tier.score == score }
  }

  // No rupee is lost or made up, and nobody is paid less for doing better.
  claim scores.sum(score => prize_for(result.tiers, score)) + result.carryover == fund
  claim every mine in scores {
    every yours in scores {
      if mine >= yours {
        prize_for(result.tiers, mine) >= prize_for(result.tiers, yours)
      }
    }
  }

  var tiers = List<Tier>(), left: Int = fund
  for at, share in shares {
    invariant tiers.size == at
    invariant are_best_scores(tiers, scores) and pay_their_shares(tiers, fund, shares)
    invariant every low in 0..at {
      every high in 0..low { tiers[high].prize >= tiers[low].prize }
    }

    // Every rupee has either been awarded or is still left.
    invariant scores.sum(other => prize_for(tiers, other)) + left == fund

    score = scores.filter(other => awaits_tier(other, tiers.last())).max() else break
    winners = scores.count(other => other == score)

    // A crowded tier may pay little, and a lower score mustn't then pay more.
    ceiling = tiers.last()?.prize else fund
    tier = Tier { score, winners, prize: min(equal_part(fund, share, winners), ceiling) }
    spec before = tiers
    tiers.push(tier)
    left -= winners * tier.prize
    proof new_tier_pays_only_its_winners(before, tiers, tier, scores)
  }

  Division { tiers, carryover: left }
}

proof fn new_tier_pays_only_its_winners(before: [Tier], after: [Tier], tier: Tier, scores: [Int]) {
  require after == before + [tier], every other in before { other.score != tier.score }
  claim scores.sum(score => prize_for(after, score))
    == scores.sum(score => prize_for(before, score))
      + scores.count(score => score == tier.score) * tier.prize

  if scores.last() is some(last) {
    new_tier_pays_only_its_winners(before, after, tier, scores[..scores.size - 1])
  }
}

// Rounds each prize to the nearest multiple, unless that would overdraw the fund or pass the tier
// above. All are rounded down first, so that what one tier gives up can pay for another to go up.
fn Division.rounded(self, round_to: RoundTo) -> Division {
  var tiers = List<Tier>()
  var left: Rupees = @carryover + @tiers.sum(tier => tier.winners * (tier.prize % round_to))
  for tier in @tiers {
    odd = tier.prize % round_to
    var prize = tier.prize - odd
    is_covered = i128(tier.winners) * round_to <= left
    has_room = tiers.last() is not some(above) or prize < above.prize
    if odd >= round_to - odd and is_covered and has_room {
      prize += round_to
      left -= tier.winners * round_to
    }

    tiers.push(Tier { ..tier, prize })
  }

  Division { tiers, carryover: left }
}
