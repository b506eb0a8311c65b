// Divides a fund among the best scores.
part proofs/prizes

pub type Rupees = Int where it >= 0
pub type Percent = Int where 1 <= it <= 100

// The part of the fund for the best score, the second best, and so on.
pub type Shares = List<Percent> where it.sum() == 100

// Prizes are paid in multiples of this many rupees.
pub type RoundTo = Int where it >= 1

// All who have one score, and what each of them receives.
pub data Tier { score: Int, winners: Size, prize: Rupees }

pub data Division { tiers: List<Tier>, carryover: Rupees }

pub fn prize_for(tiers: [Tier], score: Int) -> Rupees {
  claim if tiers.all(tier => tier.score != score) {
    result == 0
  } else {
    any tier in tiers { tier.score == score and tier.prize == result }
  }

  tiers.first_where(tier => tier.score == score)?.prize else 0
}

// A score of zero wins nothing.
fn awaits_tier(score: Int, lowest: Tier?) -> Bool {
  score > 0 and (lowest is not some(tier) or score < tier.score)
}

// Rounding down keeps the prizes equal, since nobody gets an odd rupee.
fn equal_part(fund: Rupees, share: Percent, winners: Size) -> Rupees {
  require winners > 0
  claim 100 * winners * result <= fund * share < 100 * winners * (result + 1)

  Int(i128(fund) * share / (i128(winners) * 100))
}

// The tiers run from the best score down, and skip nobody.
spec fn are_best_scores(tiers: [Tier], scores: [Int]) -> Bool {
  (every tier in tiers {
    tier.score > 0 and 0 < tier.winners == scores.count(s => s == tier.score)
  })
    and (every low in 0..tiers.size {
      every high in 0..low { tiers[high].score > tiers[low].score }
    })
    and every score in scores {
      if tiers.last() is some(lowest) and score >= lowest.score {
        any tier in tiers { tier.score == score }
      }
    }
}

spec fn pay_their_shares(tiers: [Tier], fund: Rupees, shares: Shares) -> Bool {
  tiers.size <= shares.size and every at, tier in tiers {
    tier.winners > 0
      and tier.prize == min(
        equal_part(fund, shares[at], tier.winners),
        if at == 0 { fund } else { tiers[at - 1].prize },
      )
  }
}

spec fn cost(tiers: [Tier]) -> Int { tiers.sum(tier => tier.winners * tier.prize) }

spec fn never_rise(tiers: [Tier]) -> Bool {
  every low in 0..tiers.size {
    every high in 0..low { tiers[high].prize >= tiers[low].prize }
  }
}

// The prizes before they're rounded to a contest's `round_to`.
fn in_whole_rupees(fund: Rupees, shares: Shares, scores: [Int]) -> Division {
  claim are_best_scores(result.tiers, scores) and pay_their_shares(result.tiers, fund, shares)
  claim result.tiers.size == shares.size or every score in scores {
    score <= 0 or any tier in result.tiers { tier.score == score }
  }

  claim cost(result.tiers) + result.carryover == fund and never_rise(result.tiers)

  var tiers = List<Tier>(), left: Int = fund
  for at, share in shares {
    invariant tiers.size == at
    invariant are_best_scores(tiers, scores) and pay_their_shares(tiers, fund, shares)
    invariant never_rise(tiers)

    // Every rupee has either been awarded or is still left.
    invariant cost(tiers) + left == fund

    score = scores.filter(other => awaits_tier(other, tiers.last())).max() else break
    winners = scores.count(other => other == score)

    // A crowded tier may pay little, and a lower score mustn't then pay more.
    ceiling = tiers.last()?.prize else fund
    tier = Tier { score, winners, prize: min(equal_part(fund, share, winners), ceiling) }
    tiers.push(tier)
    left -= winners * tier.prize
  }

  Division { tiers, carryover: left }
}

spec fn below(amount: Rupees, round_to: RoundTo) -> Int {
  claim result % round_to == 0 and 0 <= result <= amount < result + round_to

  amount - amount % round_to
}

// Halfway goes up.
spec fn nearest(amount: Rupees, round_to: RoundTo) -> Int {
  claim result % round_to == 0 and -round_to < 2 * (result - amount) <= round_to

  down = below(amount, round_to)
  if 2 * (amount - down) < round_to { down } else { down + round_to }
}

spec fn cost_at_least(tiers: [Tier], round_to: RoundTo) -> Int {
  tiers.sum(tier => tier.winners * below(tier.prize, round_to))
}

spec fn cost_at_nearest(tiers: [Tier], round_to: RoundTo) -> Int {
  tiers.sum(tier => tier.winners * nearest(tier.prize, round_to))
}

// A tier gets the nearest multiple if that doesn't pass the tier above, and leaves enough to pay
// the lower tiers rounded down. Otherwise it gets the multiple below.
spec fn are_rounded(tiers: [Tier], whole: [Tier], fund: Int, round_to: RoundTo) -> Bool {
  tiers.size <= whole.size and every at, tier in tiers {
    wanted = nearest(whole[at].prize, round_to)
    others = cost(tiers[..at]) + cost_at_least(whole[at + 1..], round_to)
    fits = others + tier.winners * wanted <= fund and (at == 0 or wanted <= tiers[at - 1].prize)
    tier.score == whole[at].score
      and tier.winners == whole[at].winners
      and tier.prize == if fits { wanted } else { below(whole[at].prize, round_to) }
  }
}

// Rounds each prize to the nearest multiple, unless that would overdraw the fund or pass the tier
// above. All the odd rupees are pooled first, so a lower tier's can pay for a higher one to go up.
fn Division.rounded(self, round_to: RoundTo) -> Division {
  spec fund = cost(@tiers) + @carryover
  proved require never_rise(@tiers), fund <= Int.max_value()
  proved require every tier in @tiers { tier.winners > 0 }
  claim never panics
  claim result.tiers.size == @tiers.size and are_rounded(result.tiers, @tiers, fund, round_to)
  claim cost(result.tiers) + result.carryover == fund and never_rise(result.tiers)

  prove cost_at_least(@tiers, round_to) + @tiers.sum(tier => tier.winners * (tier.prize % round_to))
    == cost(@tiers)
  prove cost_at_least(@tiers, round_to) >= 0
  var tiers = List<Tier>()
  var left: Rupees = @carryover + @tiers.sum(tier => tier.winners * (tier.prize % round_to))
  for at, tier in @tiers {
    invariant tiers.size == at and never_rise(tiers)
    invariant cost(tiers) + left + cost_at_least(@tiers[at..], round_to) == fund
    invariant are_rounded(tiers, @tiers, fund, round_to)

    odd = tier.prize % round_to
    var prize = tier.prize - odd
    prove cost_at_least(@tiers[at..], round_to)
      == tier.winners * prize + cost_at_least(@tiers[at + 1..], round_to)
    prove if at > 0 {
      prize == tiers[at - 1].prize or prize + round_to <= tiers[at - 1].prize
    } by {
      rounding_down_keeps_order(tier.prize, @tiers[at - 1].prize, round_to)
    }

    is_covered = i128(tier.winners) * round_to <= left
    has_room = tiers.last() is not some(above) or prize < above.prize
    if odd >= round_to - odd and is_covered and has_room {
      prize += round_to
      left -= tier.winners * round_to
    }

    tiers.push(Tier { ..tier, prize })
  }

  Division { tiers, carryover: left }
}

pub fn divide(fund: Rupees, shares: Shares, round_to: RoundTo, scores: [Int]) -> Division {
  spec whole_tiers = in_whole_rupees(fund, shares, scores).tiers
  claim result.tiers.size == whole_tiers.size
  claim are_rounded(result.tiers, whole_tiers, fund, round_to)
  claim if round_to == 1 { result == in_whole_rupees(fund, shares, scores) }

  // Every prize is a round sum, and rounding moves nobody's by as much as `round_to`.
  claim every tier in result.tiers { tier.prize % round_to == 0 }
  claim every score in scores {
    -round_to < prize_for(result.tiers, score) - prize_for(whole_tiers, score) < round_to
  }

  // Every prize is the nearest multiple, whenever the fund can pay for that.
  claim if cost_at_nearest(whole_tiers, round_to) <= fund {
    every at, tier in whole_tiers { result.tiers[at].prize == nearest(tier.prize, round_to) }
  }

  // No rupee is lost or made up, and nobody is paid less for doing better.
  claim scores.sum(score => prize_for(result.tiers, score)) + result.carryover == fund
  claim every mine in scores {
    every yours in scores {
      if mine >= yours {
        prize_for(result.tiers, mine) >= prize_for(result.tiers, yours)
      }
    }
  }

  whole = in_whole_rupees(fund, shares, scores)
  division = whole.rounded(round_to)
  proof tiers_pay_only_their_winners(division.tiers, scores)
  prove are_best_scores(division.tiers, scores)
  proof nearest_is_paid_if_affordable(division.tiers, whole.tiers, fund, round_to, whole.tiers.size)
  division
}
