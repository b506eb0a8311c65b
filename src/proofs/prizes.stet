// Lemmas for `divide`: each tier pays just its own winners, and rounding keeps the tiers in order.
part of prizes

proof fn tiers_pay_only_their_winners(tiers: [Tier], scores: [Int]) {
  require every tier in tiers { tier.winners == scores.count(score => score == tier.score) }
  require every low in 0..tiers.size {
    every high in 0..low { tiers[high].score > tiers[low].score }
  }

  claim scores.sum(score => prize_for(tiers, score)) == cost(tiers)

  if tiers.last() is some(last) {
    before = tiers[..tiers.size - 1]
    tiers_pay_only_their_winners(before, scores)
    new_tier_pays_only_its_winners(before, tiers, last, scores)
  }
}

proof fn new_tier_pays_only_its_winners(before: [Tier], after: [Tier], tier: Tier, scores: [Int]) {
  require after == before + [tier], every other in before { other.score != tier.score }
  claim scores.sum(score => prize_for(after, score))
    == scores.sum(score => prize_for(before, score))
      + scores.count(score => score == tier.score) * tier.prize

  if scores.last() is some(last) {
    new_tier_pays_only_its_winners(before, after, tier, scores[..scores.size - 1])
  }
}

proof fn rounding_down_keeps_order(low: Rupees, high: Rupees, round_to: RoundTo) {
  require low <= high
  claim below(low, round_to) == below(high, round_to)
    or below(low, round_to) + round_to <= below(high, round_to)
}

proof fn nearest_is_paid_if_affordable(
  tiers: [Tier],
  whole: [Tier],
  fund: Int,
  round_to: RoundTo,
  count: Int,
) {
  require 0 <= count <= tiers.size, never_rise(whole), are_rounded(tiers, whole, fund, round_to)
  claim if cost_at_nearest(whole, round_to) <= fund {
    cost(tiers[..count]) == cost_at_nearest(whole[..count], round_to)
      and every at in 0..count { tiers[at].prize == nearest(whole[at].prize, round_to) }
  }

  if count > 0 {
    last = count - 1
    nearest_is_paid_if_affordable(tiers, whole, fund, round_to, last)
    if last > 0 {
      rounding_down_keeps_order(whole[last].prize, whole[last - 1].prize, round_to)
    }

    prove cost_at_least(whole[count..], round_to) <= cost_at_nearest(whole[count..], round_to)
  }
}
