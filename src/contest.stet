// One week's contest, from its entries to what each subscriber has won.
part proofs/contest

import ./mailbag { Bundle, Entry, Mailbag }
import ./marking { Clue }
import ./prizes { RoundTo, Rupees, Shares, Tier }
import ./subscribers { Subscriber }

// `added` is the new money in the fund, without what the last contest carried over.
pub data Terms { name: Text, added: Rupees, shares: Shares, round_to: RoundTo = 1 }

pub data Contest { terms: Terms, clues: List<Clue>, mail: Mailbag }

pub data Player { subscriber: Subscriber, name: Text, score: Int, prize: Rupees }

pub type Outcome {
  pub readonly fund: Rupees,
  pub readonly tiers: List<Tier>,
  pub readonly players: List<Player>,
  pub readonly carryover: Rupees,
}
  claim @players.all_distinct(player => player.subscriber)
  claim @players.sum(player => player.prize) + @carryover == @fund
  claim every me in @players {
    every you in @players {
      (if me.score == you.score { me.prize == you.prize })
        and (if me.score > you.score { me.prize >= you.prize })
    }
  }

fn best_score(clues: [Clue], bundle: Bundle) -> Int {
  claim every entry in bundle.counted { marking.score(clues, entry.answers) <= result }
  claim any entry in bundle.counted { marking.score(clues, entry.answers) == result }

  bundle.counted.map(entry => marking.score(clues, entry.answers)).max()
    else panic("a bundle has a counted entry")
}

pub fn Contest.judge(self, brought_forward: Rupees) -> Outcome {
  require @terms.added <= Int.max_value() - brought_forward
  claim result.fund == @terms.added + brought_forward

  // Everyone who entered is there once, so nobody is left out or paid twice.
  claim result.players.map(player => player.subscriber) == @mail.bundles.keys()
  claim every player in result.players {
    @mail.bundles.get(player.subscriber) is some(bundle)
      and player.name == (@mail.name_on_roll(player.subscriber) else bundle.name())
      and player.score == best_score(@clues, bundle)
      and player.prize == prizes.prize_for(result.tiers, player.score)
  }

  // With a roll, nobody scores or is paid unless they were subscribed on the contest's date.
  claim every player in result.players {
    if @mail.roll is some(dated) { dated.roll.is_subscribed(player.subscriber, dated.date) }
  }

  claim every player in result.players { player.prize % @terms.round_to == 0 }
  claim result.tiers
    == prizes.divide(
      result.fund,
      @terms.shares,
      @terms.round_to,
      result.players.map(player => player.score),
    ).tiers

  fund = @terms.added + brought_forward
  unpaid = @mail.bundles.map((subscriber, bundle) => {
    name = @mail.name_on_roll(subscriber) else bundle.name()
    Player { subscriber, name, score: best_score(@clues, bundle), prize: 0 }
  })

  division = prizes.divide(fund, @terms.shares, @terms.round_to, unpaid.map(player => player.score))
  players = unpaid.map(player => {
    Player { ..player, prize: prizes.prize_for(division.tiers, player.score) }
  })

  Outcome { fund, tiers: division.tiers, players, carryover: division.carryover }
}
