// One week's contest, from its entries to what each subscriber has won.
import ./mailbag { Bundle, Entry, Mailbag }
import ./marking { Clue }
import ./prizes { RoundTo, Rupees, Shares, Tier }
import ./subscribers { Subscriber }

// `added` is the new money in the fund, without what the last contest carried over.
pub data Terms { name: Text, added: Rupees, shares: Shares, round_to: RoundTo = 1 }

pub data Contest { terms: Terms, clues: List<Clue>, mail: Mailbag }

pub data Player { subscriber: Subscriber, name: Text, score: Int, prize: Rupees }

pub type Outcome {
  pub readonly fund: Rupees,
  pub readonly tiers: List<Tier>,
  pub readonly players: List<Player>,
  pub readonly carryover: Rupees,
}
  claim @players.all_distinct(player => player.subscriber)
  claim @players.sum(player => player.prize) + @carryover == @fund
  claim every me in @players {
    every you in @players {
      (if me.score == you.score { me.prize == you.prize })
        and (if me.score > you.score { me.prize >= you.prize })
    }
  }

fn best_score(clues: [Clue], bundle: Bundle) -> Int {
  claim every entry in bundle.counted { marking.score(clues, entry.answers) <= result }
  claim any entry in bundle.counted { marking.score(clues, entry.answers) == result }

  bundle.counted.map(entry => marking.score(clues, entry.answers)).max()
    else panic("a bundle has a counted entry")
}

pub fn Contest.judge(self, brought_forward: Rupees) -> Outcome {
  require @terms.added <= Int.max_value() - brought_forward
  claim result.fund == @terms.added + brought_forward

  // Everyone who entered is there once, so nobody is left out or paid twice.
  claim result.players.map(player => player.subscriber) == @mail.bundles.keys()
  claim every player in result.players {
    @mail.bundles.get(player.subscriber) is some(bundle)
      and player.name == (@mail.name_on_roll(player.subscriber) else bundle.name())
      and player.score == best_score(@clues, bundle)
      and player.prize == prizes.prize_for(result.tiers, player.score)
  }

  // With a roll, nobody scores or is paid unless they were subscribed on the contest's date.
  claim every player in result.players {
    if @mail.roll is some(dated) { dated.roll.is_subscribed(player.subscriber, dated.date) }
  }

  claim every player in result.players { player.prize % @terms.round_to == 0 }
  claim result.tiers
    == prizes.divide(
      result.fund,
      @terms.shares,
      @terms.round_to,
      result.players.map(player => player.score),
    ).tiers

  fund = @terms.added + brought_forward
  unpaid = @mail.bundles.map((subscriber, bundle) => {
    name = @mail.name_on_roll(subscriber) else bundle.name()
    Player { subscriber, name, score: best_score(@clues, bundle), prize: 0 }
  })

  division = prizes.divide(fund, @terms.shares, @terms.round_to, unpaid.map(player => player.score))
  players = unpaid.map(player => {
    Player { ..player, prize: prizes.prize_for(division.tiers, player.score) }
  })

  Outcome { fund, tiers: division.tiers, players, carryover: division.carryover }
}

// The same contest, except for the entries set aside, and what was written for withdrawn clues or
// in entries over the limit.
pub spec fn Contest.counts_the_same_as(self, other: Contest) -> Bool {
  @terms.added == other.terms.added
    and @terms.shares == other.terms.shares
    and @terms.round_to == other.terms.round_to
    and @clues == other.clues
    and identical(@mail.roll, other.mail.roll)
    and @mail.bundles.keys() == other.mail.bundles.keys()
    and every at, bundle in @mail.bundles.values() {
      other.mail.bundles.values().get(at) is some(theirs) and count_the_same(@clues, bundle, theirs)
    }
}

spec fn count_the_same(clues: [Clue], a: Bundle, b: Bundle) -> Bool {
  a.counted.size == b.counted.size
    and every nth, entry in a.counted { differ_only_where_withdrawn(clues, entry, b.counted[nth]) }
}

spec fn differ_only_where_withdrawn(clues: [Clue], a: Entry, b: Entry) -> Bool {
  a.name == b.name
    and a.answers.size == clues.size
    and b.answers.size == clues.size
    and every at, clue in clues { clue.ruling is :withdrawn or a.answers[at] == b.answers[at] }
}

// Nothing calls this: it's a proof that two such contests stay alike as each entry arrives.
pub fn withdrawn_clues_change_no_counting(
  edit a: Contest,
  edit b: Contest,
  sender: Subscriber?,
  mine: Entry,
  yours: Entry,
) {
  proved require a.counts_the_same_as(b), a.mail.limit == b.mail.limit
  proved require differ_only_where_withdrawn(a.clues, mine, yours)
  claim a.counts_the_same_as(b)
  claim if sender is some(subscriber) and (old a).mail.reason_to_set_aside(sender) is none {
    a.mail.sent_by(subscriber) == (old a).mail.sent_by(subscriber) + [mine]
      and b.mail.sent_by(subscriber) == (old b).mail.sent_by(subscriber) + [yours]
  }

  a.mail.add(sender, mine)
  b.mail.add(sender, yours)
}

// Nothing calls this either. `b` is never sent the entry that `a` sets aside, and they stay alike.
// The proofs for withdrawn clues then give them the same prizes, standings and wrong answers.
pub fn entries_set_aside_change_no_counting(
  edit a: Contest,
  b: Contest,
  sender: Subscriber?,
  entry: Entry,
) {
  proved require a.counts_the_same_as(b), a.mail.reason_to_set_aside(sender) is not none
  claim a.counts_the_same_as(b)

  a.mail.add(sender, entry)
}

pub proof fn withdrawn_clues_change_no_prize(a: Contest, b: Contest, brought_forward: Rupees) {
  require a.counts_the_same_as(b), a.terms.added <= Int.max_value() - brought_forward
  require a.judge(brought_forward) returns _, b.judge(brought_forward) returns _
  claim a.judge(brought_forward) == b.judge(brought_forward)

  mine = a.judge(brought_forward).players
  yours = b.judge(brought_forward).players
  prove mine.size == yours.size
  prove every at in 0..mine.size {
    mine[at].score == yours[at].score and mine[at].name == yours[at].name
  } by {
    withdrawn_clues_change_no_player(
      a.clues,
      a.mail.bundles.values()[at],
      b.mail.bundles.values()[at],
    )
  }

  prove mine.map(player => player.score) == yours.map(player => player.score)
}

proof fn withdrawn_clues_change_no_player(clues: [Clue], a: Bundle, b: Bundle) {
  require count_the_same(clues, a, b)
  claim a.name() == b.name()
  claim if best_score(clues, a) returns mine and best_score(clues, b) returns yours {
    mine == yours
  }

  prove every nth in 0..a.counted.size {
    if marking.score(clues, a.counted[nth].answers) returns mine
        and marking.score(clues, b.counted[nth].answers) returns yours {
      mine == yours
    }
  } by {
    // Each entry scores the same, so the best one does.
    marking.withdrawn_clues_change_no_score(clues, a.counted[nth].answers, b.counted[nth].answers)
  }
}
