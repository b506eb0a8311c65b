// Proves that a contest's prizes depend only on what counts: not on the entries that are set aside
// or over the limit, nor on what was written for a withdrawn clue.
part of contest

// The same contest, except for the entries set aside, and what was written for withdrawn clues or
// in entries over the limit.
pub spec fn Contest.counts_the_same_as(self, other: Contest) -> Bool {
  @terms.added == other.terms.added
    and @terms.shares == other.terms.shares
    and @terms.round_to == other.terms.round_to
    and @clues == other.clues
    and identical(@mail.roll, other.mail.roll)
    and @mail.bundles.keys() == other.mail.bundles.keys()
    and every at, bundle in @mail.bundles.values() {
      other.mail.bundles.values().get(at) is some(theirs) and count_the_same(@clues, bundle, theirs)
    }
}

spec fn count_the_same(clues: [Clue], a: Bundle, b: Bundle) -> Bool {
  a.counted.size == b.counted.size
    and every nth, entry in a.counted { differ_only_where_withdrawn(clues, entry, b.counted[nth]) }
}

spec fn differ_only_where_withdrawn(clues: [Clue], a: Entry, b: Entry) -> Bool {
  a.name == b.name
    and a.answers.size == clues.size
    and b.answers.size == clues.size
    and every at, clue in clues { clue.ruling is :withdrawn or a.answers[at] == b.answers[at] }
}

// Nothing calls this: it's a proof that two such contests stay alike as each entry arrives.
pub fn withdrawn_clues_change_no_counting(
  edit a: Contest,
  edit b: Contest,
  sender: Subscriber?,
  mine: Entry,
  yours: Entry,
) {
  proved require a.counts_the_same_as(b), a.mail.limit == b.mail.limit
  proved require differ_only_where_withdrawn(a.clues, mine, yours)
  claim a.counts_the_same_as(b)
  claim if sender is some(subscriber) and (old a).mail.reason_to_set_aside(sender) is none {
    a.mail.sent_by(subscriber) == (old a).mail.sent_by(subscriber) + [mine]
      and b.mail.sent_by(subscriber) == (old b).mail.sent_by(subscriber) + [yours]
  }

  a.mail.add(sender, mine)
  b.mail.add(sender, yours)
}

// Nothing calls this either. `b` is never sent the entry that `a` sets aside, and they stay alike.
// The `only_what_counts_decides` proofs then give them the same results.
pub fn entries_set_aside_change_no_counting(
  edit a: Contest,
  b: Contest,
  sender: Subscriber?,
  entry: Entry,
) {
  proved require a.counts_the_same_as(b), a.mail.reason_to_set_aside(sender) is not none
  claim a.counts_the_same_as(b)

  a.mail.add(sender, entry)
}

pub proof fn only_what_counts_decides_prizes(a: Contest, b: Contest, brought_forward: Rupees) {
  require a.counts_the_same_as(b), a.terms.added <= Int.max_value() - brought_forward
  require a.judge(brought_forward) returns _, b.judge(brought_forward) returns _
  claim a.judge(brought_forward) == b.judge(brought_forward)

  mine = a.judge(brought_forward).players
  yours = b.judge(brought_forward).players
  prove mine.size == yours.size
  prove every at in 0..mine.size {
    mine[at].score == yours[at].score and mine[at].name == yours[at].name
  } by {
    only_what_counts_decides_a_player(
      a.clues,
      a.mail.bundles.values()[at],
      b.mail.bundles.values()[at],
    )
  }

  prove mine.map(player => player.score) == yours.map(player => player.score)
}

proof fn only_what_counts_decides_a_player(clues: [Clue], a: Bundle, b: Bundle) {
  require count_the_same(clues, a, b)
  claim a.name() == b.name()
  claim if best_score(clues, a) returns mine and best_score(clues, b) returns yours {
    mine == yours
  }

  prove every nth in 0..a.counted.size {
    if marking.score(clues, a.counted[nth].answers) returns mine
        and marking.score(clues, b.counted[nth].answers) returns yours {
      mine == yours
    }
  } by {
    // Each entry scores the same, so the best one does.
    marking.withdrawn_clues_change_no_score(clues, a.counted[nth].answers, b.counted[nth].answers)
  }
}
