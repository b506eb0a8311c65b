// Proves that the wrong answers depend only on what counts, as `Contest.counts_the_same_as`
// defines it.
part of mistakes

pub proof fn only_what_counts_decides_wrong_answers(a: Contest, b: Contest) {
  require a.counts_the_same_as(b), by_clue(a) returns _, by_clue(b) returns _
  claim by_clue(a) == by_clue(b)

  // This brings in the claims of `in_key_order`, which say that each `for_clue` returns.
  prove in_key_order(a).size == in_key_order(b).size
  prove every position in 0..a.clues.size { for_clue(a, position) == for_clue(b, position) } by {
    same_tally(a, b, position)
  }

  prove in_key_order(a) == in_key_order(b)
}

proof fn same_tally(a: Contest, b: Contest, position: Size) {
  require a.counts_the_same_as(b), position < a.clues.size
  require for_clue(a, position) returns _, for_clue(b, position) returns _
  claim for_clue(a, position) == for_clue(b, position)

  if a.clues[position].ruling is not :withdrawn {
    mine = answers_to(a.mail, position)
    yours = answers_to(b.mail, position)
    prove every at in 0..mine.size { mine[at] == yours[at] }
  }
}
