// Proves that what was written for a withdrawn clue changes no score.
part of marking

pub proof fn withdrawn_clues_change_no_score(clues: [Clue], mine: [Word], yours: [Word]) {
  require mine.size == clues.size, yours.size == clues.size
  require every at, clue in clues { clue.ruling is :withdrawn or mine[at] == yours[at] }
  claim score(clues, mine) == score(clues, yours)
}
