// Marks answers against the editor's key.
part proofs/marking

import ./tamil { Word }

// All that earns a clue's full marks. The first word is the printed answer, and the rest are other
// accepted answers and allowed spellings.
pub data Solution { words: List<Word> }
  where words.size > 0 and words.all(word => word.letters.size > 0)

pub type Ruling = stands(Solution) | withdrawn
pub data Clue { label: Text, ruling: Ruling }

pub fn Solution.printed(self) -> read Word { @words[0] }

// This doesn't depend on the spelling that a reader chose, so a longer one gains nothing.
pub fn Solution.full_marks(self) -> Size { @printed().letters.size }

pub fn Solution.accepts(self, answer: Word) -> Bool { @words.has(answer) }

fn letters_in_place(answer: Word, word: Word) -> Size {
  claim result == range_list(0, min(answer.letters.size, word.letters.size))
    .count(at => answer.letters[at] == word.letters[at])

  var count = 0
  for at in 0..min(answer.letters.size, word.letters.size) {
    if answer.letters[at] == word.letters[at] { count += 1 }
  }

  count
}

// A wrong answer is marked against whichever word it fits best.
pub fn Solution.marks(self, answer: Word) -> Size {
  claim result <= @words[0].letters.size
  claim (result == @words[0].letters.size) == @words.has(answer)
  claim if answer.is_blank() { result == 0 }
  claim every word in @words {
    result >= min(letters_in_place(answer, word), @words[0].letters.size - 1)
  }

  claim @words.has(answer) or any word in @words { result <= letters_in_place(answer, word) }

  if @accepts(answer) { return @full_marks() }
  var best = 0
  for word in @words { best = max(best, letters_in_place(answer, word)) }

  // The right word with extra letters after it has every letter in place, but is still wrong.
  min(best, @full_marks() - 1)
}

pub fn Clue.marks(self, answer: Word) -> Size {
  claim if @ruling is :stands(solution) { result == solution.marks(answer) } else { result == 0 }

  match @ruling {
    :stands(solution) => solution.marks(answer)
    :withdrawn => 0
  }
}

pub fn Clue.full_marks(self) -> Size {
  claim result == if @ruling is :stands(solution) { solution.words[0].letters.size } else { 0 }

  match @ruling {
    :stands(solution) => solution.full_marks()
    :withdrawn => 0
  }
}

pub fn score(clues: [Clue], answers: [Word]) -> Int {
  require answers.size == clues.size
  claim result == range_list(0, clues.size).sum(at => clues[at].marks(answers[at]))

  var total = 0
  for at, clue in clues { total += clue.marks(answers[at]) }
  total
}
