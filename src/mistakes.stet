// Finds the clues that fooled most people, and what those people wrote.
part proofs/mistakes

import ./contest { Contest }
import ./mailbag { Mailbag }
import ./marking { Solution }
import ./tamil { Word }

pub data WrongAnswer { word: Word, text: Text, people: Int }

// `fooled` counts the subscribers who gave a wrong answer in any counted entry, and `blank` those
// who gave no answer in all of them. The commonest wrong answer is first.
pub data ClueMistakes {
  label: Text,
  answer: Text,
  fooled: Int,
  blank: Int,
  wrong_answers: List<WrongAnswer>,
}

// The clue that fooled most people is first. Withdrawn clues are left out.
pub fn by_clue(week: Contest) -> List<ClueMistakes> {
  claim is_permutation(result, in_key_order(week))
  claim result.size == week.clues.count(clue => clue.ruling is not :withdrawn)
  claim every at in 1..result.size { result[at - 1].fooled >= result[at].fooled }

  // Nothing but the tallies decides the order, even of clues that tie.
  claim in_key_order(week) returns _ and result == hardest_first(in_key_order(week))

  hardest_first(in_key_order(week))
}

fn hardest_first(take found: List<ClueMistakes>) -> List<ClueMistakes> {
  claim is_permutation(result, old found)
  claim every at in 1..result.size { result[at - 1].fooled >= result[at].fooled }

  found.sort_by(clue => -clue.fooled)
  found
}

fn in_key_order(week: Contest) -> List<ClueMistakes> {
  claim every position in 0..week.clues.size { for_clue(week, position) returns _ }
  claim result == range_list(0, week.clues.size).filter_map(position => for_clue(week, position))
  claim result.size == week.clues.count(clue => clue.ruling is not :withdrawn)

  var found = List<ClueMistakes>()
  for position in 0..week.clues.size {
    if for_clue(week, position) is some(clue) { found.push(clue) }
  }

  found
}

fn for_clue(week: Contest, position: Size) -> ClueMistakes? {
  require position < week.clues.size
  claim match week.clues[position].ruling {
    :stands(solution) =>
      result == tally(week.clues[position].label, solution, answers_to(week.mail, position))
    :withdrawn => result is none
  }

  clue = week.clues[position]
  :stands(solution) = clue.ruling else return none
  tally(clue.label, solution, answers_to(week.mail, position))
}

// For each subscriber, what their counted entries say for one clue.
fn answers_to(mail: Mailbag, position: Size) -> List<List<Word>> {
  claim result.size == mail.bundles.size
  claim every at, bundle in mail.bundles.values() {
    result[at].size == bundle.counted.size
      and every nth, entry in bundle.counted { entry.answers.get(position) == result[at][nth] }
  }

  mail.bundles.map((_, bundle) => bundle.counted.map(entry => copy entry.answers[position]))
}

spec fn is_wrong(answer: Word, solution: Solution) -> Bool {
  answer.letters.size > 0 and not solution.words.has(answer)
}

// This is given just one clue's answers, so what was written for another can't affect it.
fn tally(label: Str, solution: Solution, given: [List<Word>]) -> ClueMistakes {
  claim result.label == label and result.answer == solution.words[0].text()
  claim result.fooled == given.count(mine => mine.any(answer => is_wrong(answer, solution)))
  claim result.blank == given.count(mine => mine.all(answer => answer.letters.size == 0))
  claim result.fooled + result.blank <= given.size

  // Each wrong answer is listed once, with how many people gave it, and nothing else is listed.
  claim result.wrong_answers.all_distinct(listed => listed.word)
  claim every listed in result.wrong_answers {
    is_wrong(listed.word, solution)
      and listed.text == listed.word.text()
      and 0 < listed.people == given.count(mine => mine.has(listed.word))
  }

  claim every mine in given {
    every answer in mine {
      if is_wrong(answer, solution) {
        any listed in result.wrong_answers { listed.word == answer }
      }
    }
  }

  claim every at in 1..result.wrong_answers.size {
    result.wrong_answers[at - 1].people >= result.wrong_answers[at].people
  }

  var people_by_word = Map<Word, Int>(), fooled = 0, blank = 0
  for at, answers in given {
    invariant every word: Word {
      people = given[..at].count(mine => mine.has(word))
      if is_wrong(word, solution) and people > 0 {
        people_by_word.get(word) == people
      } else {
        not people_by_word.has(word)
      }
    }

    // Both counts are of people, and not of entries.
    invariant fooled == given[..at].count(mine => mine.any(answer => is_wrong(answer, solution)))

    // Someone is blank only if all their entries are.
    invariant blank == given[..at].count(mine => mine.all(answer => answer.letters.size == 0))

    wrong = wrong_among(answers, solution)
    count_each(edit people_by_word, wrong)
    if not wrong.is_empty() { fooled += 1 }
    if answers.all(answer => answer.is_blank()) { blank += 1 }
  }

  var wrong_answers =
    people_by_word.map((word, people) => WrongAnswer { word, text: word.text(), people })
  wrong_answers.sort_by(answer => (-answer.people, answer.text[..]))
  ClueMistakes { label, answer: solution.printed().text(), fooled, blank, wrong_answers }
}

fn wrong_among(answers: [Word], solution: Solution) -> Set<Word> {
  claim every word: Word {
    result.has(word) == (answers.has(word) and is_wrong(word, solution))
  }

  var wrong = Set<Word>()
  for answer in answers {
    if not answer.is_blank() and not solution.accepts(answer) { _ = wrong.add(answer) }
  }

  wrong
}

fn count_each(edit counts: Map<Word, Int>, words: Set<Word>) {
  claim every word: Word {
    if words.has(word) {
      counts.get(word) is some(count) and count == ((old counts).get(word) else 0) + 1
    } else {
      counts.get(word) == (old counts).get(word)
    }
  }

  for word in words { counts.get_or_insert(word, 0) += 1 }
}
