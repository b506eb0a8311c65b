// Finds the clues that fooled most people, and what those people wrote.
import ./contest { Contest }
import ./mailbag { Mailbag }
import ./marking { Solution }
import ./tamil { Word }

pub data WrongAnswer { text: Text, people: Int }

// `fooled` counts the subscribers who gave a wrong answer in any counted entry, and `blank` those
// who gave no answer in all of them. The commonest wrong answer is first.
pub data ClueMistakes {
  label: Text,
  answer: Text,
  fooled: Int,
  blank: Int,
  wrong_answers: List<WrongAnswer>,
}

// The clue that fooled most people is first. Withdrawn clues are left out.
pub fn by_clue(week: Contest) -> List<ClueMistakes> {
  var found = List<ClueMistakes>()
  for position, clue in week.clues {
    if clue.ruling is :stands(solution) {
      found.push(tally(week.mail, position, clue.label, solution))
    }
  }

  found.sort_by(clue => -clue.fooled)
  found
}

fn tally(mail: Mailbag, position: Size, label: Str, solution: Solution) -> ClueMistakes {
  var people_by_word = Map<Word, Int>(), fooled = 0, blank = 0
  for _, bundle in mail.bundles {
    var wrong = Set<Word>()
    for entry in bundle.counted {
      answer = entry.answers[position]
      if not answer.is_blank() and not solution.accepts(answer) { _ = wrong.add(answer) }
    }

    for word in wrong { people_by_word.increment(word) }
    if not wrong.is_empty() { fooled += 1 }
    if bundle.counted.all(entry => entry.answers[position].is_blank()) { blank += 1 }
  }

  var wrong_answers =
    people_by_word.map((word, people) => WrongAnswer { text: word.text(), people })
  wrong_answers.sort_by(answer => (-answer.people, answer.text[..]))
  ClueMistakes { label, answer: solution.printed().text(), fooled, blank, wrong_answers }
}
