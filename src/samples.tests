// Builds contests for the other tests.
import ./contest { Contest }
import ./mailbag { Entry, Mailbag, Subscriber }
import ./marking { Clue, Solution }
import ./tamil { Word }

// A contest that adds 1,000 rupees, shares them 60 to 40 and allows two entries each. `key` has a
// word for each clue, or "-" for a withdrawn one. An entry is a subscriber and then their answers.
pub fn sample_contest(key: Str, entries: [Str]) -> Contest {
  var clues = List<Clue>(), mail = Mailbag(2)
  for at, word in key.words().list() {
    clues.push(Clue {
      label: "{at + 1}",
      ruling: if word == "-" { :withdrawn } else { :stands(Solution { words: [Word(word)] }) },
    })
  }

  for line, entry in entries {
    words = entry.words().list()
    sender = Subscriber.read(words[0]) else panic("an entry begins with its sender")
    mail.add(sender, Entry { line, name: "", answers: words[1..].map(word => Word(word)) })
  }

  Contest { name: "sample", added: 1000, shares: [60, 40], clues, mail }
}
