// Sorts a contest's entries by who sent them, and applies the entry limit.
import ./subscribers { Subscriber }
import ./tamil { Word }

// `line` is where the entry is in its file, and `answers` are in the order of the key's clues.
pub data Entry { line: Size, name: Text, answers: List<Word> }

pub type EntryLimit = Int where it >= 1

// One subscriber's entries, in the order that they arrived.
pub data Bundle { counted: List<Entry>, over_limit: List<Entry> = [] } where counted.size > 0

pub fn Bundle.name(self) -> Str {
  claim result == (@counted.filter(entry => entry.name != "").first()?.name else "")

  named = @counted.first_where(entry => not entry.name.is_empty()) else return ""
  named.name
}

// Why an entry wasn't counted.
pub table Reason | label: Str {
  over_limit     | "over the limit"
}

pub data Uncounted { sender: Subscriber?, entry: Entry, reason: Reason }

pub type Mailbag { pub readonly limit: EntryLimit, pub readonly bundles: Map<Subscriber, Bundle> }
  // Nobody has more entries counted than the limit, and nobody loses one that's within it.
  claim every _, bundle in @bundles {
    bundle.counted.size <= @limit
      and (bundle.over_limit.is_empty() or bundle.counted.size == @limit)
  }

pub fn Mailbag.new(limit: EntryLimit) -> Mailbag {
  claim result.limit == limit and result.bundles.is_empty()

  Mailbag { limit, bundles: Map() }
}

pub spec fn Mailbag.sent_by(self, subscriber: Subscriber) -> [Entry] {
  bundle = @bundles.get(subscriber) else return []
  bundle.counted + bundle.over_limit
}

pub fn Mailbag.add(edit self, sender: Subscriber, take entry: Entry) {
  claim @sent_by(sender) == (old self).sent_by(sender) + [old entry]
  claim @limit == old @limit
  claim @bundles.keys()
    == (old @bundles).keys() + if (old @bundles).has(sender) { [] } else { [sender] }
  claim every other: Subscriber {
    if other != sender { @bundles.get(other) == (old @bundles).get(other) }
  }

  if edit @bundles.get(sender) is some(bundle) {
    if bundle.counted.size < @limit {
      bundle.counted.push(entry)
    } else {
      bundle.over_limit.push(entry)
    }
  } else {
    @bundles[sender] = Bundle { counted: [entry] }
  }
}

// In the order of the file.
pub fn Mailbag.uncounted(self) -> List<Uncounted> {
  var listed = List<Uncounted>()
  for sender, bundle in @bundles {
    for entry in bundle.over_limit {
      listed.push(Uncounted { sender, entry, reason: :over_limit })
    }
  }

  listed.sort_by(one => one.entry.line)
  listed
}
