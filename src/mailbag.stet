// Sorts a contest's entries by who sent them, and applies the entry limit.
import unicode
import ./tamil { Word }

// A subscription number. Only `Subscriber.read` makes one, so that typing a number another way
// can't get around the entry limit.
pub type Subscriber { pub readonly number: Text }

// Returns none if nothing is left of what was typed.
pub fn Subscriber.read(typed: Str) -> Subscriber? {
  var number = ""
  for part in unicode.split_where(in_plain_characters(typed), unicode.is_punctuation_or_symbol) {
    // Punctuation and symbols only matter between digits, where they tell 12/345 from 123/45.
    if number.bytes.last()?.is_digit() == true and part.get(0)?.is_digit() == true {
      number.push('-')
    }

    number.add(part)
  }

  if number.is_empty() { return none }

  // A spreadsheet drops a plain number's leading zeros in some weeks and not in others.
  is_plain = number.bytes.all(byte => byte.is_digit())
  zeros = if is_plain { min(number.skip(0, "0"), number.size - 1) } else { 0 }
  Subscriber { number: tamil.compose(number[zeros..]) }
}

// Decomposed, in capitals and ASCII digits, with nothing invisible.
fn in_plain_characters(typed: Str) -> Text {
  var plain = ""
  for char in unicode.upper(unicode.nfkd(typed)).chars {
    if unicode.digit_value(char) is some(digit) {
      plain.add_int(digit)
    } else if not tamil.is_invisible(char) {
      plain.push_char(char)
    }
  }

  plain
}

// `line` is where the entry is in its file, and `answers` are in the order of the key's clues.
pub data Entry { line: Size, name: Text, answers: List<Word> }

pub type EntryLimit = Int where it >= 1

// One subscriber's entries, in the order that they arrived.
pub data Bundle { counted: List<Entry>, over_limit: List<Entry> = [] } where counted.size > 0

pub fn Bundle.name(self) -> Str {
  claim result == (@counted.filter(entry => entry.name != "").first()?.name else "")

  named = @counted.first_where(entry => not entry.name.is_empty()) else return ""
  named.name
}

pub type Mailbag { pub readonly limit: EntryLimit, pub readonly bundles: Map<Subscriber, Bundle> }
  // Nobody has more entries counted than the limit, and nobody loses one that's within it.
  claim every _, bundle in @bundles {
    bundle.counted.size <= @limit
      and (bundle.over_limit.is_empty() or bundle.counted.size == @limit)
  }

pub fn Mailbag.new(limit: EntryLimit) -> Mailbag {
  claim result.limit == limit and result.bundles.is_empty()

  Mailbag { limit, bundles: Map() }
}

pub spec fn Mailbag.sent_by(self, subscriber: Subscriber) -> [Entry] {
  bundle = @bundles.get(subscriber) else return []
  bundle.counted + bundle.over_limit
}

pub fn Mailbag.add(edit self, sender: Subscriber, take entry: Entry) {
  claim @sent_by(sender) == (old self).sent_by(sender) + [old entry]
  claim @limit == old @limit
  claim @bundles.keys()
    == (old @bundles).keys() + if (old @bundles).has(sender) { [] } else { [sender] }
  claim every other: Subscriber {
    if other != sender { @bundles.get(other) == (old @bundles).get(other) }
  }

  if edit @bundles.get(sender) is some(bundle) {
    if bundle.counted.size < @limit {
      bundle.counted.push(entry)
    } else {
      bundle.over_limit.push(entry)
    }
  } else {
    @bundles[sender] = Bundle { counted: [entry] }
  }
}
