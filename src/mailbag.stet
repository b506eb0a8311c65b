// Sorts a contest's entries by who sent them, checks them against the roll, and applies the limit.
import ./roll { DatedRoll }
import ./subscribers { Subscriber }
import ./tamil { Word }

// `line` is where the entry is in its file, and `answers` are in the order of the key's clues.
pub data Entry { line: Size, name: Text, answers: List<Word> }

pub type EntryLimit = Int where it >= 1

// One subscriber's entries, in the order that they arrived.
pub data Bundle { counted: List<Entry>, over_limit: List<Entry> = [] } where counted.size > 0

pub fn Bundle.name(self) -> Str {
  claim result == (@counted.filter(entry => entry.name != "").first()?.name else "")

  named = @counted.first_where(entry => not entry.name.is_empty()) else return ""
  named.name
}

// Why an entry wasn't counted.
pub table Reason | label: Str {
  no_number      | "no number"
  not_on_roll    | "not on the roll"
  not_subscribed | "not subscribed"
  over_limit     | "over the limit"
}

pub data Uncounted { sender: Subscriber?, entry: Entry, reason: Reason }

// An entry that's set aside is in no bundle, and the results come from the bundles alone.
pub type Mailbag {
  pub readonly limit: EntryLimit,
  pub readonly roll: DatedRoll?,
  pub readonly bundles: Map<Subscriber, Bundle>,
  pub readonly set_aside: List<Uncounted>,
}
  // Nobody has more entries counted than the limit, and nobody loses one that's within it.
  claim every _, bundle in @bundles {
    bundle.counted.size <= @limit
      and (bundle.over_limit.is_empty() or bundle.counted.size == @limit)
  }

  // With a roll, nobody has an entry counted unless they were subscribed on the contest's date.
  claim every subscriber, _ in @bundles {
    if @roll is some(dated) { dated.roll.is_subscribed(subscriber, dated.date) }
  }

pub fn Mailbag.new(limit: EntryLimit, take roll: DatedRoll? = none) -> Mailbag {
  claim result.limit == limit and result.roll == old roll
  claim result.bundles.is_empty() and result.set_aside.is_empty()

  Mailbag { limit, roll, bundles: Map(), set_aside: [] }
}

// Without a roll, any number will do.
pub fn Mailbag.reason_to_set_aside(self, sender: Subscriber?) -> Reason? {
  claim (result == :no_number) == (sender is none) and result != :over_limit
  claim if sender is some(subscriber) {
    if @roll is some(dated) {
      (result is none) == dated.roll.is_subscribed(subscriber, dated.date)
        and (result == :not_on_roll) == not dated.roll.has(subscriber)
    } else {
      result is none
    }
  }

  subscriber = sender else return :no_number
  dated = try @roll
  if not dated.roll.has(subscriber) { return :not_on_roll }
  if dated.roll.is_subscribed(subscriber, dated.date) { none } else { :not_subscribed }
}

pub fn Mailbag.name_on_roll(self, subscriber: Subscriber) -> Str? {
  claim if @roll is some(dated) { result == dated.roll.name(subscriber) } else { result is none }

  dated = try @roll
  dated.roll.name(subscriber)
}

pub spec fn Mailbag.sent_by(self, subscriber: Subscriber) -> [Entry] {
  bundle = @bundles.get(subscriber) else return []
  bundle.counted + bundle.over_limit
}

spec fn Mailbag.times_counted(self, entry: Entry) -> Int {
  @bundles.values().sum(bundle => bundle.counted.count(other => other == entry))
}

spec fn Mailbag.times_uncounted(self, entry: Entry) -> Int {
  @set_aside.count(one => one.entry == entry)
    + @bundles.values().sum(bundle => bundle.over_limit.count(other => other == entry))
}

pub fn Mailbag.add(edit self, sender: Subscriber?, take entry: Entry) {
  claim @limit == old @limit and identical(@roll, old @roll)
  claim if (old self).reason_to_set_aside(sender) is some(reason) {
    identical(@bundles, old @bundles)
      and @set_aside == old @set_aside + [Uncounted { sender, entry: old entry, reason }]
  } else {
    sender is some(subscriber)
      and @sent_by(subscriber) == (old self).sent_by(subscriber) + [old entry]
      and @bundles.keys()
        == (old @bundles).keys() + (if (old @bundles).has(subscriber) { [] } else { [subscriber] })
      and @set_aside == old @set_aside
  }

  claim every other: Subscriber {
    if other != sender { @bundles.get(other) == (old @bundles).get(other) }
  }

  // The entry is either counted or uncounted, and never both. No earlier one changes sides.
  claim every any_entry: Entry {
    counted = @times_counted(any_entry) - (old self).times_counted(any_entry)
    uncounted = @times_uncounted(any_entry) - (old self).times_uncounted(any_entry)
    counted >= 0
      and uncounted >= 0
      and counted + uncounted == if any_entry == old entry { 1 } else { 0 }
  }

  if @reason_to_set_aside(sender) is some(reason) {
    @set_aside.push(Uncounted { sender, entry, reason })
    return
  }

  subscriber = sender else panic("an entry with no number is set aside")
  if edit @bundles.get(subscriber) is some(bundle) {
    if bundle.counted.size < @limit {
      bundle.counted.push(entry)
    } else {
      bundle.over_limit.push(entry)
    }
  } else {
    @bundles[subscriber] = Bundle { counted: [entry] }
  }
}

// In the order of the file.
pub fn Mailbag.uncounted(self) -> List<Uncounted> {
  claim every entry: Entry {
    result.count(one => one.entry == entry) == @times_uncounted(entry)
  }

  claim every at in 1..result.size { result[at - 1].entry.line <= result[at].entry.line }

  // Each has its own sender and reason.
  claim every one in result {
    @set_aside.has(one)
      or (one.reason == :over_limit
        and one.sender is some(sender)
        and @bundles.get(sender) is some(bundle)
        and bundle.over_limit.has(one.entry))
  }

  var listed = copy @set_aside
  for sender, bundle in @bundles {
    for entry in bundle.over_limit {
      listed.push(Uncounted { sender, entry, reason: :over_limit })
    }
  }

  listed.sort_by(one => one.entry.line)
  listed
}
