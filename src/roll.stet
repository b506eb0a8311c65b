// Who has subscribed, and when.
import time { Date }
import ./subscribers { Subscriber }

// It includes both days. An end that's none is open.
pub data Period { from: Date?, until: Date? }

fn Period.includes(self, date: Date) -> Bool {
  (@from is not some(from) or from <= date) and (@until is not some(until) or date <= until)
}

pub type Roll {
  periods: Map<Subscriber, List<Period>> = Map(),
  names: Map<Subscriber, Text> = Map(),
}

pub fn Roll.new() -> Roll { Roll {} }

pub fn Roll.add(edit self, subscriber: Subscriber, name: Str, period: Period) {
  @periods.get_or_insert(subscriber, []).push(period)
  if not name.is_empty() { @names[subscriber] = name }
}

// The last one that was given for this number.
pub fn Roll.name(self, subscriber: Subscriber) -> Str? { @names.get(subscriber) }

pub fn Roll.has(self, subscriber: Subscriber) -> Bool { @periods.has(subscriber) }

pub fn Roll.is_subscribed(self, subscriber: Subscriber, date: Date) -> Bool {
  @periods.get(subscriber) is some(periods) and periods.any(period => period.includes(date))
}

// What one contest's entries are checked against. All of a season's contests share the roll.
pub data DatedRoll { roll: Frozen<Roll>, date: Date }
