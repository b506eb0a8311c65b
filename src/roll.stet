// Who has subscribed, and when.
import time { Date }
import ./subscribers { Subscriber }

// It includes both days. An end that's none is open.
pub data Period { from: Date?, until: Date? }

// 2027-01-08 is 20270108.
spec fn as_number(date: Date) -> Int { 10_000 * date.year + 100 * date.month + date.day }

fn Period.includes(self, date: Date) -> Bool {
  claim result
    == not ((@from is some(from) and as_number(date) < as_number(from))
      or (@until is some(until) and as_number(date) > as_number(until)))

  (@from is not some(from) or from <= date) and (@until is not some(until) or date <= until)
}

pub type Roll {
  periods: Map<Subscriber, List<Period>> = Map(),
  names: Map<Subscriber, Text> = Map(),
}

pub fn Roll.new() -> Roll {
  claim every anyone: Subscriber { not result.has(anyone) and result.name(anyone) is none }

  Roll {}
}

pub fn Roll.add(edit self, subscriber: Subscriber, name: Str, period: Period) {
  // A row adds its own days for its own number, and takes none away, whatever the rows before it.
  claim every anyone: Subscriber {
    every date: Date {
      @is_subscribed(anyone, date)
        == ((old self).is_subscribed(anyone, date)
          or (anyone == subscriber and period.includes(date)))
    }
  }

  claim every anyone: Subscriber {
    @has(anyone) == ((old self).has(anyone) or anyone == subscriber)
  }

  claim every anyone: Subscriber {
    if anyone == subscriber and name != "" {
      @name(anyone) == name
    } else {
      @name(anyone) == (old self).name(anyone)
    }
  }

  @periods.get_or_insert(subscriber, []).push(period)
  if not name.is_empty() { @names[subscriber] = name }
}

// The last one that was given for this number.
pub fn Roll.name(self, subscriber: Subscriber) -> Str? { @names.get(subscriber) }

pub fn Roll.has(self, subscriber: Subscriber) -> Bool { @periods.has(subscriber) }

pub fn Roll.is_subscribed(self, subscriber: Subscriber, date: Date) -> Bool {
  claim if result { @has(subscriber) }

  @periods.get(subscriber) is some(periods) and periods.any(period => period.includes(date))
}

// What one contest's entries are checked against. All of a season's contests share the roll.
pub data DatedRoll { roll: Frozen<Roll>, date: Date }
