// Who has subscribed, and when.
import time { Date }
import ./subscribers { Subscriber }

// It includes both days. An end that's none is open.
pub data Period { from: Date?, until: Date? }

pub type Roll { periods: Map<Subscriber, List<Period>> = Map() }

pub fn Roll.new() -> Roll { Roll {} }

pub fn Roll.add(edit self, subscriber: Subscriber, period: Period) {
  @periods.get_or_insert(subscriber, []).push(period)
}

// What one contest's entries are checked against. All of a season's contests share the roll.
pub data DatedRoll { roll: Frozen<Roll>, date: Date }
