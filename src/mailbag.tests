import time { Date }
import ./roll { Period, Roll }
import ./samples { subscriber }

test "each subscriber's earliest entries count" {
  var mailbag = Mailbag(2)
  for line, sender in ["a1", "b2", "A1", "A-1", "b2", "a1"] {
    mailbag.add(subscriber(sender), Entry { line, name: "", answers: [] })
  }

  lines = mailbag.bundles.map(
    (_, bundle) => (
      bundle.counted.map(entry => entry.line),
      bundle.over_limit.map(entry => entry.line),
    )
  )
  expect lines == [([0, 2], [3, 5]), ([1, 4], [])]
}

test "a subscriber's name is the first that their counted entries give" {
  counted = ["", "மீனா", "கயல்"].map(name => Entry { line: 0, name, answers: [] })
  expect Bundle { counted }.name() == "மீனா"
}

// These cross the end of a year and of a month, where a later date has a smaller day or month.
const days = ["2026-12-31", "2027-01-01", "2027-01-31", "2027-02-01"]

test "an entry counts exactly when one of its number's periods includes the date" {
  // An end is a place in `days`, and is open if it's just outside them.
  ends = List.filled_by(2, _ => {
    from = each(-1..days.size)
    (from, each(max(from, 0)..=days.size))
  })

  var subscribed = Roll()
  for (from, until) in ends {
    period = Period {
      from: Date.parse(days.get(from) else ""),
      until: Date.parse(days.get(until) else ""),
    }

    subscribed.add(subscriber("a"), "", period)
    subscribed.add(subscriber("b"), "", Period { from: none, until: none })
  }

  for today, day in days {
    date = Date.parse(day) else panic("it's a real day")
    var mail = Mailbag(1, DatedRoll { roll: Frozen.of(subscribed), date })
    for line, sender in ["a", "b", "c", "", "a"] {
      mail.add(Subscriber.read(sender), Entry { line, name: "", answers: [] })
    }

    counted = mail.bundles.keys().map(sender => sender.number).join(" ")
    listed = mail.uncounted().map(one => "{one.entry.line} {one.reason.label}").join(", ")
    if ends.any(((from, until)) => from <= today <= until) {
      expect counted == "A B"
      expect listed == "2 not on the roll, 3 no number, 4 over the limit"
    } else {
      expect counted == "B"
      expect listed == "0 not subscribed, 2 not on the roll, 3 no number, 4 not subscribed"
    }
  }
}
