fn subscriber(typed: Str) -> Subscriber { Subscriber.read(typed) else panic("it isn't blank") }

test "each subscriber's earliest entries count" {
  var mailbag = Mailbag(2)
  for line, sender in ["a1", "b2", "A1", "A-1", "b2", "a1"] {
    mailbag.add(subscriber(sender), Entry { line, name: "", answers: [] })
  }

  lines = mailbag.bundles.map(
    (_, bundle) => (
      bundle.counted.map(entry => entry.line),
      bundle.over_limit.map(entry => entry.line),
    )
  )
  expect lines == [([0, 2], [3, 5]), ([1, 4], [])]
}

test "a subscriber's name is the first that their counted entries give" {
  counted = ["", "மீனா", "கயல்"].map(name => Entry { line: 0, name, answers: [] })
  expect Bundle { counted }.name() == "மீனா"
}
