import random
import ./parse
import ./samples

test "a node holds in just the worlds where its event happens" (seed: u64) {
  var rng = random.new(seed), names = samples.numbered_names(5)
  rng.shuffle(edit names)
  var diagram = Diagram(names)
  for _ in 0..3 {
    event = samples.random_event(edit rng, names, 3)
    node = diagram.add(event)
    for world in samples.all_worlds(names) {
      expect diagram.follow(node, names.map(name => world.has(name))) == event.happens_in(world)
    }
  }
}

test "events that mean the same share a node" {
  (left, right) = each(
    ("not (a and b)", "not b or not a"),
    ("at least 2 of (a, b, c)", "a and b or a and c or b and c"),
    ("exactly 1 of (a, a)", "never"),
    ("a or not a", "always"),
  )

  var diagram = Diagram(["a", "b", "c"])
  expect diagram.add(parse.event(left)) == diagram.add(parse.event(right))
}

// With this many items, most sums are found in a band that was made for another.
test "a limit holds in just the right worlds, when it's at or beside a world's total" (seed: u64) {
  var rng = random.new(seed), names = samples.numbered_names(7)
  amounts = List.filled_by(rng.below(12), _ => Amount {
    value: Fraction(rng.below(200) - 60, 100),
    event: samples.random_event(edit rng, names, rng.below(2)),
  })

  worlds = samples.all_worlds(names)
  limit =
    event.total_in(amounts, worlds[rng.below(worlds.size)]).add(Fraction(rng.below(3) - 1, 100))
  limited = Event.total_is(amounts, Comparison.all[rng.below(5)], limit)
  var diagram = Diagram(names)
  node = diagram.add(limited)
  for world in worlds {
    expect diagram.follow(node, names.map(name => world.has(name))) == limited.happens_in(world)
  }
}

// These have 2^26 sums, and the repeats would square that if each item were decided by itself.
test "a limit on unrelated amounts is built without trying their sums" {
  var rng = random.new(1), names = samples.numbered_names(26)
  amounts = (names + names).map(name => Amount {
    value: Fraction(rng.below(100_000_000), 100),
    event: :named(name),
  })

  var diagram = Diagram(names)
  _ = diagram.add(Event.total_is(amounts, :above, Fraction(13_000_000)))
  expect 1_000 < diagram.nodes.size < 30_000
}
