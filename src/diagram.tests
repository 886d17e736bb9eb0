import random
import ./parse
import ./samples

test "a node holds in just the worlds where its event happens" (seed: u64) {
  var rng = random.new(seed), names = samples.numbered_names(5)
  rng.shuffle(edit names)
  var diagram = Diagram(names)
  for _ in 0..3 {
    event = samples.random_event(edit rng, names, 3)
    node = diagram.add(event)
    for world in samples.all_worlds(names) {
      expect diagram.follow(node, names.map(name => world.has(name))) == event.happens_in(world)
    }
  }
}

test "events that mean the same share a node" {
  (left, right) = each(
    ("not (a and b)", "not b or not a"),
    ("at least 2 of (a, b, c)", "a and b or a and c or b and c"),
    ("exactly 1 of (a, a)", "never"),
    ("a or not a", "always"),
  )

  var diagram = Diagram(["a", "b", "c"])
  expect diagram.add(parse.event(left)) == diagram.add(parse.event(right))
}
