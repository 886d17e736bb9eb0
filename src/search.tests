import random
import ./event { Event }
import ./parse
import ./samples

test "the search agrees with trying every world" (seed: u64, has_little_memory: Bool) {
  var rng = random.new(seed), names = samples.numbered_names(1 + rng.below(6))
  var diagram = Diagram(names), events = List<(Event, Int)>(), penalties = List<Penalty>()
  for _ in 0..rng.below(12) {
    (event, cost) = (samples.random_event(edit rng, names, 2), rng.below(10))
    events.push((event, cost))
    penalties.push(Penalty { node: diagram.add(event), cost: Integer.from_int(cost) })
  }

  worlds = samples.all_worlds(names)
  costs = worlds.map(world => events.sum(((event, cost)) => if event.happens_in(world) {
    cost
  } else {
    0
  }))

  least = costs.min() else panic("there's always a world")
  words = if has_little_memory { 60 } else { memory_words }
  usual = worlds[rng.below(worlds.size)]
  for budget in [-1, 0, least - 1, least, least + 1, least + 3, 1000] {
    found = cheapest_world(diagram, penalties, Integer.from_int(budget), words, usual)
    expect (found is none) == (budget <= least)
    if found is some(is_present) {
      at = worlds.find_where(world => names.map(name => world.has(name)) == is_present)
      expect at.map(index => costs[index]) == least
    }
  }
}

test "a name that makes no difference is as it is in the usual world" (
  seed: u64,
  has_little_memory: Bool,
) {
  var rng = random.new(seed), used = samples.numbered_names(4), names = used + ["x", "y"]
  rng.shuffle(edit names)
  var diagram = Diagram(names), penalties = List<Penalty>()
  for _ in 0..rng.below(8) {
    node = diagram.add(samples.random_event(edit rng, used, 2))
    penalties.push(Penalty { node, cost: Integer.from_int(rng.below(4)) })
  }

  words = if has_little_memory { 60 } else { memory_words }
  usual = Set.of(names.filter(_ => rng.below(2) == 0))
  for budget in 1..8 {
    found = cheapest_world(diagram, penalties, Integer.from_int(budget), words, usual)
    if found is some(is_present) {
      world = diagram.world(is_present)
      expect ["x", "y"].all(name => world.has(name) == usual.has(name))
    }
  }
}

test "a diagram with no names has one world" {
  penalties = [Penalty { node: always_node, cost: Integer.from_int(2) }]
  expect cheapest_world(Diagram([]), penalties, Integer.from_int(2)) is none
  expect cheapest_world(Diagram([]), penalties, Integer.from_int(3)) == some([])
}

test "a ring of 201 names is searched without trying its worlds" {
  var diagram = Diagram(samples.numbered_names(201)), penalties = List<Penalty>()
  for n in 0..201 {
    agree = parse.event("not exactly 1 of (e{n}, e{(n + 1) % 201})")
    penalties.push(Penalty { node: diagram.add(agree), cost: Integer.from_int(500 - n) })
  }

  // The ring is odd, so some pair of neighbors has to agree, and the last is the cheapest.
  expect cheapest_world(diagram, penalties, Integer.from_int(300)) is none
  expect cheapest_world(diagram, penalties, Integer.from_int(301)) is some(world)
    and world[200] == world[0]
}
