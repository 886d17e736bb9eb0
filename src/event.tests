import ./parse

test "each kind of event happens in the worlds that it should" {
  (a, b, c) = (each(false, true), each(false, true), each(false, true))
  var world = Set<Text>()
  if a { world.add("a") }
  if b { world.add("b") }
  if c { world.add("c") }
  parts: List<Event> = [:named("a"), :named("b"), :named("c")]

  expect Event.opposite(:named("a")).happens_in(world) == not a
  expect Event.all_of(parts).happens_in(world) == (a and b and c)
  expect Event.any_of(parts).happens_in(world) == (a or b or c)
  expect Event.at_least(2, parts).happens_in(world) == ((a and b) or (a and c) or (b and c))
  expect Event.at_most(2, parts).happens_in(world) == not (a and b and c)
  expect Event.exactly(0, parts).happens_in(world) == not (a or b or c)
  expect Event.always().happens_in(world) and not Event.any_of([]).happens_in(world)
}

test "a total counts each item, and is compared exactly" {
  amounts: List<Amount> = [
    Amount { value: Fraction(1, 10), event: :named("a") },
    Amount { value: Fraction(2, 10), event: :named("a") },
    Amount { value: Fraction(-5), event: :named("b") },
  ]

  world: World = Set.of(["a"])
  expect total_in(amounts, world) == Fraction(3, 10) and total_in([], world) == Fraction(0)
  expect total_in(amounts, Set.of(["a", "b"])) == Fraction(-47, 10)

  (limit, expected) = each((29, ">= >"), (30, ">= <= ="), (31, "<= <"))
  met = Comparison.all.filter(
    sign => Event.total_is(amounts, sign, Fraction(limit, 100)).happens_in(world)
  )
  expect met.map(sign => sign.symbol).join(" ") == expected
}

test "an event's names are listed once each, as they first appear, even if they change nothing" {
  event = parse.event("c and not (a or c) or at most 9 of (d, a) or total(0 if b, 1 if d) > 2")
  expect event.names() == ["c", "a", "d", "b"]
  expect Event.always().names().is_empty()
}
