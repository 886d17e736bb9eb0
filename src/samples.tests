// Random inputs that several modules' tests share.

import random { Rng }
import ./event { Amount, Comparison, Event, World }
import ./fraction { Fraction }

pub fn numbered_names(count: Size) -> List<Text> { List.filled_by(count, n => "e{n}") }

pub fn all_worlds(names: [Text]) -> List<World> {
  List.filled_by(1 << names.size, bits => {
    var world = Set<Text>()
    for at, name in names {
      if (bits >> at) & 1 == 1 { world.add(name) }
    }

    world
  })
}

pub fn random_event(edit rng: Rng, names: [Text], depth: Size) -> Event {
  if depth == 0 or rng.below(4) == 0 { return :named(names[rng.below(names.size)]) }
  if rng.below(4) == 0 { return :opposite(random_event(edit rng, names, depth - 1)) }
  if rng.below(6) == 0 {
    amounts = random_amounts(edit rng, names, depth - 1)
    return Event.total_is(amounts, Comparison.all[rng.below(5)], random_value(edit rng))
  }

  var parts = List<Event>()
  for _ in 0..[0, 1, 2, 2, 2, 2, 3, 3, 3, 4][rng.below(10)] {
    parts.push(random_event(edit rng, names, depth - 1))
  }

  match rng.below(7) {
    0 | 1 => :all_of(parts)
    2 | 3 => :any_of(parts)
    4 => :at_least(rng.below(4), parts)
    5 => :at_most(rng.below(3), parts)
    else => :exactly(rng.below(3), parts)
  }
}

pub fn random_amounts(edit rng: Rng, names: [Text], depth: Size) -> List<Amount> {
  List.filled_by(rng.below(6), _ => Amount {
    value: random_value(edit rng),
    event: random_event(edit rng, names, depth),
  })
}

// There are few of these, so a total is often exactly at its limit.
fn random_value(edit rng: Rng) -> Fraction {
  Fraction(rng.below(9) - 3, [1, 1, 1, 2, 3, 10][rng.below(6)])
}
