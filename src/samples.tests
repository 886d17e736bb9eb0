// Random inputs that several modules' tests share.

import random { Rng }
import ./event { Event, World }

pub fn numbered_names(count: Size) -> List<Text> { List.filled_by(count, n => "e{n}") }

pub fn all_worlds(names: [Text]) -> List<World> {
  List.filled_by(1 << names.size, bits => {
    var world = Set<Text>()
    for at, name in names {
      if (bits >> at) & 1 == 1 { world.add(name) }
    }

    world
  })
}

pub fn random_event(edit rng: Rng, names: [Text], depth: Size) -> Event {
  if depth == 0 or rng.below(4) == 0 { return :named(names[rng.below(names.size)]) }
  if rng.below(4) == 0 { return :opposite(random_event(edit rng, names, depth - 1)) }

  var parts = List<Event>()
  for _ in 0..[0, 1, 2, 2, 2, 2, 3, 3, 3, 4][rng.below(10)] {
    parts.push(random_event(edit rng, names, depth - 1))
  }

  match rng.below(7) {
    0 | 1 => :all_of(parts)
    2 | 3 => :any_of(parts)
    4 => :at_least(rng.below(4), parts)
    5 => :at_most(rng.below(3), parts)
    else => :exactly(rng.below(3), parts)
  }
}
