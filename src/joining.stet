// Joins distributions that have no name in common into one that agrees with each. A part is a pile
// of worlds, and those that are on top at the same time happen together. So the result has no more
// worlds than the parts do in all, where a product would multiply them.
//
// `joint` and `packed` differ in which world of a pile is on top.

part of distribution

// Parts are only trimmed if both their number and their common denominator are past these.
const most_untrimmed_parts = 200
const most_untrimmed_bits = 200

// Trimming leaves each probability a whole number of steps, of which there are this many in 1. A
// decimal usually is one already.
const grid_steps = 1_000_000_000_000_000_000

// Lines up the parts' outcomes as they're listed, from the last of each to the first. Each part may
// bring a long world of its own, so for thousands of parts, use `packed`.
internal fn Distribution.joint(parts: [List<Outcome>]) -> Distribution {
  total = denominator_of_all(parts)
  piles = parts.map(part => InOrder { shares: part.map(outcome => outcome.share_of(total)) })
  Distribution.of(overlaps(piles, total))
}

// Joins the heaviest world that's left of each part, which takes little memory however many there
// are. If the parts have two worlds each, every step takes at least half of what's left. So there's
// about one world for each bit of the common denominator, or 20 for six decimal places.
internal fn Distribution.packed(parts: [Distribution]) -> Distribution {
  outcomes = parts.map(part => part.outcomes())
  common = denominator_of_all(outcomes)
  is_trimmed =
    parts.size > most_untrimmed_parts and common.magnitude.bit_length() > most_untrimmed_bits
  var left = if is_trimmed { common.mul_int(grid_steps) } else { common }
  var weighted = outcomes.map(part => part.map(outcome => outcome.share_of(left)))

  var shares = if is_trimmed { trim(edit weighted, common) } else { List<Share>() }
  for share in shares { left = left.sub(share.weight) }

  piles = weighted.map(part => HeaviestFirst { shares: Heap.of(part, is_heavier) })
  shares.append(overlaps(piles, left))
  Distribution.of(if is_trimmed { merged(shares) } else { shares })
}

fn denominator_of_all(parts: [List<Outcome>]) -> Integer {
  common_denominator(parts.flat_map(part => part.map(outcome => outcome.probability)))
}

// Each pile's weights have to add up to `left`. Each step joins the top worlds, and uses up the
// lightest of them.
fn overlaps<P: Pile>(take piles: List<P>, take left: Integer) -> List<Share> {
  var shares = List<Share>()
  while not left.is_zero() {
    var overlap = Share { world: Set(), weight: left }
    for pile in piles {
      top = pile.top()
      overlap.world.add_all(top.world)
      if top.weight.compare(overlap.weight) < 0 { overlap.weight = top.weight }
    }

    for edit pile in piles { pile.use_up(overlap.weight) }
    left = left.sub(overlap.weight)
    shares.push(overlap)
  }

  shares
}

// What's left of one part. `use_up` takes some or all of the top world's weight.
trait Pile {
  top(self) -> read Share
  use_up(edit self, weight: Integer)
}

type InOrder { shares: List<Share> }

InOrder is Pile {
  fn top(self) -> read Share { @shares[@shares.size - 1] }

  fn use_up(edit self, weight: Integer) {
    last = @shares.size - 1
    rest = @shares[last].weight.sub(weight)
    if rest.is_zero() { _ = @shares.pop() } else { @shares[last].weight = rest }
  }
}

type HeaviestFirst { shares: Heap<Share> }

HeaviestFirst is Pile {
  fn top(self) -> read Share {
    @shares.peek() else panic("each part has the same weight left")
  }

  fn use_up(edit self, weight: Integer) {
    top = @shares.pop(is_heavier) else panic("each part has the same weight left")
    rest = top.weight.sub(weight)
    if not rest.is_zero() {
      @shares.push(Share { world: take top.world, weight: rest }, is_heavier)
    }
  }
}

fn is_heavier(one: Share, other: Share) -> Bool { one.weight.compare(other.weight) > 0 }

// Takes the same thin slice off each part, so that the weights which are left are whole numbers of
// steps, and returns the slice. It has a world for each remainder, but those worlds are short,
// since all the other parts are in their shortest ones.
fn trim(edit parts: [List<Share>], step: Integer) -> List<Share> {
  slice = step.mul_int(parts.sum(part => part.size))
  var usual = Share { world: Set(), weight: slice }
  for edit part in parts {
    part.sort_by(share => (share.weight.compare(slice) <= 0, share.world.size))
    usual.world.add_all(part[0].world)
  }

  // Parts with the same remainder in the same position can share a world.
  var worlds = Map<(Size, Integer), World>()
  for edit part in parts {
    var kept = List<Share>(), shortest = part[0].weight.sub(slice)
    for at in 1..part.size {
      (world, weight) = (part[at].world, part[at].weight)
      rest = (weight.div_rem_truncated(step) else panic("a step is above 0")).remainder
      if rest != weight { kept.push(Share { world, weight: weight.sub(rest) }) }
      if rest.is_zero() { continue }

      shortest = shortest.add(rest)
      edit joined = worlds.get_or_insert_by((at, rest), () => usual.world)
      joined.remove_all(part[0].world)
      joined.add_all(world)
    }

    kept.push(Share { world: part[0].world, weight: shortest })
    part = kept
  }

  var shares = List<Share>()
  for (_, weight), world in worlds {
    usual.weight = usual.weight.sub(weight)
    shares.push(Share { world, weight })
  }

  shares.push(usual)
  shares
}
