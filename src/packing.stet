// Joins thousands of separate distributions in little memory. A world lists all that happens in it,
// so if each part brought a long world of its own, as it may in `joint`, the memory would go by the
// square of their number.

part of distribution

// If there are more parts than this, and more bits in their common denominator, they're trimmed.
const many = 200

// Trimming leaves each probability a whole number of steps, of which there are this many in 1. A
// decimal usually is one already.
const grid_steps = 1_000_000_000_000_000_000

// Returns a distribution that agrees with each of the parts, which have no name in common. Each of
// its worlds joins the heaviest that's left of each part, and uses up the lightest of those.
//
// If the parts have two worlds each, that takes at least half of what's left. So there's about one
// world for each bit of the common denominator, or 20 for six decimal places.
internal fn Distribution.packed(parts: [Distribution]) -> Distribution {
  outcomes = parts.map(part => part.outcomes())
  common = common_denominator(outcomes.flat_map(part => part.map(outcome => outcome.probability)))
  is_trimmed = parts.size > many and common.magnitude.bit_length() > many
  var left = if is_trimmed { common.mul_int(grid_steps) } else { common }
  var weighted = outcomes.map(part => part.map(outcome => outcome.share_of(left)))

  var shares = if is_trimmed { trim(edit weighted, common) } else { List<Share>() }
  for share in shares { left = left.sub(share.weight) }

  var heaps = weighted.map(part => Heap.of(part, is_heavier))
  while not left.is_zero() {
    var overlap = Share { world: Set(), weight: left }
    for heap in heaps {
      top = heap.peek() else panic("each part has the same weight left")
      overlap.world.add_all(top.world)
      if top.weight.compare(overlap.weight) < 0 { overlap.weight = top.weight }
    }

    for edit heap in heaps {
      Share { world, weight } =
        heap.pop(is_heavier) else panic("each part has the same weight left")
      rest = weight.sub(overlap.weight)
      if not rest.is_zero() { heap.push(Share { world, weight: rest }, is_heavier) }
    }

    left = left.sub(overlap.weight)
    shares.push(overlap)
  }

  Distribution.of(if is_trimmed { merged(shares) } else { shares })
}

fn is_heavier(one: Share, other: Share) -> Bool { one.weight.compare(other.weight) > 0 }

// Takes the same thin slice off each part, so that the weights which are left are whole numbers of
// steps, and returns the slice. It has a world for each remainder, but those worlds are short,
// since all the other parts are in their shortest ones.
fn trim(edit parts: [List<Share>], step: Integer) -> List<Share> {
  slice = step.mul_int(parts.sum(part => part.size))
  var usual = Share { world: Set(), weight: slice }
  for edit part in parts {
    part.sort_by(share => (share.weight.compare(slice) <= 0, share.world.size))
    usual.world.add_all(part[0].world)
  }

  // Parts with the same remainder in the same position can share a world.
  var worlds = Map<(Size, Integer), World>()
  for edit part in parts {
    var kept = List<Share>(), shortest = part[0].weight.sub(slice)
    for at in 1..part.size {
      (world, weight) = (part[at].world, part[at].weight)
      rest = (weight.div_rem_truncated(step) else panic("a step is above 0")).remainder
      if rest != weight { kept.push(Share { world, weight: weight.sub(rest) }) }
      if rest.is_zero() { continue }

      shortest = shortest.add(rest)
      edit joined = worlds.get_or_insert_by((at, rest), () => usual.world)
      joined.remove_all(part[0].world)
      joined.add_all(world)
    }

    kept.push(Share { world: part[0].world, weight: shortest })
    part = kept
  }

  var shares = List<Share>()
  for (_, weight), world in worlds {
    usual.weight = usual.weight.sub(weight)
    shares.push(Share { world, weight })
  }

  shares.push(usual)
  shares
}
