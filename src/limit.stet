// Builds the node for a limit on a total.
//
// With unrelated amounts, nearly every choice of the names so far leaves a different sum to be
// reached. But sums that are close together usually leave the same event, so each node is kept with
// the whole band of sums that it's right for. For 20 amounts, that's thousands of steps and not
// millions.

part of diagram

// The total is at least some sum just where the node holds, for each sum that's above `above` and
// at most `up_to`. An end that's none is unlimited.
data Band { node: NodeId, above: Integer?, up_to: Integer? }

// A total has a whole value for each of its events. `bands` has what's known for each list of nodes
// that the choices so far can bring those events to, lowest band first. All of those nodes were
// already in the `base` diagram.
type Total {
  values: List<Integer>,
  bands: Map<List<NodeId>, List<Band>> = Map(),
  base: ProofOnly<Diagram>,
}

fn Diagram.add_limit(
  edit self,
  amounts: [Amount],
  comparison: Comparison,
  limit: Fraction,
) -> NodeId {
  claim @keeps(old self) and result < @nodes.size
  claim every world: World {
    @holds(result, world) == compares(total_of(amounts, world), comparison, limit.value())
  }

  unit = common_denominator(amounts.map(amount => amount.value) + [limit])
  var values = List<Integer>(), parts = List<NodeId>()
  for done, amount in amounts {
    invariant @keeps(old self) and values.size == done and parts.size == done
    invariant every at, part in parts { @stands_for(part, amounts[at].event) }
    invariant every at, value in values { is_scaled(value, amounts[at].value, unit) }

    values.push(amount.value.scaled(unit))
    parts.push(@add(amount.event))
  }

  sum = limit.scaled(unit)
  spec base = self
  prove every world: World {
    whole = won(base, values, parts, parts.size, world)
    limit.value().is_at_most(total_of(amounts, world)) == (whole >= sum.value())
      and total_of(amounts, world).is_at_most(limit.value()) == (whole <= sum.value())
  } by {
    won_is_total(base, values, parts, amounts, unit, parts.size, world)
    wholes_keep_order(
      total_of(amounts, world),
      won(base, values, parts, parts.size, world),
      limit.value(),
      sum.value(),
      unit.value(),
    )
  }

  var total = Total { values, base: proof_only(self) }
  reached = @reach(edit total, parts, sum).node
  passed = @reach(edit total, parts, sum.add_int(1)).node

  unless_passed = @choose(reached, constant(comparison.allows(0)), constant(comparison.allows(-1)))
  @choose(passed, constant(comparison.allows(1)), unless_passed)
}

fn constant(is_true: Bool) -> NodeId {
  if is_true { always_node } else { never_node }
}

// Returns the band that has this sum, for the total of the values whose parts hold.
fn Diagram.reach(edit self, edit total: Total, parts: [NodeId], sum: Integer) -> Band {
  proved require total.is_sound(self) and total.has_parts(parts)
  claim @keeps(old self) and total.is_sound(self) and total.is_same_as(old total)
  claim result.has(sum) and result.is_right(self, total.base, total.values, parts)

  if total.known_band(parts, sum, proof_only(self)) is some(band) { return band }

  level = parts.map(part => @nodes[part].level).min() else panic("an empty total is always known")

  // allow(may-not-terminate): Each call is on a later level than its caller.
  absent = @reach_after(edit total, parts, sum, level, false)
  present = @reach_after(edit total, parts, sum, level, true)
  band = Band {
    node: @intern(Node { level, if_absent: absent.node, if_present: present.node }),
    above: tighter(absent.above, present.above, 1),
    up_to: tighter(absent.up_to, present.up_to, -1),
  }

  edit bands = total.bands.get(parts) else panic("looking for a band starts its list")
  bands.insert(position(bands, sum), band)
  band
}

// The same, for just the worlds in which the name at `level` is as given.
fn Diagram.reach_after(
  edit self,
  edit total: Total,
  parts: [NodeId],
  sum: Integer,
  level: Size,
  is_present: Bool,
) -> Band {
  proved require total.is_sound(self) and total.has_parts(parts)
  claim @keeps(old self) and total.is_sound(self) and total.is_same_as(old total)
  claim result.has(sum) and result.node < @nodes.size
  claim every world: World {
    if has_level(@names, level, world) == is_present {
      result.is_right_in(self, won(total.base, total.values, parts, parts.size, world), world)
    }
  }

  (paid, rest) = @settle(total, parts, level, is_present)
  band = @reach(edit total, rest, sum.sub(paid))
  Band {
    node: band.node,
    above: band.above.map(end => end.add(paid)),
    up_to: band.up_to.map(end => end.add(paid)),
  }
}

// Returns what the parts pay once the name at `level` is known, and what's left of them. A part
// that has paid is dropped, so that both choices can leave the same parts.
fn Diagram.settle(
  self,
  total: Total,
  parts: [NodeId],
  level: Size,
  is_present: Bool,
) -> (Integer, List<NodeId>) {
  proved require @keeps(total.base) and total.has_parts(parts)
  claim total.has_parts(result.1)
  claim every world: World {
    if has_level(@names, level, world) == is_present {
      won(total.base, total.values, parts, parts.size, world)
        == result.0.value() + won(total.base, total.values, result.1, parts.size, world)
    }
  }

  var paid = Integer.from_int(0), rest = List<NodeId>()
  for at, part in parts {
    invariant rest.size == at and every node in rest { node < total.base.nodes.size }
    invariant every world: World {
      if has_level(@names, level, world) == is_present {
        won(total.base, total.values, parts, at, world)
          == paid.value() + won(total.base, total.values, rest, at, world)
      }
    }

    node = @step(part, level, is_present)
    if node == always_node { paid = paid.add(total.values[at]) }
    spec before = rest
    rest.push(if node == always_node { never_node } else { node })
    prove every world: World {
      won(total.base, total.values, rest, at, world)
        == won(total.base, total.values, before, at, world)
    } by {
      later_parts_are_ignored(total.base, total.values, rest, before, at, world)
    }
  }

  (paid, rest)
}

fn Total.known_band(
  edit self,
  parts: [NodeId],
  sum: Integer,
  diagram: ProofOnly<Diagram>,
) -> Band? {
  proved require @is_sound(diagram) and @has_parts(parts)
  claim @is_sound(diagram) and @is_same_as(old self)
  claim if result is some(band) {
    band.has(sum) and band.is_right(diagram, @base, @values, parts)
  }

  if not @bands.has(parts) { @bands[parts] = @outer_bands(parts, diagram) }
  bands = @bands[parts]
  band = bands[position(bands, sum)]
  if band.above is some(end) and sum.compare(end) <= 0 { none } else { band }
}

// Returns the position of the first band that doesn't end below the sum.
fn position(bands: [Band], sum: Integer) -> Size {
  bands.partition_point(band => band.up_to is some(end) and end.compare(sum) < 0)
}

// Returns the bands of the sums that are too low to miss, and those that are too high to reach.
fn Total.outer_bands(self, parts: [NodeId], diagram: ProofOnly<Diagram>) -> List<Band> {
  proved require @has_parts(parts)
  claim every band in result { band.is_right(diagram, @base, @values, parts) }

  var least = Integer.from_int(0), most = Integer.from_int(0)
  for at, part in parts {
    invariant every world: World {
      least.value() <= won(@base, @values, parts, at, world) <= most.value()
    }

    if part == never_node { continue }
    value = @values[at]
    if value.sign() < 0 { least = least.add(value) } else { most = most.add(value) }
  }

  [
    Band { node: always_node, above: none, up_to: least },
    Band { node: never_node, above: most, up_to: none },
  ]
}

// Returns the greater of two ends if the direction is 1, or the lesser if it's -1.
fn tighter(one: Integer?, other: Integer?, direction: Int) -> Integer? {
  (some(first), some(second)) = (one, other) else return one else other
  if first.compare(second) == direction { first } else { second }
}
