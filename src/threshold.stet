// Builds the node for a limit on a total.
//
// With unrelated amounts, nearly every choice of the names so far leaves a different sum to be
// reached. But sums that are close together usually leave the same event, so each node is kept with
// the whole band of sums that it's right for. For 20 amounts, that's thousands of steps and not
// millions.

part of diagram

// The total is at least some sum just where the node holds, for each sum that's above `above` and
// at most `up_to`. An end that's none is unlimited.
data Band { node: NodeId, above: Integer?, up_to: Integer? }

// A total has a whole value for each of its events. `bands` has what's known for each list of nodes
// that the choices so far can bring those events to, lowest band first.
type Total { values: List<Integer> = [], bands: Map<List<NodeId>, List<Band>> = Map() }

fn Diagram.add_limit(
  edit self,
  amounts: [Amount],
  comparison: Comparison,
  limit: Fraction,
) -> NodeId {
  unit = common_denominator(amounts.map(amount => amount.value) + [limit])
  var total = Total {}, parts = List<NodeId>()
  for amount in amounts {
    total.values.push(amount.value.scaled(unit))
    parts.push(@add(amount.event))
  }

  reached = @reach(edit total, parts, limit.scaled(unit)).node
  passed = @reach(edit total, parts, limit.scaled(unit).add_int(1)).node

  unless_passed = @choose(reached, constant(comparison.allows(0)), constant(comparison.allows(-1)))
  @choose(passed, constant(comparison.allows(1)), unless_passed)
}

fn constant(is_true: Bool) -> NodeId {
  if is_true { always_node } else { never_node }
}

// Returns the band that has this sum, for the total of the values whose parts hold.
fn Diagram.reach(edit self, edit total: Total, parts: [NodeId], sum: Integer) -> Band {
  if total.known_band(parts, sum) is some(band) { return band }

  level = parts.map(part => @nodes[part].level).min() else panic("an empty total is always known")

  // allow(may-not-terminate): Each call is on a later level than its caller.
  absent = @reach_after(edit total, parts, sum, level, false)
  present = @reach_after(edit total, parts, sum, level, true)
  band = Band {
    node: @intern(Node { level, if_absent: absent.node, if_present: present.node }),
    above: tighter(absent.above, present.above, 1),
    up_to: tighter(absent.up_to, present.up_to, -1),
  }

  edit bands = total.bands.get(parts) else panic("looking for a band starts its list")
  bands.insert(position(bands, sum), band)
  band
}

// The same, for just the worlds in which the name at `level` is as given.
fn Diagram.reach_after(
  edit self,
  edit total: Total,
  parts: [NodeId],
  sum: Integer,
  level: Size,
  is_present: Bool,
) -> Band {
  // A part that now holds is paid and dropped, so that both choices can leave the same parts.
  var paid = Integer.from_int(0), rest = List<NodeId>()
  for at, part in parts {
    node = @step(part, level, is_present)
    if node == always_node { paid = paid.add(total.values[at]) }
    rest.push(if node == always_node { never_node } else { node })
  }

  band = @reach(edit total, rest, sum.sub(paid))
  Band {
    node: band.node,
    above: band.above.map(end => end.add(paid)),
    up_to: band.up_to.map(end => end.add(paid)),
  }
}

fn Total.known_band(edit self, parts: [NodeId], sum: Integer) -> Band? {
  if not @bands.has(parts) { @bands[parts] = outer_bands(@values, parts) }
  bands = @bands[parts]
  band = bands[position(bands, sum)]
  if band.above is some(end) and sum.compare(end) <= 0 { none } else { band }
}

// Returns the position of the first band that doesn't end below the sum.
fn position(bands: [Band], sum: Integer) -> Size {
  bands.partition_point(band => band.up_to is some(end) and end.compare(sum) < 0)
}

// Returns the bands of the sums that are too low to miss, and those that are too high to reach.
fn outer_bands(values: [Integer], parts: [NodeId]) -> List<Band> {
  var least = Integer.from_int(0), most = Integer.from_int(0)
  for at, part in parts {
    if part == never_node { continue }
    if values[at].sign() < 0 { least = least.add(values[at]) } else { most = most.add(values[at]) }
  }

  [
    Band { node: always_node, above: none, up_to: least },
    Band { node: never_node, above: most, up_to: none },
  ]
}

// Returns the greater of two ends if the direction is 1, or the lesser if it's -1.
fn tighter(one: Integer?, other: Integer?, direction: Int) -> Integer? {
  (some(first), some(second)) = (one, other) else return one else other
  if first.compare(second) == direction { first } else { second }
}
