// What a band says, and why whole values stand for the amounts.

part of diagram

// The sum of the values whose parts hold, among the first `count`.
spec fn won(diagram: Diagram, values: [Integer], parts: [NodeId], count: Int, world: World) -> Int {
  decreases max(count, 0)

  if count <= 0 or count > min(values.size, parts.size) { return 0 }
  won(diagram, values, parts, count - 1, world)
    + if diagram.holds(parts[count - 1], world) { values[count - 1].value() } else { 0 }
}

spec fn Band.has(self, sum: Integer) -> Bool {
  (if @above is some(end) { end.value() < sum.value() })
    and if @up_to is some(end) { sum.value() <= end.value() }
}

// The total reaches every sum in the band if the node holds, and otherwise none of them.
spec fn Band.is_right_in(self, diagram: Diagram, total: Int, world: World) -> Bool {
  if diagram.holds(@node, world) {
    @up_to is some(end) and total >= end.value()
  } else {
    @above is some(end) and total <= end.value()
  }
}

spec fn Band.is_right(
  self,
  diagram: Diagram,
  base: Diagram,
  values: [Integer],
  parts: [NodeId],
) -> Bool {
  @node < diagram.nodes.size and every world: World {
    @is_right_in(diagram, won(base, values, parts, parts.size, world), world)
  }
}

spec fn Total.is_sound(self, diagram: Diagram) -> Bool {
  diagram.keeps(@base) and every parts, bands in @bands {
    every band in bands { band.is_right(diagram, @base, @values, parts) }
  }
}

spec fn Total.has_parts(self, parts: [NodeId]) -> Bool {
  parts.size == @values.size and every part in parts { part < @base.nodes.size }
}

spec fn Total.is_same_as(self, other: Total) -> Bool {
  @values == other.values and identical(@base, other.base)
}

spec fn Diagram.stands_for(self, id: NodeId, event: Event) -> Bool {
  id < @nodes.size and every world: World { @holds(id, world) == happens(event, world) }
}

spec fn is_scaled(whole: Integer, value: Fraction, unit: Integer) -> Bool {
  whole.value() * value.denominator.value() == value.numerator.value() * unit.value()
}

proof fn later_parts_are_ignored(
  diagram: Diagram,
  values: [Integer],
  parts: [NodeId],
  others: [NodeId],
  count: Int,
  world: World,
) {
  require 0 <= count <= min(parts.size, others.size),
    every at in 0..count { parts[at] == others[at] }
  decreases count
  claim won(diagram, values, parts, count, world) == won(diagram, values, others, count, world)

  if count > 0 {
    later_parts_are_ignored(diagram, values, parts, others, count - 1, world)
  }
}

proof fn won_is_total(
  diagram: Diagram,
  values: [Integer],
  parts: [NodeId],
  amounts: [Amount],
  unit: Integer,
  count: Int,
  world: World,
) {
  require unit.value() > 0,
    values.size == amounts.size,
    parts.size == amounts.size,
    0 <= count <= amounts.size
  require every at, part in parts { diagram.stands_for(part, amounts[at].event) }
  require every at, value in values { is_scaled(value, amounts[at].value, unit) }
  decreases count
  claim total_of(amounts[..count], world).is_worth(Rational {
    numerator: won(diagram, values, parts, count, world),
    denominator: unit.value(),
  })

  if count == 0 { return }
  won_is_total(diagram, values, parts, amounts, unit, count - 1, world)
  event.one_more_amount(
    amounts,
    count - 1,
    won(diagram, values, parts, count - 1, world),
    values[count - 1].value(),
    unit.value(),
    world,
  )
}

proof fn wholes_keep_order(total: Rational, whole: Int, limit: Rational, sum: Int, unit: Int) {
  require unit > 0, total.is_worth(Rational { numerator: whole, denominator: unit })
  require limit.is_worth(Rational { numerator: sum, denominator: unit })
  claim limit.is_at_most(total) == (whole >= sum)
  claim total.is_at_most(limit) == (whole <= sum)
}
