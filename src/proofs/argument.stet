// Why an argument that holds in every world is a bound. This is weak duality.

part of argument

spec fn Premise.value(self, statements: [Statement], world: World) -> Int {
  statement = statements.get(@statement) else return 0
  limit = if @multiple.value() > 0 { statement.low } else { statement.high }
  @multiple.value() * margin(statement.question, limit, world)
}

spec fn premises_sum(premises: [Premise], statements: [Statement], world: World) -> Int {
  premises.sum(premise => premise.value(statements, world))
}

spec fn Slack.value(self, diagram: Diagram, world: World) -> Int {
  search.total_paid(diagram, @penalties, world) - @budget.value()
}

proof fn sound_argument_is_bound(argument: Argument, question: Question, statements: [Statement]) {
  require every world: World {
    premises_sum(argument.premises, statements, world)
      <= argument.scale.value() * margin(question, argument.limit, world)
  }

  claim is_lower_bound(argument.limit, question, statements)

  prove every other: Distribution {
    if other.satisfies_all(statements) { other.excess(question, argument.limit) >= 0 }
  } by {
    premises_gain(other, argument.premises, statements)
    average_margin(other, question, argument.limit, argument.scale.value())
    sum_le(
      other.shares,
      share => share.weight.value() * premises_sum(argument.premises, statements, share.world),
      share => share.weight.value()
        * (argument.scale.value() * margin(question, argument.limit, share.world)),
    )
  }
}

// In a distribution that meets the statements, the premises' sum averages at least 0.
proof fn premises_gain(other: Distribution, premises: [Premise], statements: [Statement]) {
  require other.satisfies_all(statements)
  claim other.shares.sum(
    share => share.weight.value() * premises_sum(premises, statements, share.world)
  ) >= 0

  last = premises.last() else return
  earlier = premises[..premises.size - 1]
  premises_gain(other, earlier, statements)
  premise_gains(other, last, statements)
  sum_of_two(
    other.shares,
    share => share.weight.value() * premises_sum(earlier, statements, share.world),
    share => share.weight.value() * last.value(statements, share.world),
    share => share.weight.value() * premises_sum(premises, statements, share.world),
  )
}

proof fn sum_of_two<T: Exact>(
  items: [T],
  one: fn(T) -> Int,
  other: fn(T) -> Int,
  both: fn(T) -> Int,
) {
  require every item in items { both(item) == one(item) + other(item) }
  claim items.sum(both) == items.sum(one) + items.sum(other)
}

proof fn premise_gains(other: Distribution, premise: Premise, statements: [Statement]) {
  require other.satisfies_all(statements)
  claim other.shares.sum(share => share.weight.value() * premise.value(statements, share.world))
    >= 0

  statement = statements.get(premise.statement) else return
  limit = if premise.multiple.value() > 0 { statement.low } else { statement.high }
  average_margin(other, statement.question, limit, premise.multiple.value())
}

proof fn average_margin(other: Distribution, question: Question, limit: Fraction, multiple: Int) {
  claim other.shares.sum(
    share => share.weight.value() * (multiple * margin(question, limit, share.world))
  ) == multiple * other.excess(question, limit)

  total_margin(other.shares, question, limit)
  sum_scaled(
    other.shares,
    multiple,
    share => share.weight.value() * margin(question, limit, share.world),
    share => share.weight.value() * (multiple * margin(question, limit, share.world)),
  )
}

proof fn total_margin(shares: [Share], question: Question, limit: Fraction) {
  claim shares.sum(share => share.weight.value() * margin(question, limit, share.world))
    == limit.denominator.value()
        * shares.sum(
          share => if happens(question.given, share.world)
              and happens(question.event, share.world) {
            share.weight.value()
          } else {
            0
          }
        )
      - limit.numerator.value() * shares.sum(share => if happens(question.given, share.world) {
        share.weight.value()
      } else {
        0
      })
}
