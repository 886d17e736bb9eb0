// Why an argument that holds in every world is a bound. This is weak duality.

part of argument

spec fn Premise.value(self, statements: [Statement], world: World) -> Int {
  statement = statements.get(@statement) else return 0
  limit = if @multiple.value() > 0 { statement.low } else { statement.high }
  @multiple.value() * margin(statement.question, limit, world)
}

spec fn premises_sum(premises: [Premise], statements: [Statement], world: World) -> Int {
  premises.sum(premise => premise.value(statements, world))
}

spec fn Slack.value(self, diagram: Diagram, world: World) -> Int {
  search.total_paid(diagram, @penalties, world) - @budget.value()
}

// Dividing the premises' sum by this gives what their bets pay.
spec fn Argument.unit(self) -> Int {
  claim result > 0

  @scale.value() * @limit.denominator.value()
}

spec fn Argument.is_true_in(self, world: World, goal: Goal, statements: [Statement]) -> Bool {
  sum = premises_sum(@premises, statements, world)
  match goal {
    :chance(question) => sum <= @scale.value() * margin(question, @limit, world)
    :average(expectation) =>
      Rational { numerator: sum, denominator: @unit() }.is_at_most(expectation.spare(@limit, world))
  }
}

proof fn true_argument_settles(argument: Argument, goal: Goal, statements: [Statement]) {
  require every world: World { argument.is_true_in(world, goal, statements) }
  claim argument.settles(goal, statements)

  if goal is :chance(question) { sound_argument_is_bound(argument, question, statements) }
}

proof fn sound_argument_is_bound(argument: Argument, question: Question, statements: [Statement]) {
  require argument.is_sound(question, statements)
  claim is_lower_bound(argument.limit, question, statements)

  prove every other: Distribution {
    if other.satisfies_all(statements) { other.excess(question, argument.limit) >= 0 }
  } by {
    premises_gain(other, argument.premises, statements)
    combination.average_margin(other, question, argument.limit, argument.scale.value())
    sum_le(
      other.shares,
      share => share.weight.value() * premises_sum(argument.premises, statements, share.world),
      share => share.weight.value()
        * (argument.scale.value() * margin(question, argument.limit, share.world)),
    )
  }
}

// In a distribution that meets the statements, the premises' sum averages at least 0.
proof fn premises_gain(other: Distribution, premises: [Premise], statements: [Statement]) {
  require other.satisfies_all(statements)
  claim other.shares.sum(
    share => share.weight.value() * premises_sum(premises, statements, share.world)
  ) >= 0

  last = premises.last() else return
  earlier = premises[..premises.size - 1]
  premises_gain(other, earlier, statements)
  premise_gains(other, last, statements)
  combination.sum_of_two(
    other.shares,
    share => share.weight.value() * premises_sum(earlier, statements, share.world),
    share => share.weight.value() * last.value(statements, share.world),
    share => share.weight.value() * premises_sum(premises, statements, share.world),
  )
}

proof fn premise_gains(other: Distribution, premise: Premise, statements: [Statement]) {
  require other.satisfies_all(statements)
  claim other.shares.sum(share => share.weight.value() * premise.value(statements, share.world))
    >= 0

  statement = statements.get(premise.statement) else return
  limit = if premise.multiple.value() > 0 { statement.low } else { statement.high }
  combination.average_margin(other, statement.question, limit, premise.multiple.value())
}

// A combination keeps within the premises' sum as each is added, or left out because it's idle.
proof fn one_more_term(terms: [Term], term: Term, sum: Int, value: Int, unit: Int, world: World) {
  require unit > 0, term.weight.is_positive()
  require total_pay(terms, world).is_at_most(Rational { numerator: sum, denominator: unit })
  require term.pays(world).is_worth(Rational { numerator: value, denominator: unit })
  claim total_pay(if term.is_idle() { terms } else { terms + [term] }, world)
    .is_at_most(Rational { numerator: sum + value, denominator: unit })

  // Leaving out a term that can't lose only lowers the total.
  if term.is_idle() { prove value >= 0 }
}

proof fn sound_argument_backs(
  argument: Argument,
  reason: Combination,
  question: Question,
  statements: [Statement],
) {
  spec unit = argument.scale.value() * argument.limit.denominator.value()

  require argument.is_sound(question, statements)
  require every world: World {
    total_pay(reason.terms, world).is_at_most(Rational {
      numerator: premises_sum(argument.premises, statements, world),
      denominator: unit,
    })
  }

  claim reason.backs(question, :at_least, argument.limit)

  prove every world: World {
    total_pay(reason.terms, world)
      .is_at_most(combination.bet(question, :at_least, argument.limit, world))
  } by {
    sum = premises_sum(argument.premises, statements, world)
    rational.order_chains(
      total_pay(reason.terms, world),
      Rational { numerator: sum, denominator: unit },
      combination.bet(question, :at_least, argument.limit, world),
    )
  }
}

proof fn sound_argument_backs_average(
  argument: Argument,
  reason: Combination,
  expectation: Expectation,
  statements: [Statement],
) {
  require argument.is_sound_for_average(expectation, statements)
  require every world: World {
    total_pay(reason.terms, world).is_at_most(Rational {
      numerator: premises_sum(argument.premises, statements, world),
      denominator: argument.unit(),
    })
  }

  claim reason.backs_average(expectation, :at_least, argument.limit)
}
