// Answers questions about an expected total.

part of model

// One end of an expected total's range. The example meets every statement, and has just this
// average. The reason shows that nothing beyond it is possible: it pays no more than the total
// minus this value (or, at the high end, this value minus the total), and never gains where the
// condition doesn't happen.
pub data ExpectedBound { value: Fraction, example: Distribution, reason: Combination }

// The unknown names and the ruled-out events are as in a `Range`. A name counts even if its amount
// is 0.
pub data ExpectedRange {
  low: ExpectedBound,
  high: ExpectedBound,
  unknown_names: List<Text>,
  ruled_out: List<Event> = [],
}

// Returns the least and the greatest average of the total that the statements allow. With a
// condition, that's among the distributions in which the condition can happen.
pub fn Model.expected_range(self, expectation: Expectation) -> ExpectedRange
    fails ImpossibleCondition {
  // The range covers every distribution that meets the statements.
  claim if succeeds {
    is_lower_average(result.low.value, expectation, @statements)
      and is_upper_average(result.high.value, expectation, @statements)
  }

  // It's the tightest range that does, since such a distribution reaches each end.
  claim if succeeds {
    result.low.is_reached(expectation, @statements)
      and result.high.is_reached(expectation, @statements)
  }

  // The reason at each end is made of the caller's statements, and holds in every world.
  claim if succeeds {
    result.low.is_shown(expectation, :at_least, @statements)
      and result.high.is_shown(expectation, :at_most, @statements)
  }

  // Each name in the question that no statement mentions is listed once, and no other name is.
  claim if succeeds {
    are_unknown_names(result.unknown_names, expectation.as_question(), @statements)
  }

  // So is each condition of a linked statement that can't happen, and no other event is.
  claim if succeeds {
    are_ruled_out(result.ruled_out, expectation.as_question(), @statements)
  }

  claim fails == is_impossible(expectation.given, @statements)
  claim if fails ImpossibleCondition(found) {
    found.condition == expectation.given and found.is_shown(@statements)
  }

  // The pieces have programs of their own, which take it for granted that the condition can happen.
  @require_possible(expectation.given)
  pieces = Pieces(@clusters, @links, expectation)
  low = lowest_average(pieces, @statements, expectation)
  negated = lowest_average(pieces, @statements, expectation.negated())
  spec mirror = negated
  high = ExpectedBound { ..negated, value: negated.value.neg() }
  proof {
    negated_bound_is_high(mirror, high, expectation.negated(), expectation, @statements)

    // The low end is a bound because its reason holds.
    shown_average_is_true(low, expectation, :at_least, @statements)

    // So is the high end.
    shown_average_is_true(high, expectation, :at_most, @statements)
  }

  question = expectation.as_question()
  ExpectedRange {
    low,
    high,
    unknown_names: @unknown_names(question),
    ruled_out: @ruled_out(question),
  }
}

// Putting the pieces together isn't proved, so the whole argument is tried in every world.
fn lowest_average(
  pieces: Pieces,
  statements: [Statement],
  expectation: Expectation,
) -> ExpectedBound {
  claim result.is_reached(expectation, statements)
  claim result.is_shown(expectation, :at_least, statements)

  (argument, found) = pieces.minimize(statements, expectation)
  if Critic(statements, pieces.members(), :average(expectation)).refute(argument) is not none {
    panic("the argument holds in every world")
  }

  example = checked(found, statements)
  if example.average(expectation) != argument.limit { panic("the example is at the bound") }
  ExpectedBound { value: argument.limit, example, reason: argument.combination(statements) }
}

// The example meets the statements, and has exactly the bound's average.
pub spec fn ExpectedBound.is_reached(
  self,
  expectation: Expectation,
  statements: [Statement],
) -> Bool {
  @example.satisfies_all(statements)
    and @example.weight_of(expectation.given) > 0
    and @example.surplus(expectation, @value) == 0
}

// The reason quotes the statements, and never pays more than the total has to spare.
pub spec fn ExpectedBound.is_shown(
  self,
  expectation: Expectation,
  side: Side,
  statements: [Statement],
) -> Bool {
  @reason.quotes(statements) and @reason.backs_average(expectation, side, @value)
}

// The lowest expected total is exactly minus the highest for the list with every amount negated.
pub proof fn low_is_minus_negated_high(
  model: Model,
  expectation: Expectation,
  negated: Expectation,
) {
  require negated.is_negation_of(expectation)
  claim if model.expected_range(expectation) returns range
      and model.expected_range(negated) returns mirror {
    range.low.value.value().is_worth(mirror.high.value.value().negated())
  }

  if model.expected_range(expectation) returns range
      and model.expected_range(negated) returns mirror {
    tight_averages_mirror(range.low, mirror.high, expectation, negated, model.statements)
  }
}

// Wherever it came from, a reason that quotes the statements and holds in every world can't back a
// false bound on an average.
pub proof fn shown_average_is_true(
  bound: ExpectedBound,
  expectation: Expectation,
  side: Side,
  statements: [Statement],
) {
  require bound.is_shown(expectation, side, statements)
  claim if side == :at_least {
    is_lower_average(bound.value, expectation, statements)
  } else {
    is_upper_average(bound.value, expectation, statements)
  }

  (limit, sign) = (bound.value, if side == :at_least { 1 } else { -1 })
  prove every other: Distribution {
    if other.satisfies_all(statements) { sign * other.surplus(expectation, limit) >= 0 }
  } by {
    combination.average_gains(
      bound.reason,
      statements,
      other,
      world => sign * expectation.spare(limit, world).numerator,
      denominator_of(expectation.amounts) * limit.denominator.value(),
    )
    average_spare(other, expectation, limit, sign)
  }
}
