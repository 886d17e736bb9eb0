// Answers questions about an expected total.

part of model

// One end of an expected total's range. The example meets every statement, and has just this
// average. The reason shows that nothing beyond it is possible: it pays no more than the total
// minus this value (or, at the high end, this value minus the total), and never gains where the
// condition doesn't happen.
pub data ExpectedBound { value: Fraction, example: Distribution, reason: Combination }

// The unknown names are as in a `Range`, and include those whose amount is 0.
pub data ExpectedRange { low: ExpectedBound, high: ExpectedBound, unknown_names: List<Text> }

ExpectedRange is Shown {
  fn text(self) -> Text { range_text(@low.value, @high.value, @unknown_names) }
}

// Returns the least and the greatest average of the total that the statements allow. With a
// condition, that's among the distributions in which the condition can happen.
pub fn Model.expected_range(self, expectation: Expectation) -> ExpectedRange
    fails ImpossibleCondition {
  _ = @focus_where_possible(Question { event: Event.always(), given: expectation.given })
  pieces = Pieces(@clusters, expectation)
  low = lowest_average(pieces, @statements, expectation)
  negated = lowest_average(pieces, @statements, expectation.negated())
  ExpectedRange {
    low,
    high: ExpectedBound { ..negated, value: negated.value.neg() },
    unknown_names: @unknown_names(expectation.as_question()),
  }
}

// Putting the pieces together isn't proved, so the whole argument is tried in every world.
fn lowest_average(
  pieces: Pieces,
  statements: [Statement],
  expectation: Expectation,
) -> ExpectedBound {
  (argument, found) = pieces.minimize(statements, expectation)
  if Critic(statements, :average(expectation)).refute(argument) is not none {
    panic("the argument holds in every world")
  }

  example = checked(found, statements)
  if example.average(expectation) != argument.limit { panic("the example is at the bound") }
  ExpectedBound { value: argument.limit, example, reason: argument.combination(statements) }
}
