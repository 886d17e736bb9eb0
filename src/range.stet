// Answers questions about a probability.

part of model

// One end of a range. The example meets every statement, and gives the question just this
// probability. The reason shows that nothing beyond it is possible: in every world, it pays no more
// than a bet of weight 1 that the question is at least (or, at the high end, at most) this.
pub data Bound { probability: Probability, example: Distribution, reason: Combination }

// The unknown names are those in the question that no statement mentions, which are often
// misspelled. The ruled-out events are the conditions of linked statements that can't happen, which
// is often because those disagree. Each is listed once, in the order in which they first appear.
pub data Range { low: Bound, high: Bound, unknown_names: List<Text>, ruled_out: List<Event> = [] }

// Returns the least and the greatest probability that the statements allow. For a conditional
// question, that's among the distributions in which the condition can happen.
pub fn Model.range(self, question: Question) -> Range fails ImpossibleCondition {
  // Independence isn't assumed: the range covers every distribution that meets the statements.
  claim if succeeds {
    is_lower_bound(result.low.probability, question, @statements)
      and is_upper_bound(result.high.probability, question, @statements)
  }

  // It's the tightest range that does, since such a distribution reaches each end.
  claim if succeeds {
    result.low.is_reached(question, @statements) and result.high.is_reached(question, @statements)
  }

  // The reason at each end is made of the caller's statements, and holds in every world.
  claim if succeeds {
    result.low.is_shown(question, :at_least, @statements)
      and result.high.is_shown(question, :at_most, @statements)
  }

  // Each name in the question that no statement mentions is listed once, and no other name is.
  claim if succeeds {
    are_unknown_names(result.unknown_names, question, @statements)
  }

  // So is each condition of a linked statement that can't happen, and no other event is.
  claim if succeeds { are_ruled_out(result.ruled_out, question, @statements) }

  claim if fails { is_impossible(question.given, @statements) }
  claim if fails ImpossibleCondition(found) {
    found.condition == question.given and found.is_shown(@statements)
  }

  start = @focus_where_possible(question)
  low = lower_bound(start, @statements, question)
  opposite = lower_bound(start, @statements, question.opposite())
  high = opposite.probability.complement()
  prove every other: Distribution {
    other.excess(question, high) == -other.excess(question.opposite(), opposite.probability)
      and other.weight_given(question) == other.weight_given(question.opposite())
  } by {
    opposite_excess(other, question, opposite.probability, high)
  }

  proof opposite_is_backed(opposite.reason, question, opposite.probability, high)
  Range {
    low,
    high: Bound { ..opposite, probability: high },
    unknown_names: @unknown_names(question),
    ruled_out: @ruled_out(question),
  }
}

fn lower_bound(take focus: Focus, statements: [Statement], question: Question) -> Bound {
  claim is_lower_bound(result.probability, question, statements)
  claim result.is_reached(question, statements)
  claim result.is_shown(question, :at_least, statements)

  argument = focus.program.minimize(focus.program.critic(statements, :chance(question)))
  example = checked(focus.distribution(), statements)
  if example.probability(question) != argument.limit { panic("the example is at the bound") }
  Bound { probability: argument.limit, example, reason: argument.combination(statements) }
}

// The example meets the statements, and gives the question exactly the bound's probability.
pub spec fn Bound.is_reached(self, question: Question, statements: [Statement]) -> Bool {
  @example.satisfies_all(statements)
    and @example.weight_given(question) > 0
    and @example.excess(question, @probability) == 0
}

// The reason quotes the statements, and never pays more than a bet on the bound does.
pub spec fn Bound.is_shown(self, question: Question, side: Side, statements: [Statement]) -> Bool {
  @reason.quotes(statements) and @reason.backs(question, side, @probability)
}

// The lower bound for an event is exactly one minus the upper bound for its opposite.
pub proof fn low_is_complement_of_high(model: Model, question: Question) {
  claim if model.range(question) returns range
      and model.range(question.opposite()) returns opposite {
    add_up_to_one(range.low.probability, opposite.high.probability)
  }

  if model.range(question) returns range and model.range(question.opposite()) returns opposite {
    tight_bounds_mirror(range.low, opposite.high, question, model.statements)
  }
}

pub spec fn add_up_to_one(one: Fraction, other: Fraction) -> Bool {
  one.numerator.value() * other.denominator.value()
      + other.numerator.value() * one.denominator.value()
    == one.denominator.value() * other.denominator.value()
}

// Someone who's shown a reason needn't trust the solver. Wherever it came from, a reason that
// quotes the statements and holds in every world can't back a false bound.
pub proof fn shown_bound_is_true(
  bound: Bound,
  question: Question,
  side: Side,
  statements: [Statement],
) {
  require bound.is_shown(question, side, statements)
  claim if side == :at_least {
    is_lower_bound(bound.probability, question, statements)
  } else {
    is_upper_bound(bound.probability, question, statements)
  }

  (limit, sign) = (bound.probability, if side == :at_least { 1 } else { -1 })
  prove every other: Distribution {
    if other.satisfies_all(statements) { sign * other.excess(question, limit) >= 0 }
  } by {
    combination.average_gains(
      bound.reason,
      statements,
      other,
      world => sign * combination.margin(question, limit, world),
      limit.denominator.value(),
    )
    combination.average_margin(other, question, limit, sign)
  }
}
