// Facts about opposite events, which turn lower bounds into the other answers.

part of model

proof fn opposite_weights(other: Distribution, question: Question) {
  claim other.weight_given(question.opposite()) == other.weight_given(question)
  claim other.weight_of_both(question.opposite())
    == other.weight_given(question) - other.weight_of_both(question)
}

proof fn opposite_excess(
  other: Distribution,
  question: Question,
  limit: Fraction,
  complement: Fraction,
) {
  require complement.denominator.value() == limit.denominator.value()
  require complement.numerator.value() == limit.denominator.value() - limit.numerator.value()
  claim other.excess(question, complement) == -other.excess(question.opposite(), limit)
  claim other.weight_given(question.opposite()) == other.weight_given(question)

  opposite_weights(other, question)
}

// A bet that the opposite is at least a limit is a bet that the event is at most its complement.
proof fn opposite_is_backed(
  reason: Combination,
  question: Question,
  limit: Fraction,
  complement: Fraction,
) {
  require complement.denominator.value() == limit.denominator.value()
  require complement.numerator.value() == limit.denominator.value() - limit.numerator.value()
  require reason.backs(question.opposite(), :at_least, limit)
  claim reason.backs(question, :at_most, complement)
}

// Each bound's example is one of the distributions that the other bound covers.
proof fn tight_bounds_mirror(low: Bound, high: Bound, question: Question, statements: [Statement]) {
  require is_lower_bound(low.probability, question, statements)
  require is_upper_bound(high.probability, question.opposite(), statements)
  require low.is_reached(question, statements), high.is_reached(question.opposite(), statements)
  claim add_up_to_one(low.probability, high.probability)

  opposite_weights(low.example, question)
  opposite_weights(high.example, question)
  (a, b) = (low.probability.numerator.value(), low.probability.denominator.value())
  (c, d) = (high.probability.numerator.value(), high.probability.denominator.value())
  ratios_in_order(
    d - c,
    d,
    low.example.weight_of_both(question),
    low.example.weight_given(question),
    a,
    b,
  )
  ratios_in_order(
    a,
    b,
    high.example.weight_of_both(question),
    high.example.weight_given(question),
    d - c,
    d,
  )
}

// If a/b ≤ c/d ≤ e/f, then a/b ≤ e/f.
proof fn ratios_in_order(a: Int, b: Int, c: Int, d: Int, e: Int, f: Int) {
  require b > 0, d > 0, f > 0, a * d <= c * b, c * f <= e * d
  claim a * f <= e * b
}
