// Facts about averages, and about negated lists, which turn lower bounds into upper ones.

part of model

proof fn average_spare(other: Distribution, expectation: Expectation, limit: Fraction, sign: Int) {
  claim other.shares.sum(
    share => share.weight.value() * (sign * expectation.spare(limit, share.world).numerator)
  ) == sign * other.surplus(expectation, limit)

  total_spare(other.shares, expectation, limit)
  sum_scaled(
    other.shares,
    sign,
    share => share.weight.value() * expectation.spare(limit, share.world).numerator,
    share => share.weight.value() * (sign * expectation.spare(limit, share.world).numerator),
  )
}

proof fn total_spare(shares: [Share], expectation: Expectation, limit: Fraction) {
  claim shares.sum(share => share.weight.value() * expectation.spare(limit, share.world).numerator)
    == limit.denominator.value() * weighted_total(shares, expectation).numerator
      - limit.numerator.value() * denominator_of(expectation.amounts)
        * shares.sum(share => if happens(expectation.given, share.world) {
          share.weight.value()
        } else {
          0
        })

  if shares.size > 0 { total_spare(shares[..shares.size - 1], expectation, limit) }
}

proof fn negated_weights(other: Distribution, negated: Expectation, expectation: Expectation) {
  require negated.is_negation_of(expectation)
  claim weighted_total(other.shares, negated) == weighted_total(other.shares, expectation).negated()

  prove total_of(negated.amounts, other.shares[0].world).denominator
    == total_of(expectation.amounts, other.shares[0].world).denominator
}

proof fn negated_bound_is_high(
  low: ExpectedBound,
  high: ExpectedBound,
  negated: Expectation,
  expectation: Expectation,
  statements: [Statement],
) {
  require negated.is_negation_of(expectation), high.value.value() == low.value.value().negated()
  require identical(high.example, low.example), high.reason == low.reason
  require low.is_reached(negated, statements), low.is_shown(negated, :at_least, statements)
  claim high.is_reached(expectation, statements)
    and high.is_shown(expectation, :at_most, statements)

  negated_weights(low.example, negated, expectation)
  prove every world: World {
    negated.spare(low.value, world) == expectation.spare(high.value, world).negated()
  }
}

// Each bound's example is one of the distributions that the other bound covers.
proof fn tight_averages_mirror(
  low: ExpectedBound,
  high: ExpectedBound,
  expectation: Expectation,
  negated: Expectation,
  statements: [Statement],
) {
  require negated.is_negation_of(expectation)
  require is_lower_average(low.value, expectation, statements)
  require is_upper_average(high.value, negated, statements)
  require low.is_reached(expectation, statements), high.is_reached(negated, statements)
  claim low.value.value().is_worth(high.value.value().negated())

  negated_weights(low.example, negated, expectation)
  negated_weights(high.example, negated, expectation)
  (a, b) = (low.value.numerator.value(), low.value.denominator.value())
  (c, d) = (high.value.numerator.value(), high.value.denominator.value())
  unit = denominator_of(expectation.amounts)
  ratios_in_order(
    -c,
    d,
    weighted_total(low.example.shares, expectation).numerator,
    unit * low.example.weight_of(expectation.given),
    a,
    b,
  )
  ratios_in_order(
    a,
    b,
    weighted_total(high.example.shares, expectation).numerator,
    unit * high.example.weight_of(expectation.given),
    -c,
    d,
  )
}
