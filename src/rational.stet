// Rational numbers for the claims to use. They're never reduced, so they don't rely on a gcd.

pub spec data Rational { numerator: Int, denominator: Int = 1 } where denominator > 0

pub spec fn Rational.is_at_most(self, other: Rational) -> Bool {
  @numerator * other.denominator <= other.numerator * @denominator
}

// Compares values, where `==` would tell 1/2 from 2/4.
pub spec fn Rational.is_worth(self, other: Rational) -> Bool {
  @numerator * other.denominator == other.numerator * @denominator
}

pub spec fn Rational.plus(self, other: Rational) -> Rational {
  Rational {
    numerator: @numerator * other.denominator + other.numerator * @denominator,
    denominator: @denominator * other.denominator,
  }
}

pub spec fn Rational.times(self, other: Rational) -> Rational {
  Rational {
    numerator: @numerator * other.numerator,
    denominator: @denominator * other.denominator,
  }
}

pub spec fn Rational.negated(self) -> Rational {
  Rational { numerator: -@numerator, denominator: @denominator }
}

pub proof fn order_chains(low: Rational, middle: Rational, high: Rational) {
  require low.is_at_most(middle), middle.is_at_most(high)
  claim low.is_at_most(high)
}

pub proof fn worth_chains(first: Rational, middle: Rational, last: Rational) {
  require first.is_worth(middle), middle.is_worth(last)
  claim first.is_worth(last)
}

pub proof fn plus_keeps_worth(a: Rational, b: Rational, c: Rational, d: Rational) {
  require a.is_worth(b), c.is_worth(d)
  claim a.plus(c).is_worth(b.plus(d))
}

pub proof fn times_keeps_worth(a: Rational, b: Rational, factor: Rational) {
  require a.is_worth(b)
  claim a.times(factor).is_worth(b.times(factor))
}

pub proof fn times_keeps_order(a: Rational, b: Rational, factor: Rational) {
  require a.is_at_most(b), factor.numerator >= 0
  claim a.times(factor).is_at_most(b.times(factor))
}

pub proof fn times_distributes(a: Rational, b: Rational, factor: Rational) {
  claim a.times(factor).plus(b.times(factor)).is_worth(a.plus(b).times(factor))
}

// Adding a multiple of a value to a sum, with reduced fractions, agrees with doing so over one
// denominator.
pub proof fn adds_multiple(
  after: Rational,
  before: Rational,
  product: Rational,
  value: Rational,
  count: Int,
  exact_before: Rational,
  exact_value: Rational,
) {
  require after.is_worth(before.plus(product)),
    product.is_worth(value.times(Rational { numerator: count }))
  require before.is_worth(exact_before),
    value.is_worth(exact_value),
    exact_before.denominator == exact_value.denominator
  claim after.is_worth(Rational {
    ..exact_before,
    numerator: exact_before.numerator + count * exact_value.numerator,
  })

  exact_product = exact_value.times(Rational { numerator: count })
  worth_chains(product, value.times(Rational { numerator: count }), exact_product)
}
