// Rational numbers for the claims to use. They're never reduced, so they don't rely on a gcd.

pub spec data Rational { numerator: Int, denominator: Int = 1 } where denominator > 0

pub spec fn Rational.is_at_most(self, other: Rational) -> Bool {
  @numerator * other.denominator <= other.numerator * @denominator
}

// Compares values, where `==` would tell 1/2 from 2/4.
pub spec fn Rational.is_worth(self, other: Rational) -> Bool {
  @numerator * other.denominator == other.numerator * @denominator
}

pub spec fn Rational.plus(self, other: Rational) -> Rational {
  Rational {
    numerator: @numerator * other.denominator + other.numerator * @denominator,
    denominator: @denominator * other.denominator,
  }
}

pub spec fn Rational.times(self, other: Rational) -> Rational {
  Rational {
    numerator: @numerator * other.numerator,
    denominator: @denominator * other.denominator,
  }
}

pub spec fn Rational.negated(self) -> Rational {
  Rational { numerator: -@numerator, denominator: @denominator }
}

pub proof fn order_chains(low: Rational, middle: Rational, high: Rational) {
  require low.is_at_most(middle), middle.is_at_most(high)
  claim low.is_at_most(high)
}

pub proof fn worth_chains(first: Rational, middle: Rational, last: Rational) {
  require first.is_worth(middle), middle.is_worth(last)
  claim first.is_worth(last)
}

pub proof fn plus_keeps_worth(a: Rational, b: Rational, c: Rational, d: Rational) {
  require a.is_worth(b), c.is_worth(d)
  claim a.plus(c).is_worth(b.plus(d))
}

pub proof fn times_keeps_worth(a: Rational, b: Rational, factor: Rational) {
  require a.is_worth(b)
  claim a.times(factor).is_worth(b.times(factor))
}

pub proof fn times_keeps_order(a: Rational, b: Rational, factor: Rational) {
  require a.is_at_most(b), factor.numerator >= 0
  claim a.times(factor).is_at_most(b.times(factor))
}

pub proof fn times_distributes(a: Rational, b: Rational, factor: Rational) {
  claim a.times(factor).plus(b.times(factor)).is_worth(a.plus(b).times(factor))
}
