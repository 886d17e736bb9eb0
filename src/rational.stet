// Rational numbers for the claims to use. They're never reduced, so they don't rely on a gcd.

pub spec data Rational { numerator: Int, denominator: Int = 1 } where denominator > 0

pub spec fn Rational.is_at_most(self, other: Rational) -> Bool {
  @numerator * other.denominator <= other.numerator * @denominator
}

// Compares values, where `==` would tell 1/2 from 2/4.
pub spec fn Rational.is_worth(self, other: Rational) -> Bool {
  @numerator * other.denominator == other.numerator * @denominator
}

pub spec fn Rational.plus(self, other: Rational) -> Rational {
  Rational {
    numerator: @numerator * other.denominator + other.numerator * @denominator,
    denominator: @denominator * other.denominator,
  }
}

pub spec fn Rational.times(self, other: Rational) -> Rational {
  Rational {
    numerator: @numerator * other.numerator,
    denominator: @denominator * other.denominator,
  }
}

pub spec fn Rational.negated(self) -> Rational {
  Rational { numerator: -@numerator, denominator: @denominator }
}
