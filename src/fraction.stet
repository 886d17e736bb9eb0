// Exact fractions of any size.

import big { Integer }
import decimal
import system
import ./rational { Rational }

// A few characters such as 1e-999999999 would otherwise ask for a number that fills the memory.
internal const max_exponent = 9_999

// A fraction is always in lowest terms, so `==` compares values.
pub type Fraction { pub readonly numerator: Integer, pub readonly denominator: Integer }
  where denominator.sign() > 0

Fraction is Equal

pub type Probability = Fraction where it.is_probability()

pub const certain: Probability = Fraction(1)

Fraction is Shown {
  fn text(self) -> Text {
    if @denominator.to_int() == 1 { "{@numerator}" } else { "{@numerator}/{@denominator}" }
  }
}

// What a fraction is worth, for claims.
pub spec fn Fraction.value(self) -> Rational {
  Rational { numerator: @numerator.value(), denominator: @denominator.value() }
}

pub spec fn Fraction.is_positive(self) -> Bool { @numerator.value() > 0 }

pub fn Fraction.new(numerator: Int, denominator: Int = 1) -> Fraction {
  require denominator != 0
  claim result.numerator.value() * denominator == numerator * result.denominator.value()

  Fraction.ratio(Integer.from_int(numerator), Integer.from_int(denominator))
}

internal fn Fraction.whole(take number: Integer) -> Fraction {
  Fraction { numerator: number, denominator: Integer.from_int(1) }
}

pub fn Fraction.ratio(numerator: Integer, denominator: Integer) -> Fraction {
  require not denominator.is_zero()

  // Reducing a fraction doesn't change its value.
  claim result.numerator.value() * denominator.value()
    == numerator.value() * result.denominator.value()

  common = Integer.from_sign_and_magnitude(
    denominator.negative,
    numerator.magnitude.gcd(denominator.magnitude),
  )

  Fraction {
    numerator: exact_quotient(numerator, common),
    denominator: exact_quotient(denominator, common),
  }
}

// Reads a fraction such as 1/3, a decimal such as 0.25 or 2.5e-6, or a percentage such as 12.5%.
// Returns none for anything else, or for an exponent beyond 9,999.
pub fn Fraction.parse(text: Str) -> Fraction? { parse_with(text, parse_decimal) }

// Whether the text would be read if exponents had no limit. Only a decimal's digits decide whether
// it's 0, so they're enough to find a division by 0.
internal fn is_well_formed(text: Str) -> Bool {
  parse_with(text, part => parse_decimal((try decimal.split(part)).digits())) is not none
}

fn parse_with(text: Str, parse_part: fn(Str) -> Fraction?) -> Fraction? {
  if text.strip_suffix("%") is some(percent) {
    return (try parse_part(percent)).mul(Fraction(1, 100))
  }

  (above, rest) = text.cut('/')
  below = rest else return parse_part(text)
  (try parse_part(above)).div(try parse_part(below))
}

fn parse_decimal(text: Str) -> Fraction? {
  // The number is its digits times a power of ten, with no rounding.
  claim if result is some(number) {
    decimal.split(text) is some(written)
      and -9_999 <= written.exponent <= 9_999
      and number.value().is_worth(value_of(written))
  }

  written = try decimal.split(text)
  if not (-max_exponent <= written.exponent <= max_exponent) { return none }

  magnitude = try big.Nat.parse_decimal(written.digits(), system.no_limit)
  digits = Integer.from_sign_and_magnitude(written.is_negative, magnitude)
  ten = Integer.from_int(10)
  scale = written.scale()
  Fraction.ratio(digits.mul(ten.pow(max(scale, 0))), ten.pow(max(-scale, 0)))
}

spec fn value_of(written: decimal.Written) -> Rational {
  digits = value_of_digits(written.whole.bytes + written.fraction.bytes, 10)
  scale = written.exponent - written.fraction.size
  Rational {
    numerator: (if written.is_negative { -digits } else { digits }) * big.power(10, max(scale, 0)),
    denominator: big.power(10, max(-scale, 0)),
  }
}

pub fn Fraction.add(self, other: Fraction) -> Fraction {
  claim result.value().is_worth(@value().plus(other.value()))

  Fraction.ratio(
    @numerator.mul(other.denominator).add(other.numerator.mul(@denominator)),
    @denominator.mul(other.denominator),
  )
}

pub fn Fraction.sub(self, other: Fraction) -> Fraction {
  claim result.value().is_worth(@value().plus(other.value().negated()))

  @add(other.neg())
}

pub fn Fraction.neg(self) -> Fraction {
  claim result.value() == @value().negated()

  Fraction { numerator: @numerator.neg(), denominator: @denominator }
}

pub fn Fraction.mul(self, other: Fraction) -> Fraction {
  claim result.value().is_worth(@value().times(other.value()))

  Fraction.ratio(@numerator.mul(other.numerator), @denominator.mul(other.denominator))
}

// Returns none if the divisor is 0.
pub fn Fraction.div(self, divisor: Fraction) -> Fraction? {
  claim (result is none) == (divisor.numerator.value() == 0)
  claim if result is some(quotient) { quotient.value().times(divisor.value()).is_worth(@value()) }

  if divisor.numerator.is_zero() { return none }
  Fraction.ratio(@numerator.mul(divisor.denominator), @denominator.mul(divisor.numerator))
}

// Returns one minus this fraction.
pub fn Fraction.complement(self) -> Fraction {
  claim result.denominator == @denominator
  claim result.numerator.value() == @denominator.value() - @numerator.value()

  Fraction { numerator: @denominator.sub(@numerator), denominator: @denominator }
}

// Returns -1, 0 or 1, as this fraction is less than, equal to or greater than the other.
pub fn Fraction.compare(self, other: Fraction) -> Int {
  claim -1 <= result <= 1
  claim (result <= 0) == @value().is_at_most(other.value())
  claim (result >= 0) == other.value().is_at_most(@value())

  @numerator.mul(other.denominator).compare(other.numerator.mul(@denominator))
}

pub fn Fraction.is_probability(self) -> Bool {
  claim result == (0 <= @numerator.value() <= @denominator.value())

  @numerator.sign() >= 0 and @numerator.compare(@denominator) <= 0
}

// Returns the nearest float, for display, or none if the fraction is too large for one.
pub fn Fraction.to_float(self) -> F64? { @numerator.divide_to_float(@denominator) }

// Divides using only the leading digits, which is much quicker than an exact division. The result
// is infinite if it's too large for a float.
internal fn rough_quotient(number: Integer, divisor: Integer) -> F64 {
  require divisor.sign() > 0

  (above, below) = (number.magnitude.limbs, divisor.magnitude.limbs)
  if above.is_empty() { return 0.0 }
  size = leading_digits(above) / leading_digits(below) * limb_base.powi(above.size - below.size)
  if number.negative { -size } else { size }
}

const limb_base = 18_446_744_073_709_551_616.0

fn leading_digits(limbs: [u64]) -> F64 {
  top = F64(limbs[limbs.size - 1])
  if limbs.size == 1 { top } else { top + F64(limbs[limbs.size - 2]) / limb_base }
}

// Returns the least number that makes each of the fractions whole.
internal fn common_denominator(fractions: [Fraction]) -> Integer {
  claim result.value() > 0

  var common = Integer.from_int(1)
  for fraction in fractions {
    common = common.mul(Fraction.ratio(common, fraction.denominator).denominator)
  }

  common
}

// Returns the fraction times a multiple of its denominator.
internal fn Fraction.scaled(self, unit: Integer) -> Integer {
  claim result.value() * @denominator.value() == @numerator.value() * unit.value()

  exact_quotient(unit, @denominator).mul(@numerator)
}

// Divides a number by one of its factors.
internal fn exact_quotient(number: Integer, factor: Integer) -> Integer {
  claim factor.value() != 0 and result.value() * factor.value() == number.value()

  division = number.div_rem_truncated(factor) else panic("a factor is never 0")
  if not division.remainder.is_zero() { panic("a factor leaves no remainder") }
  division.quotient
}
