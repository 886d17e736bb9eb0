test "numbers are read exactly" {
  expect Fraction.parse("0.1") == Fraction(1, 10)
  expect Fraction.parse(".25") == Fraction(1, 4)
  expect Fraction.parse("2/6") == Fraction(1, 3)
  expect Fraction.parse("12.5%") == Fraction(1, 8)
  expect Fraction.parse("2.5e-6") == Fraction(1, 400_000)
  expect Fraction.parse("1/1e3") == Fraction(1, 1000)
  expect Fraction.parse("-3") == Fraction(-3)
  expect Fraction.parse("-0") == Fraction(0)
  expect Fraction.parse("0.3333333333333333333333333333").map(third => "{third}")
    == "3333333333333333333333333333/10000000000000000000000000000"
}

test "what isn't a number is refused" {
  text = each("", "%", "1/0", "1/", "/2", "1/2/3", "1/2%", "0.1.2", " 1", "nan", "1e-999999999999")
  expect Fraction.parse(text) is none
}

test "an exponent can be 9,999 either way, and is still exact" {
  power = "1{"0".repeat(9_999)}"
  expect Fraction.parse("1e9999").map(number => "{number}") == power
  expect Fraction.parse("1e-9999").map(number => "{number}") == "1/{power}"

  // The limit is on the exponent as it's written, whatever the point or a % adds to it.
  expect Fraction.parse("0.1e-9999%").map(number => "{number}") == "1/{power}000"
}

test "a larger exponent is refused, wherever it's written" {
  number = "1e{each("", "+", "-")}{each("10000", "4294967297", "18446744073709551617")}"
  expect Fraction.parse(each("{number}", "{number}%", "{number}/1", "1/{number}")) is none
}

test "a number can have any count of digits" {
  threes = "3".repeat(6_000)
  expect Fraction.parse("0.{threes}").map(number => "{number}") == "{threes}/1{"0".repeat(6_000)}"
}

test "a fraction is kept in lowest terms, with its sign on top" {
  expect "{Fraction(6, -8)} {Fraction(-6, -3)} {Fraction(0, -5)}" == "-3/4 2 0"
}

test "a common factor cancels, however long it is" (a: i16, b: Denominator, power: u8) {
  common = Integer.from_int(-21).pow(power).add_int(2)
  reduced = Fraction.ratio(common.mul_int(a), common.mul_int(b))
  factor = Int(a).abs().gcd(b)
  expect reduced.numerator.to_int() == a / factor and reduced.denominator.to_int() == b / factor
}

test "a probability is between 0 and 1" {
  expect Fraction(each(0..=3), 3).is_probability()
  expect not Fraction(each(-1, 4), 3).is_probability()
}

type Denominator = i16 where it > 0

test "arithmetic follows the school rules" (a: i16, b: Denominator, c: i16, d: Denominator) {
  (left, right) = (Fraction(a, b), Fraction(c, d))
  expect left.add(right) == Fraction(Int(a) * d + Int(c) * b, Int(b) * d)
  expect left.sub(right) == Fraction(Int(a) * d - Int(c) * b, Int(b) * d)
  expect left.mul(right) == Fraction(Int(a) * c, Int(b) * d)
  expect left.div(right) == if c == 0 { none } else { Fraction(Int(a) * d, Int(b) * c) }
  expect left.complement() == Fraction(Int(b) - a, b)
  expect left.compare(right) == (Int(a) * d - Int(c) * b).sign()
  expect left.to_float() == F64(a) / F64(b)
  expect Fraction.parse("{left}") == left
}

test "a rough quotient is close, however long the numbers are" (a: Int, b: Denominator, power: u8) {
  common = Integer.from_int(7).pow(power)
  rough = rough_quotient(common.mul_int(a), common.mul_int(b))
  expect (rough - F64(a) / F64(b)).abs() <= rough.abs() * 1e-14
}

test "a fraction has a float even if its two numbers are too large for one" {
  huge = Integer.from_int(10).pow(400)
  expect Fraction.ratio(huge.add_int(1), huge.mul_int(4)).to_float() == 0.25
  expect Fraction.ratio(Integer.from_int(1), huge).to_float() == 0.0
  expect Fraction.ratio(huge, Integer.from_int(3)).to_float() is none
}
