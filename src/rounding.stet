// Writes a fraction with a fixed number of decimal places.

import big { Integer }
import ./fraction { Fraction }
import ./rational { Rational }

pub type Places = Int where 0 <= it <= 100

pub fn decimal_text(number: Fraction, places: Places, rounding: Round) -> Text {
  claim if rounding == :floor { is_just_below(result, number.value(), places) }
  claim if rounding == :ceiling { is_just_above(result, number.value(), places) }

  scaled = number.numerator.mul(Integer.from_int(10).pow(places))
  units = scaled.div_rounded(number.denominator, rounding) else panic("a denominator is above 0")
  with_point(units, places)
}

// The places come after the percentage's own point.
pub fn percent_text(number: Fraction, places: Places, rounding: Round) -> Text {
  claim result.ends_with("%")
  claim if rounding == :floor {
    is_just_below(result.bytes[..result.size - 1], in_percent(number), places)
  }

  claim if rounding == :ceiling {
    is_just_above(result.bytes[..result.size - 1], in_percent(number), places)
  }

  "{decimal_text(number.mul(Fraction(100)), places, rounding)}%"
}

// Writes a count of units in the last place. An Integer's 0 is never negative, so it has no sign.
fn with_point(units: Integer, places: Places) -> Text {
  claim units_in(result, places) == some(units.value())

  sign = if units.negative { "-" } else { "" }
  digits = units.magnitude.decimal().pad_start(places + 1, '0')
  spec unpadded = decimal(units.magnitude.value())
  proof decimal_back(units.magnitude.value())
  proof zeros_add_nothing(places + 1 - unpadded.char_count(), unpadded)
  prove value_of_digits(digits, 10) == units.magnitude.value()
  prove every byte in digits.bytes { '0' <= byte <= '9' }
  if places == 0 { return "{sign}{digits}" }
  point = digits.size - places
  "{sign}{digits[..point]}.{digits[point..]}"
}

// Reads a decimal as a count of units in its last place. It's none unless the text has a digit
// before the point and just this many after it, and no sign but a minus on a number below 0.
pub spec fn units_in(text: [u8], places: Int) -> Int? {
  start = if text.first() == some('-') { 1 } else { 0 }
  point = if places == 0 { text.size } else { text.size - places - 1 }
  if places < 0 or point <= start or (places > 0 and text[point] != '.') { return none }

  digits = text[start..point] + text[text.size - places..]
  if not every byte in digits { '0' <= byte <= '9' } { return none }
  size = value_of_digits(digits, 10)
  if start == 0 { size } else if size > 0 { -size } else { none }
}

// The text is at most the number, by less than one unit in its last place. So it's exact if the
// number fits in those places.
pub spec fn is_just_below(text: [u8], number: Rational, places: Int) -> Bool {
  units_in(text, places) is some(units)
    and units * number.denominator
      <= number.numerator * big.power(10, places)
      < (units + 1) * number.denominator
}

pub spec fn is_just_above(text: [u8], number: Rational, places: Int) -> Bool {
  units_in(text, places) is some(units)
    and (units - 1) * number.denominator
      < number.numerator * big.power(10, places)
      <= units * number.denominator
}

// The text begins with a range whose ends are just outside these. The suffix follows each end.
pub spec fn is_rounded_outward(
  text: [u8],
  low: Rational,
  high: Rational,
  places: Int,
  suffix: Str,
) -> Bool {
  any low_end: Text, high_end: Text {
    text.starts_with("[{low_end}{suffix}, {high_end}{suffix}]")
      and is_just_below(low_end, low, places)
      and is_just_above(high_end, high, places)
  }
}

// The text begins with a range, and part / whole is within it.
pub spec fn encloses(text: [u8], part: Int, whole: Int, places: Int, suffix: Str) -> Bool {
  any low: Text, high: Text {
    text.starts_with("[{low}{suffix}, {high}{suffix}]")
      and units_in(low, places) is some(least)
      and units_in(high, places) is some(most)
      and least * whole <= part * big.power(10, places) <= most * whole
  }
}

pub spec fn in_percent(number: Fraction) -> Rational {
  number.value().times(Rational { numerator: 100 })
}

pub proof fn outward_encloses(
  text: [u8],
  low: Rational,
  high: Rational,
  part: Int,
  whole: Int,
  places: Int,
  suffix: Str,
) {
  require is_rounded_outward(text, low, high, places, suffix), whole >= 0
  require low.numerator * whole <= part * low.denominator
  require part * high.denominator <= high.numerator * whole
  claim encloses(text, part, whole, places, suffix)
}

proof fn zeros_add_nothing(count: Int, digits: [u8]) {
  decreases (digits.size, count)
  claim value_of_digits(repeated_byte('0', count) + digits, 10) == value_of_digits(digits, 10)

  if digits.size > 0 {
    zeros_add_nothing(count, digits[..digits.size - 1])
  } else if count > 0 {
    zeros_add_nothing(count - 1, digits)
  }
}
