// Writes a fraction with a fixed number of decimal places.

import big { Integer }
import ./fraction { Fraction }

pub type Places = Int where 0 <= it <= 100

pub fn decimal_text(number: Fraction, places: Places, rounding: Round) -> Text {
  scaled = number.numerator.mul(Integer.from_int(10).pow(places))
  units = scaled.div_rounded(number.denominator, rounding) else panic("a denominator is above 0")
  with_point(units, places)
}

// The places come after the percentage's own point.
pub fn percent_text(number: Fraction, places: Places, rounding: Round) -> Text {
  "{decimal_text(number.mul(Fraction(100)), places, rounding)}%"
}

// Writes a count of units in the last place. An Integer's 0 is never negative, so it has no sign.
fn with_point(units: Integer, places: Places) -> Text {
  sign = if units.negative { "-" } else { "" }
  digits = units.magnitude.decimal().pad_start(places + 1, '0')
  if places == 0 { return "{sign}{digits}" }
  point = digits.size - places
  "{sign}{digits[..point]}.{digits[point..]}"
}
