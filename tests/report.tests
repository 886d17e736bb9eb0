// Ranges as they're printed for a report.

import odds { Fraction, Places }
import random { Rng }
import sim
import tasks
import ./helpers { expected_range_of, range_of }

const project = "P(late) = 0.7  P(over) = 0.6"
const thirds = "P(a) in [1/3, 2/3]"

fn chance_in_decimals(statements: Str, question: Str, places: Places) -> Text {
  range_of(statements, question).decimal_text(places)
}

test chance_in_decimals {
  project, "P(late and over)", 2        => "[0.30, 0.60]"
  thirds, "P(a)", 3                     => "[0.333, 0.667]"
  thirds, "P(a)", 20                    => "[0.33333333333333333333, 0.66666666666666666667]"
  "P(a) in [0.0004, 0.9996]", "P(a)", 3 => "[0.000, 1.000]"
  "P(a) in [1e-9, 2.5e-6]", "P(a)", 9   => "[0.000000001, 0.000002500]"
  "", "P(a or \"b 2\")", 0              => "[0, 1] (no statement mentions a, \"b 2\")"
  // The nearest decimals would leave out the true probability, or call it impossible or certain.
  "P(a) = 2/3", "P(a)", 2               => "[0.66, 0.67]"
  "P(a) = 1/8", "P(a)", 2               => "[0.12, 0.13]"
  "P(a) = 1e-9999", "P(a)", 2           => "[0.00, 0.01]"
  "P(a) = 1e-9999", "P(not a)", 2       => "[0.99, 1.00]"
}

fn chance_in_percent(statements: Str, question: Str, places: Places) -> Text {
  range_of(statements, question).percent_text(places)
}

test chance_in_percent {
  project, "P(late and over)", 0           => "[30%, 60%]"
  thirds, "P(a)", 1                        => "[33.3%, 66.7%]"
  "P(a) in [0.0004, 0.9996]", "P(a)", 2    => "[0.04%, 99.96%]"
  "P(flood) = 0.1", "P(flood and flod)", 1 => "[0.0%, 10.0%] (no statement mentions flod)"
  thirds, "P(a)", 100                      => "[33.{"3".repeat(100)}%, 66.{"6".repeat(99)}7%]"
  // The nearest percentages would leave out the true probability, or call it impossible or certain.
  "P(a) = 2/3", "P(a)", 0                  => "[66%, 67%]"
  "P(a) = 0.0004", "P(a)", 1               => "[0.0%, 0.1%]"
  "P(a) = 0.9996", "P(a)", 1               => "[99.9%, 100.0%]"
}

fn total_in_decimals(statements: Str, question: Str, places: Places) -> Text {
  expected_range_of(statements, question).decimal_text(places)
}

test total_in_decimals {
  thirds, "E(-100 if a)", 2                            => "[-66.67, -33.33]"
  thirds, "E(1000000 if a)", 0                         => "[333333, 666667]"
  "P(a) in [1/4, 1/2]", "E(-30 if a, 10 if always)", 2 => "[-5.00, 2.50]"
  "P(b) >= 0.001", "E(-1 if b)", 2                     => "[-1.00, 0.00]"
  "P(b) = 0.5", "E(123456789012345678901.22 if b)", 2  => "[61728394506172839450.61, 61728394506172839450.61]"
  "P(flood) = 0.1", "E(100 if flood, 5 if x)", 0       => "[10, 15] (no statement mentions x)"
  "", "E()", 1                                         => "[0.0, 0.0]"
  // Down is away from 0 for a negative end, and rounding may add a digit.
  "", "E(-0.001 if always)", 2                         => "[-0.01, 0.00]"
  "", "E(-0.5 if always)", 0                           => "[-1, 0]"
  "", "E(-9.991 if always)", 2                         => "[-10.00, -9.99]"
  "", "E(99.91 if always)", 1                          => "[99.9, 100.0]"
}

test "plain printing is still exact" {
  range = range_of(project, "P(late and over)")
  expect range.decimal_text(0) == "[0, 1]" and "{range}" == "[3/10, 3/5]"
}

test "the largest amount keeps every digit at the most places, and can be read" {
  low = "-{"6".repeat(9_999)}.{"6".repeat(99)}7"
  high = "-{"3".repeat(9_999)}.{"3".repeat(100)}"
  expect total_in_decimals(thirds, "E(-1e9999 if a)", 100) == "[{low}, {high}]"

  amounts = odds.parse_expectation("E({low} if a, {high} if b)").amounts
  expect amounts[0].value == Fraction.parse("-{"6".repeat(10_098)}7e-100")
  expect amounts[1].value == Fraction.parse("-{"3".repeat(10_099)}e-100")
}

test "a number of places beyond 0 to 100 panics" {
  places = each(Int.min_value(), -1, 0, 100, 101, Int.max_value())
  call = each(0..3)
  sim.allow_panics(1)
  is_printed = tasks.isolated(() => {
    _ = match call {
      0 => range_of(thirds, "P(a)").decimal_text(places)
      1 => range_of(thirds, "P(a)").percent_text(places)
      else => expected_range_of(thirds, "E(1 if a)").decimal_text(places)
    }

    true
  }) catch tasks.StopReport(_) {
    false
  }

  expect is_printed == (0 <= places <= 100)
}

// Reads the two ends with the package's own reader, and checks how each is written.
fn read_ends(text: Str, places: Places, suffix: Str) -> (Fraction, Fraction) {
  inside = text.strip_prefix("[")?.strip_suffix("]") else panic("a range has brackets")
  [low, high] = inside.split_text(", ").list() else panic("a range has two ends")
  (read_end(low, places, suffix), read_end(high, places, suffix))
}

fn read_end(end: Str, places: Places, suffix: Str) -> Fraction {
  value = odds.parse_expectation("E({end} if always)").amounts[0].value
  expect end.ends_with(suffix) and end.starts_with("-") == (value.compare(Fraction(0)) < 0)

  (whole, after) = end.trim_suffix(suffix).trim_prefix("-").cut('.')
  expect whole == "0" or whole.get(0) is some('1'..='9')
  expect after.map(digits => digits.size) == if places == 0 { none } else { places }
  expect "{whole}{after else ""}".bytes.all(byte => byte.is_digit())
  value
}

// The unit is the worth of 1 in the last place. An end that's a whole number of units is then the
// only one that's less than a unit away, so it has to be exact.
fn expect_just_outside(printed: (Fraction, Fraction), low: Fraction, high: Fraction, unit: Str) {
  for gap in [low.sub(printed.0), printed.1.sub(high)] {
    expect gap.compare(Fraction(0)) >= 0 and gap.compare(number(unit)) < 0
  }
}

fn number(text: Str) -> Fraction { Fraction.parse(text) else panic("it's a number") }

// Half of these are decimals that end, so they often just fit in the places, or just miss.
fn random_probability(edit rng: Rng, places: Places) -> Fraction {
  if rng.below(2) == 0 {
    denominator = 1 + rng.below([3, 1_000, 1_000_000_000_000_000_000][rng.below(3)])
    return Fraction(rng.below(denominator + 1), denominator)
  }

  choices = ["0123456789", "0000000001", "9999999998"][rng.below(3)]
  var text = "0."
  for _ in 0..places + rng.below(5) { text.push_char(Char(choices[rng.below(10)])) }
  number(text)
}

fn random_statement(edit rng: Rng, places: Places) -> Text {
  var low = random_probability(edit rng, places), high = random_probability(edit rng, places)
  if rng.below(4) == 0 { high = copy low }
  if low.compare(high) > 0 { swap(edit low, edit high) }
  "P(a) in [{low}, {high}]"
}

test "a printed probability is just outside its range, and mirrors its opposite" (seed: u64) {
  var rng = random.new(seed)
  places = rng.below([4, 101][rng.below(2)])
  known = random_statement(edit rng, places)
  (range, opposite) = (range_of(known, "P(a)"), range_of(known, "P(not a)"))
  (low, high) = (range.low.probability, range.high.probability)

  decimals = read_ends(range.decimal_text(places), places, "")
  expect_just_outside(decimals, low, high, "1e-{places}")
  expect read_ends(opposite.decimal_text(places), places, "")
    == (decimals.1.complement(), decimals.0.complement())

  percents = read_ends(range.percent_text(places), places, "%")
  expect_just_outside(percents, low, high, "1e-{places}%")
  expect read_ends(opposite.percent_text(places), places, "%")
    == (percents.1.complement(), percents.0.complement())

  // Either form can be stated beside what it came from, and then it changes nothing.
  restated = "{known}  P(a) in {range.decimal_text(places)}  P(a) in {range.percent_text(places)}"
  expect "{range_of(restated, "P(a)")}" == "{range}"
}

test "a printed total is just outside its range, and mirrors its negation" (seed: u64) {
  var rng = random.new(seed)
  places = rng.below([4, 101][rng.below(2)])
  known = random_statement(edit rng, places)
  amount = number("{rng.below(1_999) - 999}e{rng.below(60) - 10}")
  fixed = Fraction(rng.below(7) - 3)
  range = expected_range_of(known, "E({amount} if a, {fixed} if always)")
  negated = expected_range_of(known, "E({amount.neg()} if a, {fixed.neg()} if always)")

  ends = read_ends(range.decimal_text(places), places, "")
  expect_just_outside(ends, range.low.value, range.high.value, "1e-{places}")
  expect read_ends(negated.decimal_text(places), places, "") == (ends.1.neg(), ends.0.neg())
}
