// Ranges as they're printed for a report.

import odds { ExpectedRange, Fraction, Model, Places, Range }
import sim
import tasks

const project = "P(late) = 0.7  P(over) = 0.6"
const thirds = "P(a) in [1/3, 2/3]"

fn range_of(statements: Str, question: Str) -> Range {
  Model(odds.parse_statements(statements)).range(odds.parse_question(question))
}

fn expected_range_of(statements: Str, question: Str) -> ExpectedRange {
  Model(odds.parse_statements(statements)).expected_range(odds.parse_expectation(question))
}

fn chance_in_decimals(statements: Str, question: Str, places: Places) -> Text {
  range_of(statements, question).decimal_text(places)
}

test chance_in_decimals {
  project, "P(late and over)", 2        => "[0.30, 0.60]"
  thirds, "P(a)", 3                     => "[0.333, 0.667]"
  thirds, "P(a)", 20                    => "[0.33333333333333333333, 0.66666666666666666667]"
  "P(a) in [0.0004, 0.9996]", "P(a)", 3 => "[0.000, 1.000]"
  "P(a) in [1e-9, 2.5e-6]", "P(a)", 9   => "[0.000000001, 0.000002500]"
  "", "P(a or \"b 2\")", 0              => "[0, 1] (no statement mentions a, \"b 2\")"
  // The nearest decimals would leave out the true probability, or call it impossible or certain.
  "P(a) = 2/3", "P(a)", 2               => "[0.66, 0.67]"
  "P(a) = 1/8", "P(a)", 2               => "[0.12, 0.13]"
  "P(a) = 1e-9999", "P(a)", 2           => "[0.00, 0.01]"
  "P(a) = 1e-9999", "P(not a)", 2       => "[0.99, 1.00]"
}

fn chance_in_percent(statements: Str, question: Str, places: Places) -> Text {
  range_of(statements, question).percent_text(places)
}

test chance_in_percent {
  project, "P(late and over)", 0           => "[30%, 60%]"
  thirds, "P(a)", 1                        => "[33.3%, 66.7%]"
  "P(a) in [0.0004, 0.9996]", "P(a)", 2    => "[0.04%, 99.96%]"
  "P(flood) = 0.1", "P(flood and flod)", 1 => "[0.0%, 10.0%] (no statement mentions flod)"
  thirds, "P(a)", 100                      => "[33.{"3".repeat(100)}%, 66.{"6".repeat(99)}7%]"
  // The nearest percentages would leave out the true probability, or call it impossible or certain.
  "P(a) = 2/3", "P(a)", 0                  => "[66%, 67%]"
  "P(a) = 0.0004", "P(a)", 1               => "[0.0%, 0.1%]"
  "P(a) = 0.9996", "P(a)", 1               => "[99.9%, 100.0%]"
}

fn total_in_decimals(statements: Str, question: Str, places: Places) -> Text {
  expected_range_of(statements, question).decimal_text(places)
}

test total_in_decimals {
  thirds, "E(-100 if a)", 2                            => "[-66.67, -33.33]"
  thirds, "E(1000000 if a)", 0                         => "[333333, 666667]"
  "P(a) in [1/4, 1/2]", "E(-30 if a, 10 if always)", 2 => "[-5.00, 2.50]"
  "P(b) >= 0.001", "E(-1 if b)", 2                     => "[-1.00, 0.00]"
  "P(b) = 0.5", "E(123456789012345678901.22 if b)", 2  => "[61728394506172839450.61, 61728394506172839450.61]"
  "P(flood) = 0.1", "E(100 if flood, 5 if x)", 0       => "[10, 15] (no statement mentions x)"
  "", "E()", 1                                         => "[0.0, 0.0]"
  // Down is away from 0 for a negative end, and rounding may add a digit.
  "", "E(-0.001 if always)", 2                         => "[-0.01, 0.00]"
  "", "E(-0.5 if always)", 0                           => "[-1, 0]"
  "", "E(-9.991 if always)", 2                         => "[-10.00, -9.99]"
  "", "E(99.91 if always)", 1                          => "[99.9, 100.0]"
}

test "plain printing is still exact" {
  range = range_of(project, "P(late and over)")
  expect range.decimal_text(0) == "[0, 1]" and "{range}" == "[3/10, 3/5]"
}

test "the largest amount keeps every digit at the most places, and can be read" {
  low = "-{"6".repeat(9_999)}.{"6".repeat(99)}7"
  high = "-{"3".repeat(9_999)}.{"3".repeat(100)}"
  expect total_in_decimals(thirds, "E(-1e9999 if a)", 100) == "[{low}, {high}]"

  amounts = odds.parse_expectation("E({low} if a, {high} if b)").amounts
  expect amounts[0].value == Fraction.parse("-{"6".repeat(10_098)}7e-100")
  expect amounts[1].value == Fraction.parse("-{"3".repeat(10_099)}e-100")
}

test "a number of places beyond 0 to 100 panics" {
  places = each(Int.min_value(), -1, 0, 100, 101, Int.max_value())
  call = each(0..3)
  sim.allow_panics(1)
  is_printed = tasks.isolated(() => {
    _ = match call {
      0 => range_of(thirds, "P(a)").decimal_text(places)
      1 => range_of(thirds, "P(a)").percent_text(places)
      else => expected_range_of(thirds, "E(1 if a)").decimal_text(places)
    }

    true
  }) catch tasks.StopReport(_) {
    false
  }

  expect is_printed == (0 <= places <= 100)
}
