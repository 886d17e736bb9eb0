// Runs the largest easy problems, each within a limit on its CPU time and memory. The tests have
// smaller ones of the same kinds.

import odds { Model }
import tasks { Limits }

data WrongAnswer { found: Text, expected: Text }

fn main() {
  decimals = List.filled_by(8_000, n => "P(e{n}) = {n + 1}/1000000")
  check("[0, 1/1000000]", () => chance(model_of(decimals), "P(e0 and e1)"))

  odds_against = List.filled_by(8_000, n => "P(e{n}) = 1/{n + 2}")
  check("[0, 1/3]", () => chance(model_of(odds_against), "P(e0 and e1)"), megabytes: 800)

  limited = model_of(["P(x) = 0.5", "P({hard_limit()}) <= 0.5"])
  check("[1/2, 1/2] [5, 5]\n".repeat(50), time: 1s, work: () => {
    List.filled_by(50, _ => "{chance(limited, "P(x)")} {average(limited, "E(10 if x)")}\n").join("")
  })
}

fn check<E: Copy>(
  expected: Str,
  work: fn() -> Text fails E,
  time: Duration = 120s,
  megabytes: Size = 200,
) {
  found =
    tasks.isolated(limits: Limits { cpu: :total(time), memory: megabytes << 20 }, () => work())
  if found != expected { fail WrongAnswer { found, expected } }
}

fn model_of(statements: [Text]) -> Model { Model(odds.parse_statements(statements.join("\n"))) }

fn chance(model: Model, question: Str) -> Text { "{model.range(odds.parse_question(question))}" }

fn average(model: Model, question: Str) -> Text {
  "{model.expected_range(odds.parse_expectation(question))}"
}

// The 32 amounts are unrelated, and the limit is half of their sum.
fn hard_limit() -> Text {
  var amounts = List<Int>(), power = 1
  for exponent in 0..52 {
    if exponent >= 20 { amounts.push(power) }
    power = power * 7 % 99_999_989
  }

  "total({List.filled_by(32, n => "{amounts[n]} if e{n}").join(", ")}) > {amounts.sum() / 2}"
}
