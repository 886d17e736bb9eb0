// Easy problems have to stay cheap. A test measures CPU time in steps, so these limits mean the
// same on any machine.

import odds { Model }
import tasks { Limits }

fn model_of(statements: [Text]) -> Model { Model(odds.parse_statements(statements.join("\n"))) }

fn answer(model: Model, question: Str) -> Text {
  if question.starts_with("E") {
    return "{model.expected_range(odds.parse_expectation(question))}"
  }

  "{model.range(odds.parse_question(question))}"
}

fn within_limits(time: Duration, megabytes: Size, work: fn() -> Text) -> Text {
  tasks.isolated(limits: Limits { cpu: :total(time), memory: megabytes << 20 }, () => work())
}

// The amounts are unrelated, and the limit is half of their sum.
fn hard_limit(count: Size) -> Text {
  var amounts = List<Int>(), power = 1
  for exponent in 0..20 + count {
    if exponent >= 20 { amounts.push(power) }
    power = power * 7 % 99_999_989
  }

  "total({List.filled_by(count, n => "{amounts[n]} if e{n}").join(", ")}) > {amounts.sum() / 2}"
}

test "a stated limit doesn't hold up a question about something else" {
  model = model_of(["P(x) = 0.5", "P({hard_limit(22)}) <= 0.5"])
  expect within_limits(5ms, 1, () => answer(model, "P(x)")) == "[1/2, 1/2]"
  expect within_limits(5ms, 1, () => answer(model, "E(10 if x)")) == "[5, 5]"
}
