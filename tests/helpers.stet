// What the tests share with test/largest.stet, which as a script can't import a .tests file.

import odds { Conflict, ExpectedRange, Model, Range }
import tasks { Limits }

pub fn model_of(statements: Str) -> Model { Model(odds.parse_statements(statements)) }

pub data NoConflict {}

pub fn conflict_of(statements: Str) -> Conflict {
  _ = model_of(statements) catch Conflict(conflict) { return conflict }
  fail NoConflict {}
}

pub fn range_of(statements: Str, question: Str) -> Range {
  model_of(statements).range(odds.parse_question(question))
}

pub fn expected_range_of(statements: Str, question: Str) -> ExpectedRange {
  model_of(statements).expected_range(odds.parse_expectation(question))
}

// Returns the printed range for either kind of question, P(…) or E(…).
pub fn ask(model: Model, question: Str) -> Text {
  if question.starts_with("E") {
    return "{model.expected_range(odds.parse_expectation(question))}"
  }

  "{model.range(odds.parse_question(question))}"
}

pub fn answer(statements: Str, question: Str) -> Text { ask(model_of(statements), question) }

pub fn impossible_conditions_text(model: Model) -> Text {
  model.impossible_conditions().map(found => "{found.condition}").join("; ")
}

pub fn within_limits<E: Copy>(time: Duration, megabytes: Size, work: fn() -> Text fails E) -> Text {
  tasks.isolated(limits: Limits { cpu: :total(time), memory: megabytes << 20 }, () => work())
}

// The amounts are unrelated, and the limit is half of their sum.
pub fn hard_limit(count: Size) -> Text {
  var amounts = List<Int>(), power = 1
  for exponent in 0..20 + count {
    if exponent >= 20 { amounts.push(power) }
    power = power * 7 % 99_999_989
  }

  "total({List.filled_by(count, n => "{amounts[n]} if e{n}").join(", ")}) > {amounts.sum() / 2}"
}
