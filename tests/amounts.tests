// Amounts on events, as a caller sees them.

import odds { Amount, Conflict, Event, Fraction, Model, Question }

const register = "P(flood) = 0.1  P(fire) = 0.2  P(theft) = 0.3"
const losses = "100 if flood, 60 if fire, 40 if theft"

fn model_of(statements: Str) -> Model { Model(odds.parse_statements(statements)) }

// An L in the question stands for the losses.
fn chance_text(statements: Str, question: Str) -> Text {
  "{model_of(statements).range(odds.parse_question(question.replace("L", losses)))}"
}

test chance_text {
  register, "P(total(L) >= 100)"                               => "[1/10, 3/10]"
  register, "P(total(L) > 100)"                                => "[0, 1/10]"
  register, "P(total(L) = 100)"                                => "[0, 3/10]"
  register, "P(total(L) < 100)"                                => "[7/10, 9/10]"
  register, "P(total(L) <= 100)"                               => "[9/10, 1]"
  register, "P(not total(L) > 100)"                            => "[9/10, 1]"
  register, "P(flood | total(L) > 100)"                        => "[1, 1]"
  register, "P(total() = 0)"                                   => "[1, 1]"
  register, "P(total(0 if x, 1 if flod) > 0)"                  => "[0, 1] (no statement mentions x, flod)"
  // Nothing is rounded.
  "P(a) in [1/4, 1/2]", "P(total(0.1 if a, 0.2 if a) = 0.3)"   => "[1/4, 1/2]"
  "P(a) = 1/4", "P(total(1e9999 if a, 1e-9999 if a) > 1e9999)" => "[1/4, 1/4]"
  // A statement mentions a name whose amount is 0.
  "P(total(0 if a) = 0) = 1", "P(a)"                           => "[0, 1]"
}

test "a statement about a total narrows other ranges, or conflicts" {
  reserve = "{register}  P(total({losses}) >= 100)"
  expect chance_text(register, "P(fire and theft)") == "[0, 1/5]"
  expect chance_text("{reserve} <= 0.1", "P(fire and theft)") == "[0, 1/10]"
  expect model_of("{reserve} <= 0.05") fails Conflict { .. }
}

test "a limit that can't be passed is an impossible condition" {
  found = model_of("{register}  P(fire | total({losses}) > 200) = 1").impossible_conditions()
  expect found.map(impossible => "{impossible.condition}") == ["total({losses}) > 200"]
}

fn built_amounts() -> List<Amount> {
  [
    Amount { value: Fraction(100), event: :named("flood") },
    Amount { value: Fraction(-1, 4), event: Event.always() },
  ]
}

test "a limit can be built in code, and a list has a total in each world" {
  passed = Event.total(built_amounts(), :above, Fraction(0))
  expect "{passed}" == "total(100 if flood, -1/4 if always) > 0"
  expect odds.parse_event("{passed}") == passed
  expect "{model_of(register).range(Question { event: passed })}" == "[1/10, 1/10]"
  expect odds.total_in(built_amounts(), Set.of(["flood"])) == Fraction(399, 4)
}
