// Amounts on events, as a caller sees them.

import odds { Amount, Conflict, Event, Expectation, Fraction, ImpossibleCondition, Question }
import ./helpers { answer, conflict_of, expected_range_of, model_of }

const register = "P(flood) = 0.1  P(fire) = 0.2  P(theft) = 0.3"
const losses = "100 if flood, 60 if fire, 40 if theft"

test answer {
  register, "P(total({losses}) >= 100)"                        => "[1/10, 3/10]"
  register, "P(total({losses}) > 100)"                         => "[0, 1/10]"
  register, "P(total({losses}) = 100)"                         => "[0, 3/10]"
  register, "P(total({losses}) < 100)"                         => "[7/10, 9/10]"
  register, "P(total({losses}) <= 100)"                        => "[9/10, 1]"
  register, "P(not total({losses}) > 100)"                     => "[9/10, 1]"
  register, "P(flood | total({losses}) > 100)"                 => "[1, 1]"
  register, "P(total() = 0)"                                   => "[1, 1]"
  register, "P(total(0 if x, 1 if flod) > 0)"                  => "[0, 1] (no statement mentions x, flod)"
  // Nothing is rounded.
  "P(a) in [1/4, 1/2]", "P(total(0.1 if a, 0.2 if a) = 0.3)"   => "[1/4, 1/2]"
  "P(a) = 1/4", "P(total(1e9999 if a, 1e-9999 if a) > 1e9999)" => "[1/4, 1/4]"
  // A statement mentions a name whose amount is 0.
  "P(total(0 if a) = 0) = 1", "P(a)"                           => "[0, 1]"
}

test "a statement about a total narrows other ranges, or conflicts" {
  reserve = "{register}  P(total({losses}) >= 100)"
  expect answer(register, "P(fire and theft)") == "[0, 1/5]"
  expect answer("{reserve} <= 0.1", "P(fire and theft)") == "[0, 1/10]"
  expect model_of("{reserve} <= 0.05") fails Conflict { .. }
}

test "a minimal conflict with a limit leaves out the statement that isn't needed" {
  known = "P(a) = 0.6  P(b) = 0.6  P(c) = 0.5  P(total(100 if a, 60 if b) > 120) <= 0.1"
  minimal = conflict_of(known).minimal()
  expect minimal.reason.terms.map(term => term.statement) == [0, 1, 3]
  expect minimal.reason.terms.all(term => term.weight == Fraction(1))
  expect minimal.loss == Fraction(1, 10)
}

test "a limit that can't be passed is an impossible condition" {
  found = model_of("{register}  P(fire | total({losses}) > 200) = 1").impossible_conditions()
  expect found.map(impossible => "{impossible.condition}") == ["total({losses}) > 200"]
}

fn built_amounts() -> List<Amount> {
  [
    Amount { value: Fraction(100), event: :named("flood") },
    Amount { value: Fraction(-1, 4), event: Event.always() },
  ]
}

test "a limit can be built in code, and a list has a total in each world" {
  passed = Event.total_is(built_amounts(), :above, Fraction(0))
  expect "{passed}" == "total(100 if flood, -1/4 if always) > 0"
  expect odds.parse_event("{passed}") == passed
  expect "{model_of(register).range(Question { event: passed })}" == "[1/10, 1/10]"
  expect odds.total_in(built_amounts(), Set.of(["flood"])) == Fraction(399, 4)
}

const project = "P(late) = 0.7  P(over) = 0.6"

test answer {
  register, "E({losses})"                                => "[34, 34]"
  register, "E({losses} | fire)"                         => "[60, 150]"
  register, "E({losses} | total({losses}) >= 100)"       => "[100, 200]"
  register, "E(10 if total({losses}) >= 100)"            => "[1, 3]"
  register, "E(100 if flod, 0 if x, 60 if fire | strom)" => "[0, 160] (no statement mentions flod, x, strom)"
  project, "E(100 if late and over, 80 if late or over)" => "[110, 116]"
  project, "E(1 if late and over)"                       => "[3/10, 3/5]"
  "P(a) in [1/4, 1/2]", "E(-30 if a, 10 if always)"      => "[-5, 5/2]"
  "P(a) in [1/4, 1/2]", "E(30 if a, -10 if always)"      => "[-5/2, 5]"
  "P(a) in [1/4, 1/2]", "E(5 if a, -5 if a)"             => "[0, 0]"
  "P(a) in [1/4, 1/2]", "E()"                            => "[0, 0]"
  "P(a) in [1/4, 1/2]", "E( | a)"                        => "[0, 0]"
  "P(total) = 0.2  P(if and E) = 0.1", "E(10 if total, 10 if if and E)" => "[3, 3]"
  "", "E(5 if always, 7 if never)"                       => "[5, 5]"
}

// Each of these has amounts that are linked to the condition only by its probability.
test "the condition is as likely as suits each end" {
  // The other risks can be confined to a storm, or kept out of it, most easily when it's rare.
  expect answer("{register}  P(storm) in [1/4, 1/2]", "E({losses} | storm)") == "[0, 128]"
  expect answer("P(a) = 1e-9999", "E(7 if a | storm)") == "[0, 7] (no statement mentions storm)"

  // A loss that only comes with a storm is thinned out as the storm gets likelier.
  gales = "P(storm) in [1/10, 9/10]  P(gale and storm) = 1/10  P(a) = 1/2"
  expect answer(gales, "E(90 if gale, 1 if a | storm)") == "[94/9, 91]"

  // Past a chance of 1/2, though, a storm has to overlap the other risk.
  expect answer(gales, "E(10 if gale, 90 if a | storm)") == "[2, 100]"

  // Here every chance from 1/2 to 7/10 gives the least.
  expect answer("{gales}  P(b) = 3/10", "E(100 if gale, 20 if a, 20 if b | storm)") == "[20, 140]"
}

test "a name can't be mistaken for the solver's stand-in for the condition" {
  known = "P(given) = 0.9  P(given_ | given) = 1  P(storm) = 0.5"
  expect answer(known, "E(10 if given, 5 if given__ and given | storm)")
    == "[8, 15] (no statement mentions given__)"
}

test "each end of an expected total has an example and a reason" {
  range = expected_range_of(project, "E(100 if late and over, 80 if late or over)")
  both = odds.parse_question("P(late and over)")
  expect range.low.example.probability(both) == Fraction(3, 10)
  expect range.high.example.probability(both) == Fraction(3, 5)
  expect "{range.low.reason}" == "100 × [P(late) >= 7/10] + 100 × [P(over) >= 3/5]"
  expect "{range.high.reason}" == "80 × [P(late) <= 7/10] + 100 × [P(over) <= 3/5]"
}

test "an expected total's examples and reasons don't depend on what was asked before" {
  (model, asked) = (model_of(register), odds.parse_expectation("E({losses} | fire or storm)"))
  first = model.expected_range(asked)
  _ = model.expected_range(asked.negated())
  expect model.expected_range(asked) == first and model_of(register).expected_range(asked) == first
}

test "an expected total is refused if its condition can't happen" {
  expect answer(register, "E({losses} | total({losses}) > 200)") fails ImpossibleCondition { .. }
  _ = expected_range_of(
    "{register}  P(storm) = 0",
    each("E({losses} | storm)", "E( | storm)"),
  ) catch ImpossibleCondition(found) {
    expect "{found}" == "the condition storm has probability 0, by 1 × [P(storm) <= 0]"
    return
  }

  panic("the condition should be impossible")
}

test "an expected total can be built in code, and asked of any distribution" {
  (model, asked) = (model_of(register), Expectation { amounts: built_amounts() })
  expect "{asked}" == "E(100 if flood, -1/4 if always)"
  expect "{model.expected_range(asked)}" == "[39/4, 39/4]"
  expect model.example.average(asked) == Fraction(39, 4)
  expect model.example.average(Expectation { ..asked, given: :named("storm") }) is none
}

test "amounts that no float can hold are still exact" {
  range = expected_range_of(
    "P(at least 3 of (a, b, c, d, e, f)) = 1/2",
    "E(1e400 if a or b or c or d, -1e-400 if e)",
  )
  expect range.low.value == Fraction.parse("4{"9".repeat(799)}e-400")
  expect range.high.value == Fraction.parse("1e400")
}
