// The note about the conditions that the statements rule out.

import odds { ImpossibleCondition }
import ./helpers { answer, expected_range_of, model_of }

const slip = "P(outage | flood) = 0.9  P(outage | flood) = 0.85  P(flood) <= 0.2  P(fire) = 0.1"

const two_slips = """
  P(x | b) = 1  P(x | b) = 0
  P(y | a and x) >= 0.6  P(y | a and x) <= 0.5
  P(z implies y) = 1
  """

const effect = "P(loss | cause) in [0.2, 0.4]"

const three_slips = "P(x | c) = 1  P(y | b) = 1  P(b or c) = 0  P(w | d) = 1  P(d) = 0"

const through_a = "P(b) = 0  P(a | b) = 0.5  P(c) = 0.25"

test answer {
  slip, "P(outage)"                                      => "[0, 1] (the statements rule out flood)"
  slip, "P(fire)"                                        => "[1/10, 1/10]"
  slip, "P(fire | outage)"                               => "[0, 1] (the statements rule out flood)"
  slip, "E(1000000 if flood)"                            => "[0, 0] (the statements rule out flood)"
  slip, "E(10 if fire, 0 if outage)"                     => "[1, 1] (the statements rule out flood)"
  slip, "E(10 if fire | not flood)"                      => "[1, 1] (the statements rule out flood)"
  slip, "E(10 if fire)"                                  => "[1, 1]"
  two_slips, "P(z)"                                      => "[0, 1] (the statements rule out b, a and x)"
  "P(cause) <= 0.1  {effect}", "P(loss and cause)"       => "[0, 1/25]"
  "P(cause) = 0  {effect}", "P(loss and cause)"          => "[0, 0] (the statements rule out cause)"
  "P(cause) = 0", "P(cause)"                             => "[0, 0]"
  // A statement links its names even if it limits nothing.
  "{slip}  P(fire or outage) in [0, 1]", "P(fire)"       => "[1/10, 1/10] (the statements rule out flood)"
  // A condition with no names doesn't link the statements that have it.
  "P(a | never) = 1  P(b | c) = 1  P(c) = 0  P(b | never) = 1", "P(b)" => "[0, 1] (the statements rule out c, never)"
  "P(a | never) = 1  P(always | never) = 1  P(b) = 1", "P(b)" => "[1, 1]"
  // Conditions are printed as events are, and are only the same if they parse alike.
  `P("p 1") = 0  P(x | "p 1" and y) = 1  P(x | y and "p 1") = 1`, "P(x)" => `[0, 1] (the statements rule out "p 1" and y, y and "p 1")`
  "P(a) = 1  P(b) = 0  P(x | a implies b) = 0.5", "P(x)" => "[0, 1] (the statements rule out not a or b)"
  // They're in the statements' order, and not the question's.
  three_slips, "P(w and y)"                              => "[0, 1] (the statements rule out c, b, d)"
  // A question with no names is linked to nothing, and one may be linked by its condition alone.
  three_slips, "P(always)"                               => "[1, 1]"
  three_slips, "E(5 if always)"                          => "[5, 5]"
  through_a, "E(8 if c | a)"                             => "[0, 8] (the statements rule out b)"
}

test "a limit that's ruled out is printed in full" {
  passed = "total(100 if a, 60 if b) > 120"
  expect answer("P(a) = 0.1  P(b) = 0.2  P(a and b) = 0  P(x | {passed}) = 0.5", "P(a or b)")
    == "[3/10, 3/10] (the statements rule out {passed})"
}

test "the note is in a report too, after any about unknown names" {
  model = model_of(slip)
  expected = model.expected_range(odds.parse_expectation("E(1000000 if flood, 500 if fire)"))
  expect expected.decimal_text(2) == "[50.00, 50.00] (the statements rule out flood)"

  range = model.range(odds.parse_question("P(flood or flod)"))
  notes = "(no statement mentions flod) (the statements rule out flood)"
  expect range.percent_text(0) == "[0%, 100%] {notes}"
  expect range.decimal_text(1) == "[0.0, 1.0] {notes}"
}

test "an expected total's report has both notes" {
  known = "P(rebate) = 1/3  P(claim | rebate and fraud) = 1  P(claim | rebate and fraud) = 0"
  expect expected_range_of(known, "E(-100 if rebate, 0 if frod)").decimal_text(2)
    == "[-33.34, -33.33] (no statement mentions frod) (the statements rule out rebate and fraud)"
}

test "a question whose own condition is ruled out still fails" {
  expect answer(
    slip,
    each("P(outage | flood)", "E(1 if outage | flood)"),
  ) fails ImpossibleCondition { .. }
}

test "that failure has the question's condition, and not the statement's" {
  _ = answer(through_a, "P(c | a and b)") catch ImpossibleCondition(found) {
    expect found.condition == odds.parse_event("a and b")
    return
  }

  panic("the condition should be impossible")
}
