import sim
import tasks
import ./tests/helpers { answer, conflict_of, impossible_conditions_text, model_of, range_of }

test "the first range prints what README.md says" {
  range = range_of("P(late) = 0.7  P(over_budget) = 0.6", "P(late and over_budget)")
  expect "{range}\n{range.low.example}\n{range.low.reason}" == """
    [3/10, 3/5]
    3/10: over_budget
    3/10: late, over_budget
    2/5: late
    1 × [P(late) >= 7/10] + 1 × [P(over_budget) >= 3/5]
    """
}

test "two events have Fréchet's bounds, and not the product" {
  known = "P(a) = 0.7  P(b) = 0.6"
  expect answer(known, "P(a and b)") == "[3/10, 3/5]"
  expect answer(known, "P(a or b)") == "[7/10, 1]"
  expect answer(known, "P(a | b)") == "[1/2, 1]"
  expect answer(known, "P(a)") == "[7/10, 7/10]"
}

test answer {
  // Nilsson's modus ponens, with an implication and with a conditional probability.
  "P(a) = 0.8  P(a implies b) = 0.9", "P(b)"     => "[7/10, 9/10]"
  "P(a) = 0.8  P(b | a) = 0.9", "P(b)"           => "[18/25, 23/25]"
  // Bayes's rule, with exact numbers and with ranges.
  "P(ill) = 1%  P(flag | ill) = 90%  P(flag | not ill) = 5%", "P(ill | flag)" => "[2/13, 2/13]"
  "P(ill) in [1%, 2%]  P(flag | ill) >= 90%  P(flag | not ill) in [2%, 5%]", "P(ill | flag)" => "[2/13, 50/99]"
  // Markov's inequality is tight for a count.
  "P(a) = 0.1  P(b) = 0.1  P(c) = 0.1", "P(at least 2 of (a, b, c))" => "[0, 3/20]"
  // Conditionals don't chain.
  "P(b | a) = 0.99  P(c | b) = 0.99", "P(c | a)" => "[0, 1]"
  "P(a) <= 1e-30  P(b) <= 1/3", "P(a or b)"      => "[0, 1000000000000000000000000000003/3000000000000000000000000000000]"
  "", "P(a)"                                     => "[0, 1] (no statement mentions a)"
  "", "P(a or not a)"                            => "[1, 1] (no statement mentions a)"
  "", "P(never)"                                 => "[0, 0]"
  "P(a) = 1/2  P(a) = 1/2  P(not a) = 1/2  P(b) in [0, 1]", "P(a and b)" => "[0, 1/2]"
}

const floods = "P(storm) = 0.1  P(flood | storm) in [0.2, 0.4]  P(flood | not storm) <= 0.01"

test "a range says which names in the question no statement mentions" {
  expect model_of(floods).range(parse_question("P(flood)")).unknown_names.is_empty()
  expect answer(floods, "P(flood)") == "[1/50, 49/1000]"
  expect answer(floods, "P(Flood)") == "[0, 1] (no statement mentions Flood)"
  expect answer(floods, "P(flod and storm)") == "[0, 1/10] (no statement mentions flod)"
}

test "unknown names are listed once each, in order, and printed as they'd be written" {
  question = parse_question(`P("pump 2" or Flood or "pump 2" | strom and storm)`)
  range = model_of(floods).range(question)
  expect range.unknown_names == ["pump 2", "Flood", "strom"]
  expect "{range}" == `[0, 1] (no statement mentions "pump 2", Flood, strom)`
  expect answer("", `P("not" or "6"" pipe" or "")`)
    == `[0, 1] (no statement mentions "not", "6"" pipe", "")`
}

test "a statement mentions its names even if it limits nothing" {
  known =
    each("P(a | b) in [0, 1]", "P(a or not a | b or not b) = 1", "P(at least 0 of (a, b)) = 1")
  range = model_of(known).range(parse_question("P(a and b)"))
  expect "{range}" == "[0, 1]" and range.unknown_names.is_empty()
}

test "two ways to encode a letter make two names" {
  expect answer("P(caf\u{e9}) = 0.1", "P(\"cafe\u{301}\")")
    == "[0, 1] (no statement mentions \"cafe\u{301}\")"
}

test "each end has an example and a reason" {
  range = model_of("P(a) = 0.7  P(b) = 0.6").range(parse_question("P(a and b)"))
  expect "{range.low.example}".lines().sorted() == ["2/5: a", "3/10: a, b", "3/10: b"]
  expect "{range.high.example}".lines().sorted() == ["1/10: a", "3/10: (nothing)", "3/5: a, b"]
  expect "{range.low.reason}" == "1 × [P(a) >= 7/10] + 1 × [P(b) >= 3/5]"
  expect "{range.high.reason}" == "1 × [P(b) <= 3/5]"
}

test "statements can be built in code, and a bound may need none of them" {
  either = Question { event: parse_event("a or b") }
  model = Model([Statement.at_least(Question { event: :named("a") }, Fraction(1, 3))])
  range = model.range(either)
  expect "{range}" == "[1/3, 1] (no statement mentions b)"
  expect "{range.high.reason}" == "(no statement is needed)"
}

test "a name with a line end can be used in code, though its text can't be read" {
  asked = Question { event: :named("pump\nA") }
  known = Statement.exact(asked, Fraction(1, 10))
  expect "{Model([known]).range(asked)}" == "[1/10, 1/10]"
  expect "{Model([]).range(asked)}" == "[0, 1] (no statement mentions \"pump\nA\")"
  expect "{known}" == "P(\"pump\nA\") = 1/10"
  expect parse_statement("{known}") fails ParseError { line: 1, column: 3, .. }
}

test "a statement that's built in code panics if its ends are out of order, or beyond 0 to 1" {
  (low, high) = (each(-1..=3), each(-1..=3))
  sim.allow_panics(1)
  built = tasks.isolated(() => {
    _ = Statement {
      question: Question { event: :named("a") },
      low: Fraction(low, 2),
      high: Fraction(high, 2),
    }

    true
  }) catch tasks.StopReport(_) {
    false
  }

  expect built == (0 <= low <= high <= 2)
}

test "the examples and reasons don't depend on what was asked before" {
  known = "P(at least 3 of (a, b, c, d, e, f)) = 0.4  P(a | b) in [0.2, 0.7]  P(c or f) <= 0.5"
  (model, question) = (model_of(known), parse_question("P(a or d | not e)"))
  first = model.range(question)
  _ = model.range(parse_question("P(b and c | f)"))
  _ = model.impossible_conditions()
  expect model.range(question) == first and model_of(known).range(question) == first
}

test "statements that conflict are refused" {
  known = each(
    "P(a) = 0.7  P(b) = 0.6  P(a and b) <= 0.29",
    "P(a) = 0.5  P(a) = 0.50000000000000000000000001",
    "P(a and not a) >= 1e-40",
    "P(always) <= 0.9",
    "P(a | b) = 0.9  P(a | b) = 0.1  P(b) >= 0.01",
  )

  expect model_of(known) fails Conflict { .. }
}

test "a conflict has whole weights, and says how much it loses" {
  expect "{conflict_of("P(a) = 0.7  P(c) = 0.5  P(b) = 0.6  P(a and b) <= 0.2")}"
    == "the statements conflict: 1 × [P(a) >= 7/10] + 1 × [P(b) >= 3/5] + 1 × [P(a and b) <= 1/5]"
      + " loses at least 1/10 in every world"
}

test "a conflict's weights are the same least whole numbers, whichever statement comes first" {
  weighted = [
    ("P(a) >= 1/2", 2),
    ("P(b | a) >= 2/3", 3),
    ("P(c | a and b) >= 3/5", 5),
    ("P(c) <= 1/10", 5),
  ]

  first = each(0..4)
  listed = weighted[first..] + weighted[..first]
  conflict = conflict_of(listed.map(line => line.0).join("\n"))
  expect "{conflict.reason}" == listed.map(line => "{line.1} × [{line.0}]").join(" + ")
  expect conflict.loss == Fraction(1, 2)
}

test "two conflicts that were found together can be narrowed to one" {
  known = "P(a) = 0.7  P(b) = 0.6  P(a and b) <= 0.2  P(u) = 0.1  P(u and v) = 0.2"
  expect conflict_of(known).reason.terms.map(term => term.statement) == [0, 1, 2]

  // They're only solved together if some statement links their names.
  both = conflict_of("{known}  P(a or u) <= 1")
  expect both.reason.terms.size == 5
  expect both.minimal().reason.terms.map(term => term.statement) == [3, 4]
}

test "conditional statements that disagree rule out their condition" {
  known = "P(a | b) = 0.9  P(a | b) = 0.1"
  expect answer(known, "P(b)") == "[0, 0] (the statements rule out b)"
  expect model_of("{known}  P(c) <= 0.1  P(a | c) = 1")
      .impossible_conditions()
      .map(found => "{found}")
    == ["the condition b has probability 0, by 5/4 × [P(a | b) >= 9/10] + 5/4 × [P(a | b) <= 1/10]"]
  expect answer(known, "P(a | b)") fails ImpossibleCondition { .. }
  expect answer("", "P(a | b and not b)") fails ImpossibleCondition { .. }
}

fn impossible_conditions_of(statements: Str) -> Text {
  impossible_conditions_text(model_of(statements))
}

test impossible_conditions_of {
  ""                       => ""
  // These conditions needn't happen, but they can.
  "P(a | b) = 0.9  P(c | d) = 0.1  P(d) <= 1e-30" => ""
  // Each is listed once, and a possible one in between doesn't hide those after it.
  "P(a | b) = 0.9  P(a | c) = 0.5  P(a | d) >= 0.6  P(a | b) = 0.1  P(a | d) <= 0.5" => "b; d"
  // One can follow from another, from a plain statement, or from logic alone.
  "P(b | c) >= 0.1  P(not b | b) = 1  P(d) = 0  P(a | d) = 1  P(a | e and not e) = 1" => "c; b; d; e and not e"
  // An event that's ruled out isn't listed unless it's a condition.
  "P(a) = 0  P(a | b) = 0" => ""
}

test "a condition that's possible but needn't happen can be asked about" {
  expect answer("P(b) <= 0.1  P(a | b) in [0.2, 0.3]", "P(not a | b)") == "[7/10, 4/5]"
}
