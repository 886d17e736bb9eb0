// Times the package on a problem of some shape, with some number of named events.

import odds { Fraction, Model }
import random { Rng }

type Shape =
  | any_of
  | fault_tree
  | vote
  | chain
  | common_cause
  | pairs
  | clauses
  | one_wide_statement
  | separate
  | separate_odds
  | two_registers
  | causes
  | limit
  | limit_on_few_values
  | expected
  | expected_given_storm
  | expected_given_any
  | expected_given_limit

data Problem { statements: List<Text>, question: Text, is_expected: Bool = false }

fn main() -> u8 {
  [shape_name, size_text] = Env.args() else return usage()
  shape = Shape.from_name("{shape_name}") else return usage()
  size = size_text.to_int() else return usage()
  if not (4 <= size <= 1_000_000) { return usage() }

  problem = make_problem(shape, List.filled_by(size, n => "e{n}"))
  start = Clock.monotonic()
  model = Model(odds.parse_statements(problem.statements.join("\n")))
  bounds = problem.solve(model)
  time = Clock.monotonic() - start

  ends = bounds.map(end => end.to_float() else panic("the amounts are small"))
  Console.print("{shape} {size}: {model.statements.size} statements give {ends} in {time}")
  0
}

fn Problem.solve(self, model: Model) -> List<Fraction> {
  if @is_expected {
    range = model.expected_range(odds.parse_expectation("E({@question})"))
    return [range.low.value, range.high.value]
  }

  range = model.range(odds.parse_question("P({@question})"))
  [range.low.probability, range.high.probability]
}

fn usage() -> u8 {
  Log.line("usage: SHAPE SIZE, where SHAPE is one of {Shape.all} and SIZE is from 4 to 1000000")
  2
}

fn make_problem(shape: Shape, names: [Text]) -> Problem {
  var rng = random.new(1)
  any_one = names.join(" or ")
  match shape {
    :any_of => Problem { statements: singles(edit rng, names, 5), question: any_one }
    :fault_tree => Problem { statements: singles(edit rng, names, 50), question: fault_tree(names) }
    :vote => Problem {
      statements: singles(edit rng, names, 200),
      question: "at least {names.size / 4} of ({names.join(", ")})",
    }
    :chain => Problem {
      statements: chain(edit rng, names),
      question: "{names[names.size - 1]} | e0",
    }
    :common_cause => Problem {
      statements: common_cause(edit rng, names),
      question: "storm | {any_one}",
    }
    :pairs => Problem {
      statements: observed(edit rng, names, names + pairs(names)),
      question: any_one,
    }
    :clauses => {
      events = clauses(edit rng, names)
      Problem { statements: observed(edit rng, names, events), question: "e0 and e1" }
    }
    :one_wide_statement => Problem {
      statements: ["P({any_one}) = 0.3"],
      question: fault_tree(names),
    }
    :separate => Problem {
      statements: List.filled_by(names.size, n => "P({names[n]}) = {1 + rng.below(999_999)}e-6"),
      question: "e0 and e1",
    }
    :separate_odds => Problem {
      statements: List.filled_by(names.size, n => "P({names[n]}) = 1/{n + 2}"),
      question: "e0 and e1",
    }
    :two_registers => two_registers(names)
    :causes => Problem {
      statements: names.map(
        name => "P({name}) <= 0.1  P(loss | {name}) in [0.2, 0.{4 + rng.below(5)}]"
      ),
      question: "loss",
    }
    :limit => Problem {
      statements: singles(edit rng, names, 300),
      question: half_is_lost(edit rng, names, most_cents),
    }
    :limit_on_few_values => Problem {
      statements: singles(edit rng, names, 300),
      question: half_is_lost(edit rng, names, 20),
    }
    :expected => expected(edit rng, names, "always")
    :expected_given_storm => {
      var problem = expected(edit rng, names, "storm")
      problem.statements.push("P(storm) in [0.1, 0.2]")
      problem
    }
    :expected_given_any => expected(edit rng, names, any_one)
    :expected_given_limit => {
      var same = copy rng
      expected(edit rng, names, half_is_lost(edit same, names, most_cents))
    }
  }
}

const most_cents = 200_000_000

// Returns a list of unrelated amounts, and their sum in cents.
fn amounts(edit rng: Rng, names: [Text], most: Int) -> (Text, Int) {
  cents = names.map(_ => 1 + rng.below(most))
  (List.filled_by(names.size, n => "{cents[n]}e-2 if {names[n]}").join(", "), cents.sum())
}

// A limit in the middle is the hardest.
fn half_is_lost(edit rng: Rng, names: [Text], most: Int) -> Text {
  (listed, cents) = amounts(edit rng, names, most)
  "total({listed}) > {cents / 2}e-2"
}

fn expected(edit rng: Rng, names: [Text], condition: Str) -> Problem {
  question = "{amounts(edit rng, names, most_cents).0} | {condition}"
  Problem { statements: singles(edit rng, names, 300), question, is_expected: true }
}

fn singles(edit rng: Rng, names: [Text], most_in_1000: Int) -> List<Text> {
  names.map(name => "P({name}) = {1 + rng.below(most_in_1000)}/1000")
}

fn fault_tree(names: [Text]) -> Text {
  List
    .filled_by(names.size / 4, n => "(e{4 * n} or e{4 * n + 1}) and (e{4 * n + 2} or e{4 * n + 3})")
    .join(" or ")
}

fn chain(edit rng: Rng, names: [Text]) -> List<Text> {
  var lines: List<Text> = ["P(e0) = 0.5"]
  for n in 1..names.size {
    lines.push("P({names[n]} | {names[n - 1]}) in [0.99{rng.below(5)}, 0.999]")
    lines.push("P({names[n]} | not {names[n - 1]}) <= 0.00{1 + rng.below(5)}")
  }

  lines
}

// Each half of the names is a chain, and the question pairs them out of step.
fn two_registers(names: [Text]) -> Problem {
  half = names.size / 2
  var statements = names.map(name => "P({name}) = 0.01")
  for n in 1..names.size {
    if n != half { statements.push("P({names[n]} | {names[n - 1]}) <= 0.9") }
  }

  question = List.filled_by(half, n => "{names[n]} and {names[half + 7 * n % half]}").join(" or ")
  Problem { statements, question }
}

fn common_cause(edit rng: Rng, names: [Text]) -> List<Text> {
  var lines: List<Text> = ["P(storm) in [0.1, 0.2]"]
  for name in names {
    lines.push("P({name} | storm) = {1 + rng.below(9)}/1000")
    lines.push("P({name} | not storm) <= {1 + rng.below(9)}/10000")
  }

  lines
}

fn pairs(names: [Text]) -> List<Text> {
  var events = List<Text>()
  for at, name in names {
    for other in names[..at] { events.push("{name} and {other}") }
  }

  events
}

// Random clauses have no structure for the search to use, so they're its hardest case.
fn clauses(edit rng: Rng, names: [Text]) -> List<Text> {
  List.filled_by(2 * names.size, _ => {
    List
      .filled_by(3, _ => "{["", "not "][rng.below(2)]}{names[rng.below(names.size)]}")
      .join(" or ")
  })
}

// States the share of 100 random worlds in which each event happens, so that they can't conflict.
fn observed(edit rng: Rng, names: [Text], events: [Text]) -> List<Text> {
  worlds = List.filled_by(100, _ => Set.of(names.filter(_ => rng.below(2) == 0)))
  events.map(text => {
    event = odds.parse_event(text)
    "P({text}) = {worlds.count(world => event.happens_in(world))}%"
  })
}
