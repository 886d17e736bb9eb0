// Problems with far too many worlds to list, or awkward numbers, whose answers are known in closed
// form.

import odds { Event, Fraction, Model, Question, Statement, World }
import random
import ./helpers { answer, conflict_of, model_of, range_of }
import ./judges { expect_example }

// Writes a line for each number below the count.
fn lines(count: Size, line: fn(Size) -> Text) -> Text {
  List.filled_by(count, n => "{line(n)}\n").join("")
}

fn listed(count: Size, separator: Str) -> Text {
  List.filled_by(count, n => "e{n}").join(separator)
}

fn rising_singles(count: Size) -> Text { lines(count, n => "P(e{n}) = {n + 1}/10000") }

test "a union of 100 events is between the largest and the sum" {
  expect answer(rising_singles(100), "P({listed(100, " or ")})") == "[1/100, 101/200]"
}

// Only one combination shows that a union is at most the sum.
fn sum_of_singles(count: Size) -> Text {
  List.filled_by(count, n => "1 × [P(e{n}) <= {Fraction(n + 1, 10_000)}]").join(" + ")
}

fn first_names(count: Size) -> World { Set.of(List.filled_by(count, n => "e{n}")) }

test "a bound's reason has, prints and pays all of its 120 terms" {
  reason = range_of(rising_singles(120), "P({listed(120, " or ")})").high.reason
  expect reason.terms.map(term => Int(term.statement)) == List.filled_by(120, n => Int(n))
  expect "{reason}" == sum_of_singles(120)
  for count in [0, 1, 60, 120] {
    expect reason.payoff(first_names(count)) == Fraction(7_260 - 10_000 * count, 10_000)
  }
}

test "a conflict prints all of its 121 terms, and what they lose" {
  too_likely = "P({listed(120, " or ")}) >= 7261/10000"
  conflict = conflict_of(rising_singles(120) + too_likely)
  expect "{conflict}"
    == "the statements conflict: {sum_of_singles(120)} + 1 × [{too_likely}]"
      + " loses at least 1/10000 in every world"
  expect conflict.reason.payoff(first_names(0)) == conflict.loss.neg()
}

test "a chain rules out each of its 60 conditions, by all of the links after it" {
  links = lines(60, n => "P(e{n + 1} | e{n}) = 1")
  found = model_of(links + "P(e60) = 0").impossible_conditions()
  expect found.size == 60
  for n, impossible in found {
    expect impossible.condition == :named("e{n}")
    expect impossible.reason.terms.filter(term => term.statement >= n).size == 61 - n
  }

  for count in 1..=61 {
    expect found[0].reason.payoff(first_names(count)).compare(Fraction(-1)) <= 0
  }
}

test "a count of 40 events meets Markov's bound" {
  singles = lines(40, n => "P(e{n}) = 0.1")
  expect answer(singles, "P(at least 10 of ({listed(40, ", ")}))") == "[0, 2/5]"
}

test "a chain of 30 conditionals can lose a tenth at each link" {
  links = lines(30, n => "P(e{n + 1} | e{n}) >= 0.9")
  expect answer(links + "P(e0) = 1", "P(e30)")
    == "[42391158275216203514294433201/1{"0".repeat(30)}, 1]"
}

test "a conflict can need all of 41 statements" {
  known = rising_singles(40) + "P({listed(40, " or ")}) >= 821/10000  P(other) = 0.5"
  minimal = conflict_of(known).minimal()
  expect minimal.reason.terms.size == 41 and minimal.loss == Fraction(1, 10_000)
  expect minimal.reason.terms.all(term => term.weight == Fraction(1))
}

test "numbers that no float can hold are still exact" {
  known = "P(a) = 1e-400  P(b | a) = 1e-400  P(b | not a) = 0  P(c | b) in [1e-400, 0.5]"
  expect answer(known, "P(b and c)") == "[1/1{"0".repeat(1200)}, 1/2{"0".repeat(800)}]"
  expect answer(known, "P(a | c and b)") == "[1, 1]"
}

test "an event that was built up one name at a time can be asked about" {
  var any_one = Event.named("e0")
  for n in 1..300 { any_one = :any_of([any_one, :named("e{n}")]) }
  model = Model([Statement.exact(Question { event: any_one }, Fraction(3, 10))])
  expect "{model.range(Question { event: :opposite(:named("e7")) })}" == "[7/10, 1]"
}

test "a question about two events isn't held up by statements about others" {
  unrelated = lines(50, n => {
    "P(a{n}) = {1 + n * 37 % 99}%  P(b{n} | a{n}) = {1 + n * 61 % 99}%"
  })

  expect answer(unrelated + "P(x) = 0.7  P(y) = 0.6", "P(x and y)") == "[3/10, 3/5]"
}

test "300 reliable parts are as easy as 300 unreliable ones" {
  singles = lines(300, n => "P(e{n}) = {100_000 - (n + 1)}/100000")
  expect answer(singles, "P({listed(300, " and ")})") == "[1097/2000, 997/1000]"
}

test "120 linked events are as easy when each is stated by its opposite" {
  singles = lines(120, n => "P(not e{n}) = {n + 1}/10000")
  union = "P(not {listed(120, " or not ")})"
  expect answer(singles + "{union} <= 0.5", "P(e119)") == "[247/250, 247/250]"
}

type Shape = union | intersection | vote | linked | chain

// Returns statements about some of these 150 events, which are written as given, and a question.
fn problem(shape: Shape, events: [Text]) -> (Text, Text) {
  require events.size == 150

  rare = lines(150, n => "P({events[n]}) = {1 + n * 37 % 150}/100000")
  match shape {
    :union => (rare, "P({events.join(" or ")})")
    :intersection => (
      lines(150, n => "P({events[n]}) >= {99_999 - n * 37 % 150}/100000"),
      "P({events.join(" and ")})",
    )
    :vote => (rare, "P(at least 5 of ({events[..50].join(", ")}))")
    :linked => (rare + "P({events.join(" or ")}) <= 0.1", "P({events[0]} or {events[1]})")
    :chain => (
      "P({events[0]}) = 0.5\n" + lines(40, n => {
        (cause, effect) = (events[n], events[n + 1])
        "P({effect} | {cause}) in [0.99, 0.999]  P({effect} | not {cause}) <= 0.00{1 + n % 5}"
      }),
      "P({events[40]} | {events[0]})",
    )
  }
}

// Calling a pump's failure `not works` can't change a range, and it mustn't take the test past its
// limit either.
test "a large problem is as easy with some or all of its names turned round" {
  (shape, turned_in_4) = (each(Shape.all), each(1, 2, 4))
  var rng = random.new(u64(turned_in_4))
  turned = List.filled_by(150, n => if rng.below(4) < turned_in_4 { "not e{n}" } else { "e{n}" })

  (statements, question) = problem(shape, turned)
  (plain_statements, plain_question) = problem(shape, List.filled_by(150, n => "e{n}"))
  expect answer(statements, question) == answer(plain_statements, plain_question)
}

// Each of the 2^20 worlds has a total of its own.
fn amounts_to_the_cent() -> Text {
  List.filled_by(20, n => "{10_000_000 + (2 << n)}e-2 if e{n}").join(", ")
}

fn equal_singles(count: Size) -> Text { lines(count, n => "P(e{n}) = 0.1") }

test "a limit on 20 amounts to the cent meets Markov's bound" {
  expect answer(equal_singles(20), "P(total({amounts_to_the_cent()}) >= 1000000)") == "[0, 1/5]"
}

// Only the whole list reaches its own sum.
test "a limit on 20 unrelated amounts can be stated, and tells totals a cent apart" {
  var rng = random.new(1)
  cents = List.filled_by(20, _ => 1_000_000 + rng.below(200_000_000))
  total = "total({List.filled_by(20, n => "{cents[n]}e-2 if e{n}").join(", ")})"
  known = equal_singles(20) + "P({total} > {cents.sum() / 2}e-2) <= 0.05"
  expect answer(known, "P({total} >= {cents.sum()}e-2)") == "[0, 1/20]"
  expect answer(known, "P({total} >= {cents.sum() + 1}e-2)") == "[0, 0]"
}

// The least is the ten smallest amounts, and the most is all of them.
test "20 amounts to the cent can be averaged given a limit on their own total" {
  amounts = amounts_to_the_cent()
  expect answer(equal_singles(20), "E({amounts} | total({amounts}) >= 1000000)")
    == "[{Fraction(100_002_046, 100)}, {Fraction(202_097_150, 100)}]"
}

// The risk e0 has the amount 1, and so on.
fn rising_amounts(count: Size) -> Text { List.filled_by(count, n => "{n + 1} if e{n}").join(", ") }

fn rising_risks(count: Size) -> Text { lines(count, n => "P(e{n}) = {n + 1}/1000") }

test "the expected total of 300 risks is the sum of their own" {
  expect answer(rising_risks(300), "E({rising_amounts(300)})") == "[180901/20, 180901/20]"
}

test "that's also so when each risk has a range, and some amounts are negative" {
  var known = List<Text>(), amounts = List<Text>(), least = 0, most = 0
  for n in 0..300 {
    (low, width, value) = (n * 37 % 301, n * 61 % 199, n * 7919 % 1000 - 300)
    known.push("P(e{n}) in [{low}/1000, {low + width}/1000]")
    amounts.push("{value} if e{n}")
    least += value * low + min(value * width, 0)
    most += value * low + max(value * width, 0)
  }

  expect answer(known.join("\n"), "E({amounts.join(", ")})")
    == "[{Fraction(least, 1000)}, {Fraction(most, 1000)}]"
}

// Each risk is in the storm as much as it can be at the high end, and not at all at the low end.
test "300 risks can be averaged given a storm, or given a name that has no statement" {
  most = List.filled_by(300, n => (n + 1) * min(n + 1, 200)).sum()
  question = "E({rising_amounts(300)} | storm)"
  expect answer(rising_risks(300) + "P(storm) in [0.2, 0.4]", question)
    == "[0, {Fraction(most, 200)}]"
  expect answer(rising_risks(300), question) == "[0, 45150] (no statement mentions storm)"
}

test "beside 250 unrelated denominators, an average's examples meet them all and repeat no world" {
  model = model_of("P(storm) = 1/2\n" + lines(250, n => "P(e{n}) = 1/{n + 2}"))
  range = model.expected_range(odds.parse_expectation("E(6 if e0, 6 if e1 | storm)"))
  expect "{range}" == "[0, 10]" and model.statements.size == 251
  for example in [range.low.example, range.high.example] {
    expect_example(example, model.statements)
    worlds = example.outcomes().map(outcome => outcome.world.keys().sorted())
    expect Set.of(worlds).size == worlds.size
  }
}
