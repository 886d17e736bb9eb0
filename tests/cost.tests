// Easy problems have to stay cheap. A test measures CPU time in steps, so these limits mean the
// same on any machine.

import odds { Distribution, Event, Expectation, ImpossibleCondition, Model, Question }
import random { Rng }
import ../src/samples
import ./helpers { answer, ask, hard_limit, impossible_conditions_text, model_of, within_limits }

test "a stated limit doesn't hold up a question about something else" {
  model = model_of("P(x) = 0.5  P({hard_limit(22)}) <= 0.5")
  expect within_limits(5ms, 1, () => ask(model, "P(x)")) == "[1/2, 1/2]"
  expect within_limits(5ms, 1, () => ask(model, "E(10 if x)")) == "[5, 5]"
}

const easy_names: List<Text> = ["x", "y", "z", "unknown"]

fn easy_question(edit rng: Rng) -> Text {
  given = if rng.below(2) == 0 {
    Event.always()
  } else {
    samples.random_event(edit rng, easy_names, 1)
  }

  if rng.below(2) == 0 {
    "{Question { event: samples.random_event(edit rng, easy_names, 1), given }}"
  } else {
    "{Expectation { amounts: samples.random_amounts(edit rng, easy_names, 0), given }}"
  }
}

fn answer_or_refusal(model: Model, question: Str) -> Text {
  ask(model, question) catch ImpossibleCondition(impossible) { "{impossible}" }
}

test "no kind of question is changed or held up by hard statements that aren't linked to it" {
  hard = each(
    "P({hard_limit(22)}) in [0.4, 0.5]",
    "P(e0 | {hard_limit(22)}) = 0.5",
    "P({hard_limit(22)} | a) = 0.5  P({hard_limit(22)} | a) = 0.6",
    "P(exactly 100 of ({samples.numbered_names(200).join(", ")})) <= 0.5",
  )

  easy = "P(x) <= 0.5  P(y | x) in [0.2, 0.4]  P(z) = 0.1"
  (alone, beside) = (model_of(easy), model_of("{easy}  {hard}"))
  var rng = random.new(1)
  for _ in 0..40 {
    question = easy_question(edit rng)
    expect within_limits(20ms, 1, () => answer_or_refusal(beside, question))
      == answer_or_refusal(alone, question)
  }
}

test "3,000 separate statements with different probabilities take little memory" {
  statements = List.filled_by(3_000, n => "P(e{n}) = {n + 1}/1000000")
  expect within_limits(10s, 100, () => answer(statements.join("\n"), "P(e0 and e1)"))
    == "[0, 1/1000000]"
}

type Risk = rare | nearly_certain | any_chance | ranged | with_effect

// Each number has at most six decimal places.
fn random_risk(edit rng: Rng, risk: Risk, name: Str) -> Text {
  match risk {
    :rare => "P({name}) = {1 + rng.below(9_999)}e-6"
    :nearly_certain => "P({name}) = {990_000 + rng.below(9_999)}e-6"
    :any_chance => "P({name}) = {1 + rng.below(999_999)}e-6"
    :ranged => "P({name}) in [{1 + rng.below(499_999)}e-6, {500_000 + rng.below(499_999)}e-6]"
    :with_effect =>
      "P({name}) = {1 + rng.below(999)}e-3  P({name}_loss | {name}) = {1 + rng.below(999)}e-3"
  }
}

// Each world may list every name, so the memory goes by the square of the risks if they each bring
// a world of their own.
test "every example for a register of separate risks has far fewer worlds than risks" {
  // Each kind of risk is tried alone, and then all of them are mixed.
  kind = Risk.all.get(each(0..=Risk.all.size))
  var rng = random.new(1), names = samples.numbered_names(300)
  risks =
    names.map(name => random_risk(edit rng, kind else Risk.all[rng.below(Risk.all.size)], name))
  model = model_of("{risks.join("\n")}  P(storm) in [0.3, 0.4]")

  range = model.range(odds.parse_question("P(e0 and e1 | e2)"))
  var examples: List<Distribution> = [model.example, range.low.example, range.high.example]
  losses = names.map(name => "{1 + rng.below(100)} if {name}").join(", ")
  for question in ["E(5 if e0)", "E({losses})", "E({losses} | not storm)"] {
    expected = model.expected_range(odds.parse_expectation(question))
    examples.extend([expected.low.example, expected.high.example])
  }

  for example in examples {
    expect example.outcomes().size <= 60
    expect model.statements.all(statement => example.meets(statement))
  }
}

// These need a world for each risk, so the worlds have to be short.
test "risks whose probabilities have unrelated denominators take little memory too" {
  numerator = each(1, 500, 999)
  statements = List.filled_by(1_000, n => "P(e{n}) = {numerator}/{1_000 + n}")
  expect within_limits(10s, 40, () => answer(statements.join("\n"), "P(e0)"))
    == "[{odds.Fraction(numerator, 1_000)}, {odds.Fraction(numerator, 1_000)}]"
}

// Returns the statements about one register of 40 events, each of which is linked to the next.
fn register(letter: Str) -> (List<Text>, List<Text>) {
  (
    List.filled_by(40, n => "P({letter}{n}) = 0.01"),
    List.filled_by(39, n => "P({letter}{n + 1} | {letter}{n}) <= 0.9"),
  )
}

fn in_turns(ones: [Text], others: [Text]) -> List<Text> {
  List.filled_by(2 * ones.size, n => if n % 2 == 0 { ones[n / 2] } else { others[n / 2] })
}

test "a question can pair the events of two registers in little memory" {
  set_time_limit(120s)
  ((e_singles, e_links), (f_singles, f_links)) = (register("e"), register("f"))
  statements = if each(false, true) {
    in_turns(e_singles, f_singles) + in_turns(e_links, f_links)
  } else {
    e_singles + f_singles + e_links + f_links
  }

  question = "P({List.filled_by(40, n => "e{n} and f{7 * n % 40}").join(" or ")})"
  expect within_limits(60s, 300, () => answer(statements.join("\n"), question)) == "[0, 2/5]"
}

fn causes(count: Size) -> Text {
  List.filled_by(count, n => "P(cause{n}) <= 0.1  P(loss{n} | cause{n}) in [0.2, 0.4]").join("\n")
}

test "the conditions of 2,000 separate pairs of statements are soon tried" {
  (slip, expected) = each(("", ""), ("P(loss7 | cause7) = 0.5", "cause7"))
  model = model_of("{causes(2_000)}  {slip}")
  expect within_limits(3s, 100, () => impossible_conditions_text(model)) == expected
}

test "a question about 2,000 separate pairs soon says which condition is ruled out" {
  model = model_of("{causes(2_000)}  P(loss7 | cause7) = 0.5")
  expected = "E({List.filled_by(2_000, n => "1 if cause{n}").join(", ")})"
  expect within_limits(10s, 100, () => ask(model, expected))
    == "[0, 1999/10] (the statements rule out cause7)"
  expect within_limits(500ms, 100, () => ask(model, "P(cause8)")) == "[0, 1/10]"
}

// None of these conditions has to happen, and the statements often rule some of them out.
fn random_topic(edit rng: Rng, topic: Size) -> Text {
  (cause, loss) = ("cause{topic}", "loss{topic}")
  var lines: List<Text> = ["P({[cause, loss][rng.below(2)]}) <= {1 + rng.below(999)}/1000"]
  for _ in 0..1 + rng.below(3) {
    given = [cause, "{cause} and other{topic}", "{cause} and not other{topic}"][rng.below(3)]
    lines.push("P({loss} | {given}) {["<=", ">=", "="][rng.below(3)]} {1 + rng.below(999)}/1000")
  }

  lines.join("  ")
}

// The limit is for each topic, so work that goes by their square can't meet it at both sizes.
test "separate topics have the impossible conditions that each has alone, in as little work" {
  count = each(100, 1_000)
  var rng = random.new(u64(count))
  topics = List.filled_by(count, topic => random_topic(edit rng, topic))
  alone = topics
    .map(topic => impossible_conditions_text(model_of(topic)))
    .filter(text => not text.is_empty())
  expect count / 10 < alone.size < count / 2

  model = model_of(topics.join("\n"))
  expect within_limits(5ms * count, 100, () => impossible_conditions_text(model))
    == alone.join("; ")
}

type Linking = chain | tree | scenarios | ruled_out_chain

// Nothing here has to happen, so a model's own example settles none of the conditions.
fn linked_conditionals(linking: Linking) -> List<Text> {
  match linking {
    :chain => List.filled_by(100, n => "P(e{n + 1} | e{n}) in [0.2, 0.4]")
    :tree => List.filled_by(100, n => "P(e{n + 1} | e{n / 2}) in [0.{1 + n % 3}, 0.{5 + n % 4}]")
    :scenarios => List.filled_by(200, n => "P(loss | e{n}) = 0.{1 + n % 9}")
      + ["P(at most 1 of ({samples.numbered_names(200).join(", ")})) = 1"]
    :ruled_out_chain => List.filled_by(100, n => "P(e{n + 1} | e{n}) = 1") + ["P(e100) = 0"]
  }
}

test "many linked conditions are soon tried, in whatever order they're listed" {
  linking = each(Linking.all)
  var statements = linked_conditionals(linking), rng = random.new(1)
  if each(false, true) { rng.shuffle(edit statements) }
  model = model_of(statements.join("\n"))
  expect within_limits(30ms * statements.size, 100, () => "{model.impossible_conditions().size}")
    == if linking == :ruled_out_chain { "100" } else { "0" }
}
