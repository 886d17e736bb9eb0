// Tries the rules in NOTES.md on random problems that are small enough to list every world.

import odds {
  Amount, Event, Expectation, Fraction, ImpossibleCondition, Model, Question, Statement,
}
import random { Rng }
import ../src/samples
import ./inputs {
  random_expectation, random_fraction, random_question, random_truth, statements_on_topics,
  true_statements,
}
import ./judges {
  chance, expect_average_evidence, expect_bound, expect_evidence, expect_example, expect_impossible,
  is_between, mean, names_as_printed, plain_ruled_out,
}

test "every answer to arbitrary statements comes with evidence that holds" (seed: u64) {
  var rng = random.new(seed), names = samples.numbered_names(1 + rng.below(5))
  var statements = List<Statement>()
  for _ in 0..rng.below(6) {
    var low = random_fraction(edit rng), high = random_fraction(edit rng)
    if rng.below(4) == 0 { high = low }
    if low.compare(high) > 0 { swap(edit low, edit high) }
    statements.push(Statement { question: random_question(edit rng, names), low, high })
  }

  expect_evidence(statements, random_question(edit rng, names), samples.all_worlds(names))
}

test "a range lists the names that no statement mentions, as they first appear" (seed: u64) {
  var rng = random.new(seed), names = samples.numbered_names(8)
  questions = List.filled_by(rng.below(4), _ => random_question(edit rng, names))
  statements =
    true_statements(edit rng, random_truth(edit rng, samples.all_worlds(names)), questions)
  question = random_question(edit rng, names)
  range = Model(statements).range(question) catch ImpossibleCondition(_) { return }

  mentioned = questions.flat_map(names_as_printed)
  var expected = List<Text>()
  for name in names_as_printed(question) {
    if not mentioned.has(name) { _ = expected.push_unique(name) }
  }

  expect range.unknown_names == expected
}

// Every statement here is conditional, and some share a condition, so several often disagree.
test "each condition is listed once with a reason, or else has an example" (seed: u64) {
  var rng = random.new(seed), names = samples.numbered_names(4), statements = List<Statement>()
  worlds = samples.all_worlds(names)
  for _ in 0..rng.below(5) {
    given = Event.all_of([:named("e0"), samples.random_event(edit rng, names, 1)])
    for _ in 0..1 + rng.below(2) {
      question = Question { event: :named(names[1 + rng.below(3)]), given }
      statements.push(Statement.exact(question, random_fraction(edit rng)))
    }
  }

  // They can't conflict, since no condition happens unless e0 does.
  model = Model(statements)
  found = model.impossible_conditions()
  for impossible in found {
    expect statements.any(statement => statement.question.given == impossible.condition)
    expect found.count(other => other.condition == impossible.condition) == 1
    expect_impossible(impossible, statements, worlds)
  }

  for statement in statements {
    if found.any(impossible => impossible.condition == statement.question.given) { continue }
    condition = Question { event: statement.question.given }
    example = model.range(condition).high.example
    expect_example(example, statements)
    expect chance(example.outcomes(), condition) != Fraction(0)
  }
}

// Each statement is about two names that are close together, so some are linked only through
// others, and some not at all. They can't conflict, since no condition happens in the empty world.
test "a range lists the linked conditions that can't happen, as they first appear" (seed: u64) {
  var rng = random.new(seed), names = samples.numbered_names(9), statements = List<Statement>()
  for _ in 0..rng.below(7) {
    first = rng.below(8)
    own = names[first..first + 2]
    given =
      Event.all_of([:named(own[rng.below(2)]), samples.random_event(edit rng, own, rng.below(2))])
    question = Question { event: :named(own[rng.below(2)]), given }
    for _ in 0..1 + rng.below(2) {
      statements.push(Statement.at_least(question, random_fraction(edit rng)))
      if rng.below(2) == 0 {
        statements.push(Statement.at_most(question, random_fraction(edit rng)))
      }
    }
  }

  rng.shuffle(edit statements)
  model = Model(statements)
  asked = List.filled_by(2, _ => names[rng.below(9)])
  expectation = random_expectation(edit rng, asked)
  question = Question {
    event: Event.total_is(expectation.amounts, :above, Fraction(0)),
    given: expectation.given,
  }

  range = model.range(question) catch ImpossibleCondition(_) { return }
  expect range.ruled_out == plain_ruled_out(model, question)
  expect model.expected_range(expectation).ruled_out == range.ruled_out
}

test "true statements never conflict, and their range has the truth in it" (seed: u64) {
  var rng = random.new(seed)
  names = samples.numbered_names(2 + rng.below(4))
  expect_truth_in_range(edit rng, names, [])
}

// A statement that links six names makes the solver guess its worlds from the first pivot.
test "that's also so when the worlds are guessed" (seed: u64) {
  var rng = random.new(seed)
  names = samples.numbered_names(6)
  expect_truth_in_range(edit rng, names, [
    Question { event: :at_least(3, names.map(name => Event.named(name))) },
  ])
}

fn expect_truth_in_range(edit rng: Rng, names: [Text], included: [Question]) {
  worlds = samples.all_worlds(names)
  truth = random_truth(edit rng, worlds)
  statements = true_statements(
    edit rng,
    truth,
    included + List.filled_by(rng.below(12), _ => random_question(edit rng, names)),
  )

  model = Model(statements)
  question = random_question(edit rng, names)
  if chance(truth, question) is some(value) {
    range = model.range(question)
    expect is_between(range.low.probability, value, range.high.probability)
  }

  expect_evidence(statements, question, worlds)
}

// Solved as one problem, these would take the test far past its limit.
test "statements on 100 other topics are met, and don't change or hold up the answer" (seed: u64) {
  var rng = random.new(seed)
  topics = statements_on_topics(edit rng, 101)
  (statements, names) = (topics.flat_map(topic => topic), samples.numbered_names(2))
  question = Question { event: samples.random_event(edit rng, names, 2) }

  range = Model(statements).range(question)
  expect "{range}" == "{Model(topics[0]).range(question)}"
  expect_bound(range.low, 1, statements, question, samples.all_worlds(names))
  expect_bound(range.high, -1, statements, question, samples.all_worlds(names))
}

test "a question can span topics whose statements are listed in any order" (seed: u64) {
  var rng = random.new(seed), names = samples.numbered_names(6)
  var statements = statements_on_topics(edit rng, 3).flat_map(topic => topic)
  rng.shuffle(edit statements)
  expect_evidence(statements, random_question(edit rng, names), samples.all_worlds(names))
}

// With six names, the first statement links them all, so the worlds are guessed.
test "an expected total's range has the truth in it, and evidence that holds" (seed: u64) {
  var rng = random.new(seed), names = samples.numbered_names(1 + rng.below(6))
  worlds = samples.all_worlds(names)
  truth = random_truth(edit rng, worlds)
  var questions = List.filled_by(rng.below(8), _ => random_question(edit rng, names))
  if names.size == 6 {
    questions.insert(0, Question { event: :at_least(3, names.map(name => Event.named(name))) })
  }

  statements = true_statements(edit rng, truth, questions)
  expectation = random_expectation(edit rng, names)
  if mean(truth, expectation) is some(value) {
    range = Model(statements).expected_range(expectation)
    expect is_between(range.low.value, value, range.high.value)
  }

  expect_average_evidence(statements, expectation, worlds)
}

// Each amount, and the condition, is about one topic. The last topic has no statements.
test "an expected total can span topics that are solved apart" (seed: u64) {
  var rng = random.new(seed), names = samples.numbered_names(7)
  var statements = statements_on_topics(edit rng, 3).flat_map(topic => topic)
  topics = names.chunks(2).list()
  var amounts = List<Amount>()
  for topic in topics {
    amounts.append(samples.random_amounts(edit rng, topic, rng.below(2)))
  }

  rng.shuffle(edit statements)
  rng.shuffle(edit amounts)

  var expectation = Expectation { amounts }
  if rng.below(4) > 0 {
    expectation.given = samples.random_event(edit rng, topics[rng.below(4)], 1)
  }

  expect_average_evidence(statements, expectation, samples.all_worlds(names))
}

// The first amount is thinned out as the condition gets likelier, and the others are forced into
// it, so the best chance is often between the ends.
test "the condition's probability is searched until the evidence holds" (seed: u64) {
  var rng = random.new(seed), names = samples.numbered_names(6)
  var statements =
    odds.parse_statements("P(e0 and e1) = {1 + rng.below(9)}%  P(e0) <= {70 + rng.below(31)}%")
  var amounts: List<Amount> = [Amount { value: Fraction(rng.below(200)), event: :named("e1") }]
  for name in names[2..] {
    statements.push(Statement.exact(Question { event: :named(name) }, Fraction(rng.below(91), 100)))
    amounts.push(Amount { value: Fraction(rng.below(40) - 5), event: :named(name) })
  }

  expect_average_evidence(
    statements,
    Expectation { amounts, given: :named("e0") },
    samples.all_worlds(names),
  )
}
