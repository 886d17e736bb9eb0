// Tries the rules in NOTES.md on random problems that are small enough to list every world.
//
// The evidence is judged here from its public fields alone, without the package's own checks. An
// example that reaches a bound, and a reason that holds in every world, together leave only one
// right answer.

import big { Nat }
import odds {
  Amount, Bound, Combination, Conflict, Distribution, Event, Expectation, ExpectedBound, Fraction,
  ImpossibleCondition, Model, Outcome, Question, Statement, World,
}
import random { Rng }
import ../src/samples

fn occurs(event: Event, world: World) -> Bool {
  match event {
    :named(name) => world.has(name)
    :opposite(inner) => not occurs(inner, world)
    :all_of(parts) => parts.all(part => occurs(part, world))
    :any_of(parts) => parts.any(part => occurs(part, world))
    :at_least(count, parts) => parts.filter(part => occurs(part, world)).size >= count
    :at_most(count, parts) => parts.filter(part => occurs(part, world)).size <= count
    :exactly(count, parts) => parts.filter(part => occurs(part, world)).size == count
    :total(amounts, comparison, limit) => {
      spare = added_up(amounts, world).sub(limit).numerator.sign()
      match comparison {
        :at_least => spare >= 0
        :at_most => spare <= 0
        :above => spare > 0
        :below => spare < 0
        :exactly => spare == 0
      }
    }
  }
}

fn added_up(amounts: [Amount], world: World) -> Fraction {
  var sum = Fraction(0)
  for amount in amounts.filter(amount => occurs(amount.event, world)) {
    sum = sum.add(amount.value)
  }

  sum
}

fn chance(outcomes: [Outcome], question: Question) -> Fraction? {
  var both = Fraction(0), given = Fraction(0)
  for outcome in outcomes {
    if not occurs(question.given, outcome.world) { continue }
    given = given.add(outcome.probability)
    if occurs(question.event, outcome.world) { both = both.add(outcome.probability) }
  }

  both.div(given)
}

fn is_between(low: Fraction, value: Fraction, high: Fraction) -> Bool {
  low.compare(value) <= 0 and value.compare(high) <= 0
}

// What a bet of weight 1 that the question is at least the limit pays.
fn bet(question: Question, limit: Fraction, world: World) -> Fraction {
  if not occurs(question.given, world) { return Fraction(0) }
  if occurs(question.event, world) { Fraction(1).sub(limit) } else { limit.neg() }
}

// Each term has to quote one of the caller's statements.
fn payoff(reason: Combination, statements: [Statement], world: World) -> Fraction {
  var sum = Fraction(0)
  for term in reason.terms {
    statement = statements[term.statement]
    expect term.weight.compare(Fraction(0)) > 0 and term.question == statement.question
    expect term.limit == if term.side == :at_least { statement.low } else { statement.high }
    gain = bet(term.question, term.limit, world).mul(term.weight)
    sum = if term.side == :at_least { sum.add(gain) } else { sum.sub(gain) }
  }

  expect reason.payoff(world) == sum
  sum
}

fn expect_example(example: Distribution, statements: [Statement]) {
  outcomes = example.outcomes()
  var total = Fraction(0)
  for outcome in outcomes {
    expect outcome.probability.compare(Fraction(0)) > 0
    total = total.add(outcome.probability)
  }

  expect total == Fraction(1)
  for statement in statements {
    if chance(outcomes, statement.question) is some(value) {
      expect is_between(statement.low, value, statement.high)
    }
  }
}

// The direction is 1 at the low end, and -1 at the high end.
fn expect_bound(
  bound: Bound,
  direction: Int,
  statements: [Statement],
  question: Question,
  worlds: [World],
) {
  expect_example(bound.example, statements)
  expect chance(bound.example.outcomes(), question) == bound.probability
  for world in worlds {
    own_bet = bet(question, bound.probability, world).mul(Fraction(direction))
    expect payoff(bound.reason, statements, world).compare(own_bet) <= 0
  }
}

fn expect_least_whole_weights(reason: Combination) {
  var common = Nat.zero()
  for term in reason.terms {
    expect term.weight.denominator.to_int() == 1
    common = common.gcd(term.weight.numerator.magnitude)
  }

  expect common.to_u64() == 1
}

fn expect_conflict(conflict: Conflict, statements: [Statement], worlds: [World]) {
  expect_least_whole_weights(conflict.reason)
  expect conflict.loss.compare(Fraction(0)) > 0
  for world in worlds {
    expect payoff(conflict.reason, statements, world).compare(conflict.loss.neg()) <= 0
  }
}

fn expect_minimal(conflict: Conflict, statements: [Statement], worlds: [World]) {
  expect_conflict(conflict, statements, worlds)
  for left_out in 0..conflict.reason.terms.size {
    var others = conflict.reason.terms.map(term => match term.side {
      :at_least => Statement.at_least(term.question, term.limit)
      :at_most => Statement.at_most(term.question, term.limit)
    })

    others.remove(left_out)
    expect_example(Model(others).example, others)
  }
}

fn expect_impossible(impossible: ImpossibleCondition, statements: [Statement], worlds: [World]) {
  for world in worlds {
    most = Fraction(if occurs(impossible.condition, world) { -1 } else { 0 })
    expect payoff(impossible.reason, statements, world).compare(most) <= 0
  }
}

fn expect_evidence(statements: [Statement], question: Question, worlds: [World]) {
  model = Model(statements) catch Conflict(conflict) {
    expect_conflict(conflict, statements, worlds)
    expect_minimal(conflict.minimal(), statements, worlds)
    return
  }

  expect_example(model.example, statements)
  range = model.range(question) catch ImpossibleCondition(impossible) {
    expect impossible.condition == question.given
    expect_impossible(impossible, statements, worlds)
    return
  }

  expect_bound(range.low, 1, statements, question, worlds)
  expect_bound(range.high, -1, statements, question, worlds)

  opposite = model.range(Question { event: :opposite(question.event), given: question.given })
  expect range.low.probability == Fraction(1).sub(opposite.high.probability)
  expect range.high.probability == Fraction(1).sub(opposite.low.probability)
}

fn random_question(edit rng: Rng, names: [Text]) -> Question {
  event = samples.random_event(edit rng, names, 2)
  if rng.below(3) > 0 { return Question { event } }
  Question { event, given: samples.random_event(edit rng, names, 1) }
}

fn random_fraction(edit rng: Rng) -> Fraction {
  denominator = [1, 2, 3, 4, 10, 97][rng.below(6)]
  Fraction(rng.below(denominator + 1), denominator)
}

test "every answer to arbitrary statements comes with evidence that holds" (seed: u64) {
  var rng = random.new(seed), names = samples.numbered_names(1 + rng.below(5))
  var statements = List<Statement>()
  for _ in 0..rng.below(6) {
    var low = random_fraction(edit rng), high = random_fraction(edit rng)
    if rng.below(4) == 0 { high = low }
    if low.compare(high) > 0 { swap(edit low, edit high) }
    statements.push(Statement { question: random_question(edit rng, names), low, high })
  }

  expect_evidence(statements, random_question(edit rng, names), samples.all_worlds(names))
}

// The names are read from the printed question, where each begins with an e and no other word but
// `exactly` does.
fn names_as_printed(question: Question) -> List<Text> {
  "{question}".split_in(ascii_set(" (),|"))
    .filter(word => word.starts_with("e") and word != "exactly")
    .map(word => "{word}")
}

test "a range lists the names that no statement mentions, as they first appear" (seed: u64) {
  var rng = random.new(seed), names = samples.numbered_names(8)
  questions = List.filled_by(rng.below(4), _ => random_question(edit rng, names))
  statements =
    true_statements(edit rng, random_truth(edit rng, samples.all_worlds(names)), questions)
  question = random_question(edit rng, names)
  range = Model(statements).range(question) catch ImpossibleCondition(_) { return }

  mentioned = questions.flat_map(names_as_printed)
  var expected = List<Text>()
  for name in names_as_printed(question) {
    if not mentioned.has(name) { _ = expected.push_unique(name) }
  }

  expect range.unknown_names == expected
}

// Every statement here is conditional, and some share a condition, so several often disagree.
test "each condition is listed once with a reason, or else has an example" (seed: u64) {
  var rng = random.new(seed), names = samples.numbered_names(4), statements = List<Statement>()
  worlds = samples.all_worlds(names)
  for _ in 0..rng.below(5) {
    given = Event.all_of([:named("e0"), samples.random_event(edit rng, names, 1)])
    for _ in 0..1 + rng.below(2) {
      question = Question { event: :named(names[1 + rng.below(3)]), given }
      statements.push(Statement.exact(question, random_fraction(edit rng)))
    }
  }

  // They can't conflict, since no condition happens unless e0 does.
  model = Model(statements)
  found = model.impossible_conditions()
  for impossible in found {
    expect statements.any(statement => statement.question.given == impossible.condition)
    expect found.count(other => other.condition == impossible.condition) == 1
    expect_impossible(impossible, statements, worlds)
  }

  for statement in statements {
    if found.any(impossible => impossible.condition == statement.question.given) { continue }
    condition = Question { event: statement.question.given }
    example = model.range(condition).high.example
    expect_example(example, statements)
    expect chance(example.outcomes(), condition) != Fraction(0)
  }
}

// Goes through the statements again and again, until no more of them can have become linked.
fn linked_statements(statements: [Statement], question: Question) -> List<Statement> {
  var names = names_as_printed(question), linked = List<Statement>()
  for _ in statements {
    linked = statements.filter(statement => {
      names_as_printed(statement.question).any(name => names.has(name))
    })

    names.append(linked.flat_map(statement => names_as_printed(statement.question)))
  }

  linked
}

// A condition can't happen if its highest probability is 0, which the other tests judge.
fn plain_ruled_out(model: Model, question: Question) -> List<Event> {
  var found = List<Event>()
  for statement in linked_statements(model.statements, question) {
    condition = statement.question.given
    if model.range(Question { event: condition }).high.probability == Fraction(0) {
      _ = found.push_unique(condition)
    }
  }

  found
}

// Each statement is about two names that are close together, so some are linked only through
// others, and some not at all. They can't conflict, since no condition happens in the empty world.
test "a range lists the linked conditions that can't happen, as they first appear" (seed: u64) {
  var rng = random.new(seed), names = samples.numbered_names(9), statements = List<Statement>()
  for _ in 0..rng.below(7) {
    first = rng.below(8)
    own = names[first..first + 2]
    given =
      Event.all_of([:named(own[rng.below(2)]), samples.random_event(edit rng, own, rng.below(2))])
    question = Question { event: :named(own[rng.below(2)]), given }
    for _ in 0..1 + rng.below(2) {
      statements.push(Statement.at_least(question, random_fraction(edit rng)))
      if rng.below(2) == 0 {
        statements.push(Statement.at_most(question, random_fraction(edit rng)))
      }
    }
  }

  rng.shuffle(edit statements)
  model = Model(statements)
  asked = List.filled_by(2, _ => names[rng.below(9)])
  expectation = random_expectation(edit rng, asked)
  question = Question {
    event: Event.total_is(expectation.amounts, :above, Fraction(0)),
    given: expectation.given,
  }

  range = model.range(question) catch ImpossibleCondition(_) { return }
  expect range.ruled_out == plain_ruled_out(model, question)
  expect model.expected_range(expectation).ruled_out == range.ruled_out
}

// A few worlds have all of the probability, so the events are far from independent.
fn random_truth(edit rng: Rng, worlds: [World]) -> List<Outcome> {
  var weights = List<Int>(), outcomes = List<Outcome>()
  for _ in 0..1 + rng.below(12) { weights.push(1 + rng.below(9)) }
  for weight in weights {
    world = worlds[rng.below(worlds.size)]
    outcomes.push(Outcome { world, probability: Fraction(weight, weights.sum()) })
  }

  outcomes
}

test "true statements never conflict, and their range has the truth in it" (seed: u64) {
  var rng = random.new(seed)
  names = samples.numbered_names(2 + rng.below(4))
  expect_truth_in_range(edit rng, names, [])
}

// A statement that links six names makes the solver guess its worlds from the first pivot.
test "that's also so when the worlds are guessed" (seed: u64) {
  var rng = random.new(seed)
  names = samples.numbered_names(6)
  expect_truth_in_range(edit rng, names, [
    Question { event: :at_least(3, names.map(name => Event.named(name))) },
  ])
}

fn expect_truth_in_range(edit rng: Rng, names: [Text], included: [Question]) {
  worlds = samples.all_worlds(names)
  truth = random_truth(edit rng, worlds)
  statements = true_statements(
    edit rng,
    truth,
    included + List.filled_by(rng.below(12), _ => random_question(edit rng, names)),
  )

  model = Model(statements)
  question = random_question(edit rng, names)
  if chance(truth, question) is some(value) {
    range = model.range(question)
    expect is_between(range.low.probability, value, range.high.probability)
  }

  expect_evidence(statements, question, worlds)
}

fn true_statements(edit rng: Rng, truth: [Outcome], questions: [Question]) -> List<Statement> {
  questions.map(question => {
    value = chance(truth, question) else random_fraction(edit rng)
    if rng.below(2) == 0 { return Statement.exact(question, value) }
    low = value.mul(random_fraction(edit rng))
    high = value.complement().mul(random_fraction(edit rng)).complement()
    Statement { question, low, high }
  })
}

// Each topic has two names of its own, and a few statements about them that can all be true.
fn statements_on_topics(edit rng: Rng, topics: Size) -> List<List<Statement>> {
  names = samples.numbered_names(2 * topics)
  List.filled_by(topics, topic => {
    own = names[2 * topic..2 * topic + 2]
    questions = List.filled_by(1 + rng.below(4), _ => random_question(edit rng, own))
    true_statements(edit rng, random_truth(edit rng, samples.all_worlds(own)), questions)
  })
}

// Solved as one problem, these would take the test far past its limit.
test "statements on 100 other topics are met, and don't change or hold up the answer" (seed: u64) {
  var rng = random.new(seed)
  topics = statements_on_topics(edit rng, 101)
  (statements, names) = (topics.flat_map(topic => topic), samples.numbered_names(2))
  question = Question { event: samples.random_event(edit rng, names, 2) }

  range = Model(statements).range(question)
  expect "{range}" == "{Model(topics[0]).range(question)}"
  expect_bound(range.low, 1, statements, question, samples.all_worlds(names))
  expect_bound(range.high, -1, statements, question, samples.all_worlds(names))
}

test "a question can span topics whose statements are listed in any order" (seed: u64) {
  var rng = random.new(seed), names = samples.numbered_names(6)
  var statements = statements_on_topics(edit rng, 3).flat_map(topic => topic)
  rng.shuffle(edit statements)
  expect_evidence(statements, random_question(edit rng, names), samples.all_worlds(names))
}

fn mean(outcomes: [Outcome], expectation: Expectation) -> Fraction? {
  var sum = Fraction(0), given = Fraction(0)
  for outcome in outcomes {
    if not occurs(expectation.given, outcome.world) { continue }
    given = given.add(outcome.probability)
    sum = sum.add(added_up(expectation.amounts, outcome.world).mul(outcome.probability))
  }

  sum.div(given)
}

// The direction is 1 at the low end, and -1 at the high end.
fn expect_average_bound(
  bound: ExpectedBound,
  direction: Int,
  statements: [Statement],
  expectation: Expectation,
  worlds: [World],
) {
  expect_example(bound.example, statements)
  expect mean(bound.example.outcomes(), expectation) == bound.value
  expect bound.example.average(expectation) == bound.value
  for world in worlds {
    spare = added_up(expectation.amounts, world).sub(bound.value).mul(Fraction(direction))
    most = if occurs(expectation.given, world) { spare } else { Fraction(0) }
    expect payoff(bound.reason, statements, world).compare(most) <= 0
  }
}

fn expect_average_evidence(statements: [Statement], expectation: Expectation, worlds: [World]) {
  model = Model(statements)
  range = model.expected_range(expectation) catch ImpossibleCondition(impossible) {
    expect impossible.condition == expectation.given
    expect_impossible(impossible, statements, worlds)
    return
  }

  expect_average_bound(range.low, 1, statements, expectation, worlds)
  expect_average_bound(range.high, -1, statements, expectation, worlds)

  amounts =
    expectation.amounts.map(amount => Amount { ..amount, value: Fraction(0).sub(amount.value) })
  negated = model.expected_range(Expectation { amounts, given: expectation.given })
  expect range.low.value.add(negated.high.value) == Fraction(0)
}

fn random_expectation(edit rng: Rng, names: [Text]) -> Expectation {
  amounts = samples.random_amounts(edit rng, names, rng.below(3))
  if rng.below(2) == 0 { return Expectation { amounts } }
  Expectation { amounts, given: samples.random_event(edit rng, names, 1) }
}

// With six names, the first statement links them all, so the worlds are guessed.
test "an expected total's range has the truth in it, and evidence that holds" (seed: u64) {
  var rng = random.new(seed), names = samples.numbered_names(1 + rng.below(6))
  worlds = samples.all_worlds(names)
  truth = random_truth(edit rng, worlds)
  var questions = List.filled_by(rng.below(8), _ => random_question(edit rng, names))
  if names.size == 6 {
    questions.insert(0, Question { event: :at_least(3, names.map(name => Event.named(name))) })
  }

  statements = true_statements(edit rng, truth, questions)
  expectation = random_expectation(edit rng, names)
  if mean(truth, expectation) is some(value) {
    range = Model(statements).expected_range(expectation)
    expect is_between(range.low.value, value, range.high.value)
  }

  expect_average_evidence(statements, expectation, worlds)
}

// Each amount, and the condition, is about one topic. The last topic has no statements.
test "an expected total can span topics that are solved apart" (seed: u64) {
  var rng = random.new(seed), names = samples.numbered_names(7)
  var statements = statements_on_topics(edit rng, 3).flat_map(topic => topic)
  topics = names.chunks(2).list()
  var amounts = List<Amount>()
  for topic in topics {
    amounts.append(samples.random_amounts(edit rng, topic, rng.below(2)))
  }

  rng.shuffle(edit statements)
  rng.shuffle(edit amounts)

  var expectation = Expectation { amounts }
  if rng.below(4) > 0 {
    expectation.given = samples.random_event(edit rng, topics[rng.below(4)], 1)
  }

  expect_average_evidence(statements, expectation, samples.all_worlds(names))
}

// The first amount is thinned out as the condition gets likelier, and the others are forced into
// it, so the best chance is often between the ends.
test "the condition's probability is searched until the evidence holds" (seed: u64) {
  var rng = random.new(seed), names = samples.numbered_names(6)
  var statements =
    odds.parse_statements("P(e0 and e1) = {1 + rng.below(9)}%  P(e0) <= {70 + rng.below(31)}%")
  var amounts: List<Amount> = [Amount { value: Fraction(rng.below(200)), event: :named("e1") }]
  for name in names[2..] {
    statements.push(Statement.exact(Question { event: :named(name) }, Fraction(rng.below(91), 100)))
    amounts.push(Amount { value: Fraction(rng.below(40) - 5), event: :named(name) })
  }

  expect_average_evidence(
    statements,
    Expectation { amounts, given: :named("e0") },
    samples.all_worlds(names),
  )
}
