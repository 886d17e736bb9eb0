// Judges the package's evidence from its public fields alone. Nothing here may be replaced by the
// package's own checks, or one slip would change an answer and its judge together.
//
// An example that reaches a bound, and a reason that holds in every world, together leave only one
// right answer.

import big { Nat }
import odds {
  Amount, Bound, Combination, Conflict, Distribution, Event, Expectation, ExpectedBound, Fraction,
  ImpossibleCondition, Model, Outcome, Question, Statement, World,
}

fn occurs(event: Event, world: World) -> Bool {
  match event {
    :named(name) => world.has(name)
    :opposite(inner) => not occurs(inner, world)
    :all_of(parts) => parts.all(part => occurs(part, world))
    :any_of(parts) => parts.any(part => occurs(part, world))
    :at_least(count, parts) => parts.filter(part => occurs(part, world)).size >= count
    :at_most(count, parts) => parts.filter(part => occurs(part, world)).size <= count
    :exactly(count, parts) => parts.filter(part => occurs(part, world)).size == count
    :total(amounts, comparison, limit) => {
      spare = added_up(amounts, world).sub(limit).numerator.sign()
      match comparison {
        :at_least => spare >= 0
        :at_most => spare <= 0
        :above => spare > 0
        :below => spare < 0
        :exactly => spare == 0
      }
    }
  }
}

fn added_up(amounts: [Amount], world: World) -> Fraction {
  var sum = Fraction(0)
  for amount in amounts.filter(amount => occurs(amount.event, world)) {
    sum = sum.add(amount.value)
  }

  sum
}

pub fn chance(outcomes: [Outcome], question: Question) -> Fraction? {
  var both = Fraction(0), given = Fraction(0)
  for outcome in outcomes {
    if not occurs(question.given, outcome.world) { continue }
    given = given.add(outcome.probability)
    if occurs(question.event, outcome.world) { both = both.add(outcome.probability) }
  }

  both.div(given)
}

pub fn mean(outcomes: [Outcome], expectation: Expectation) -> Fraction? {
  var sum = Fraction(0), given = Fraction(0)
  for outcome in outcomes {
    if not occurs(expectation.given, outcome.world) { continue }
    given = given.add(outcome.probability)
    sum = sum.add(added_up(expectation.amounts, outcome.world).mul(outcome.probability))
  }

  sum.div(given)
}

pub fn is_between(low: Fraction, value: Fraction, high: Fraction) -> Bool {
  low.compare(value) <= 0 and value.compare(high) <= 0
}

// What a bet of weight 1 that the question is at least the limit pays.
fn bet(question: Question, limit: Fraction, world: World) -> Fraction {
  if not occurs(question.given, world) { return Fraction(0) }
  if occurs(question.event, world) { Fraction(1).sub(limit) } else { limit.neg() }
}

// Each term has to quote one of the caller's statements.
fn payoff(reason: Combination, statements: [Statement], world: World) -> Fraction {
  var sum = Fraction(0)
  for term in reason.terms {
    statement = statements[term.statement]
    expect term.weight.compare(Fraction(0)) > 0 and term.question == statement.question
    expect term.limit == if term.side == :at_least { statement.low } else { statement.high }
    gain = bet(term.question, term.limit, world).mul(term.weight)
    sum = if term.side == :at_least { sum.add(gain) } else { sum.sub(gain) }
  }

  expect reason.payoff(world) == sum
  sum
}

pub fn expect_example(example: Distribution, statements: [Statement]) {
  outcomes = example.outcomes()
  var total = Fraction(0)
  for outcome in outcomes {
    expect outcome.probability.compare(Fraction(0)) > 0
    total = total.add(outcome.probability)
  }

  expect total == Fraction(1)
  for statement in statements {
    if chance(outcomes, statement.question) is some(value) {
      expect is_between(statement.low, value, statement.high)
    }
  }
}

// The direction is 1 at the low end, and -1 at the high end.
pub fn expect_bound(
  bound: Bound,
  direction: Int,
  statements: [Statement],
  question: Question,
  worlds: [World],
) {
  expect_example(bound.example, statements)
  expect chance(bound.example.outcomes(), question) == bound.probability
  for world in worlds {
    own_bet = bet(question, bound.probability, world).mul(Fraction(direction))
    expect payoff(bound.reason, statements, world).compare(own_bet) <= 0
  }
}

fn expect_least_whole_weights(reason: Combination) {
  var common = Nat.zero()
  for term in reason.terms {
    expect term.weight.denominator.to_int() == 1
    common = common.gcd(term.weight.numerator.magnitude)
  }

  expect common.to_u64() == 1
}

fn expect_conflict(conflict: Conflict, statements: [Statement], worlds: [World]) {
  expect_least_whole_weights(conflict.reason)
  expect conflict.loss.compare(Fraction(0)) > 0
  for world in worlds {
    expect payoff(conflict.reason, statements, world).compare(conflict.loss.neg()) <= 0
  }
}

fn expect_minimal(conflict: Conflict, statements: [Statement], worlds: [World]) {
  expect_conflict(conflict, statements, worlds)
  for left_out in 0..conflict.reason.terms.size {
    var others = conflict.reason.terms.map(term => match term.side {
      :at_least => Statement.at_least(term.question, term.limit)
      :at_most => Statement.at_most(term.question, term.limit)
    })

    others.remove(left_out)
    expect_example(Model(others).example, others)
  }
}

pub fn expect_impossible(
  impossible: ImpossibleCondition,
  statements: [Statement],
  worlds: [World],
) {
  for world in worlds {
    most = Fraction(if occurs(impossible.condition, world) { -1 } else { 0 })
    expect payoff(impossible.reason, statements, world).compare(most) <= 0
  }
}

pub fn expect_evidence(statements: [Statement], question: Question, worlds: [World]) {
  model = Model(statements) catch Conflict(conflict) {
    expect_conflict(conflict, statements, worlds)
    expect_minimal(conflict.minimal(), statements, worlds)
    return
  }

  expect_example(model.example, statements)
  range = model.range(question) catch ImpossibleCondition(impossible) {
    expect impossible.condition == question.given
    expect_impossible(impossible, statements, worlds)
    return
  }

  expect_bound(range.low, 1, statements, question, worlds)
  expect_bound(range.high, -1, statements, question, worlds)

  opposite = model.range(Question { event: :opposite(question.event), given: question.given })
  expect range.low.probability == Fraction(1).sub(opposite.high.probability)
  expect range.high.probability == Fraction(1).sub(opposite.low.probability)
}

// The direction is 1 at the low end, and -1 at the high end.
fn expect_average_bound(
  bound: ExpectedBound,
  direction: Int,
  statements: [Statement],
  expectation: Expectation,
  worlds: [World],
) {
  expect_example(bound.example, statements)
  expect mean(bound.example.outcomes(), expectation) == bound.value
  expect bound.example.average(expectation) == bound.value
  for world in worlds {
    spare = added_up(expectation.amounts, world).sub(bound.value).mul(Fraction(direction))
    most = if occurs(expectation.given, world) { spare } else { Fraction(0) }
    expect payoff(bound.reason, statements, world).compare(most) <= 0
  }
}

pub fn expect_average_evidence(statements: [Statement], expectation: Expectation, worlds: [World]) {
  model = Model(statements)
  range = model.expected_range(expectation) catch ImpossibleCondition(impossible) {
    expect impossible.condition == expectation.given
    expect_impossible(impossible, statements, worlds)
    return
  }

  expect_average_bound(range.low, 1, statements, expectation, worlds)
  expect_average_bound(range.high, -1, statements, expectation, worlds)

  amounts =
    expectation.amounts.map(amount => Amount { ..amount, value: Fraction(0).sub(amount.value) })
  negated = model.expected_range(Expectation { amounts, given: expectation.given })
  expect range.low.value.add(negated.high.value) == Fraction(0)
}

// The names are read from the printed question, where each begins with an e and no other word but
// `exactly` does.
pub fn names_as_printed(question: Question) -> List<Text> {
  "{question}".split_in(ascii_set(" (),|"))
    .filter(word => word.starts_with("e") and word != "exactly")
    .map(word => "{word}")
}

// Goes through the statements again and again, until no more of them can have become linked.
fn linked_statements(statements: [Statement], question: Question) -> List<Statement> {
  var names = names_as_printed(question), linked = List<Statement>()
  for _ in statements {
    linked = statements.filter(statement => {
      names_as_printed(statement.question).any(name => names.has(name))
    })

    names.append(linked.flat_map(statement => names_as_printed(statement.question)))
  }

  linked
}

// A condition can't happen if its highest probability is 0, which the other tests judge.
pub fn plain_ruled_out(model: Model, question: Question) -> List<Event> {
  var found = List<Event>()
  for statement in linked_statements(model.statements, question) {
    condition = statement.question.given
    if model.range(Question { event: condition }).high.probability == Fraction(0) {
      _ = found.push_unique(condition)
    }
  }

  found
}
