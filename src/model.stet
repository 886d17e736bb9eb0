// Answers questions from a set of statements.

import ./argument { Critic }
import ./combination { Combination }
import ./distribution { Distribution }
import ./event { Event }
import ./fraction { Fraction, Probability, common_denominator }
import ./program { Program }
import ./statement { Question, Statement }

// Statements that are known to be consistent.
pub type Model { pub readonly statements: List<Statement>, program: Program }

// No distribution meets the statements. If one did, the reason's payoff would average at least 0,
// but it loses at least `loss` in every world.
pub data Conflict { reason: Combination, loss: Fraction }

Conflict is Shown {
  fn text(self) -> Text {
    "the statements conflict: {@reason} loses at least {@loss} in every world"
  }
}

// The statements force a question's condition to have probability 0. The reason's payoff is at most
// 0 in every world, and at most -1 in those where the condition happens.
pub data ImpossibleCondition { condition: Event, reason: Combination }

ImpossibleCondition is Shown {
  fn text(self) -> Text { "the condition {@condition} has probability 0, by {@reason}" }
}

// One end of a range. The example meets every statement, and gives the question just this
// probability. The reason shows that nothing beyond it is possible: in every world, it pays no more
// than a bet of weight 1 that the question is at least (or, at the high end, at most) this.
pub data Bound { probability: Probability, example: Distribution, reason: Combination }

pub data Range { low: Bound, high: Bound }

Range is Shown {
  fn text(self) -> Text { "[{@low.probability}, {@high.probability}]" }
}

pub fn Model.new(take statements: List<Statement>) -> Model fails Conflict {
  var program = Program(statements)
  critic = Critic(statements, Question { event: :any_of([]) })
  if program.meet_statements(critic) is some(argument) {
    fail in_whole_numbers(argument.combination(statements))
  }

  Model { statements, program }
}

// Rescales a combination that loses at least 1, so that its weights are the least whole numbers.
fn in_whole_numbers(take reason: Combination) -> Conflict {
  first = reason.terms[0].weight
  shares = reason.terms.map(term => term.weight.div(first) else panic("a weight is above 0"))
  factor = Fraction.ratio(common_denominator(shares).mul(first.denominator), first.numerator)
  for edit term in reason.terms { term.weight = term.weight.mul(factor) }
  Conflict { reason, loss: factor }
}

// Returns a conflict that needs every one of its terms, since the first that's found may mix
// several. This solves a problem for each term, so it takes longer than finding the conflict did.
pub fn Conflict.minimal(self) -> Conflict {
  var smallest = copy self
  for suspect in @reason.terms {
    others = smallest.reason.terms.filter(
      term => (term.statement, term.side) != (suspect.statement, suspect.side)
    )
    if others.size == smallest.reason.terms.size { continue }

    _ = Model(others.map(term => term.as_statement())) catch Conflict(found) {
      smallest = found
      for edit term in smallest.reason.terms { term.statement = others[term.statement].statement }
    }
  }

  smallest
}

// Returns some distribution that meets every statement.
pub fn Model.example(self) -> Distribution { checked_example(@program, @statements) }

// Returns the least and the greatest probability that the statements allow. For a conditional
// question, that's among the distributions in which the condition can happen.
pub fn Model.range(self, question: Question) -> Range fails ImpossibleCondition {
  start = @program_where_possible(question.given)
  low = lower_bound(start, @statements, question)
  opposite = lower_bound(start, @statements, question.opposite())
  Range { low, high: Bound { ..opposite, probability: opposite.probability.complement() } }
}

// Lists the statements' conditions that the statements force to have probability 0. That's how
// conditional statements that disagree are reconciled, so it's often a sign of a mistake in them.
pub fn Model.impossible_conditions(self) -> List<ImpossibleCondition> {
  var found = List<ImpossibleCondition>()
  for condition in Set.of(@statements.map(statement => statement.question.given)) {
    _ = @program_where_possible(condition) catch ImpossibleCondition(impossible) {
      found.push(impossible)
    }
  }

  found
}

// Returns the program at a distribution that gives the condition some probability.
fn Model.program_where_possible(self, condition: Event) -> Program {
  var program = copy @program
  if program.distribution().probability(Question { event: condition }) != Fraction(0) {
    return program
  }

  argument = program.minimize(Critic(@statements, Question { event: :opposite(condition) }))
  if argument.limit == Fraction(1) {
    fail ImpossibleCondition { condition, reason: argument.combination(@statements) }
  }

  program
}

fn lower_bound(take program: Program, statements: [Statement], question: Question) -> Bound {
  argument = program.minimize(Critic(statements, question))
  example = checked_example(program, statements)
  if example.probability(question) != argument.limit { panic("the example is at the bound") }
  Bound { probability: argument.limit, example, reason: argument.combination(statements) }
}

// The simplex method isn't proved, so what it finds is checked against the statements themselves.
fn checked_example(program: Program, statements: [Statement]) -> Distribution {
  example = program.distribution()
  for statement in statements {
    if not example.meets(statement) { panic("the example meets every statement") }
  }

  example
}
