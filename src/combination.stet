// Weighted combinations of statements, which are the evidence for a bound or a conflict.

part proofs/combination

import ./distribution { Distribution, Share }
import ./event { World, happens }
import ./expectation { Expectation }
import ./fraction { Fraction, Probability }
import ./rational { Rational }
import ./statement { Question, Statement }

pub table Side | symbol: Str {
  at_least     | ">="
  at_most      | "<="
}

// One end of a statement, with a weight above 0. `statement` is its position in the caller's list.
pub data Term {
  weight: Fraction,
  statement: Size,
  question: Question,
  side: Side,
  limit: Probability,
}

Term is Shown {
  fn text(self) -> Text { "{@weight} × [{@question} {@side.symbol} {@limit}]" }
}

// A term such as P(a) ≥ 0 never pays less than 0, so a reason holds without it.
internal fn Term.is_idle(self) -> Bool {
  match @side {
    :at_least => @limit.numerator.is_zero()
    :at_most => @limit.numerator.compare(@limit.denominator) == 0
  }
}

// Whether both terms use the same end of the same statement.
internal fn Term.has_end_of(self, other: Term) -> Bool {
  @statement == other.statement and @side == other.side
}

internal fn Term.as_statement(self) -> Statement {
  claim @is_all_of(result)

  match @side {
    :at_least => Statement.at_least(@question, @limit)
    :at_most => Statement.at_most(@question, @limit)
  }
}

// Think of a term as a bet, which its statement says doesn't lose on average. For P(e | g) ≥ p, it
// pays 1 - p if e happens and -p if it doesn't, and is off unless g happens. For ≤, it pays the
// opposite. This returns what it pays, times its weight.
pub fn Term.payoff(self, world: World) -> Fraction {
  claim result.value().is_worth(@pays(world))

  if not @question.given.happens_in(world) { return Fraction(0) }
  outcome = Fraction(Int(@question.event.happens_in(world)))
  gain = outcome.sub(@limit).mul(@weight)
  proof {
    difference = outcome.sub(@limit).value()
    unit = bet(@question, :at_least, @limit, world)
    prove outcome.value().plus(@limit.value().negated()).is_worth(unit)
    rational.worth_chains(difference, outcome.value().plus(@limit.value().negated()), unit)
    rational.times_keeps_worth(difference, unit, @weight.value())
    rational.worth_chains(
      gain.value(),
      difference.times(@weight.value()),
      unit.times(@weight.value()),
    )
  }

  match @side {
    :at_least => gain
    :at_most => gain.neg()
  }
}

// In any distribution that meets the statements, a combination's average payoff is at least 0.
pub data Combination { terms: List<Term> }

Combination is Shown {
  fn text(self) -> Text {
    if @terms.is_empty() {
      "(no statement is needed)"
    } else {
      @terms.map(term => "{term}").join(" + ")
    }
  }
}

pub fn Combination.payoff(self, world: World) -> Fraction {
  claim result.value().is_worth(total_pay(@terms, world))

  var sum = Fraction(0)
  for at, term in @terms {
    // The running sum is reduced and the spec's isn't, so they only agree in value.
    invariant sum.value().is_worth(total_pay(@terms[..at], world))

    gain = term.payoff(world)
    spec exact = sum.value().plus(gain.value())
    proof rational.plus_keeps_worth(
      sum.value(),
      total_pay(@terms[..at], world),
      gain.value(),
      term.pays(world),
    )
    sum = sum.add(gain)
    proof rational.worth_chains(sum.value(), exact, total_pay(@terms[..at + 1], world))
  }

  sum
}

// The claims about reasons are written in terms of these definitions.

// What a bet of weight 1 that the question is at least the limit pays, times the limit's
// denominator.
pub spec fn margin(question: Question, limit: Fraction, world: World) -> Int {
  if not happens(question.given, world) { return 0 }
  if happens(question.event, world) {
    limit.denominator.value() - limit.numerator.value()
  } else {
    -limit.numerator.value()
  }
}

// What a bet of weight 1 pays.
pub spec fn bet(question: Question, side: Side, limit: Fraction, world: World) -> Rational {
  gain = margin(question, limit, world)
  Rational {
    numerator: if side == :at_least { gain } else { -gain },
    denominator: limit.denominator.value(),
  }
}

pub spec fn Term.pays(self, world: World) -> Rational {
  bet(@question, @side, @limit, world).times(@weight.value())
}

pub spec fn total_pay(terms: [Term], world: World) -> Rational {
  last = terms.last() else return Rational { numerator: 0 }
  total_pay(terms[..terms.size - 1], world).plus(last.pays(world))
}

// The term is one end of the statement that it names, with a weight above 0.
pub spec fn Term.quotes(self, statements: [Statement]) -> Bool {
  statement = statements.get(@statement) else return false
  @weight.is_positive()
    and @question == statement.question
    and @limit == if @side == :at_least { statement.low } else { statement.high }
}

// The statement says what the term does, and nothing more.
internal spec fn Term.is_all_of(self, statement: Statement) -> Bool {
  (low, high) = (statement.low, statement.high)
  statement.question == @question
    and if @side == :at_least {
      low == @limit and high.numerator.value() == high.denominator.value()
    } else {
      high == @limit and low.numerator.value() == 0
    }
}

pub spec fn Combination.quotes(self, statements: [Statement]) -> Bool {
  every term in @terms { term.quotes(statements) }
}

// In no world does the combination pay more than a bet of weight 1 on this limit does.
pub spec fn Combination.backs(self, question: Question, side: Side, limit: Fraction) -> Bool {
  every world: World {
    total_pay(@terms, world).is_at_most(bet(question, side, limit, world))
  }
}

// The combination never pays more than the total minus the limit (or for `at_most`, the limit minus
// the total), and never gains where the condition doesn't happen.
pub spec fn Combination.backs_average(
  self,
  expectation: Expectation,
  side: Side,
  limit: Fraction,
) -> Bool {
  every world: World {
    spare = expectation.spare(limit, world)
    total_pay(@terms, world).is_at_most(if side == :at_least { spare } else { spare.negated() })
  }
}

// The combination loses at least this much in every world.
pub spec fn Combination.loses(self, loss: Rational) -> Bool {
  every world: World { total_pay(@terms, world).is_at_most(loss.negated()) }
}

// The terms differ at most in their weights.
pub spec fn Term.restates(self, other: Term) -> Bool { self == Term { ..other, weight: @weight } }

// The terms are the original's, with each weight times the factor.
internal spec fn Combination.is_scaled(self, original: Combination, factor: Fraction) -> Bool {
  @terms.size == original.terms.size and every at, term in @terms {
    term.restates(original.terms[at])
      and term.weight.value().is_worth(original.terms[at].weight.value().times(factor.value()))
  }
}
