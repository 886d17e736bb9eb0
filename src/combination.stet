// Weighted combinations of statements, which are the evidence for a bound or a conflict.

import ./event { World }
import ./fraction { Fraction, Probability }
import ./statement { Question, Statement }

pub table Side | symbol: Str {
  at_least     | ">="
  at_most      | "<="
}

// One end of a statement, with a weight above 0. `statement` is its position in the caller's list.
pub data Term {
  weight: Fraction,
  statement: Size,
  question: Question,
  side: Side,
  limit: Probability,
}

Term is Shown {
  fn text(self) -> Text { "{@weight} × [{@question} {@side.symbol} {@limit}]" }
}

internal fn Term.as_statement(self) -> Statement {
  match @side {
    :at_least => Statement.at_least(@question, @limit)
    :at_most => Statement.at_most(@question, @limit)
  }
}

// Think of a term as a bet, which its statement says doesn't lose on average. For P(e | g) ≥ p, it
// pays 1 - p if e happens and -p if it doesn't, and is off unless g happens. For ≤, it pays the
// opposite. This returns what it pays, times its weight.
pub fn Term.payoff(self, world: World) -> Fraction {
  if not @question.given.happens_in(world) { return Fraction(0) }
  gain = Fraction(Int(@question.event.happens_in(world))).sub(@limit).mul(@weight)
  match @side {
    :at_least => gain
    :at_most => gain.neg()
  }
}

// In any distribution that meets the statements, a combination's average payoff is at least 0.
pub data Combination { terms: List<Term> }

Combination is Shown {
  fn text(self) -> Text {
    if @terms.is_empty() {
      "(no statement is needed)"
    } else {
      @terms.map(term => "{term}").join(" + ")
    }
  }
}

pub fn Combination.payoff(self, world: World) -> Fraction {
  var sum = Fraction(0)
  for term in @terms { sum = sum.add(term.payoff(world)) }
  sum
}
