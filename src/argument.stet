// Arguments that a probability is at least some limit, and the search for a world that refutes one.
//
// A question's *margin* over a limit n/d is d - n in a world where its event and its condition
// happen, -n where only the condition does, and 0 elsewhere. So the probability is at least the
// limit just when the average margin is at least 0. An argument adds up multiples of the
// statements' margins, each of which averages at least 0. If in every world the question's own
// margin is as large as that sum, then it averages at least 0 too.
//
// The simplex method's prices are such an argument. A world that refutes it is a column that's
// worth adding, and if there's none, the argument is sound and the bound has been found.

import big { Integer }
import ./combination { Combination, Term }
import ./diagram { Diagram, NodeId, never_node }
import ./event { World }
import ./fraction { Fraction, Probability }
import ./order
import ./search { Penalty }
import ./split { Split }
import ./statement { Question, Statement }

// A positive multiple uses the statement's lower limit, and a negative one its upper limit.
pub data Premise { statement: Size, multiple: Integer }

// Says that in every world, `scale` times the margin over `limit` is at least the premises' sum.
pub data Argument { limit: Probability, scale: Integer, premises: List<Premise> }
  where scale.sign() > 0

// Tests arguments about one question. It has a split for each statement, and one for the question.
pub type Critic {
  pub readonly statements: List<Statement>,
  pub readonly question: Question,
  pub readonly diagram: Diagram,
  pub readonly splits: List<Split>,
  pub readonly goal: Split,
}

pub fn Critic.new(take statements: List<Statement>, take question: Question) -> Critic {
  var diagram =
    Diagram(order.order_names(statements.map(statement => statement.question) + [question]))
  var splits = List<Split>()
  for statement in statements { splits.push(Split(edit diagram, statement.question)) }
  goal = Split(edit diagram, question)
  Critic { statements, question, diagram, splits, goal }
}

// Returns a world in which the argument is false, or none if it's sound. A guess, which says
// whether the name at each level happens, is tried before the full search.
pub fn Critic.refute(self, argument: Argument, guess: List<Bool>? = none) -> World? {
  var slack = Slack { penalties: [], budget: Integer.from_int(0) }
  slack.add_margin(@goal, argument.limit, argument.scale)
  for premise in argument.premises {
    slack.add_margin(@splits[premise.statement], premise.limit(@statements), premise.multiple.neg())
  }

  if guess is some(is_present) and slack.is_negative(@diagram, is_present) {
    return @diagram.world(is_present)
  }

  @diagram.world(try search.cheapest_world(@diagram, slack.penalties, slack.budget))
}

fn Premise.limit(self, statements: [Statement]) -> Probability {
  if @multiple.sign() > 0 { statements[@statement].low } else { statements[@statement].high }
}

// How much an argument has to spare in a world, written as that world's penalties minus the budget.
type Slack { penalties: List<Penalty>, budget: Integer }

fn Slack.add_margin(edit self, split: Split, limit: Probability, multiple: Integer) {
  on_miss = multiple.mul(limit.numerator).neg()
  spread = multiple.mul(limit.denominator)
  (worst, best_node) = if multiple.sign() > 0 {
    (on_miss, split.hit)
  } else {
    (on_miss.add(spread), split.miss)
  }

  @budget = @budget.sub(worst)
  @add_penalty(best_node, spread.abs())
  @add_penalty(split.off, worst.neg())
}

fn Slack.add_penalty(edit self, node: NodeId, cost: search.Cost) {
  if node != never_node and not cost.is_zero() { @penalties.push(Penalty { node, cost }) }
}

fn Slack.is_negative(self, diagram: Diagram, is_present: [Bool]) -> Bool {
  var paid = Integer.from_int(0)
  for penalty in @penalties {
    if diagram.follow(penalty.node, is_present) { paid = paid.add(penalty.cost) }
  }

  paid.compare(@budget) < 0
}

// Restates the premises with the weights that make their sum comparable to a probability.
pub fn Argument.combination(self, statements: [Statement]) -> Combination {
  terms = @premises.map(premise => {
    limit = premise.limit(statements)
    Term {
      weight: Fraction.ratio(
        premise.multiple.abs().mul(limit.denominator),
        @scale.mul(@limit.denominator),
      ),
      statement: premise.statement,
      question: statements[premise.statement].question,
      side: if premise.multiple.sign() > 0 { :at_least } else { :at_most },
      limit,
    }
  })

  // A term such as P(a) ≥ 0 never pays less than 0, so the argument holds without it.
  Combination {
    terms: terms.filter(term => term.limit != Fraction(if term.side == :at_least { 0 } else { 1 })),
  }
}
