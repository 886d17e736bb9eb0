// Arguments that a probability is at least some limit, and the search for a world that refutes one.
//
// A question's *margin* over a limit n/d is d - n in a world where its event and its condition
// happen, -n where only the condition does, and 0 elsewhere. So the probability is at least the
// limit just when the average margin is at least 0. An argument adds up multiples of the
// statements' margins, each of which averages at least 0. If in every world the question's own
// margin is as large as that sum, then it averages at least 0 too.
//
// The simplex method's prices are such an argument. A world that refutes it is a column that's
// worth adding, and if there's none, the argument is sound and the bound has been found.

import big { Integer }
import ./combination { Combination, Term }
import ./diagram { Diagram, NodeId, always_node, never_node }
import ./event { World }
import ./fraction { Fraction, Probability }
import ./order
import ./search { Penalty }
import ./statement { Question, Statement }

// A positive multiple uses the statement's lower limit, and a negative one its upper limit.
pub data Premise { statement: Size, multiple: Integer }

// Says that in every world, `scale` times the margin over `limit` is at least the premises' sum.
pub data Argument { limit: Probability, scale: Integer, premises: List<Premise> }
  where scale.sign() > 0

// The three ways in which a world can answer a question.
data Split { hit: NodeId, miss: NodeId, off: NodeId }

// Tests arguments about one question. It has a split for each statement, and one for the question.
pub type Critic {
  pub readonly statements: List<Statement>,
  pub readonly question: Question,
  diagram: Diagram,
  splits: List<Split>,
  goal: Split,
}

pub fn Critic.new(take statements: List<Statement>, take question: Question) -> Critic {
  var diagram =
    Diagram(order.order_names(statements.map(statement => statement.question) + [question]))
  var splits = List<Split>()
  for statement in statements { splits.push(split(edit diagram, statement.question)) }
  goal = split(edit diagram, question)
  Critic { statements, question, diagram, splits, goal }
}

fn split(edit diagram: Diagram, question: Question) -> Split {
  given = diagram.add(question.given)
  event = diagram.add(question.event)
  Split {
    hit: diagram.choose(event, given, never_node),
    miss: diagram.choose(event, never_node, given),
    off: diagram.choose(given, never_node, always_node),
  }
}

// Returns a world in which the argument is false, or none if it's sound.
pub fn Critic.refute(self, argument: Argument) -> World? {
  var slack = Slack { penalties: [], budget: Integer.from_int(0) }
  slack.add_margin(@goal, argument.limit, argument.scale)
  for premise in argument.premises {
    slack.add_margin(@splits[premise.statement], premise.limit(@statements), premise.multiple.neg())
  }

  is_present = try search.cheapest_world(@diagram, slack.penalties, slack.budget)
  var world = Set<Text>()
  for level, name in @diagram.names {
    if is_present[level] { world.add(name) }
  }

  world
}

fn Premise.limit(self, statements: [Statement]) -> Probability {
  if @multiple.sign() > 0 { statements[@statement].low } else { statements[@statement].high }
}

// How much an argument has to spare in a world, written as that world's penalties minus the budget.
type Slack { penalties: List<Penalty>, budget: Integer }

fn Slack.add_margin(edit self, split: Split, limit: Probability, multiple: Integer) {
  on_miss = multiple.mul(limit.numerator).neg()
  spread = multiple.mul(limit.denominator)
  (worst, best_node) = if multiple.sign() > 0 {
    (on_miss, split.hit)
  } else {
    (on_miss.add(spread), split.miss)
  }

  @budget = @budget.sub(worst)
  @add_penalty(best_node, spread.abs())
  @add_penalty(split.off, worst.neg())
}

fn Slack.add_penalty(edit self, node: NodeId, cost: search.Cost) {
  if node != never_node and not cost.is_zero() { @penalties.push(Penalty { node, cost }) }
}

// Restates the premises with the weights that make their sum comparable to a probability.
pub fn Argument.combination(self, statements: [Statement]) -> Combination {
  terms = @premises.map(premise => {
    limit = premise.limit(statements)
    Term {
      weight: Fraction.ratio(
        premise.multiple.abs().mul(limit.denominator),
        @scale.mul(@limit.denominator),
      ),
      statement: premise.statement,
      question: statements[premise.statement].question,
      side: if premise.multiple.sign() > 0 { :at_least } else { :at_most },
      limit,
    }
  })

  Combination { terms }
}
