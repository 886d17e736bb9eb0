// Arguments that a probability is at least some limit, and the search for a world that refutes one.
//
// A question's *margin* over a limit n/d is d - n in a world where its event and its condition
// happen, -n where only the condition does, and 0 elsewhere. So the probability is at least the
// limit just when the average margin is at least 0. An argument adds up multiples of the
// statements' margins, each of which averages at least 0. If in every world the question's own
// margin is as large as that sum, then it averages at least 0 too.
//
// The simplex method's prices are such an argument. A world that refutes it is a column that's
// worth adding, and if there's none, the argument is sound and the bound has been found.

part proofs/argument

import big { Integer }
import ./combination { Combination, Term, margin, total_pay }
import ./diagram { Diagram, NodeId, never_node }
import ./distribution { Distribution, is_lower_bound }
import ./event { World, happens }
import ./fraction { Fraction, Probability }
import ./order
import ./rational { Rational }
import ./search { Penalty }
import ./split { Split }
import ./statement { Question, Statement }

// A positive multiple uses the statement's lower limit, and a negative one its upper limit.
pub data Premise { statement: Size, multiple: Integer } where not multiple.is_zero()

// Says that in every world, `scale` times the margin over `limit` is at least the premises' sum.
pub data Argument { limit: Probability, scale: Integer, premises: List<Premise> }
  where scale.sign() > 0

// Tests arguments about one question. It has a split for each statement, and one for the question.
pub type Critic {
  pub readonly statements: List<Statement>,
  pub readonly question: Question,
  pub readonly diagram: Diagram,
  pub readonly splits: List<Split>,
  pub readonly goal: Split,
}
  claim @goal.stands_for(@question, @diagram) and @splits.size == @statements.size
  claim every at, split in @splits { split.stands_for(@statements[at].question, @diagram) }

pub fn Critic.new(take statements: List<Statement>, take question: Question) -> Critic {
  claim result.statements == old statements and result.question == old question

  var diagram =
    Diagram(order.order_names(statements.map(statement => statement.question) + [question]))
  var splits = List<Split>()
  for done, statement in statements {
    invariant splits.size == done

    splits.push(Split(edit diagram, statement.question))
  }

  goal = Split(edit diagram, question)
  Critic { statements, question, diagram, splits, goal }
}

// Returns a world in which the argument is false, or none if it's sound. A guess, which says
// whether the name at each level happens, is tried before the full search, which breaks
// ties towards the usual world.
pub fn Critic.refute(
  self,
  argument: Argument,
  guess: List<Bool>? = none,
  usual: World = Set(),
) -> World? {
  claim if result is none { is_lower_bound(argument.limit, @question, @statements) }
  claim if result is none { argument.is_sound(@question, @statements) }

  slack = @slack(argument)
  if guess is some(is_present) and slack.is_negative(@diagram, is_present) {
    return @diagram.world(is_present)
  }

  is_present = search.cheapest_world(@diagram, slack.penalties, slack.budget, usual: usual) else {
    proof sound_argument_is_bound(argument, @question, @statements)
    return none
  }

  @diagram.world(is_present)
}

fn Critic.slack(self, argument: Argument) -> Slack {
  claim every premise in argument.premises { premise.statement < @statements.size }
  claim every world: World {
    result.value(@diagram, world)
      == argument.scale.value() * margin(@question, argument.limit, world)
        - premises_sum(argument.premises, @statements, world)
  }

  var slack = Slack { penalties: [], budget: Integer.from_int(0) }
  slack.add_margin(@goal, argument.limit, argument.scale, proof_only((@diagram, @question)))
  for done, premise in argument.premises {
    invariant every world: World {
      slack.value(@diagram, world)
        == argument.scale.value() * margin(@question, argument.limit, world)
          - premises_sum(argument.premises[..done], @statements, world)
    }

    slack.add_margin(
      @splits[premise.statement],
      premise.limit(@statements),
      premise.multiple.neg(),
      proof_only((@diagram, @statements[premise.statement].question)),
    )
  }

  slack
}

fn Premise.limit(self, statements: [Statement]) -> Probability {
  if @multiple.sign() > 0 { statements[@statement].low } else { statements[@statement].high }
}

// How much an argument has to spare in a world, written as that world's penalties minus the budget.
type Slack { penalties: List<Penalty>, budget: Integer }

fn Slack.add_margin(
  edit self,
  split: Split,
  limit: Probability,
  multiple: Integer,
  meaning: ProofOnly<(Diagram, Question)>,
) {
  proved require split.stands_for(meaning.1, meaning.0)
  claim every world: World {
    @value(meaning.0, world)
      == (old self).value(meaning.0, world) + multiple.value() * margin(meaning.1, limit, world)
  }

  on_miss = multiple.mul(limit.numerator).neg()
  spread = multiple.mul(limit.denominator)
  (worst, best_node) = if multiple.sign() > 0 {
    (on_miss, split.hit)
  } else {
    (on_miss.add(spread), split.miss)
  }

  @budget = @budget.sub(worst)
  @add_penalty(best_node, spread.abs(), proof_only(meaning.0))
  @add_penalty(split.off, worst.neg(), proof_only(meaning.0))
}

fn Slack.add_penalty(edit self, node: NodeId, cost: search.Cost, diagram: ProofOnly<Diagram>) {
  claim every world: World {
    @value(diagram, world)
      == (old self).value(diagram, world)
        + if diagram.holds(node, world) { cost.value() } else { 0 }
  }

  if node != never_node and not cost.is_zero() { @penalties.push(Penalty { node, cost }) }
}

fn Slack.is_negative(self, diagram: Diagram, is_present: [Bool]) -> Bool {
  var paid = Integer.from_int(0)
  for penalty in @penalties {
    if diagram.follow(penalty.node, is_present) { paid = paid.add(penalty.cost) }
  }

  paid.compare(@budget) < 0
}

// Restates the premises with the weights that make their sum comparable to a probability.
pub fn Argument.combination(self, statements: [Statement]) -> Combination {
  claim result.quotes(statements) and every term in result.terms { not term.is_idle() }
  claim every question: Question {
    if @is_sound(question, statements) { result.backs(question, :at_least, @limit) }
  }

  unit = @scale.mul(@limit.denominator)
  var terms = List<Term>()
  for done, premise in @premises {
    invariant every world: World {
      total_pay(terms, world).is_at_most(Rational {
        numerator: premises_sum(@premises[..done], statements, world),
        denominator: unit.value(),
      })
    }

    term = premise.term(statements, unit)
    prove every world: World {
      total_pay(if term.is_idle() { terms } else { terms + [term] }, world).is_at_most(Rational {
        numerator: premises_sum(@premises[..done + 1], statements, world),
        denominator: unit.value(),
      })
    } by {
      one_more_term(
        terms,
        term,
        premises_sum(@premises[..done], statements, world),
        premise.value(statements, world),
        unit.value(),
        world,
      )
    }

    if not term.is_idle() { terms.push(term) }
  }

  prove every question: Question {
    if @is_sound(question, statements) { Combination { terms }.backs(question, :at_least, @limit) }
  } by {
    sound_argument_backs(self, Combination { terms }, question, statements)
  }

  Combination { terms }
}

// Returns a term that pays the premise's multiple of its margin, divided by `unit`.
fn Premise.term(self, statements: [Statement], unit: Integer) -> Term {
  require unit.sign() > 0
  claim result.quotes(statements)
  claim every world: World {
    result.pays(world)
      .is_worth(Rational { numerator: @value(statements, world), denominator: unit.value() })
  }

  limit = @limit(statements)
  Term {
    weight: Fraction.ratio(@multiple.abs().mul(limit.denominator), unit),
    statement: @statement,
    question: statements[@statement].question,
    side: if @multiple.sign() > 0 { :at_least } else { :at_most },
    limit,
  }
}

// The argument is true in every world.
pub spec fn Argument.is_sound(self, question: Question, statements: [Statement]) -> Bool {
  every world: World {
    premises_sum(@premises, statements, world) <= @scale.value() * margin(question, @limit, world)
  }
}
