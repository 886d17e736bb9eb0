// Arguments that a probability is at least some limit, and the search for a world that refutes one.
//
// A question's *margin* over a limit n/d is d - n in a world where its event and its condition
// happen, -n where only the condition does, and 0 elsewhere. So the probability is at least the
// limit just when the average margin is at least 0. An argument adds up multiples of the
// statements' margins, each of which averages at least 0. If in every world the question's own
// margin is as large as that sum, then it averages at least 0 too.
//
// The simplex method's prices are such an argument. A world that refutes it is a column that's
// worth adding, and if there's none, the argument is sound and the bound has been found.
//
// An expected total is argued in the same way. Its margin is d × total - n where its condition
// happens, and 0 elsewhere.

part proofs/argument

import big { Integer }
import ./combination { Combination, Term, margin, total_pay }
import ./diagram { Diagram, NodeId, always_node, never_node }
import ./distribution { Distribution, is_lower_bound }
import ./event { World, happens, total_of }
import ./expectation { Expectation }
import ./fraction { Fraction, Probability }
import ./goal { Goal }
import ./order
import ./rational { Rational }
import ./search { Penalty }
import ./split { Split }
import ./statement { Question, Statement }

// A positive multiple uses the statement's low end, and a negative one its high end.
pub data Premise { statement: Size, multiple: Integer } where not multiple.is_zero()

// Says that in every world, `scale` times the margin over `limit` is at least the premises' sum.
pub data Argument { limit: Fraction, scale: Integer, premises: List<Premise> }
  where scale.sign() > 0

// Tests arguments about one goal. It has a split for each of the goal's questions, and for the
// position of each statement that those arguments may use.
pub type Critic {
  pub readonly statements: [Statement],
  pub readonly goal: Goal,
  pub readonly diagram: Diagram,
  pub readonly splits: Map<Size, Split>,
  pub readonly goal_splits: List<Split>,
}
  claim @goal.is_split_as(@goal_splits, @diagram)
  claim every at, split in @splits {
    at < @statements.size and split.stands_for(@statements[at].question, @diagram)
  }

// Only the members go into the diagram, since one hard statement can take seconds to add.
pub fn Critic.new(statements: [Statement], members: [Size], take goal: Goal) -> Critic {
  from statements
  claim result.statements == statements and result.goal == old goal

  (stated, asked) = (members.map(at => statements[at].question), goal.questions())
  var diagram = Diagram(order.order_names(stated + asked)), splits = Map<Size, Split>()
  for at in members { splits[at] = Split(edit diagram, statements[at].question) }
  goal_splits = split_each(edit diagram, asked)
  Critic { statements, goal, diagram, splits, goal_splits }
}

// Makes the goal the probability that a member's condition doesn't happen. The diagram has that
// already, so nothing is added to it again.
pub fn Critic.aim_against_condition(edit self, member: Size) {
  claim @statements == old @statements and member < @statements.size
  claim @goal == :chance(Question { event: :opposite(@statements[member].question.given) })

  off = @splits[member].off
  @goal_splits = [
    Split { hit: off, miss: @diagram.choose(off, never_node, always_node), off: never_node },
  ]
  @goal = :chance(Question { event: :opposite(@statements[member].question.given) })
}

fn split_each(edit diagram: Diagram, questions: [Question]) -> List<Split> {
  claim diagram.keeps(old diagram) and result.size == questions.size
  claim every at, split in result { split.stands_for(questions[at], diagram) }

  var splits = List<Split>()
  for done, question in questions {
    invariant diagram.keeps(old diagram) and splits.size == done

    splits.push(Split(edit diagram, question))
  }

  splits
}

// Returns a world in which the argument is false, or none if it's sound. A guess, which says
// whether the name at each level happens, is tried before the full search, which breaks
// ties towards the usual world.
pub fn Critic.refute(
  self,
  argument: Argument,
  guess: List<Bool>? = none,
  usual: World = Set(),
) -> World? {
  claim if result is none { argument.settles(@goal, @statements) }

  slacks = @slacks(argument)
  if guess is some(is_present) and slacks.any(slack => slack.is_negative(@diagram, is_present)) {
    return @diagram.world(is_present)
  }

  for slack in slacks {
    found = search.cheapest_world(@diagram, slack.penalties, slack.budget, usual: usual)
    if found is some(is_present) { return @diagram.world(is_present) }
  }

  proof true_argument_settles(argument, @goal, @statements)
  none
}

// The argument is true in a world if none of these is negative there.
fn Critic.slacks(self, argument: Argument) -> List<Slack> {
  claim every world: World {
    if every slack in result { slack.value(@diagram, world) >= 0 } {
      argument.is_true_in(world, @goal, @statements)
    }
  }

  var slack = Slack { penalties: [], budget: Integer.from_int(0) }
  match @goal {
    :chance(question) => {
      slack.add_margin(
        @goal_splits[0],
        argument.limit,
        argument.scale,
        proof_only((@diagram, question)),
      )
      @subtract_premises(edit slack, argument.premises)
      [slack]
    }
    :average(expectation) => {
      // The two sides of the condition are searched apart. If each amount waited on the condition,
      // the search would have to tell apart every set of events that had happened so far.
      condition = @goal_splits[0]
      @subtract_premises(edit slack, argument.premises)
      var inside = copy slack
      @add_spare(edit inside, expectation, argument)
      inside.excuse(condition.miss, proof_only(@diagram))
      if condition.miss == never_node { return [inside] }

      slack.excuse(condition.hit, proof_only(@diagram))
      [inside, slack]
    }
  }
}

// Adds `scale` times the margin that the total has where its condition happens. The scale has to
// make each amount whole.
fn Critic.add_spare(self, edit slack: Slack, expectation: Expectation, argument: Argument) {
  proved require @goal == :average(expectation)
  claim every world: World {
    total_of(expectation.amounts, world).plus(argument.limit.value().negated()).is_worth(Rational {
      numerator: slack.value(@diagram, world) - (old slack).value(@diagram, world),
      denominator: argument.unit(),
    })
  }

  unit = argument.scale.mul(argument.limit.denominator)
  for done, amount in expectation.amounts {
    whole = amount.value.scaled(unit)
    spec before = slack
    slack.add_margin(
      @goal_splits[done + 1],
      Fraction.whole(Integer.from_int(0)),
      whole,
      proof_only((@diagram, Question { event: amount.event })),
    )

    prove every world: World {
      total_of(expectation.amounts[..done + 1], world).is_worth(Rational {
        numerator: slack.value(@diagram, world) - (old slack).value(@diagram, world),
        denominator: unit.value(),
      })
    } by {
      sum = before.value(@diagram, world) - (old slack).value(@diagram, world)
      event.one_more_amount(expectation.amounts, done, sum, whole.value(), unit.value(), world)
    }
  }

  slack.budget = slack.budget.add(argument.scale.mul(argument.limit.numerator))
}

fn Critic.subtract_premises(self, edit slack: Slack, premises: [Premise]) {
  claim every world: World {
    slack.value(@diagram, world)
      == (old slack).value(@diagram, world) - premises_sum(premises, @statements, world)
  }

  for done, premise in premises {
    invariant every world: World {
      slack.value(@diagram, world)
        == (old slack).value(@diagram, world) - premises_sum(premises[..done], @statements, world)
    }

    slack.add_margin(
      @splits[premise.statement],
      premise.limit(@statements),
      premise.multiple.neg(),
      proof_only((@diagram, @statements[premise.statement].question)),
    )
  }
}

fn Premise.limit(self, statements: [Statement]) -> Probability {
  if @multiple.sign() > 0 { statements[@statement].low } else { statements[@statement].high }
}

// How much an argument has to spare in a world, written as that world's penalties minus the budget.
type Slack { penalties: List<Penalty>, budget: Integer }

// The limit has to be from 0 to 1, or a penalty would be negative.
fn Slack.add_margin(
  edit self,
  split: Split,
  limit: Fraction,
  multiple: Integer,
  meaning: ProofOnly<(Diagram, Question)>,
) {
  proved require split.stands_for(meaning.1, meaning.0)
  claim every world: World {
    @value(meaning.0, world)
      == (old self).value(meaning.0, world) + multiple.value() * margin(meaning.1, limit, world)
  }

  on_miss = multiple.mul(limit.numerator).neg()
  spread = multiple.mul(limit.denominator)
  (worst, best_node) = if multiple.sign() > 0 {
    (on_miss, split.hit)
  } else {
    (on_miss.add(spread), split.miss)
  }

  @budget = @budget.sub(worst)
  @add_penalty(best_node, spread.abs(), proof_only(meaning.0))
  @add_penalty(split.off, worst.neg(), proof_only(meaning.0))
}

fn Slack.add_penalty(edit self, node: NodeId, cost: search.Cost, diagram: ProofOnly<Diagram>) {
  claim every world: World {
    @value(diagram, world)
      == (old self).value(diagram, world)
        + if diagram.holds(node, world) { cost.value() } else { 0 }
  }

  if node != never_node and not cost.is_zero() { @penalties.push(Penalty { node, cost }) }
}

// Leaves the worlds where the node holds out of the search, by making them pay the whole budget.
fn Slack.excuse(edit self, node: NodeId, diagram: ProofOnly<Diagram>) {
  claim every world: World {
    diagram.holds(node, world) or @value(diagram, world) == (old self).value(diagram, world)
  }

  if @budget.sign() > 0 { @add_penalty(node, @budget, diagram) }
}

fn Slack.is_negative(self, diagram: Diagram, is_present: [Bool]) -> Bool {
  var paid = Integer.from_int(0)
  for penalty in @penalties {
    if diagram.follow(penalty.node, is_present) { paid = paid.add(penalty.cost) }
  }

  paid.compare(@budget) < 0
}

// Restates the premises with the weights that make their sum comparable to a probability.
pub fn Argument.combination(self, statements: [Statement]) -> Combination {
  claim result.quotes(statements) and every term in result.terms { not term.is_idle() }
  claim every question: Question {
    if @is_sound(question, statements) { result.backs(question, :at_least, @limit) }
  }

  claim every expectation: Expectation {
    if @is_sound_for_average(expectation, statements) {
      result.backs_average(expectation, :at_least, @limit)
    }
  }

  unit = @scale.mul(@limit.denominator)
  var terms = List<Term>()
  for done, premise in @premises {
    invariant every world: World {
      total_pay(terms, world).is_at_most(Rational {
        numerator: premises_sum(@premises[..done], statements, world),
        denominator: unit.value(),
      })
    }

    term = premise.term(statements, unit)
    prove every world: World {
      total_pay(if term.is_idle() { terms } else { terms + [term] }, world).is_at_most(Rational {
        numerator: premises_sum(@premises[..done + 1], statements, world),
        denominator: unit.value(),
      })
    } by {
      one_more_term(
        terms,
        term,
        premises_sum(@premises[..done], statements, world),
        premise.value(statements, world),
        unit.value(),
        world,
      )
    }

    if not term.is_idle() { terms.push(term) }
  }

  prove every question: Question {
    if @is_sound(question, statements) { Combination { terms }.backs(question, :at_least, @limit) }
  } by {
    sound_argument_backs(self, Combination { terms }, question, statements)
  }

  prove every expectation: Expectation {
    if @is_sound_for_average(expectation, statements) {
      Combination { terms }.backs_average(expectation, :at_least, @limit)
    }
  } by {
    sound_argument_backs_average(self, Combination { terms }, expectation, statements)
  }

  Combination { terms }
}

// Returns a term that pays the premise's multiple of its margin, divided by `unit`.
fn Premise.term(self, statements: [Statement], unit: Integer) -> Term {
  require unit.sign() > 0
  claim result.quotes(statements)
  claim every world: World {
    result.pays(world)
      .is_worth(Rational { numerator: @value(statements, world), denominator: unit.value() })
  }

  limit = @limit(statements)
  Term {
    weight: Fraction.ratio(@multiple.abs().mul(limit.denominator), unit),
    statement: @statement,
    question: statements[@statement].question,
    side: if @multiple.sign() > 0 { :at_least } else { :at_most },
    limit,
  }
}

// The argument is true in every world.
pub spec fn Argument.is_sound(self, question: Question, statements: [Statement]) -> Bool {
  every world: World {
    premises_sum(@premises, statements, world) <= @scale.value() * margin(question, @limit, world)
  }
}

pub spec fn Argument.is_sound_for_average(
  self,
  expectation: Expectation,
  statements: [Statement],
) -> Bool {
  every world: World {
    Rational {
      numerator: premises_sum(@premises, statements, world),
      denominator: @unit(),
    }.is_at_most(expectation.spare(@limit, world))
  }
}

// The argument is sound for the goal. For a probability, this also says what follows from that.
pub spec fn Argument.settles(self, goal: Goal, statements: [Statement]) -> Bool {
  match goal {
    :chance(question) =>
      @is_sound(question, statements) and is_lower_bound(@limit, question, statements)
    :average(expectation) => @is_sound_for_average(expectation, statements)
  }
}
