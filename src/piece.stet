// Finds the least expected total, one piece of its list at a time. Amounts whose events share no
// name, even through statements, can each be at their least in the same distribution. So their
// averages add up, as do their reasons, and 300 separate risks need 300 tiny programs. In one
// program for them all, they can take minutes.
//
// Nothing here is proved, so the caller checks the answer.

part conditional_average

import ./argument { Argument, Premise }
import ./cluster { Cluster }
import ./distribution { Distribution }
import ./event { Amount, Event, World }
import ./expectation { Expectation }
import ./fraction { Fraction, common_denominator }
import ./link { GroupId, Links }
import ./program { Program }
import ./statement { Question, Statement }

// The positions of some amounts and of the statements that are linked to them, with worlds that can
// meet those statements.
data Piece { items: List<Size>, members: List<Size>, worlds: List<World> }

// The pieces of one list, and an example for each cluster of statements that's in none of them. The
// first piece is the condition's, and may have no amounts. The stand-in is a name that nothing else
// uses, which takes the condition's place in the other pieces.
pub type Pieces { all: List<Piece>, others: List<Distribution>, stand_in: Text }

// A least average. Its reason has a weight for some statements' positions, which is negative for a
// high end, and its example has a part for each piece.
data Least {
  average: Fraction = Fraction(0),
  weights: Map<Size, Fraction> = Map(),
  parts: List<Distribution> = [],
}

pub fn Pieces.new(clusters: [Cluster], links: Links, expectation: Expectation) -> Pieces {
  question = expectation.as_question()
  (asked, leanings) = (question.names(), question.leanings())
  var stand_in = "given"
  while links.has(stand_in) or asked.has(stand_in) { stand_in.push('_') }

  // Only the names that are asked about can link a cluster to anything else.
  var asked_of = Map<GroupId, List<Text>>()
  for name in asked {
    if links.group_of(name) is some(group) { asked_of.get_or_insert(group, []).push(name) }
  }

  // The positions are the condition's, then the amounts', and then the clusters'.
  events = [expectation.given] + expectation.amounts.map(amount => amount.event)
  names = events.map(event => event.names())
    + clusters.map(cluster => asked_of.swap_remove(cluster.group) else [])

  var pieces = Pieces { all: [], others: [], stand_in }
  for _, group in Links(names).groups() {
    own = group.filter(at => at >= events.size).map(at => at - events.size)
    examples = own.map(at => clusters[at].example)
    if own.size == group.size {
      pieces.others.append(examples)
      continue
    }

    pieces.all.push(Piece {
      items: group.filter(at => 0 < at < events.size).map(at => Size(at - 1)),
      members: own.flat_map(at => clusters[at].program.members).sorted(),
      worlds: cluster.starting_worlds(examples, leanings),
    })
  }

  pieces
}

// Returns the positions of the statements that are linked to the list or to its condition.
pub fn Pieces.members(self) -> List<Size> { @all.flat_map(piece => piece.members).sorted() }

// Returns an argument for the least average, and an example that reaches it. The expectation has to
// have the events that the pieces were made from, and a condition that can happen.
pub fn Pieces.minimize(
  self,
  statements: [Statement],
  expectation: Expectation,
) -> (Argument, Distribution) {
  if expectation.is_conditional() and @all.size > 1 {
    least = @minimize_given(statements, expectation)
    return (least.argument(statements, expectation), @lined_up(least.parts, expectation.given))
  }

  var least = Least {}
  for piece in @all {
    least.add(piece.minimize(statements, piece.share_of(expectation)))
  }

  (least.argument(statements, expectation), Distribution.packed(least.parts + @others))
}

fn Piece.share_of(self, expectation: Expectation) -> Expectation {
  Expectation { amounts: @items.map(at => expectation.amounts[at]), given: expectation.given }
}

// If there's a chance, the condition is given just that probability, as if by one more statement
// after the caller's.
fn Piece.minimize(
  self,
  statements: [Statement],
  expectation: Expectation,
  chance: Fraction? = none,
) -> Least {
  var own = @members.map(at => statements[at]), positions = copy @members
  if chance is some(probability) {
    own.push(Statement.exact(Question { event: expectation.given }, probability))
    positions.push(statements.size)
  }

  var program = Program(own, List.filled_by(own.size, at => Size(at)))
  program.meet_statements_among(@worlds)
  if not program.distribution().allows(expectation.given) {
    against = Question { event: :opposite(expectation.given) }
    _ = program.minimize(program.critic(own, :chance(against)))
  }

  argument = program.minimize(program.critic(own, :average(expectation)))
  var least = Least { average: argument.limit, parts: [program.distribution()] }
  for term in argument.combination(own).terms {
    weight = if term.side == :at_least { term.weight } else { term.weight.neg() }
    least.add_weight(positions[term.statement], weight)
  }

  least
}

fn Least.add(edit self, other: Least) {
  @average = @average.add(other.average)
  @add_weights(other, Fraction(1))
  @parts.extend(other.parts)
}

fn Least.add_weights(edit self, other: Least, factor: Fraction) {
  for statement, weight in other.weights { @add_weight(statement, weight.mul(factor)) }
}

// Bets on both ends of a statement may be netted, since that never makes them pay more.
fn Least.add_weight(edit self, statement: Size, weight: Fraction) {
  edit sum = @weights.get_or_insert(statement, Fraction(0))
  sum = sum.add(weight)
}

// Turns the weights into whole multiples of the statements' margins.
fn Least.argument(self, statements: [Statement], expectation: Expectation) -> Argument {
  used = @weights.keys().filter(at => @weights[at] != Fraction(0)).sorted()
  rates = used.map(at => {
    weight = @weights[at]
    limit = if weight.numerator.sign() > 0 { statements[at].low } else { statements[at].high }
    Fraction.ratio(weight.numerator, weight.denominator.mul(limit.denominator))
  })

  scale = common_denominator(rates).mul(expectation.unit())
  premises = List.filled_by(used.size, at => Premise {
    statement: used[at],
    multiple: rates[at].scaled(scale.mul(@average.denominator)),
  })

  Argument { limit: @average, scale, premises }
}
