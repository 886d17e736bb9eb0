// Finds the least expected total, one piece of its list at a time. Amounts whose events share no
// name, even through statements, can each be at their least in the same distribution. So their
// averages add up, as do their reasons, and 300 separate risks need 300 tiny programs. In one
// program for them all, they can take minutes.
//
// Nothing here is proved, so the caller checks the answer.

import ./argument { Argument, Critic, Premise }
import ./cluster { Cluster }
import ./distribution { Distribution }
import ./event { World }
import ./expectation { Expectation }
import ./fraction { Fraction, common_denominator }
import ./program { Program }
import ./statement { Question, Statement }

// The positions of some amounts and of the statements that are linked to them, with worlds that can
// meet those statements.
data Piece { items: List<Size>, members: List<Size>, worlds: List<World> }

// The pieces of one list, and an example for each cluster of statements that's in none of them.
pub type Pieces { all: List<Piece>, others: List<Distribution> }

// A least average. Its reason has a weight for some statements' positions, which is negative for an
// upper limit, and its example has a part for each piece.
data Least {
  average: Fraction = Fraction(0),
  weights: Map<Size, Fraction> = Map(),
  parts: List<Distribution> = [],
}

pub fn Pieces.new(clusters: [Cluster], expectation: Expectation) -> Pieces {
  // The positions are the clusters', then the amounts', and then the condition's.
  (first_item, end) = (clusters.size, clusters.size + expectation.amounts.size)
  var names = clusters.map(cluster => cluster.names.keys())
  for amount in expectation.amounts { names.push(amount.event.leanings().keys()) }

  // A condition links all of the amounts, even those with no names.
  leanings = expectation.as_question().leanings()
  if expectation.is_conditional() {
    for edit own in names[first_item..] { own.push("") }
    names.push(leanings.keys() + [""])
  }

  var pieces = Pieces { all: [], others: [] }
  for group in cluster.linked_by_names(names) {
    own = group.filter(at => at < first_item)
    examples = own.map(at => clusters[at].example)
    if own.size == group.size {
      pieces.others.append(examples)
      continue
    }

    pieces.all.push(Piece {
      items: group.filter(at => first_item <= at < end).map(at => Size(at - first_item)),
      members: own.flat_map(at => clusters[at].members).sorted(),
      worlds: cluster.starting_worlds(examples, leanings),
    })
  }

  pieces
}

// Returns an argument for the least average, and an example that reaches it. The expectation has to
// have the events that the pieces were made from, and a condition that can happen.
pub fn Pieces.minimize(
  self,
  statements: [Statement],
  expectation: Expectation,
) -> (Argument, Distribution) {
  var least = Least {}
  for piece in @all {
    least.add(piece.minimize(statements, piece.share_of(expectation)))
  }

  example = Distribution.joint(least.parts + @others, _ => 0)
  (least.argument(statements, expectation), example)
}

fn Piece.share_of(self, expectation: Expectation) -> Expectation {
  Expectation { amounts: @items.map(at => expectation.amounts[at]), given: expectation.given }
}

fn Piece.minimize(self, statements: [Statement], expectation: Expectation) -> Least {
  own = @members.map(at => statements[at])
  var program = Program(own, List.filled_by(own.size, at => Size(at)))
  program.meet_statements_among(@worlds)
  if not program.distribution().allows(expectation.given) {
    _ = program.minimize(Critic(own, :chance(Question { event: :opposite(expectation.given) })))
  }

  argument = program.minimize(Critic(own, :average(expectation)))
  var least = Least { average: argument.limit, parts: [program.distribution()] }
  for term in argument.combination(own).terms {
    weight = if term.side == :at_least { term.weight } else { term.weight.neg() }
    least.add_weight(@members[term.statement], weight)
  }

  least
}

fn Least.add(edit self, other: Least) {
  @average = @average.add(other.average)
  for statement, weight in other.weights { @add_weight(statement, weight) }
  @parts.extend(other.parts)
}

// Bets on both ends of a statement may be netted, since that never makes them pay more.
fn Least.add_weight(edit self, statement: Size, weight: Fraction) {
  edit sum = @weights.get_or_insert(statement, Fraction(0))
  sum = sum.add(weight)
}

// Turns the weights into whole multiples of the statements' margins.
fn Least.argument(self, statements: [Statement], expectation: Expectation) -> Argument {
  used = @weights.keys().filter(at => @weights[at] != Fraction(0)).sorted()
  rates = used.map(at => {
    weight = @weights[at]
    limit = if weight.numerator.sign() > 0 { statements[at].low } else { statements[at].high }
    Fraction.ratio(weight.numerator, weight.denominator.mul(limit.denominator))
  })

  scale = common_denominator(rates).mul(expectation.unit())
  premises = List.filled_by(used.size, at => Premise {
    statement: used[at],
    multiple: rates[at].scaled(scale.mul(@average.denominator)),
  })

  Argument { limit: @average, scale, premises }
}
