// Statements that can't all be true, and how to narrow down which of them are at fault.

part proofs/conflict

import ./argument { Argument }
import ./combination { Combination, Term, total_pay }
import ./distribution { Distribution }
import ./event { World }
import ./fraction { Fraction, common_denominator }
import ./model { Model }
import ./rational { Rational }
import ./statement { Question, Statement }

// No distribution meets the statements. If one did, the reason's payoff would average at least 0,
// but it loses at least `loss` in every world.
pub data Conflict { reason: Combination, loss: Fraction }

Conflict is Shown {
  fn text(self) -> Text {
    "the statements conflict: {@reason} loses at least {@loss} in every world"
  }
}

// Restates an argument that P(never) is 1, which only statements that conflict can support.
pub fn shown_by(argument: Argument, statements: [Statement]) -> Conflict {
  proved require argument.limit.numerator.value() == argument.limit.denominator.value()
  proved require argument.settles(:chance(Question { event: :any_of([]) }), statements)
  claim every other: Distribution { not other.satisfies_all(statements) }
  claim result.is_shown(statements) and every term in result.reason.terms { not term.is_idle() }

  prove every other: Distribution { not other.satisfies_all(statements) } by {
    never_is_not_certain(other, argument.limit)
  }

  reason = argument.combination(statements)
  conflict = in_whole_numbers(reason)
  proof scaled_conflict_is_shown(reason, conflict, statements)

  conflict
}

// Rescales a combination that loses at least 1, so that its weights are the least whole numbers.
fn in_whole_numbers(reason: Combination) -> Conflict {
  claim result.reason.is_scaled(reason, result.loss)
  claim if every term in reason.terms { term.weight.is_positive() } { result.loss.is_positive() }

  first = reason.terms[0].weight
  shares = reason.terms.map(term => term.weight.div(first) else panic("a weight is above 0"))
  factor = Fraction.ratio(common_denominator(shares).mul(first.denominator), first.numerator)
  terms = reason.terms.map(term => Term { ..term, weight: term.weight.mul(factor) })
  Conflict { reason: Combination { terms }, loss: factor }
}

// Returns a conflict that needs every one of its terms, since the first that's found may mix
// several. This solves a problem for each term, so it takes longer than finding the conflict did.
pub fn Conflict.minimal(self) -> Conflict {
  claim every statements: List<Statement> {
    if @is_shown(statements) { result.is_shown(statements) }
  }

  claim every term in result.reason.terms { can_hold_without(result.reason.terms, term) }

  var smallest = copy self
  for done, suspect in @reason.terms {
    invariant every statements: List<Statement> {
      if @is_shown(statements) { smallest.is_shown(statements) }
    }

    invariant every term in smallest.reason.terms {
      can_hold_without(smallest.reason.terms, term)
        or any later in @reason.terms[done..] { term.has_end_of(later) }
    }

    others = smallest.reason.terms.filter(term => not term.has_end_of(suspect))
    if others.size == smallest.reason.terms.size { continue }
    if conflict_among(others) is some(found) { smallest = found }
  }

  smallest
}

// Returns a conflict among what these terms say, or none if they can all be true.
fn conflict_among(terms: [Term]) -> Conflict? {
  claim if result is some(found) {
    found.holds() and every term in found.reason.terms {
      term.weight.is_positive() and any source in terms { term.restates(source) }
    }
  }

  claim if result is none {
    any example: Distribution {
      every term in terms { is_met(term, example) }
    }
  }

  var statements = List<Statement>()
  for done, term in terms {
    invariant statements.size == done
      and every at, statement in statements { terms[at].is_all_of(statement) }

    statements.push(term.as_statement())
  }

  model = Model(statements) catch Conflict(found) {
    renumbered = renumber(found.reason.terms, terms)
    prove every world: World {
      total_pay(renumbered, world) == total_pay(found.reason.terms, world)
    } by {
      same_pay(renumbered, found.reason.terms, world)
    }

    return Conflict { reason: Combination { terms: renumbered }, loss: found.loss }
  }

  prove every at, term in terms { is_met(term, model.example) } by {
    prove model.example.satisfies(model.statements[at])
  }

  none
}

// Gives each term the statement of the source at its position.
fn renumber(terms: [Term], sources: [Term]) -> List<Term> {
  claim result.size == terms.size
  claim every at, term in terms {
    term.statement < sources.size
      and result[at] == Term { ..term, statement: sources[term.statement].statement }
  }

  var renumbered = List<Term>()
  for term in terms {
    renumbered.push(Term { ..term, statement: sources[term.statement].statement })
  }

  renumbered
}

// The reason quotes the statements, and loses in every world.
pub spec fn Conflict.is_shown(self, statements: [Statement]) -> Bool {
  @reason.quotes(statements) and @holds()
}

pub spec fn Conflict.holds(self) -> Bool { @loss.is_positive() and @reason.loses(@loss.value()) }

// Some distribution meets all of the terms but the one that's left out. This doesn't call
// `has_end_of`, or a slip there would change the code and its claim together.
pub spec fn can_hold_without(terms: [Term], left_out: Term) -> Bool {
  any example: Distribution {
    every term in terms {
      (term.statement == left_out.statement and term.side == left_out.side) or is_met(term, example)
    }
  }
}

pub spec fn is_met(term: Term, distribution: Distribution) -> Bool {
  excess = distribution.excess(term.question, term.limit)
  if term.side == :at_least { excess >= 0 } else { excess <= 0 }
}

// Wherever it came from, a reason that quotes the statements and loses in every world can't back a
// false conflict.
pub proof fn shown_conflict_is_true(
  conflict: Conflict,
  statements: [Statement],
  other: Distribution,
) {
  require conflict.is_shown(statements)
  claim not other.satisfies_all(statements)

  if other.satisfies_all(statements) {
    gain = -conflict.loss.numerator.value()
    combination.average_gains(
      conflict.reason,
      statements,
      other,
      _ => gain,
      conflict.loss.denominator.value(),
    )
  }
}
