// Builds a model from a set of statements. Its parts answer the questions that are asked of it.

part range, average, impossible, notes, report, proofs/range, proofs/average, proofs/impossible

import ./argument { Argument, Critic }
import ./cluster { Cluster, Focus }
import ./combination { Combination, Side, total_pay }
import ./conflict { Conflict }
import ./distribution {
  Distribution, Share, is_lower_average, is_lower_bound, is_upper_average, is_upper_bound, merged,
  weighted_total,
}
import ./event { Event, World, denominator_of, happens, total_of }
import ./expectation { Expectation }
import ./fraction { Fraction, Probability }
import ./link { Links, is_linked, is_mentioned }
import ./names
import ./piece { Pieces }
import ./program { Program }
import ./rational { Rational }
import ./rounding { Places, encloses, in_percent, is_rounded_outward }
import ./statement { Question, Statement }

// Statements that are known to be consistent, with a distribution that shows it.
pub type Model {
  pub readonly statements: List<Statement>,
  pub readonly example: Distribution,
  links: Links,
  clusters: List<Cluster>,
}
  claim @example.satisfies_all(@statements)
  claim @links.is_for(@statements)

pub fn Model.new(take statements: List<Statement>) -> Model fails Conflict {
  claim if succeeds { result.statements == old statements }
  claim if fails {
    every other: Distribution { not other.satisfies_all(old statements) }
  }

  claim if fails Conflict(found) { found.is_shown(old statements) }
  claim if fails Conflict(found) {
    every term in found.reason.terms { not term.is_idle() }
  }

  links = Links.of(statements)
  var clusters = List<Cluster>()
  for group, members in links.groups() {
    var program = Program(statements, members)
    critic = program.critic(statements, :chance(Question { event: :any_of([]) }))
    if program.meet_statements(critic) is some(argument) {
      fail conflict.shown_by(argument, statements)
    }

    clusters.push(Cluster(group, program))
  }

  example = checked(Distribution.packed(clusters.map(cluster => cluster.example)), statements)
  Model { example, statements, links, clusters }
}

// The simplex method isn't proved, so what it finds is checked against the statements themselves.
fn checked(take example: Distribution, statements: [Statement]) -> Distribution {
  claim result.satisfies_all(statements)

  for statement in statements {
    if not example.meets(statement) { panic("the example meets every statement") }
  }

  example
}
