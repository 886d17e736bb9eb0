// Why a conflict's reason loses in every world, even after it's rescaled or renumbered.

part of conflict

proof fn never_is_not_certain(other: Distribution, one: Fraction) {
  require one.numerator.value() == one.denominator.value()
  claim other.excess(Question { event: :any_of([]) }, one) < 0
}

proof fn scaled_conflict_is_shown(
  reason: Combination,
  conflict: Conflict,
  statements: [Statement],
) {
  require reason.quotes(statements), reason.loses(Rational { numerator: 1 })
  require conflict.reason.is_scaled(reason, conflict.loss), conflict.loss.is_positive()
  claim conflict.is_shown(statements)

  scaled_loss(reason, conflict.reason, conflict.loss)
  prove every at, term in conflict.reason.terms { term.quotes(statements) } by {
    prove reason.terms[at].quotes(statements)
    prove term.weight.is_positive()
  }
}

proof fn scaled_loss(reason: Combination, scaled: Combination, factor: Fraction) {
  require scaled.is_scaled(reason, factor), factor.is_positive()
  require reason.loses(Rational { numerator: 1 })
  claim scaled.loses(factor.value())

  prove every world: World {
    total_pay(scaled.terms, world).is_at_most(factor.value().negated())
  } by {
    pay = total_pay(reason.terms, world)
    scaled_pay(reason, scaled, factor, reason.terms.size, world)
    rational.times_keeps_order(pay, Rational { numerator: -1 }, factor.value())
  }
}

proof fn scaled_pay(
  reason: Combination,
  scaled: Combination,
  factor: Fraction,
  count: Int,
  world: World,
) {
  require scaled.is_scaled(reason, factor), 0 <= count <= reason.terms.size
  decreases count
  claim total_pay(scaled.terms[..count], world)
    .is_worth(total_pay(reason.terms[..count], world).times(factor.value()))

  if count == 0 { return }
  scaled_pay(reason, scaled, factor, count - 1, world)
  (term, scaled_term) = (reason.terms[count - 1], scaled.terms[count - 1])
  (pay, scaled_before) =
    (total_pay(reason.terms[..count - 1], world), total_pay(scaled.terms[..count - 1], world))
  scale = factor.value()
  prove scaled_term.pays(world).is_worth(term.pays(world).times(scale))

  // The earlier terms and the last are each scaled, so their sum is. Without these three steps, the
  // proof takes a long search.
  rational.plus_keeps_worth(
    scaled_before,
    pay.times(scale),
    scaled_term.pays(world),
    term.pays(world).times(scale),
  )

  // Take the factor out of the sum.
  rational.times_distributes(pay, term.pays(world), scale)

  // Join the two equalities.
  rational.worth_chains(
    scaled_before.plus(scaled_term.pays(world)),
    pay.times(scale).plus(term.pays(world).times(scale)),
    pay.plus(term.pays(world)).times(scale),
  )
}

proof fn same_pay(terms: [Term], others: [Term], world: World) {
  require terms.size == others.size
  require every at, term in terms { term.pays(world) == others[at].pays(world) }
  claim total_pay(terms, world) == total_pay(others, world)

  if terms.size > 0 {
    same_pay(terms[..terms.size - 1], others[..terms.size - 1], world)
  }
}
