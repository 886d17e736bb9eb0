// Facts about opposite events, which turn lower bounds into the other answers.

part of model

proof fn never_is_not_certain(other: Distribution, one: Fraction) {
  require one.numerator.value() == one.denominator.value()
  claim other.excess(Question { event: :any_of([]) }, one) < 0
}

proof fn opposite_weights(other: Distribution, question: Question) {
  claim other.weight_given(question.opposite()) == other.weight_given(question)
  claim other.weight_of_both(question.opposite())
    == other.weight_given(question) - other.weight_of_both(question)
}

proof fn opposite_excess(
  other: Distribution,
  question: Question,
  limit: Fraction,
  complement: Fraction,
) {
  require complement.denominator.value() == limit.denominator.value()
  require complement.numerator.value() == limit.denominator.value() - limit.numerator.value()
  claim other.excess(question, complement) == -other.excess(question.opposite(), limit)
  claim other.weight_given(question.opposite()) == other.weight_given(question)

  opposite_weights(other, question)
}

// A bet that the opposite is at least a limit is a bet that the event is at most its complement.
proof fn opposite_is_backed(
  reason: Combination,
  question: Question,
  limit: Fraction,
  complement: Fraction,
) {
  require complement.denominator.value() == limit.denominator.value()
  require complement.numerator.value() == limit.denominator.value() - limit.numerator.value()
  require reason.backs(question.opposite(), :at_least, limit)
  claim reason.backs(question, :at_most, complement)
}

// Each bound's example is one of the distributions that the other bound covers.
proof fn tight_bounds_mirror(low: Bound, high: Bound, question: Question, statements: [Statement]) {
  require is_lower_bound(low.probability, question, statements)
  require is_upper_bound(high.probability, question.opposite(), statements)
  require low.is_reached(question, statements), high.is_reached(question.opposite(), statements)
  claim add_up_to_one(low.probability, high.probability)

  opposite_weights(low.example, question)
  opposite_weights(high.example, question)
  (a, b) = (low.probability.numerator.value(), low.probability.denominator.value())
  (c, d) = (high.probability.numerator.value(), high.probability.denominator.value())
  ratios_in_order(
    d - c,
    d,
    low.example.weight_of_both(question),
    low.example.weight_given(question),
    a,
    b,
  )
  ratios_in_order(
    a,
    b,
    high.example.weight_of_both(question),
    high.example.weight_given(question),
    d - c,
    d,
  )
}

// If a/b ≤ c/d ≤ e/f, then a/b ≤ e/f.
proof fn ratios_in_order(a: Int, b: Int, c: Int, d: Int, e: Int, f: Int) {
  require b > 0, d > 0, f > 0, a * d <= c * b, c * f <= e * d
  claim a * f <= e * b
}

proof fn bet_on_never_loses(reason: Combination, one: Fraction) {
  require one.numerator.value() == one.denominator.value()
  require reason.backs(Question { event: :any_of([]) }, :at_least, one)
  claim reason.loses(Rational { numerator: 1 })
}

proof fn bet_against_loses(found: ImpossibleCondition, one: Fraction, statements: [Statement]) {
  spec against = Question { event: :opposite(found.condition) }

  require one.numerator.value() == one.denominator.value()
  require found.reason.quotes(statements), found.reason.backs(against, :at_least, one)

  claim found.is_shown(statements) and is_impossible(found.condition, statements)

  shown_condition_is_impossible(found, statements)
}

proof fn scaled_conflict_is_shown(
  reason: Combination,
  conflict: Conflict,
  statements: [Statement],
) {
  require reason.quotes(statements), reason.loses(Rational { numerator: 1 })
  require conflict.reason.is_scaled(reason, conflict.loss), conflict.loss.is_positive()
  claim conflict.is_shown(statements)

  scaled_loss(reason, conflict.reason, conflict.loss)
  prove every at, term in conflict.reason.terms { term.quotes(statements) } by {
    prove reason.terms[at].quotes(statements)
    prove term.weight.is_positive()
  }
}

proof fn scaled_loss(reason: Combination, scaled: Combination, factor: Fraction) {
  require scaled.is_scaled(reason, factor), factor.is_positive()
  require reason.loses(Rational { numerator: 1 })
  claim scaled.loses(factor.value())

  prove every world: World {
    total_pay(scaled.terms, world).is_at_most(factor.value().negated())
  } by {
    pay = total_pay(reason.terms, world)
    scaled_pay(reason, scaled, factor, reason.terms.size, world)
    rational.times_keeps_order(pay, Rational { numerator: -1 }, factor.value())
  }
}

proof fn scaled_pay(
  reason: Combination,
  scaled: Combination,
  factor: Fraction,
  count: Int,
  world: World,
) {
  require scaled.is_scaled(reason, factor), 0 <= count <= reason.terms.size
  decreases count
  claim total_pay(scaled.terms[..count], world)
    .is_worth(total_pay(reason.terms[..count], world).times(factor.value()))

  if count == 0 { return }
  scaled_pay(reason, scaled, factor, count - 1, world)
  (term, scaled_term) = (reason.terms[count - 1], scaled.terms[count - 1])
  (pay, scaled_before) =
    (total_pay(reason.terms[..count - 1], world), total_pay(scaled.terms[..count - 1], world))
  scale = factor.value()
  prove scaled_term.pays(world).is_worth(term.pays(world).times(scale))

  // The earlier terms and the last are each scaled, so their sum is. Without these three steps, the
  // proof takes a long search.
  rational.plus_keeps_worth(
    scaled_before,
    pay.times(scale),
    scaled_term.pays(world),
    term.pays(world).times(scale),
  )

  // Take the factor out of the sum.
  rational.times_distributes(pay, term.pays(world), scale)

  // Join the two equalities.
  rational.worth_chains(
    scaled_before.plus(scaled_term.pays(world)),
    pay.times(scale).plus(term.pays(world).times(scale)),
    pay.plus(term.pays(world)).times(scale),
  )
}

proof fn same_pay(terms: [Term], others: [Term], world: World) {
  require terms.size == others.size
  require every at, term in terms { term.pays(world) == others[at].pays(world) }
  claim total_pay(terms, world) == total_pay(others, world)

  if terms.size > 0 {
    same_pay(terms[..terms.size - 1], others[..terms.size - 1], world)
  }
}

proof fn weight_against(other: Distribution, event: Event) {
  claim other.weight_of_both(Question { event }) >= 0
  claim other.shares.sum(
    share => share.weight.value() * if happens(event, share.world) { -1 } else { 0 }
  ) == -other.weight_of_both(Question { event })
}
