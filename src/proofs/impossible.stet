// Why a bet against a condition shows that it has probability 0.

part of model

proof fn bet_against_loses(found: ImpossibleCondition, one: Fraction, statements: [Statement]) {
  spec against = Question { event: :opposite(found.condition) }

  require one.numerator.value() == one.denominator.value()
  require found.reason.quotes(statements), found.reason.backs(against, :at_least, one)

  claim found.is_shown(statements) and is_impossible(found.condition, statements)

  shown_condition_is_impossible(found, statements)
}

proof fn weight_against(other: Distribution, event: Event) {
  claim other.weight_of_both(Question { event }) >= 0
  claim other.shares.sum(
    share => share.weight.value() * if happens(event, share.world) { -1 } else { 0 }
  ) == -other.weight_of_both(Question { event })
}
