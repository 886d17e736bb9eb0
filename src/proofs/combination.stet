// Why a combination that quotes the statements can't lose on average.

part of combination

// If the reason never pays more than `most` over `unit`, then that averages at least 0.
pub proof fn average_gains(
  reason: Combination,
  statements: [Statement],
  other: Distribution,
  most: fn(World) -> Int,
  unit: Int,
) {
  require reason.quotes(statements), other.satisfies_all(statements), unit > 0
  require every world: World {
    total_pay(reason.terms, world)
      .is_at_most(Rational { numerator: most(world), denominator: unit })
  }

  claim other.shares.sum(share => share.weight.value() * most(share.world)) >= 0

  terms = reason.terms
  common = common_unit(terms)
  terms_gain(terms, statements, other)
  prove every share in other.shares {
    unit * (share.weight.value() * total_pay(terms, share.world).numerator)
      <= common * (share.weight.value() * most(share.world))
  } by {
    pay_has_common_unit(terms, share.world)
  }

  sum_scaled(
    other.shares,
    unit,
    share => share.weight.value() * total_pay(terms, share.world).numerator,
    share => unit * (share.weight.value() * total_pay(terms, share.world).numerator),
  )
  sum_scaled(
    other.shares,
    common,
    share => share.weight.value() * most(share.world),
    share => common * (share.weight.value() * most(share.world)),
  )
  sum_le(
    other.shares,
    share => unit * (share.weight.value() * total_pay(terms, share.world).numerator),
    share => common * (share.weight.value() * most(share.world)),
  )
}

// The denominator of what the terms pay, which is the same in every world.
spec fn common_unit(terms: [Term]) -> Int {
  claim result > 0

  last = terms.last() else return 1
  common_unit(terms[..terms.size - 1])
    * (last.limit.denominator.value() * last.weight.denominator.value())
}

proof fn pay_has_common_unit(terms: [Term], world: World) {
  claim total_pay(terms, world).denominator == common_unit(terms)

  if terms.size > 0 { pay_has_common_unit(terms[..terms.size - 1], world) }
}

proof fn terms_gain(terms: [Term], statements: [Statement], other: Distribution) {
  require other.satisfies_all(statements), every term in terms { term.quotes(statements) }
  claim other.shares.sum(share => share.weight.value() * total_pay(terms, share.world).numerator)
    >= 0

  last = terms.last() else return
  earlier = terms[..terms.size - 1]
  unit = last.limit.denominator.value() * last.weight.denominator.value()
  size = last.weight.numerator.value() * common_unit(earlier)
  multiple = if last.side == :at_least { size } else { -size }
  terms_gain(earlier, statements, other)
  prove multiple * other.excess(last.question, last.limit) >= 0
  average_margin(other, last.question, last.limit, multiple)
  prove every share in other.shares {
    share.weight.value() * total_pay(terms, share.world).numerator
      == unit * (share.weight.value() * total_pay(earlier, share.world).numerator)
        + share.weight.value() * (multiple * margin(last.question, last.limit, share.world))
  } by {
    pay_has_common_unit(earlier, share.world)
    prove total_pay(terms, share.world).numerator
      == unit * total_pay(earlier, share.world).numerator
        + multiple * margin(last.question, last.limit, share.world)
  }

  sum_scaled(
    other.shares,
    unit,
    share => share.weight.value() * total_pay(earlier, share.world).numerator,
    share => unit * (share.weight.value() * total_pay(earlier, share.world).numerator),
  )
  sum_of_two(
    other.shares,
    share => unit * (share.weight.value() * total_pay(earlier, share.world).numerator),
    share => share.weight.value() * (multiple * margin(last.question, last.limit, share.world)),
    share => share.weight.value() * total_pay(terms, share.world).numerator,
  )
}

pub proof fn sum_of_two<T: Exact>(
  items: [T],
  one: fn(T) -> Int,
  other: fn(T) -> Int,
  both: fn(T) -> Int,
) {
  require every item in items { both(item) == one(item) + other(item) }
  claim items.sum(both) == items.sum(one) + items.sum(other)
}

pub proof fn average_margin(
  other: Distribution,
  question: Question,
  limit: Fraction,
  multiple: Int,
) {
  claim other.shares.sum(
    share => share.weight.value() * (multiple * margin(question, limit, share.world))
  ) == multiple * other.excess(question, limit)

  total_margin(other.shares, question, limit)
  sum_scaled(
    other.shares,
    multiple,
    share => share.weight.value() * margin(question, limit, share.world),
    share => share.weight.value() * (multiple * margin(question, limit, share.world)),
  )
}

proof fn total_margin(shares: [Share], question: Question, limit: Fraction) {
  claim shares.sum(share => share.weight.value() * margin(question, limit, share.world))
    == limit.denominator.value()
        * shares.sum(
          share => if happens(question.given, share.world)
              and happens(question.event, share.world) {
            share.weight.value()
          } else {
            0
          }
        )
      - limit.numerator.value() * shares.sum(share => if happens(question.given, share.world) {
        share.weight.value()
      } else {
        0
      })
}
