// Probability distributions over possible worlds.

part joining

import big { Integer }
import ./event { Event, World, denominator_of, happens, total_in, total_of }
import ./expectation { Expectation }
import ./fraction { Fraction, Probability, common_denominator, exact_quotient }
import ./names
import ./rational { Rational }
import ./statement { Question, Statement }

// A world, with a weight in proportion to its probability.
internal data Share { world: World, weight: Integer } where weight.sign() > 0

// Each world's probability is its weight divided by the total, so they always add up to one.
pub type Distribution { internal readonly shares: List<Share>, total: Integer }
  claim @total.value() > 0 and @total.value() == @shares.sum(share => share.weight.value())

Distribution is Equal

pub data Outcome { world: World, probability: Probability }

// Prints a line for each world, such as "3/10: flood, storm".
Distribution is Shown {
  fn text(self) -> Text {
    lines = @outcomes().map(outcome => {
      listed = outcome.world.keys().sorted().map(name => names.written(name)).join(", ")
      "{outcome.probability}: {if listed.is_empty() { "(nothing)" } else { listed }}"
    })

    lines.join("\n")
  }
}

internal fn Distribution.of(take shares: List<Share>) -> Distribution {
  require shares.size > 0

  var total = Integer.from_int(0)
  for share in shares { total = total.add(share.weight) }
  Distribution { shares, total }
}

// Returns the distribution that is each of these with its chance. The chances have to add up to
// one.
internal fn Distribution.mixture(parts: [(Fraction, Distribution)]) -> Distribution {
  var outcomes = List<Outcome>()
  for (chance, part) in parts {
    for outcome in part.outcomes() {
      outcomes.push(Outcome { ..outcome, probability: outcome.probability.mul(chance) })
    }
  }

  total = common_denominator(outcomes.map(outcome => outcome.probability))
  Distribution.of(merged(outcomes.map(outcome => outcome.share_of(total))))
}

// Mixes in some more worlds, in their own proportions. Their chance is chosen to add only a power
// of two to the denominators, which keeps the result easy to pack.
internal fn Distribution.widened(self, shares: [Share]) -> Distribution {
  if shares.is_empty() { return self }
  other = Distribution.of(shares)
  chance = Fraction.ratio(other.total, Integer.from_int(1).shl(other.total.magnitude.bit_length()))
  Distribution.mixture([(chance, other), (chance.complement(), self)])
}

// Lists each world once, with the sum of its weights.
internal fn merged(take shares: List<Share>) -> List<Share> {
  var distinct = List<Share>(), positions = Map<List<Text>, Size>()
  for share in take shares {
    at = positions.get_or_insert(share.world.keys().sorted(), distinct.size)
    if at == distinct.size {
      distinct.push(share)
    } else {
      distinct[at].weight = distinct[at].weight.add(share.weight)
    }
  }

  distinct
}

fn Outcome.share_of(self, total: Integer) -> Share {
  Share {
    world: @world,
    weight: exact_quotient(total, @probability.denominator).mul(@probability.numerator),
  }
}

// Lists the worlds that have some probability.
pub fn Distribution.outcomes(self) -> List<Outcome> {
  claim result.size == @shares.size
  claim every at, outcome in result {
    (share, probability) = (@shares[at], outcome.probability)
    identical(outcome.world, share.world)
      and probability.numerator.value() * @total.value()
        == share.weight.value() * probability.denominator.value()
  }

  @shares.map(share => Outcome {
    world: share.world,
    probability: Fraction.ratio(share.weight, @total),
  })
}

internal fn Distribution.likeliest_world(self) -> World {
  var likeliest = 0
  for at, share in @shares {
    if share.weight.compare(@shares[likeliest].weight) > 0 { likeliest = at }
  }

  @shares[likeliest].world
}

// Returns none if the question's condition has probability 0.
pub fn Distribution.probability(self, question: Question) -> Probability? {
  claim (result is none) == (@weight_given(question) == 0)
  claim if result is some(answer) { @excess(question, answer) == 0 }

  (both, given) = @weigh(question)
  if given.is_zero() { none } else { Fraction.ratio(both, given) }
}

// Returns none if the expectation's condition has probability 0.
pub fn Distribution.average(self, expectation: Expectation) -> Fraction? {
  claim (result is none) == (@weight_of(expectation.given) == 0)
  claim if result is some(answer) { @surplus(expectation, answer) == 0 }

  given = @weigh(Question { event: expectation.given }).0
  sum = @weigh_totals(expectation)
  average = try sum.div(Fraction.whole(given))
  proof rational.worth_chains(
    average.value().times(Rational { numerator: given.value() }),
    sum.value(),
    weighted_total(@shares, expectation),
  )
  average
}

fn Distribution.weigh_totals(self, expectation: Expectation) -> Fraction {
  claim result.value().is_worth(weighted_total(@shares, expectation))

  var sum = Fraction(0)
  for done, share in @shares {
    invariant sum.value().is_worth(weighted_total(@shares[..done], expectation))

    if not expectation.given.happens_in(share.world) { continue }
    total = total_in(expectation.amounts, share.world)
    weighted = total.mul(Fraction.whole(share.weight))
    spec before = sum.value()
    sum = sum.add(weighted)
    proof rational.adds_multiple(
      sum.value(),
      before,
      weighted.value(),
      total.value(),
      share.weight.value(),
      weighted_total(@shares[..done], expectation),
      total_of(expectation.amounts, share.world),
    )
  }

  sum
}

// Whether the event's probability is above 0.
internal fn Distribution.allows(self, event: Event) -> Bool {
  claim result == (@weight_of_both(Question { event }) != 0)

  not @weigh(Question { event }).0.is_zero()
}

pub fn Distribution.meets(self, statement: Statement) -> Bool {
  claim result == @satisfies(statement)

  (both, given) = @weigh(statement.question)
  (low, high) = (statement.low, statement.high)
  both.mul(low.denominator).compare(given.mul(low.numerator)) >= 0
    and both.mul(high.denominator).compare(given.mul(high.numerator)) <= 0
}

// Returns the weight of the worlds that have both the event and its condition, and the weight of
// all that have the condition.
fn Distribution.weigh(self, question: Question) -> (Integer, Integer) {
  claim result.0.value() == @weight_of_both(question)
  claim result.1.value() == @weight_given(question)

  // Adding up the total again would be most of the work, where the weights are long.
  is_conditional = question.is_conditional()
  var both = Integer.from_int(0), given = Integer.from_int(0)
  for share in @shares {
    if is_conditional {
      if not question.given.happens_in(share.world) { continue }
      given = given.add(share.weight)
    }

    if question.event.happens_in(share.world) { both = both.add(share.weight) }
  }

  (both, if is_conditional { given } else { @total })
}

// The package's claims are written in terms of these definitions.

pub spec fn Distribution.weight_given(self, question: Question) -> Int {
  @shares.sum(share => if happens(question.given, share.world) { share.weight.value() } else { 0 })
}

pub spec fn Distribution.weight_of_both(self, question: Question) -> Int {
  @shares.sum(share => {
    has_both = happens(question.given, share.world) and happens(question.event, share.world)
    if has_both { share.weight.value() } else { 0 }
  })
}

// This has the sign of P(event | given) - limit, or is 0 if the condition has probability 0.
pub spec fn Distribution.excess(self, question: Question, limit: Fraction) -> Int {
  limit.denominator.value() * @weight_of_both(question)
    - limit.numerator.value() * @weight_given(question)
}

pub spec fn Distribution.satisfies(self, statement: Statement) -> Bool {
  @excess(statement.question, statement.low) >= 0
    and @excess(statement.question, statement.high) <= 0
}

pub spec fn Distribution.satisfies_all(self, statements: [Statement]) -> Bool {
  every statement in statements { @satisfies(statement) }
}

// No distribution that meets the statements gives the question a probability below the limit.
pub spec fn is_lower_bound(limit: Fraction, question: Question, statements: [Statement]) -> Bool {
  every other: Distribution {
    if other.satisfies_all(statements) { other.excess(question, limit) >= 0 }
  }
}

pub spec fn is_upper_bound(limit: Fraction, question: Question, statements: [Statement]) -> Bool {
  every other: Distribution {
    if other.satisfies_all(statements) { other.excess(question, limit) <= 0 }
  }
}

pub spec fn Distribution.weight_of(self, event: Event) -> Int {
  @weight_of_both(Question { event })
}

// Adds up each world's weight times its total, over the worlds that have the condition. Every total
// has the same denominator.
pub spec fn weighted_total(shares: [Share], expectation: Expectation) -> Rational {
  Rational {
    numerator: shares.sum(share => if happens(expectation.given, share.world) {
      share.weight.value() * total_of(expectation.amounts, share.world).numerator
    } else {
      0
    }),
    denominator: denominator_of(expectation.amounts),
  }
}

// This has the sign of E(amounts | given) - limit, or is 0 if the condition has probability 0.
pub spec fn Distribution.surplus(self, expectation: Expectation, limit: Fraction) -> Int {
  sum = weighted_total(@shares, expectation)
  limit.denominator.value() * sum.numerator
    - limit.numerator.value() * sum.denominator * @weight_of(expectation.given)
}

// No distribution that meets the statements has an average below the limit.
pub spec fn is_lower_average(
  limit: Fraction,
  expectation: Expectation,
  statements: [Statement],
) -> Bool {
  every other: Distribution {
    if other.satisfies_all(statements) { other.surplus(expectation, limit) >= 0 }
  }
}

pub spec fn is_upper_average(
  limit: Fraction,
  expectation: Expectation,
  statements: [Statement],
) -> Bool {
  every other: Distribution {
    if other.satisfies_all(statements) { other.surplus(expectation, limit) <= 0 }
  }
}
