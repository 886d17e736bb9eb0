// Questions about the average of a total.

import big { Integer }
import ./event { Amount, Event, World, amounts_text, happens, mentions, total_of }
import ./fraction { Fraction, common_denominator }
import ./rational { Rational }
import ./statement { Question }

// The expected total of some amounts given a condition, E(amounts | given).
pub data Expectation { amounts: List<Amount>, given: Event = Event.always() }

Expectation is Shown {
  fn text(self) -> Text {
    listed = amounts_text(@amounts)
    if @is_conditional() { "E({listed} | {@given})" } else { "E({listed})" }
  }
}

pub fn Expectation.is_conditional(self) -> Bool { @given is not :all_of([]) }

// Asks about the same list with every amount negated, under the same condition.
pub fn Expectation.negated(self) -> Expectation {
  claim result.is_negation_of(self)

  amounts = @amounts.map(amount => Amount { value: amount.value.neg(), event: amount.event })
  prove every world: World {
    total_of(amounts, world) == total_of(@amounts, world).negated()
  } by {
    negated_total(amounts, @amounts, world)
  }

  Expectation { amounts, given: @given }
}

// Returns a question with the same names and condition, whose event is helped by what raises the
// total.
internal fn Expectation.as_question(self) -> Question {
  claim every name: Text { result.has_name(name) == @has_name(name) }

  Question { event: Event.total_is(@amounts, :above, Fraction(0)), given: @given }
}

// Returns a number that no total is below, whatever happens.
internal fn Expectation.floor(self) -> Fraction {
  var floor = Fraction(0)
  for amount in @amounts {
    if amount.value.numerator.sign() < 0 { floor = floor.add(amount.value) }
  }

  floor
}

// Returns the least number that makes each amount whole.
internal fn Expectation.unit(self) -> Integer {
  common_denominator(@amounts.map(amount => amount.value))
}

pub spec fn Expectation.has_name(self, name: Text) -> Bool {
  @amounts.any(amount => mentions(amount.event, name)) or mentions(@given, name)
}

pub spec fn Expectation.is_negation_of(self, other: Expectation) -> Bool {
  @given == other.given and every world: World {
    total_of(@amounts, world) == total_of(other.amounts, world).negated()
  }
}

// The total minus the limit where the condition happens, and 0 elsewhere.
pub spec fn Expectation.spare(self, limit: Fraction, world: World) -> Rational {
  spare = total_of(@amounts, world).plus(limit.value().negated())
  if happens(@given, world) { spare } else { Rational { ..spare, numerator: 0 } }
}

proof fn negated_total(negated: [Amount], amounts: [Amount], world: World) {
  require negated.size == amounts.size
  require every at, amount in amounts {
    negated[at].event == amount.event
      and negated[at].value.value() == amount.value.value().negated()
  }

  claim total_of(negated, world) == total_of(amounts, world).negated()

  if amounts.size > 0 {
    negated_total(negated[..amounts.size - 1], amounts[..amounts.size - 1], world)
  }
}
