// Questions about the average of a total.

import big { Integer }
import ./event { Amount, Event, amounts_text }
import ./fraction { Fraction, common_denominator }
import ./statement { Question }

// The expected total of some amounts given a condition, E(amounts | given).
pub data Expectation { amounts: List<Amount>, given: Event = Event.always() }

Expectation is Shown {
  fn text(self) -> Text {
    listed = amounts_text(@amounts)
    if @is_conditional() { "E({listed} | {@given})" } else { "E({listed})" }
  }
}

pub fn Expectation.is_conditional(self) -> Bool { @given is not :all_of([]) }

// Asks about the same list with every amount negated, under the same condition.
pub fn Expectation.negated(self) -> Expectation {
  amounts = @amounts.map(amount => Amount { value: amount.value.neg(), event: amount.event })
  Expectation { amounts, given: @given }
}

// Returns a question with the same names and condition, whose event is helped by what raises the
// total.
internal fn Expectation.as_question(self) -> Question {
  Question { event: :total(@amounts, :above, Fraction(0)), given: @given }
}

// Returns a number that no total is below, whatever happens.
internal fn Expectation.floor(self) -> Fraction {
  var floor = Fraction(0)
  for amount in @amounts {
    if amount.value.numerator.sign() < 0 { floor = floor.add(amount.value) }
  }

  floor
}

// Returns the least number that makes each amount whole.
internal fn Expectation.unit(self) -> Integer {
  common_denominator(@amounts.map(amount => amount.value))
}
