// Questions about the average of a total.

import ./event { Amount, Event, amounts_text }

// The expected total of some amounts given a condition, E(amounts | given).
pub data Expectation { amounts: List<Amount>, given: Event = Event.always() }

Expectation is Shown {
  fn text(self) -> Text {
    listed = amounts_text(@amounts)
    if @is_conditional() { "E({listed} | {@given})" } else { "E({listed})" }
  }
}

pub fn Expectation.is_conditional(self) -> Bool { @given is not :all_of([]) }

// Asks about the same list with every amount negated, under the same condition.
pub fn Expectation.negated(self) -> Expectation {
  amounts = @amounts.map(amount => Amount { value: amount.value.neg(), event: amount.event })
  Expectation { amounts, given: @given }
}
