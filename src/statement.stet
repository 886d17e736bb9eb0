// What a user asks, and what they know.

import ./event { Event }
import ./fraction { Probability }

// The probability of an event given a condition, P(event | given).
pub data Question { event: Event, given: Event = Event.always() }

// Asks about the opposite event, under the same condition.
pub fn Question.opposite(self) -> Question { Question { event: :opposite(@event), given: @given } }

// Says that low ≤ P(event | given) ≤ high. It says nothing if the condition has probability 0.
pub data Statement { question: Question, low: Probability, high: Probability }
  where low.compare(high) <= 0

pub fn Statement.exact(question: Question, probability: Probability) -> Statement {
  Statement { question, low: probability, high: probability }
}
