// What a user asks, and what they know.

import ./event { Event, World, happens, mentions }
import ./fraction { Fraction, Probability }

// The probability of an event given a condition, P(event | given).
pub data Question { event: Event, given: Event = Event.always() }

Question is Shown {
  fn text(self) -> Text {
    if @is_conditional() { "P({@event} | {@given})" } else { "P({@event})" }
  }
}

pub fn Question.is_conditional(self) -> Bool { @given is not :all_of([]) }

pub spec fn Question.has_name(self, name: Text) -> Bool {
  mentions(@event, name) or mentions(@given, name)
}

// Returns each name in the event and then its condition once, as they first appear.
internal fn Question.names(self) -> List<Text> {
  claim every name: Text { result.has(name) == @has_name(name) }
  claim every at, name in result { not result[..at].has(name) }

  var found = Set<Text>()
  @event.add_names(edit found)
  @given.add_names(edit found)
  found.keys()
}

// Guesses which names help the event and its condition to happen, as a hint for the solver.
internal fn Question.leanings(self) -> Map<Text, Int> {
  claim every name: Text { result.has(name) == @has_name(name) }

  Event.all_of([@event, @given]).leanings()
}

// Asks about the opposite event, under the same condition.
pub fn Question.opposite(self) -> Question {
  claim result.given == @given
  claim every world: World { happens(result.event, world) != happens(@event, world) }

  Question { event: :opposite(@event), given: @given }
}

// Says that low ≤ P(event | given) ≤ high. It says nothing if the condition has probability 0.
pub data Statement { question: Question, low: Probability, high: Probability }
  where low.compare(high) <= 0

Statement is Shown {
  fn text(self) -> Text {
    if @low == @high { return "{@question} = {@low}" }
    if @low == Fraction(0) { return "{@question} <= {@high}" }
    if @high == Fraction(1) { return "{@question} >= {@low}" }
    "{@question} in [{@low}, {@high}]"
  }
}

pub fn Statement.exact(question: Question, probability: Probability) -> Statement {
  Statement { question, low: probability, high: probability }
}

pub fn Statement.at_least(question: Question, low: Probability) -> Statement {
  Statement { question, low, high: Fraction(1) }
}

pub fn Statement.at_most(question: Question, high: Probability) -> Statement {
  Statement { question, low: Fraction(0), high }
}
