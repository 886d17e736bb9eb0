// What the linear program can be asked to make as small as possible.

import ./diagram { Diagram }
import ./event { Amount }
import ./expectation { Expectation }
import ./fraction { Fraction }
import ./split { Split }
import ./statement { Question }

pub type Goal = chance(Question) | average(Expectation)

// A probability is the expected total of a list that pays 1 if its event happens.
pub fn Goal.as_expectation(self) -> Expectation {
  match self {
    :chance(question) => Expectation {
      amounts: [Amount { value: Fraction(1), event: question.event }],
      given: question.given,
    }
    :average(expectation) => expectation
  }
}

// Returns the questions whose answers in a world settle the goal's value there. For an average,
// they ask whether its condition happens, and then whether each amount's event does.
pub fn Goal.questions(self) -> List<Question> {
  match self {
    :chance(question) => [question]
    :average(expectation) => [Question { event: expectation.given }]
      + expectation.amounts.map(amount => Question { event: amount.event })
  }
}

// The splits stand for the goal's questions.
pub spec fn Goal.is_split_as(self, splits: [Split], diagram: Diagram) -> Bool {
  match self {
    :chance(question) => splits.size == 1 and splits[0].stands_for(question, diagram)
    :average(expectation) => splits.size == 1 + expectation.amounts.size
      and splits[0].stands_for(Question { event: expectation.given }, diagram)
      and every at, amount in expectation.amounts {
        splits[at + 1].stands_for(Question { event: amount.event }, diagram)
      }
  }
}
