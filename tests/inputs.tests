// Random questions and statements, made from the events in src/samples.tests.

import odds { Expectation, Fraction, Outcome, Question, Statement, World }
import random { Rng }
import ../src/samples
import ./judges { chance }

pub fn random_fraction(edit rng: Rng) -> Fraction {
  denominator = [1, 2, 3, 4, 10, 97][rng.below(6)]
  Fraction(rng.below(denominator + 1), denominator)
}

pub fn random_question(edit rng: Rng, names: [Text]) -> Question {
  event = samples.random_event(edit rng, names, 2)
  if rng.below(3) > 0 { return Question { event } }
  Question { event, given: samples.random_event(edit rng, names, 1) }
}

pub fn random_expectation(edit rng: Rng, names: [Text]) -> Expectation {
  amounts = samples.random_amounts(edit rng, names, rng.below(3))
  if rng.below(2) == 0 { return Expectation { amounts } }
  Expectation { amounts, given: samples.random_event(edit rng, names, 1) }
}

// A few worlds have all of the probability, so the events are far from independent.
pub fn random_truth(edit rng: Rng, worlds: [World]) -> List<Outcome> {
  var weights = List<Int>(), outcomes = List<Outcome>()
  for _ in 0..1 + rng.below(12) { weights.push(1 + rng.below(9)) }
  for weight in weights {
    world = worlds[rng.below(worlds.size)]
    outcomes.push(Outcome { world, probability: Fraction(weight, weights.sum()) })
  }

  outcomes
}

pub fn true_statements(edit rng: Rng, truth: [Outcome], questions: [Question]) -> List<Statement> {
  questions.map(question => {
    value = chance(truth, question) else random_fraction(edit rng)
    if rng.below(2) == 0 { return Statement.exact(question, value) }
    low = value.mul(random_fraction(edit rng))
    high = value.complement().mul(random_fraction(edit rng)).complement()
    Statement { question, low, high }
  })
}

// Each topic has two names of its own, and a few statements about them that can all be true.
pub fn statements_on_topics(edit rng: Rng, topics: Size) -> List<List<Statement>> {
  names = samples.numbered_names(2 * topics)
  List.filled_by(topics, topic => {
    own = names[2 * topic..2 * topic + 2]
    questions = List.filled_by(1 + rng.below(4), _ => random_question(edit rng, own))
    true_statements(edit rng, random_truth(edit rng, samples.all_worlds(own)), questions)
  })
}
