// Finds the lowest and highest probability that an event can have, given partial probabilities for
// related events and no assumption that they're independent.

pub module

import ./src/distribution
import ./src/event
import ./src/fraction
import ./src/statement

pub type Fraction = fraction.Fraction
pub type Probability = fraction.Probability

pub type World = event.World
pub type Event = event.Event
pub type Question = statement.Question
pub type Statement = statement.Statement

pub type Distribution = distribution.Distribution
pub type Outcome = distribution.Outcome
