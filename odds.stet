// Finds the lowest and highest probability that an event can have, given partial probabilities for
// related events and no assumption that they're independent.

pub module

import ./src/fraction

pub type Fraction = fraction.Fraction
pub type Probability = fraction.Probability
