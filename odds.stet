// Finds the lowest and highest probability that an event can have, given partial probabilities for
// related events and no assumption that they're independent.

pub module

import scan
import ./src/combination
import ./src/conflict
import ./src/model
import ./src/distribution
import ./src/event
import ./src/expectation
import ./src/fraction
import ./src/parse
import ./src/rational
import ./src/rounding
import ./src/statement

pub type Fraction = fraction.Fraction
pub type Probability = fraction.Probability

// A fraction's value, which only claims can use.
pub type Rational = rational.Rational

pub type World = event.World
pub type Event = event.Event
pub type Amount = event.Amount
pub type Comparison = event.Comparison
pub type Question = statement.Question
pub type Expectation = expectation.Expectation
pub type Statement = statement.Statement

pub type Model = model.Model
pub type Range = model.Range
pub type Bound = model.Bound
pub type ExpectedRange = model.ExpectedRange
pub type ExpectedBound = model.ExpectedBound
pub type Conflict = conflict.Conflict
pub type ImpossibleCondition = model.ImpossibleCondition

// How many digits a range's text has after each point, from 0 to 100.
pub type Places = rounding.Places

pub type Combination = combination.Combination
pub type Term = combination.Term
pub type Side = combination.Side

pub type Distribution = distribution.Distribution
pub type Outcome = distribution.Outcome

// Says what's wrong with some text, and on which line and column.
pub type ParseError = scan.ParseError

// Reads an event such as "storm and not (flood or fire)".
pub fn parse_event(text: Str) -> Event fails ParseError { parse.event(text) }

// Reads a question such as "P(flood)" or "P(flood | storm)".
pub fn parse_question(text: Str) -> Question fails ParseError { parse.question(text) }

// Reads a question about an expected total, such as "E(100 if flood, 60 if fire | storm)".
pub fn parse_expectation(text: Str) -> Expectation fails ParseError { parse.expectation(text) }

// Reads a statement such as "P(storm) = 0.3" or "P(flood | storm) in [1/4, 40%]".
pub fn parse_statement(text: Str) -> Statement fails ParseError { parse.statement(text) }

// Reads any number of statements, usually one to a line. A # begins a comment.
pub fn parse_statements(text: Str) -> List<Statement> fails ParseError { parse.statements(text) }

// Adds up the amounts whose events happen in the world.
pub fn total_in(amounts: [Amount], world: World) -> Fraction { event.total_in(amounts, world) }
