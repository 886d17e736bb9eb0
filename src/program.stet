// The linear program. Its variables are the probabilities of the worlds, and it only ever holds the
// few worlds that are in use, asking a Critic for each new one.

import big { Integer }
import ./argument { Argument, Critic, Premise }
import ./distribution { Distribution, Share }
import ./event { World, total_in }
import ./expectation { Expectation }
import ./fraction {
  Fraction, Probability, certain, common_denominator, exact_quotient, rough_quotient,
}
import ./goal { Goal }
import ./simplex { Column, Constraint, Prices, Tableau }
import ./scout { Feature, Scout }
import ./split { Split, always_hit }
import ./statement { Question, Statement }

// One end of a statement. With a sign of 1, its probability is at least the value, or equal to it
// if the statement is exact. With -1, it's at most the value.
data End { statement: Size, question: Question, value: Probability, sign: Int, is_exact: Bool }

// The tableau has a constraint for each end, and a last one that makes the worlds' weights add up
// to `denominator`. That's common to the plain statements, so they have whole targets, and entries
// of only 0 and ±1, which keeps the determinant small.
pub type Program {
  pub readonly members: List<Size>,
  ends: List<End>,
  denominator: Integer,
  tableau: Tableau<World>,
  quiet: World,
}

// Makes a program for just the statements at these positions.
pub fn Program.new(statements: [Statement], members: [Size]) -> Program {
  var ends = List<End>()
  for at in members {
    statement = statements[at]
    is_exact = statement.low == statement.high
    lower = End {
      statement: at,
      question: statement.question,
      value: statement.low,
      sign: 1,
      is_exact,
    }

    if is_exact or statement.low != Fraction(0) { ends.push(lower) }
    if not is_exact and statement.high != Fraction(1) {
      ends.push(End { ..lower, value: statement.high, sign: -1 })
    }
  }

  plain = ends.filter(end => not end.question.is_conditional())
  denominator = common_denominator(plain.map(end => end.value))
  var constraints = ends.map(end => end.constraint(denominator))
  constraints.push(Constraint { target: denominator, is_exact: true })
  quiet = quiet_world(members.map(at => statements[at]))
  Program { members, ends, denominator, tableau: Tableau<World>.new(constraints), quiet }
}

// Returns a critic for this program's arguments about a goal.
pub fn Program.critic(self, statements: [Statement], take goal: Goal) -> Critic {
  from statements
  claim result.statements == statements and result.goal == old goal

  Critic(statements, @members, goal)
}

// Guesses a world in which none of the unlikely events happens. It's the empty world, unless some
// of them are written the other way round, as in P(not works) = 1%.
fn quiet_world(statements: [Statement]) -> World {
  var leanings = Map<Text, Int>()
  for statement in statements {
    if statement.low.compare(statement.high.complement()) > 0 { continue }
    for name, leaning in statement.question.event.leanings() {
      leanings.get_or_insert(name, 0) += leaning
    }
  }

  leanings.retain((_, leaning) => leaning < 0)
  Set.of(leanings.keys())
}

// Finds a distribution that meets the statements, or else returns a sound argument that the
// critic's goal, which has to be P(never), is 1.
pub fn Program.meet_statements(edit self, critic: Critic) -> Argument? {
  claim if result is some(argument) {
    argument.limit.numerator.value() == argument.limit.denominator.value()
      and argument.settles(critic.goal, critic.statements)
  }

  starts = [@quiet]
  var scout = @scout(critic)
  loop {
    shortfall = @tableau.prices(0)
    if shortfall.value.is_zero() { return none }
    if @tableau.loosen(shortfall.by_constraint) { continue }

    argument = Argument {
      limit: certain,
      scale: shortfall.value,
      premises: @premises(shortfall.by_constraint),
    }

    var guess: List<Bool>? = none
    if scout.takes_turn() {
      features = @features(critic, shortfall.by_constraint, Fraction(0), Integer.from_int(1))

      // Climbing from the quiet world changes only the names that are short. Those worlds are
      // nested, which meets a list of single probabilities in one pivot each.
      guess = scout.guess(critic.diagram, features, starts)
        else scout.guess(critic.diagram, features, @tableau.labels())
    }

    world = critic.refute(argument, guess, @quiet) else return argument
    @enter(world, [Integer.from_int(0)])
  }
}

// Finds a distribution that meets the statements using only these worlds, which have to be enough.
pub fn Program.meet_statements_among(edit self, worlds: [World]) {
  columns = worlds.map(world => @column(world, [Integer.from_int(0)]))
  var next = 0
  loop {
    shortfall = @tableau.prices(0)
    if shortfall.value.is_zero() { return }
    if @tableau.loosen(shortfall.by_constraint) { continue }

    // Taken in turn, the worlds usually need one pivot each.
    last = next
    while not shortfall.falls_with(columns[next]) {
      next = (next + 1) % columns.size
      if next == last { panic("these worlds can meet the statements") }
    }

    @tableau.enter(worlds[next], columns[next])
  }
}

// Moves to a distribution in which the critic's goal has its least value, and returns a sound
// argument for that. The present distribution has to meet the statements, and give the goal's
// condition some probability.
pub fn Program.minimize(edit self, critic: Critic) -> Argument {
  claim result.settles(critic.goal, critic.statements)

  // Staying close to the likeliest world keeps the tableau sparse.
  usual = @distribution().likeliest_world()
  var descent = @start_descent(critic, usual)
  loop {
    if @step_down(edit descent, critic, @present_value()) is some(argument) { return argument }
  }
}

// Returns a sound argument that the critic's goal is 1, or else stops at the first distribution in
// which it isn't. New worlds are as close to the usual one as they can be.
pub fn Program.show_certain(edit self, critic: Critic, usual: World) -> Argument? {
  claim if result is some(argument) {
    argument.limit == certain and argument.settles(critic.goal, critic.statements)
  }

  var descent = @start_descent(critic, usual)

  // A few of the search's simple worlds usually give a condition some chance. A guess would mix in
  // those that were tried earlier, and so fill the tableau.
  descent.scout.sit_out(10)
  loop {
    value = @present_value()
    if value.ratio != certain { return none }
    if @step_down(edit descent, critic, value) is some(argument) { return argument }
  }
}

// What each step towards a goal's least value needs. New worlds stay close to the usual one.
data Descent { goal: Expectation, unit: Integer, floor: Fraction, usual: read World, scout: Scout }

// The goal's value is the ratio of two objectives, both / given.
data Value { ratio: Fraction, both: Prices, given: Prices }

// Gives the tableau the two objectives for the critic's goal.
fn Program.start_descent(edit self, critic: Critic, usual: World) -> Descent {
  from usual

  goal = critic.goal.as_expectation()
  (unit, floor) = (goal.unit(), goal.floor())
  @tableau.clear_objectives()
  for objective in 0..2 {
    @tableau.add_objective(world => costs(goal, unit, world)[objective])
  }

  Descent { goal, unit, floor, usual, scout: @scout(critic) }
}

fn Program.present_value(self) -> Value {
  (both, given) = (@tableau.prices(0), @tableau.prices(1))
  Value { ratio: Fraction.ratio(both.value, given.value), both, given }
}

// Makes one pivot, or else returns a sound argument that the present value is the least. If that's
// r, then any step that lowers both - r × given also lowers the ratio, and can't bring `given`
// to 0.
fn Program.step_down(edit self, edit descent: Descent, critic: Critic, value: Value) -> Argument? {
  claim if result is some(argument) {
    argument.limit == value.ratio and argument.settles(critic.goal, critic.statements)
  }

  // The floor is the least whatever the statements say, so it needs no prices.
  ratio = value.ratio
  prices = List.filled_by(@ends.size + 1, at => {
    if ratio == descent.floor { return Integer.from_int(0) }
    value.both.by_constraint[at].mul(ratio.denominator)
      .sub(value.given.by_constraint[at].mul(ratio.numerator))
  })

  if @tableau.loosen(prices) { return none }

  argument = Argument {
    limit: ratio,
    scale: @tableau.determinant.mul(@denominator).mul(descent.unit),
    premises: @premises(prices),
  }

  var guess: List<Bool>? = none
  if descent.scout.takes_turn() {
    features = @features(critic, prices, ratio, descent.unit)
    guess = descent.scout.guess(critic.diagram, features, @tableau.labels())
  }

  world = critic.refute(argument, guess, descent.usual) else return argument
  @enter(world, costs(descent.goal, descent.unit, world))
  none
}

// Returns what a world adds to `both` and to `given`, which are times the unit to keep them whole.
fn costs(goal: Expectation, unit: Integer, world: World) -> List<Integer> {
  if not goal.given.happens_in(world) { return List.filled(2, Integer.from_int(0)) }
  [total_in(goal.amounts, world).scaled(unit), unit]
}

pub fn Program.distribution(self) -> Distribution {
  Distribution.of(@tableau.amounts().map(((world, weight)) => Share { world, weight }))
}

fn Program.enter(edit self, take world: World, take costs: List<Integer>) {
  column = @column(world, costs)
  @tableau.enter(world, column)
}

fn Program.column(self, world: World, take costs: List<Integer>) -> Column {
  var entries = @ends.map(end => end.entry(world))
  entries.push(Integer.from_int(1))
  Column { entries, costs }
}

// Turns the constraints' prices into multiples of the statements' margins, all times `denominator`.
fn Program.premises(self, prices: [Integer]) -> List<Premise> {
  var premises = List<Premise>()
  for at, end in @ends {
    if prices[at].is_zero() { continue }
    unit = if end.question.is_conditional() {
      @denominator
    } else {
      exact_quotient(@denominator, end.value.denominator)
    }

    premises.push(Premise {
      statement: end.statement,
      multiple: prices[at].mul(unit).mul_int(end.sign),
    })
  }

  premises
}

// The features are the ends, the sum of the weights and the parts of the critic's goal.
fn Program.scout(self, critic: Critic) -> Scout {
  goal = goal_parts(critic, Fraction(0)).map(part => part.0)
  splits = @ends.map(end => critic.splits[end.statement]) + [always_hit] + goal
  Scout(critic.diagram, splits, goal.size)
}

// The prices are over the determinant times the unit and the ratio's denominator.
fn Program.features(
  self,
  critic: Critic,
  prices: [Integer],
  ratio: Fraction,
  unit: Integer,
) -> List<Feature> {
  divisor = @tableau.determinant.mul(unit).mul(ratio.denominator)
  var features = List<Feature>()
  for at, price in prices {
    var feature = Feature {
      split: always_hit,
      on_hit: 1.0,
      on_miss: 0.0,
      price: rough_quotient(price, divisor),
      direction: @tableau.direction(at),
    }

    if @ends.get(at) is some(end) {
      feature.split = critic.splits[end.statement]
      feature.on_hit = rough_quotient(end.entry_if(true), Integer.from_int(1))
      feature.on_miss = rough_quotient(end.entry_if(false), Integer.from_int(1))
    }

    features.push(feature)
  }

  direction = List.filled(features[0].direction.size, 0.0)
  for (split, on_hit, on_miss) in goal_parts(critic, ratio) {
    features.push(Feature { split, on_hit, on_miss, price: -1.0, direction })
  }

  features
}

// Returns splits, each with a value for a hit and a miss, that add up to the goal minus the ratio.
fn goal_parts(critic: Critic, ratio: Fraction) -> List<(Split, F64, F64)> {
  (first, rough) = (critic.goal_splits[0], rough_quotient(ratio.numerator, ratio.denominator))
  :average(expectation) = critic.goal else return [(first, 1.0 - rough, -rough)]

  var parts: List<(Split, F64, F64)> = [(Split { ..always_hit, off: first.miss }, -rough, 0.0)]
  for at, amount in expectation.amounts {
    value = rough_quotient(amount.value.numerator, amount.value.denominator)
    parts.push((Split { ..critic.goal_splits[at + 1], off: first.miss }, value, 0.0))
  }

  parts
}

// A conditional statement says that its margin averages at least 0.
fn End.constraint(self, denominator: Integer) -> Constraint {
  target = if @question.is_conditional() {
    Integer.from_int(0)
  } else {
    exact_quotient(denominator, @value.denominator).mul(@value.numerator).mul_int(@sign)
  }

  Constraint { target, is_exact: @is_exact }
}

fn End.entry(self, world: World) -> Integer {
  if not @question.given.happens_in(world) { return Integer.from_int(0) }
  @entry_if(@question.event.happens_in(world))
}

// Returns the entry of a world in which the condition happens.
fn End.entry_if(self, is_hit: Bool) -> Integer {
  hit = Int(is_hit)
  if not @question.is_conditional() { return Integer.from_int(hit * @sign) }
  @value.denominator.mul_int(hit).sub(@value.numerator).mul_int(@sign)
}
