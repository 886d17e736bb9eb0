// The linear program. Its variables are the probabilities of the worlds, and it only ever holds the
// few worlds that are in use, asking a Critic for each new one.

import big { Integer }
import ./argument { Argument, Critic, Premise }
import ./distribution { Distribution, Share, is_lower_bound }
import ./event { World }
import ./fraction {
  Fraction, Probability, certain, common_denominator, exact_quotient, rough_quotient,
}
import ./simplex { Column, Constraint, Tableau }
import ./scout { Feature, Scout }
import ./split { Split, always_hit }
import ./statement { Question, Statement }

// What one constraint says. With a sign of 1, a statement's probability is at least the limit, or
// equal to it if the statement is exact. With -1, it's at most the limit.
data Limit { statement: Size, question: Question, value: Probability, sign: Int, is_exact: Bool }

// The tableau has a constraint for each limit, and a last one that makes the amounts add up to
// `total`. That's a common denominator, so that plain statements have whole targets, and entries of
// only 0 and ±1, which keeps the determinant small.
pub type Program { limits: List<Limit>, total: Integer, tableau: Tableau<World>, quiet: World }

// Makes a program for just the statements at these positions.
pub fn Program.new(statements: [Statement], members: [Size]) -> Program {
  var limits = List<Limit>()
  for at in members {
    statement = statements[at]
    is_exact = statement.low == statement.high
    lower = Limit {
      statement: at,
      question: statement.question,
      value: statement.low,
      sign: 1,
      is_exact,
    }

    if is_exact or statement.low != Fraction(0) { limits.push(lower) }
    if not is_exact and statement.high != Fraction(1) {
      limits.push(Limit { ..lower, value: statement.high, sign: -1 })
    }
  }

  plain = limits.filter(limit => not limit.question.is_conditional())
  total = common_denominator(plain.map(limit => limit.value))
  var constraints = limits.map(limit => limit.constraint(total))
  constraints.push(Constraint { target: total, is_exact: true })
  quiet = quiet_world(members.map(at => statements[at]))
  Program { limits, total, tableau: Tableau<World>.new(constraints), quiet }
}

// Guesses a world in which none of the unlikely events happens. It's the empty world, unless some
// of them are written the other way round, as in P(not works) = 1%.
fn quiet_world(statements: [Statement]) -> World {
  var leanings = Map<Text, Int>()
  for statement in statements {
    if statement.low.compare(statement.high.complement()) > 0 { continue }
    for name, leaning in statement.question.event.leanings() {
      leanings.get_or_insert(name, 0) += leaning
    }
  }

  leanings.retain((_, leaning) => leaning < 0)
  Set.of(leanings.keys())
}

// Finds a distribution that meets the statements, or else returns a sound argument that the
// critic's question, which has to be P(never), is 1.
pub fn Program.meet_statements(edit self, critic: Critic) -> Argument? {
  claim if result is some(argument) {
    argument.limit.numerator.value() == argument.limit.denominator.value()
      and is_lower_bound(argument.limit, critic.question, critic.statements)
      and argument.is_sound(critic.question, critic.statements)
  }

  starts = [@quiet]
  var scout = @scout(critic)
  loop {
    shortfall = @tableau.prices(0)
    if shortfall.value.is_zero() { return none }
    if @tableau.loosen(shortfall.by_constraint) { continue }

    argument = Argument {
      limit: certain,
      scale: shortfall.value,
      premises: @premises(shortfall.by_constraint),
    }

    var guess: List<Bool>? = none
    if scout.takes_turn() {
      features = @features(critic, shortfall.by_constraint, Fraction(0))

      // Climbing from the quiet world changes only the names that are short. Those worlds are
      // nested, which meets a list of single probabilities in one pivot each.
      guess = scout.guess(critic.diagram, features, starts)
        else scout.guess(critic.diagram, features, @tableau.labels())
    }

    world = critic.refute(argument, guess, @quiet) else return argument
    @enter(world, [false])
  }
}

// Finds a distribution that meets the statements using only these worlds, which have to be enough.
pub fn Program.meet_statements_among(edit self, worlds: [World]) {
  columns = worlds.map(world => @column(world, [false]))
  var next = 0
  loop {
    shortfall = @tableau.prices(0)
    if shortfall.value.is_zero() { return }
    if @tableau.loosen(shortfall.by_constraint) { continue }

    // Taken in turn, the worlds usually need one pivot each.
    last = next
    while not shortfall.falls_with(columns[next]) {
      next = (next + 1) % columns.size
      if next == last { panic("these worlds can meet the statements") }
    }

    @tableau.enter(worlds[next], columns[next])
  }
}

// Moves to a distribution in which the critic's question has its least probability, and returns a
// sound argument for that. The present distribution has to meet the statements, and give the
// question's condition some probability.
//
// The probability is a ratio, both / given. If it's now r, then any step that lowers
// both - r × given also lowers the ratio, and can't bring `given` to 0.
pub fn Program.minimize(edit self, critic: Critic) -> Argument {
  claim is_lower_bound(result.limit, critic.question, critic.statements)
  claim result.is_sound(critic.question, critic.statements)

  question = critic.question
  @tableau.clear_objectives()
  @tableau.add_objective(
    world => question.given.happens_in(world) and question.event.happens_in(world)
  )
  @tableau.add_objective(world => question.given.happens_in(world))

  // Staying close to the likeliest world keeps the tableau sparse.
  usual = @distribution().likeliest_world()
  var scout = @scout(critic)
  loop {
    (both, given) = (@tableau.prices(0), @tableau.prices(1))
    ratio = Fraction.ratio(both.value, given.value)

    // A probability of 0 is the least whatever the statements say, so it needs no prices.
    prices = List.filled_by(@limits.size + 1, at => {
      if both.value.is_zero() { return Integer.from_int(0) }
      both.by_constraint[at].mul(ratio.denominator)
        .sub(given.by_constraint[at].mul(ratio.numerator))
    })

    if @tableau.loosen(prices) { continue }

    argument = Argument {
      limit: ratio,
      scale: @tableau.determinant.mul(@total),
      premises: @premises(prices),
    }

    var guess: List<Bool>? = none
    if scout.takes_turn() {
      guess = scout.guess(critic.diagram, @features(critic, prices, ratio), @tableau.labels())
    }

    world = critic.refute(argument, guess, usual) else return argument
    is_given = question.given.happens_in(world)
    @enter(world, [is_given and question.event.happens_in(world), is_given])
  }
}

pub fn Program.distribution(self) -> Distribution {
  Distribution.of(@tableau.amounts().map(((world, weight)) => Share { world, weight }))
}

fn Program.enter(edit self, take world: World, is_counted: [Bool]) {
  column = @column(world, is_counted)
  @tableau.enter(world, column)
}

fn Program.column(self, world: World, is_counted: [Bool]) -> Column {
  var entries = @limits.map(limit => limit.entry(world))
  entries.push(Integer.from_int(1))
  Column { entries, costs: is_counted.map(counts => Integer.from_int(Int(counts))) }
}

// Turns the constraints' prices into multiples of the statements' margins, all times `total`.
fn Program.premises(self, prices: [Integer]) -> List<Premise> {
  var premises = List<Premise>()
  for at, limit in @limits {
    if prices[at].is_zero() { continue }
    unit = if limit.question.is_conditional() {
      @total
    } else {
      exact_quotient(@total, limit.value.denominator)
    }

    premises.push(Premise {
      statement: limit.statement,
      multiple: prices[at].mul(unit).mul_int(limit.sign),
    })
  }

  premises
}

// The features are the limits, the total and the critic's question.
fn Program.scout(self, critic: Critic) -> Scout {
  Scout(
    critic.diagram,
    @limits.map(limit => critic.splits[limit.statement]) + [always_hit, critic.goal],
  )
}

// The prices are over the determinant times the ratio's denominator.
fn Program.features(self, critic: Critic, prices: [Integer], ratio: Fraction) -> List<Feature> {
  denominator = @tableau.determinant.mul(ratio.denominator)
  var features = List<Feature>()
  for at, price in prices {
    var feature = Feature {
      split: always_hit,
      on_hit: 1.0,
      on_miss: 0.0,
      price: rough_quotient(price, denominator),
      direction: @tableau.direction(at),
    }

    if @limits.get(at) is some(limit) {
      feature.split = critic.splits[limit.statement]
      feature.on_hit = rough_quotient(limit.entry_if(true), Integer.from_int(1))
      feature.on_miss = rough_quotient(limit.entry_if(false), Integer.from_int(1))
    }

    features.push(feature)
  }

  rough = rough_quotient(ratio.numerator, ratio.denominator)
  features.push(Feature {
    split: critic.goal,
    on_hit: 1.0 - rough,
    on_miss: -rough,
    price: -1.0,
    direction: List.filled(features[0].direction.size, 0.0),
  })

  features
}

// A conditional statement says that its margin averages at least 0.
fn Limit.constraint(self, total: Integer) -> Constraint {
  target = if @question.is_conditional() {
    Integer.from_int(0)
  } else {
    exact_quotient(total, @value.denominator).mul(@value.numerator).mul_int(@sign)
  }

  Constraint { target, is_exact: @is_exact }
}

fn Limit.entry(self, world: World) -> Integer {
  if not @question.given.happens_in(world) { return Integer.from_int(0) }
  @entry_if(@question.event.happens_in(world))
}

// Returns the entry of a world in which the condition happens.
fn Limit.entry_if(self, is_hit: Bool) -> Integer {
  hit = Int(is_hit)
  if not @question.is_conditional() { return Integer.from_int(hit * @sign) }
  @value.denominator.mul_int(hit).sub(@value.numerator).mul_int(@sign)
}
