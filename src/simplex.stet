// The revised simplex method in exact arithmetic, for a linear program whose columns aren't known
// in advance. The caller reads the prices, finds a column that's worth adding, and enters it.
//
// The inverse of the basis is kept in whole numbers, by Bareiss's method: times the determinant,
// each entry is whole, so every division is exact and no common factors have to be looked for.

import big { Integer }
import random { Rng }
import ./fraction { exact_quotient, rough_quotient }

// The columns' entries, times their amounts, have to add up to at least the target, or if it's
// exact, to just that.
pub data Constraint { target: Integer, is_exact: Bool } where not is_exact or target.sign() >= 0

// A column has an entry for each constraint, and a cost for each objective.
pub data Column { entries: List<Integer>, costs: List<Integer> }

// A shortfall stands in for columns until a constraint is met, and a surplus is what goes beyond
// it.
type Variable<Label: Owned> = shortfall | surplus | column(Label)

// A row of the inverse, or an objective's prices. Each number is over the denominator, which is the
// determinant from when the row last changed.
//
// The nudge is an infinitely small part of the value. It breaks ties, so that even a pivot that
// changes no amount makes some progress, and the method can't go round in circles.
type Row { entries: List<Integer>, value: Integer, nudge: Integer, denominator: Integer }

pub type Tableau<Label: Owned> {
  constraints: List<Constraint>,
  basis: List<Variable<Label>>,
  rows: List<Row>,
  objectives: List<Row>,
  pub readonly determinant: Integer,
  // After this is set, a shortfall that's still in the basis has to stay at 0.
  is_feasible: Bool = false,
  rng: Rng,
}

// An objective's value and its price for each constraint, all times the determinant.
pub data Prices { value: Integer, by_constraint: List<Integer> }

// Whether the objective would fall if this column, which costs nothing, were entered.
pub fn Prices.falls_with(self, column: Column) -> Bool {
  dot(@by_constraint, column.entries).sign() > 0
}

// Starts with no columns, and one objective, which is the total shortfall. Columns cost 0 in that.
pub fn Tableau.new(take constraints: List<Constraint>) -> Tableau<Label> {
  var basis = List<Variable<Label>>(), rows = List<Row>()
  for at, constraint in constraints {
    is_short = constraint.is_exact or constraint.target.sign() > 0
    var row = Row.zeros(constraints.size, Integer.from_int(1))
    row.entries[at] = Integer.from_int(if is_short { 1 } else { -1 })
    row.value = constraint.target.abs()
    basis.push(if is_short { :shortfall } else { :surplus })
    rows.push(row)
  }

  var tableau = Tableau<Label> {
    constraints,
    basis,
    rows,
    objectives: [],
    determinant: Integer.from_int(1),
    rng: random.new(1),
  }

  tableau.draw_nudges()
  tableau.objectives.push(
    tableau.sum_rows(variable => Integer.from_int(Int(variable is :shortfall)))
  )
  tableau
}

// Drops the objectives. Call this once the total shortfall is 0.
pub fn Tableau.clear_objectives(edit self) {
  @is_feasible = true
  @objectives.clear()
}

// Adds an objective, given what the column with each label costs.
pub fn Tableau.add_objective(edit self, cost_of: fn(Label) -> Integer) {
  @objectives.push(@sum_rows(variable => {
    if variable is :column(label) { cost_of(label) } else { Integer.from_int(0) }
  }))
}

fn Tableau.sum_rows(self, cost_of: fn(Variable<Label>) -> Integer) -> Row {
  var sum = Row.zeros(@rows.size, @determinant)
  for at, variable in @basis {
    cost = cost_of(variable)
    if cost.is_zero() { continue }
    row = @rows[at].over(@determinant)
    for k, entry in row.entries { sum.entries[k] = sum.entries[k].add(entry.mul(cost)) }
    sum.value = sum.value.add(row.value.mul(cost))
    sum.nudge = sum.nudge.add(row.nudge.mul(cost))
  }

  sum
}

pub fn Tableau.prices(self, objective: Size) -> Prices {
  Row { entries, value, .. } = @objectives[objective].over(@determinant)
  Prices { value, by_constraint: entries }
}

// Returns the columns in use, each with its amount times the determinant.
pub fn Tableau.amounts<Label: Owned + Copy>(self) -> List<(Label, Integer)> {
  var amounts = List<(Label, Integer)>()
  for at, row in @rows {
    if @basis[at] is :column(label) and row.value.sign() > 0 {
      amounts.push((label, exact_quotient(row.value.mul(@determinant), row.denominator)))
    }
  }

  amounts
}

// Returns the columns in the basis, including any whose amount is 0.
pub fn Tableau.labels<Label: Owned + Copy>(self) -> List<Label> {
  @basis.filter_map(variable => if variable is :column(label) { some(label) } else { none })
}

// Returns roughly how fast each of those columns is displaced by an entry of 1 for a constraint.
pub fn Tableau.direction(self, constraint: Size) -> List<F64> {
  var rates = List<F64>()
  for at, row in @rows {
    if @basis[at] is :column(_) {
      rates.push(rough_quotient(row.entries[constraint], row.denominator))
    }
  }

  rates
}

// Lets go of the inequality whose price is furthest below 0. Returns false if there isn't one.
pub fn Tableau.loosen(edit self, prices: [Integer]) -> Bool {
  var worst: Size? = none
  for at, price in prices {
    if @constraints[at].is_exact or price.sign() >= 0 { continue }
    if worst is some(other) and prices[other].compare(price) <= 0 { continue }
    worst = at
  }

  loosened = worst else return false
  zero = Integer.from_int(0)
  var column = Column {
    entries: List.filled(@rows.size, zero),
    costs: List.filled(@objectives.size, zero),
  }

  column.entries[loosened] = Integer.from_int(-1)
  @pivot(:surplus, column)
  true
}

// Brings in as much of a column as the constraints allow. They have to set some limit.
pub fn Tableau.enter(edit self, take label: Label, column: Column) {
  @pivot(:column(label), column)
}

fn Tableau.pivot(edit self, take entering: Variable<Label>, column: Column) {
  rates = @rows.map(row => row.times(column.entries))
  leaving = @leaving_row(rates)

  var pivot = @rows[leaving].over(@determinant)
  pivot.denominator = pivot.times(column.entries)
  if pivot.denominator.sign() < 0 { pivot.negate() }

  for at, rate in rates {
    if at != leaving { @rows[at].eliminate(rate, pivot) }
  }

  for at, cost in column.costs {
    edit objective = @objectives[at]
    objective.eliminate(objective.times(column.entries).sub(cost.mul(objective.denominator)), pivot)
  }

  @determinant = pivot.denominator
  @rows[leaving] = pivot
  @basis[leaving] = entering
  if @rows.any(row => row.value.is_zero() and row.nudge.sign() <= 0) { @draw_nudges() }
}

// Returns the row that runs out first, if each one falls at its rate.
fn Tableau.leaving_row(self, rates: [Integer]) -> Size {
  var first: Size? = none
  for at, rate in rates {
    if @is_feasible and @basis[at] is :shortfall and not rate.is_zero() { return at }
    if rate.sign() <= 0 { continue }
    if first is some(other) and not runs_out_sooner(@rows[at], rate, @rows[other], rates[other]) {
      continue
    }

    first = at
  }

  first else panic("the constraints limit every column")
}

fn runs_out_sooner(row: Row, rate: Integer, other: Row, other_rate: Integer) -> Bool {
  order = row.value.mul(other_rate).compare(other.value.mul(rate))
  if order != 0 { order < 0 } else { row.nudge.mul(other_rate).compare(other.nudge.mul(rate)) < 0 }
}

// Makes every row's value a little more than 0. That's needed at the start, after a shortfall is
// forced out, and in the rare case that two nudges tied.
fn Tableau.draw_nudges(edit self) {
  for edit row in @rows {
    row.nudge = row.denominator.mul_int((1 << 30) + @rng.below(1 << 30))
  }

  // Nothing reads an objective's nudge, but one from an earlier draw wouldn't divide exactly.
  for edit objective in @objectives { objective.nudge = Integer.from_int(0) }
}

fn Row.zeros(size: Size, denominator: Integer) -> Row {
  zero = Integer.from_int(0)
  Row { entries: List.filled(size, zero), value: zero, nudge: zero, denominator }
}

fn Row.times(self, column: [Integer]) -> Integer { dot(@entries, column) }

fn dot(row: [Integer], column: [Integer]) -> Integer {
  var sum = Integer.from_int(0)
  for at, entry in row {
    if not entry.is_zero() and not column[at].is_zero() { sum = sum.add(entry.mul(column[at])) }
  }

  sum
}

// Returns the same row over a later determinant.
fn Row.over(self, determinant: Integer) -> Row {
  if determinant == @denominator { return self }
  Row {
    entries: @entries.map(entry => exact_quotient(entry.mul(determinant), @denominator)),
    value: exact_quotient(@value.mul(determinant), @denominator),
    nudge: exact_quotient(@nudge.mul(determinant), @denominator),
    denominator: determinant,
  }
}

fn Row.negate(edit self) {
  for edit entry in @entries { entry = entry.neg() }
  @value = @value.neg()
  @nudge = @nudge.neg()
  @denominator = @denominator.neg()
}

// Subtracts the pivot row, times the rate over this row's denominator.
fn Row.eliminate(edit self, rate: Integer, pivot: Row) {
  if rate.is_zero() { return }
  step = Elimination(pivot.denominator, rate, @denominator)
  for at, other in pivot.entries { step.apply(edit @entries[at], other) }
  step.apply(edit @value, pivot.value)
  step.apply(edit @nudge, pivot.nudge)
  @denominator = pivot.denominator
}

// Turns an entry into (entry × scale - pivot's entry × rate) / divisor. Nearly all of the time goes
// here, so `small` has the same three numbers as Ints, if they fit.
data Elimination { scale: Integer, rate: Integer, divisor: Integer, small: (Int, Int, Int)? }

fn Elimination.new(scale: Integer, rate: Integer, divisor: Integer) -> Elimination {
  small = if (scale.to_int(), rate.to_int(), divisor.to_int()) is (some(a), some(b), some(c)) {
    some((a, b, c))
  } else {
    none
  }

  Elimination { scale, rate, divisor, small }
}

fn Elimination.apply(self, edit entry: Integer, pivot_entry: Integer) {
  if pivot_entry.is_zero() and (entry.is_zero() or @scale == @divisor) { return }

  if @small is some((scale, rate, divisor))
      and entry.to_int() is some(own)
      and pivot_entry.to_int() is some(other) {
    entry = Integer.from_i128((i128(own) * scale - i128(other) * rate) / divisor)
  } else {
    entry = exact_quotient(entry.mul(@scale).sub(pivot_entry.mul(@rate)), @divisor)
  }
}
