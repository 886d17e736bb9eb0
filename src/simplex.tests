import ./fraction { Fraction }

// A program whose columns are all listed. Each costs 0 or 1, and is labeled by its position.
data Program { constraints: List<Constraint>, columns: List<List<Int>>, is_counted: List<Bool> }

fn exactly(target: Int) -> Constraint {
  Constraint { target: Integer.from_int(target), is_exact: true }
}

fn at_least(target: Int) -> Constraint {
  Constraint { target: Integer.from_int(target), is_exact: false }
}

// Pivots until no column lowers the objective, and returns its value.
fn descend(edit tableau: Tableau<Size>, columns: [List<Int>], is_counted: [Bool]) -> Fraction {
  loop {
    prices = tableau.prices(0)
    if tableau.loosen(prices.by_constraint) { continue }

    var best: (Size, Column)? = none, best_gain = Integer.from_int(0)
    for at, entries in columns {
      cost = Integer.from_int(Int(is_counted[at]))
      var gain = cost.mul(tableau.determinant).neg()
      for k, price in prices.by_constraint { gain = gain.add(price.mul_int(entries[k])) }
      if gain.compare(best_gain) > 0 {
        best = (at, Column { entries: entries.map(Integer.from_int), costs: [cost] })
        best_gain = gain
      }
    }

    (label, column) = best else return Fraction.ratio(prices.value, tableau.determinant)
    tableau.enter(label, column)
  }
}

// Returns the least cost, or none if the constraints can't be met.
fn Program.solve(self) -> Fraction? {
  var tableau = Tableau<Size>.new(@constraints)
  if descend(edit tableau, @columns, @is_counted.map(_ => false)) != Fraction(0) { return none }
  tableau.clear_objectives()
  tableau.add_objective(at => Integer.from_int(Int(@is_counted[at])))
  least = descend(edit tableau, @columns, @is_counted)

  for k, constraint in @constraints {
    var sum = Integer.from_int(0)
    for (at, amount) in tableau.amounts() { sum = sum.add(amount.mul_int(@columns[at][k])) }
    order = sum.compare(constraint.target.mul(tableau.determinant))
    expect order == 0 or (order > 0 and not constraint.is_exact)
  }

  least
}

test "the optimum is an exact fraction" {
  // Minimize x + y, where 2x + y ≥ 3, x + 4y ≥ 2 and x + y + z = 10.
  program = Program {
    constraints: [at_least(3), at_least(2), exactly(10)],
    columns: [[2, 1, 1], [1, 4, 1], [0, 0, 1]],
    is_counted: [true, true, false],
  }

  expect program.solve() == Fraction(11, 7)
}

test "constraints that can't be met leave a shortfall" {
  program = Program {
    constraints: [exactly(1), at_least(2)],
    columns: [[1, 1]],
    is_counted: [true],
  }

  expect program.solve() is none
}

test "a constraint whose shortfall never left the basis still holds" {
  // The free column would lower the cost, but it breaks the second constraint.
  program = Program {
    constraints: [exactly(1), exactly(0), exactly(1)],
    columns: [[1, 0, 1], [1, -1, 1]],
    is_counted: [true, false],
  }

  expect program.solve() == Fraction(1)
}

test "a program where nearly every pivot is a tie is solved" (seed: u64) {
  solve_tied_program(seed)
}

test "an objective that is added after some pivots divides exactly" {
  solve_tied_program(13157240711892996058)
}

fn solve_tied_program(seed: u64) {
  var rng = random.new(seed), columns: List<List<Int>> = [[1, 0, 0, 0, 0, 0, 0]]
  for _ in 0..20 {
    columns.push(List.filled_by(7, k => if k == 0 { 1 } else { rng.below(5) - 2 }))
  }

  constraints = List.filled_by(7, k => if k == 0 {
    exactly(1)
  } else if k < 4 {
    exactly(0)
  } else {
    at_least(0)
  })

  // Any multiple of a solution's other columns meets the constraints, so it's all or nothing.
  least = Program { constraints, columns, is_counted: List.filled_by(21, at => at == 0) }.solve()
  expect least == Fraction(0) or least == Fraction(1)
}

test "an elimination is exact on both sides of the size of an Int" {
  (most, least) = (Integer.from_int(Int.max_value()), Integer.from_int(Int.min_value()))
  edges = [
    Integer.from_int(0),
    Integer.from_int(-1),
    most,
    most.add_int(1),
    least,
    least.sub_int(1),
  ]
  (own, other, rate) = (edges[each(0..6)], edges[each(0..6)], edges[each(1..6)])
  scale = each(Integer.from_int(1), most, most.add_int(1))

  var entry = copy own
  Elimination(scale, rate, Integer.from_int(1)).apply(edit entry, other)
  expect entry == own.mul(scale).sub(other.mul(rate))
}
