import ./parse

fn argue(limit: Fraction, scale: Int, multiples: [Int]) -> Argument {
  var premises = List<Premise>()
  for statement, multiple in multiples {
    if multiple != 0 {
      premises.push(Premise { statement, multiple: Integer.from_int(multiple) })
    }
  }

  Argument { limit, scale: Integer.from_int(scale), premises }
}

test "Fréchet's bound can't be refuted, and a higher one can" {
  statements = parse.statements("P(a) = 0.7  P(b) = 0.9")
  critic = Critic(statements, [0, 1], :chance(parse.question("P(a and b)")))
  sound = argue(Fraction(3, 5), 2, [1, 1])
  expect critic.refute(sound) is none
  expect "{sound.combination(critic.statements)}" == "1 × [P(a) >= 7/10] + 1 × [P(b) >= 9/10]"
  expect critic.refute(argue(Fraction(7, 10), 1, [1, 1])) is not none
  expect critic.refute(argue(Fraction(3, 5), 2, [1, 0])) == Set.of(["a"])
}

test "a negative multiple uses a statement's upper limit" {
  statements = parse.statements("P(a) in [0.1, 0.3]")
  critic = Critic(statements, [0], :chance(parse.question("P(not a)")))
  sound = argue(Fraction(7, 10), 1, [-1])
  expect critic.refute(sound) is none
  expect "{sound.combination(critic.statements)}" == "1 × [P(a) <= 3/10]"
  expect critic.refute(argue(Fraction(9, 10), 1, [-1])) is not none
}

test "a conditional bet is off where its condition doesn't happen" {
  statements = parse.statements("P(a | b) = 0.5  P(b) = 0.4")
  critic = Critic(statements, [0, 1], :chance(parse.question("P(a)")))
  sound = argue(Fraction(1, 5), 2, [5, 1])
  expect critic.refute(sound) is none

  combination = sound.combination(critic.statements)
  expect combination.payoff(Set.of(["a", "b"])) == Fraction(4, 5)
  expect combination.payoff(Set.of(["b"])) == Fraction(-1, 5)
  expect combination.payoff(Set.of(["a"])) == Fraction(-1, 5)
}

test "a guess is only taken if it refutes the argument" {
  statements = parse.statements("P(a) = 0.7  P(b) = 0.9")
  critic = Critic(statements, [0, 1], :chance(parse.question("P(a and b)")))
  guess = List.filled_by(2, _ => each(false, true))
  expect critic.refute(argue(Fraction(3, 5), 2, [1, 1]), guess) is none
  expect critic.refute(argue(Fraction(3, 5), 2, [1, 0]), guess) == Set.of(["a"])
}

test "a combination leaves out what's true of every probability" {
  statements = parse.statements("P(a) = 0  P(b) = 1  P(c) = 1")
  expect "{argue(Fraction(1), 1, [1, -1, 1]).combination(statements)}" == "1 × [P(c) >= 1]"
}
