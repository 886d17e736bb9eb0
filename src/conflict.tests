import big { Integer }

type Positive = u8 where it > 0
type Weights = List<(Positive, Positive)> where 1 <= it.size <= 6

fn rescaled(weights: [Fraction]) -> Conflict {
  terms = List.filled_by(weights.size, at => Term {
    weight: weights[at],
    statement: at,
    question: Question { event: :named("e{at}") },
    side: :at_least,
    limit: Fraction(1, 2),
  })

  in_whole_numbers(Combination { terms })
}

test "each weight can bring a denominator of its own" {
  conflict = rescaled([Fraction(6), Fraction(3), Fraction(2), Fraction(6, 5), Fraction(9, 2)])
  expect "{conflict.reason.terms.map(term => term.weight)}" == "[60, 30, 20, 12, 45]"
  expect conflict.loss == Fraction(10)
}

test "a conflict's weights are the least whole numbers in their proportions" (
  parts: Weights,
  power: u8,
) {
  // The scale takes the numbers far past an Int, and shouldn't change the answer.
  scale = Fraction.ratio(Integer.from_int(6).pow(power), Integer.from_int(35).pow(power / 2))
  weights = parts.map(((above, below)) => Fraction(above, below).mul(scale))
  conflict = rescaled(weights)
  expect conflict.reason.terms.size == weights.size

  var common = 0
  for at, term in conflict.reason.terms {
    expect term.weight == weights[at].mul(conflict.loss)
    whole = "{term.weight}".to_int() else panic("{term.weight} should be a small whole number")
    expect whole > 0
    common = common.gcd(whole)
  }

  expect common == 1
}
