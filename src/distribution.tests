import random
import ./parse

fn weather() -> Distribution {
  Distribution.of([
    Share { world: Set.of(["storm", "flood"]), weight: Integer.from_int(2) },
    Share { world: Set.of(["storm"]), weight: Integer.from_int(4) },
    Share { world: Set(), weight: Integer.from_int(14) },
  ])
}

fn flood_given(name: Str) -> Question { Question { event: :named("flood"), given: :named(name) } }

test "a distribution lists its worlds with exact probabilities" {
  expect "{weather()}" == "1/10: flood, storm\n1/5: storm\n7/10: (nothing)"
}

test "every world is printed, with quotes on the names that need them" {
  shares = List.filled_by(200, n => Share {
    world: Set.of(["pump {n}", "or"]),
    weight: Integer.from_int(3),
  })

  expect "{Distribution.of(shares)}"
    == List.filled_by(200, n => "1/200: \"or\", \"pump {n}\"").join("\n")
}

test "a distribution answers plain and conditional questions" {
  expect weather().probability(Question { event: :named("storm") }) == Fraction(3, 10)
  expect weather().probability(flood_given("storm")) == Fraction(1, 3)
  expect weather().probability(flood_given("storm").opposite()) == Fraction(2, 3)
  expect weather().probability(flood_given("quake")) is none
}

fn weather_average(text: Str) -> Text {
  if weather().average(parse.expectation(text)) is some(average) { "{average}" } else { "none" }
}

test weather_average {
  "E(100 if flood, -5 if storm, 1/3 if always)" => "53/6"
  "E(100 if flood, -5 if storm | storm)"        => "85/3"
  "E()"                                         => "0"
  "E(100 if flood | quake)"                     => "none"
  "E( | quake)"                                 => "none"
}

test "a statement is met from one end of its range to the other, and nowhere else" {
  (low, high) = (each(0..=6), each(0..=6))
  if low > high { return }
  statement = Statement {
    question: flood_given("storm"),
    low: Fraction(low, 6),
    high: Fraction(high, 6),
  }

  expect weather().meets(statement) == (low <= 2 <= high)
}

test "a statement whose condition never happens is met" {
  expect weather().meets(Statement.exact(flood_given("quake"), Fraction(9, 10)))
}

test "a joint distribution lines its parts' worlds up by rank" {
  quake = Distribution.of([
    Share { world: Set.of(["quake"]), weight: Integer.from_int(1) },
    Share { world: Set(), weight: Integer.from_int(3) },
  ])

  ranked = [weather(), quake].map(part => part.outcomes().sorted_by(outcome => outcome.world.size))
  expect "{Distribution.joint(ranked)}"
    == "1/10: flood, quake, storm\n3/20: quake, storm\n1/20: storm\n7/10: (nothing)"
  expect "{Distribution.joint([])}" == "1: (nothing)"
}

type Weight = u8 where it > 0
type Weights = List<Weight> where 1 <= it.size <= 5

test "a joint or packed distribution agrees with each of its parts, and has few worlds" (
  weights: List<Weights>,
  is_packed: Bool,
) {
  parts = List.filled_by(
    weights.size,
    part => Distribution.of(List.filled_by(weights[part].size, at => Share {
      world: Set.of(["e{part}_{at}"]),
      weight: Integer.from_int(weights[part][at]),
    })),
  )

  joint = if is_packed {
    Distribution.packed(parts)
  } else {
    Distribution.joint(parts.map(part => part.outcomes()))
  }

  most = 1 + weights.sum(part => part.size - 1)

  // A slice that's trimmed off can have as many worlds again.
  may_be_trimmed = is_packed and parts.size > most_untrimmed_parts
  expect joint.outcomes().size <= if may_be_trimmed { 2 * most } else { most }
  for part, own in weights {
    for at, weight in own {
      expect joint.probability(Question { event: :named("e{part}_{at}") })
        == Fraction(weight, own.sum(other => Int(other)))
    }
  }
}

// Some parts have no empty world, some have a world that's lighter than a step, and some are alike.
test "parts with unrelated denominators are trimmed, and each keeps its probabilities" {
  var rng = random.new(u64(each(1..=8)))
  parts = List.filled_by(250, part => {
    (first, most) = (rng.below(2), [3, 10_000][rng.below(2)])
    Distribution.of(List.filled_by(1 + rng.below(4), at => Share {
      world: Set.of(List.filled_by(first + at, n => "e{part}_{n}")),
      weight: Integer.from_int(1 + rng.below(most)).shl(if rng.below(8) == 0 { 80 } else { 0 }),
    }))
  })

  packed = Distribution.packed(parts)
  for at, part in parts {
    for count in 0..=4 {
      question = Question {
        event: :exactly(count, List.filled_by(4, n => Event.named("e{at}_{n}"))),
      }

      expect packed.probability(question) == part.probability(question)
    }
  }
}

test "a world that's both in the trimmed slice and in the rest is listed once" {
  parts = List.filled_by(250, n => Distribution.of([
    Share { world: Set.of(["e{n}"]), weight: Integer.from_int(1) },
    Share { world: Set(), weight: Integer.from_int(1_000 + n) },
  ]))

  expect Distribution.packed(parts).shares.count(share => share.world.is_empty()) == 1
}

test "a mixture lists each world once" {
  calm = Distribution.of([Share { world: Set(), weight: Integer.from_int(7) }])
  expect "{Distribution.mixture([(Fraction(1, 3), weather()), (Fraction(2, 3), calm)])}"
    == "1/30: flood, storm\n1/15: storm\n9/10: (nothing)"
}
