// Finds the least average given a condition, when the list has pieces besides the condition's own.
//
// Only the condition's probability ties them together. Once that's fixed, each of the others can be
// solved by itself, with a name of its own in place of the condition. The least average times that
// probability is a convex function of it, which is made of straight lines. So this tries one
// probability after another, and each trial's reason says on which side a better one may be.

part of piece

// The least average if the condition has just this chance. The reason also bets on that chance,
// with the weight `tilt`. If that's above 0, no greater chance does better, and if it's below 0, no
// smaller one does.
data Trial { chance: Fraction, least: Least, tilt: Fraction }

fn Pieces.minimize_given(self, statements: [Statement], expectation: Expectation) -> Least {
  rarest = @all[0].minimize(statements, pays_if(expectation.given, 1))
  commonest = @all[0].minimize(statements, pays_if(expectation.given, -1))

  // The condition's piece needs worlds for every chance from the least to the greatest.
  var pieces = copy self
  for example in rarest.parts + commonest.parts {
    pieces.all[0].worlds.extend(example.shares.map(share => share.world))
  }

  var high = pieces.try_chance(statements, expectation, commonest.average.neg())
  if high.tilt.numerator.sign() <= 0 { return high.resting_on(commonest) }
  if high.chance == rarest.average { return high.resting_on(rarest) }

  // A chance of 0 can't be tried, but all that are small enough give the same average.
  if rarest.average == Fraction(0) {
    while high.tilt != Fraction(0) {
      smaller = high.chance.mul(high.chance).mul(Fraction(1, 2))
      high = pieces.try_chance(statements, expectation, smaller)
    }

    return high.least
  }

  var low = pieces.try_chance(statements, expectation, rarest.average)
  if low.tilt.numerator.sign() >= 0 { return low.resting_on(rarest) }

  loop {
    (chance, blend) = crossing(low, high)
    middle = pieces.try_chance(statements, expectation, chance)
    if middle.tilt == Fraction(0) { return middle.least }
    if middle.least.average == blend.average { return Least { ..blend, parts: middle.least.parts } }
    if middle.tilt.numerator.sign() < 0 { low = middle } else { high = middle }
  }
}

fn pays_if(event: Event, value: Int) -> Expectation {
  Expectation { amounts: [Amount { value: Fraction(value), event }] }
}

fn Pieces.try_chance(
  self,
  statements: [Statement],
  expectation: Expectation,
  chance: Fraction,
) -> Trial {
  var least = @all[0].minimize(statements, @all[0].share_of(expectation), chance)
  for piece in @all[1..] {
    least.add(piece.minimize_apart(statements, expectation, chance, @stand_in))
  }

  tilt = least.weights.swap_remove(statements.size) else Fraction(0)
  Trial { chance, least, tilt }
}

// Solves a piece that has none of the condition's names.
fn Piece.minimize_apart(
  self,
  statements: [Statement],
  expectation: Expectation,
  chance: Fraction,
  stand_in: Text,
) -> Least {
  widened = Piece {
    ..self,
    worlds: @worlds + @worlds.map(world => world.union(Set.of([stand_in]))),
  }

  widened.minimize(
    statements,
    Expectation { ..@share_of(expectation), given: :named(stand_in) },
    chance,
  )
}

// Joins the pieces' examples. The condition has the same probability in the first as the stand-in
// does in each of the rest, so the worlds that have them can be joined apart from those that don't.
fn Pieces.lined_up(self, parts: [Distribution], condition: Event) -> Distribution {
  var sides = List<(Fraction, Distribution)>()
  stand_in = Event.named(@stand_in)
  for (own, standing) in [
    (condition, stand_in),
    (Event.opposite(condition), Event.opposite(stand_in)),
  ] {
    chance = parts[0].probability(Question { event: own }) else panic("it has no condition")
    if chance == Fraction(0) { continue }
    halves = [@narrowed(parts[0], own)] + parts[1..].map(part => @narrowed(part, standing))
    sides.push((chance, Distribution.packed(halves + copy @others)))
  }

  Distribution.mixture(sides)
}

// Keeps just the worlds that have the event, and takes the stand-in out of them.
fn Pieces.narrowed(self, example: Distribution, event: Event) -> Distribution {
  var shares = example.shares.filter(share => event.happens_in(share.world))
  for edit share in shares { _ = share.world.swap_remove(@stand_in) }
  Distribution.of(shares)
}

// Replaces the bet on the chance with the reason why the chance can go no further that way.
fn Trial.resting_on(self, end: Least) -> Least {
  var least = copy @least
  least.add_weights(end, if @tilt.numerator.sign() < 0 { @tilt.neg() } else { @tilt })
  least
}

// A trial's reason shows that at any chance c, the average is at least slope - drop / c.
fn Trial.slope(self) -> Fraction { @least.average.add(@tilt) }

fn Trial.drop(self) -> Fraction { @tilt.mul(@chance) }

// Takes two trials that tilt towards each other, and returns the chance at which their reasons show
// the same average. It also returns the blend of those reasons that shows it for every chance.
fn crossing(low: Trial, high: Trial) -> (Fraction, Least) {
  gap = high.drop().sub(low.drop())
  chance = gap.div(high.slope().sub(low.slope())) else panic("the function is convex")
  low_share = high.drop().div(gap) else panic("the drops have opposite signs")

  var blend = Least {}
  for (trial, share) in [(low, low_share), (high, low_share.complement())] {
    blend.average = blend.average.add(trial.slope().mul(share))
    blend.add_weights(trial.least, share)
  }

  (chance, blend)
}
