// Finds the conditions that can't happen, whether they're a question's or the statements' own.

part of model

// The statements force a question's condition to have probability 0. The reason's payoff is at most
// 0 in every world, and at most -1 in those where the condition happens.
pub data ImpossibleCondition { condition: Event, reason: Combination }

ImpossibleCondition is Shown {
  fn text(self) -> Text { "the condition {@condition} has probability 0, by {@reason}" }
}

// Restates an argument that the condition's opposite is certain.
fn impossible_by(
  argument: Argument,
  condition: Event,
  statements: [Statement],
) -> ImpossibleCondition {
  proved require argument.limit.numerator.value() == argument.limit.denominator.value()
  proved require argument.settles(:chance(Question { event: :opposite(condition) }), statements)
  claim result.condition == condition and result.is_shown(statements)
  claim is_impossible(condition, statements)

  impossible = ImpossibleCondition { condition, reason: argument.combination(statements) }
  proof bet_against_loses(impossible, argument.limit, statements)
  impossible
}

// Fails unless some distribution that meets the statements gives the condition a chance.
fn Model.require_possible(self, condition: Event) {
  claim fails == is_impossible(condition, @statements)
  claim if fails ImpossibleCondition(found) {
    found.condition == condition and found.is_shown(@statements)
  }

  // Looking for such a focus settles it, whether or not there's a question to ask there.
  _ = @focus_where_possible(Question { event: Event.always(), given: condition })
}

// Returns a focus on the question, at a distribution that gives its condition some probability.
fn Model.focus_where_possible(self, question: Question) -> Focus {
  claim fails == is_impossible(question.given, @statements)
  claim if fails ImpossibleCondition(found) {
    found.condition == question.given and found.is_shown(@statements)
  }

  condition = question.given
  var focus = Focus(@clusters, @links, @statements, question)
  if checked(focus.distribution(), @statements).allows(condition) { return focus }

  critic = focus.program.critic(@statements, :chance(Question { event: :opposite(condition) }))
  argument = focus.program.minimize(critic)
  if argument.limit == Fraction(1) { fail impossible_by(argument, condition, @statements) }

  if not checked(focus.distribution(), @statements).allows(condition) {
    panic("the example gives the condition a chance")
  }

  focus
}

// Lists the statements' conditions that the statements force to have probability 0. That's how
// conditional statements that disagree are reconciled, so it's often a sign of a mistake in them.
pub fn Model.impossible_conditions(self) -> List<ImpossibleCondition> {
  // None is missed, and none is listed twice.
  claim every statement in @statements {
    condition = statement.question.given
    result.count(listed => listed.condition == condition)
      == if is_impossible(condition, @statements) { 1 } else { 0 }
  }

  claim every listed in result {
    listed.is_shown(@statements)
      and any statement in @statements { statement.question.given == listed.condition }
  }

  @impossible_among(List.filled_by(@statements.size, at => Size(at)))
}

// Lists the impossible conditions of the statements at these positions, as they first appear. Each
// cluster tries its own in one program, and one example is then checked for all the rest, since an
// example for each condition would take time by the square of the statements.
fn Model.impossible_among(self, positions: [Size]) -> List<ImpossibleCondition> {
  proved require every at in positions { at < @statements.size }
  claim every event: Event {
    is_asked = any at in positions { @statements[at].question.given == event }
    result.count(listed => listed.condition == event)
      == if is_asked and is_impossible(event, @statements) { 1 } else { 0 }
  }

  claim every listed in result {
    listed.is_shown(@statements)
      and any at in positions { @statements[at].question.given == listed.condition }
  }

  doubtful = positions.filter(at => not @example.allows(@statements[at].question.given))
  if doubtful.is_empty() { return [] }

  (reasons, example) = try_conditions(@clusters, @statements, Set.of(doubtful))
  conditions = Set.of(doubtful.map(at => @statements[at].question.given))
  var found = List<ImpossibleCondition>()
  for condition in conditions {
    invariant every event: Event {
      found.count(listed => listed.condition == event)
        == if conditions.has(event) and not _rest.has(event) and is_impossible(event, @statements) {
          1
        } else {
          0
        }
    }

    if example.allows(condition) { continue }
    found.push(reasons.get(condition) else panic("each condition has a chance or a reason"))
  }

  found
}

// Tries the conditions of the statements at these positions. Returns those that can't happen, and
// an example in which all the others do.
fn try_conditions(
  clusters: [Cluster],
  statements: [Statement],
  positions: Set<Size>,
) -> (Map<Event, ImpossibleCondition>, Distribution) {
  claim every condition, found in result.0 {
    found.condition == condition
      and found.is_shown(statements)
      and is_impossible(condition, statements)
  }

  claim result.1.satisfies_all(statements)

  var reasons = Map<Event, ImpossibleCondition>(), parts = List<Distribution>()
  for cluster in clusters {
    doubts = doubts_of(statements, cluster.program.members.filter(at => positions.has(at)))
    (found, part) = try_in_cluster(cluster, statements, doubts)
    for impossible in found { reasons[impossible.condition] = impossible }
    parts.push(part)
  }

  (reasons, checked(Distribution.packed(parts), statements))
}

// A condition that hasn't been given a chance yet, and the position of a statement that has it. The
// effects are the names in the events that are stated given this condition.
data Doubt { statement: Size, names: List<Text>, effects: Set<Text> = Set() }

fn doubts_of(statements: [Statement], positions: [Size]) -> List<Doubt> {
  var doubts = Map<Event, Doubt>()
  for at in positions {
    question = statements[at].question
    edit doubt =
      doubts.get_or_insert(question.given, Doubt { statement: at, names: question.given.names() })

    doubt.effects.extend(question.event.names())
  }

  doubts.values()
}

fn try_in_cluster(
  cluster: Cluster,
  statements: [Statement],
  take doubts: List<Doubt>,
) -> (List<ImpossibleCondition>, Distribution) {
  claim every found in result.0 {
    found.is_shown(statements) and is_impossible(found.condition, statements)
  }

  if doubts.is_empty() { return ([], cluster.example) }

  // Staying close to one world all the way keeps the tableau sparse.
  usual = cluster.example.likeliest_world()
  var program = copy cluster.program, found = List<ImpossibleCondition>(), shares = List<Share>()
  var critic = program.critic(statements, :chance(Question { event: Event.always() }))
  while next_doubt(doubts) is some(next) {
    at = doubts.remove(next).statement
    critic.aim_against_condition(at)
    if program.show_certain(critic, usual) is some(argument) {
      found.push(impossible_by(argument, statements[at].question.given, statements))
      continue
    }

    example = program.distribution()
    doubts.retain(doubt => not example.allows(statements[doubt.statement].question.given))
    shares = merged(shares + example.shares)
  }

  (found, cluster.example.widened(shares))
}

// Takes effects before their causes, so that each needs only a few pivots. Starting at the root of
// a tree of 100 conditionals would take seconds.
fn next_doubt(doubts: [Doubt]) -> Size? {
  waiting = Set.of(doubts.flat_map(doubt => doubt.names))
  doubts.find_min_by(
    doubt => doubt.effects.any(name => waiting.has(name) and not doubt.names.has(name))
  )
}

// The reason quotes the statements, never gains, and loses 1 or more if the condition happens.
pub spec fn ImpossibleCondition.is_shown(self, statements: [Statement]) -> Bool {
  @reason.quotes(statements) and every world: World {
    total_pay(@reason.terms, world)
      .is_at_most(Rational { numerator: if happens(@condition, world) { -1 } else { 0 } })
  }
}

// The event has probability 0 in every distribution that meets the statements.
pub spec fn is_impossible(event: Event, statements: [Statement]) -> Bool {
  every other: Distribution {
    if other.satisfies_all(statements) { other.weight_of_both(Question { event }) == 0 }
  }
}

// Wherever it came from, a reason that quotes the statements and holds in every world can't rule
// out a condition that's possible.
pub proof fn shown_condition_is_impossible(found: ImpossibleCondition, statements: [Statement]) {
  require found.is_shown(statements)
  claim is_impossible(found.condition, statements)

  prove every other: Distribution {
    if other.satisfies_all(statements) {
      other.weight_of_both(Question { event: found.condition }) == 0
    }
  } by {
    combination.average_gains(
      found.reason,
      statements,
      other,
      world => if happens(found.condition, world) { -1 } else { 0 },
      1,
    )
    weight_against(other, found.condition)
  }
}
