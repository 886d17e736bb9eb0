// Finds the statements' conditions that can't happen. Each cluster tries all of its own together,
// and one example is then checked for all the rest, since an example for each condition would take
// time by the square of the statements.

part of model

// Lists the statements' conditions that the statements force to have probability 0. That's how
// conditional statements that disagree are reconciled, so it's often a sign of a mistake in them.
pub fn Model.impossible_conditions(self) -> List<ImpossibleCondition> {
  // None is missed, and none is listed twice.
  claim every statement in @statements {
    condition = statement.question.given
    result.count(listed => listed.condition == condition)
      == if is_impossible(condition, @statements) { 1 } else { 0 }
  }

  claim every listed in result {
    listed.is_shown(@statements)
      and any statement in @statements { statement.question.given == listed.condition }
  }

  // Each is solved again by itself, so that its reason isn't mixed up with those of the others.
  var found = List<ImpossibleCondition>()
  conditions = @impossible_among(List.filled_by(@statements.size, at => Size(at)))
  for condition in conditions {
    var program = cluster.program_for(@clusters, @statements, Question { event: condition })
    found.push(make_likeliest(edit program, @statements, condition) else panic("it can't happen"))
  }

  found
}

// Returns the impossible conditions of the statements at these positions, as they first appear.
fn Model.impossible_among(self, positions: [Size]) -> List<Event> {
  conditions = Set.of(positions.map(at => @statements[at].question.given))
  doubtful = conditions.filter(condition => not @example.allows(condition))
  if doubtful.is_empty() { return [] }

  chosen = Set.of(positions.filter(at => doubtful.has(@statements[at].question.given)))
  var impossible = Set<Event>(), parts = List<Distribution>()
  for cluster in @clusters {
    own = cluster.program.members.filter(at => chosen.has(at))
    (found, part) =
      try_conditions(cluster, @statements, own.map(at => @statements[at].question.given))
    impossible.extend(found)
    parts.push(part)
  }

  example = checked(Distribution.packed(parts), @statements)
  for condition in doubtful {
    if not impossible.has(condition) and not example.allows(condition) {
      panic("the example gives each other condition a chance")
    }
  }

  doubtful.keys().filter(condition => impossible.has(condition))
}

// Takes conditions that the cluster's example gives no chance. Returns those that can't happen, and
// an example for the cluster in which all the others do.
fn try_conditions(
  cluster: Cluster,
  statements: [Statement],
  conditions: [Event],
) -> (List<Event>, Distribution) {
  claim every condition in result.0 { is_impossible(condition, statements) }

  if conditions.is_empty() { return ([], cluster.example) }

  var open = Set.of(conditions).keys(), program = copy cluster.program, shares = List<Share>()
  var critic = program.critic(statements, :average(costing_one(open)))
  loop {
    if program.find_negative(critic) is some(argument) {
      if not argument.limit.numerator.is_zero() { panic("none of the conditions has happened") }
      return (open, cluster.example.widened(shares))
    }

    example = program.distribution()
    shares = merged(shares + example.shares)
    open.retain(condition => not example.allows(condition))
    if open.is_empty() { return ([], cluster.example.widened(shares)) }
    critic.aim_at(:average(costing_one(open)))
  }
}

// The total's average is below 0 just if one of the events has some chance.
fn costing_one(events: [Event]) -> Expectation {
  Expectation { amounts: events.map(event => Amount { value: Fraction(-1), event }) }
}

// Moves the program to where the condition is likeliest, and says why if it still has no chance.
fn make_likeliest(
  edit program: Program,
  statements: [Statement],
  condition: Event,
) -> ImpossibleCondition? {
  claim if result is some(found) {
    found.condition == condition
      and found.is_shown(statements)
      and is_impossible(condition, statements)
  }

  critic = program.critic(statements, :chance(Question { event: :opposite(condition) }))
  argument = program.minimize(critic)
  if argument.limit != Fraction(1) { return none }

  found = ImpossibleCondition { condition, reason: argument.combination(statements) }
  proof {
    bet_against_loses(found, argument.limit, statements)
    shown_condition_is_impossible(found, statements)
  }

  found
}
