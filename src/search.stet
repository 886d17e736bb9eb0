// Finds the world that pays the least in penalties, by branch and bound, without listing the
// worlds.
//
// Names are decided in the diagram's order. Two things keep that small. The penalties that begin at
// each level or below are solved first, from the last level up, which gives a floor for the levels
// above. And choices that leave the same penalties open at the same nodes are only explored once.

import big { Integer }
import ./diagram { Diagram, NodeId, always_node, never_node, has_level }
import ./event { World }

// A hard search would fill the memory with what it remembers, so it forgets it all when it holds
// about this many words. That only costs time.
const memory_words = 1 << 24

pub type Cost = Integer where it.sign() >= 0

// A world pays the cost if the node holds in it.
pub data Penalty { node: NodeId, cost: Cost }

// A penalty that isn't settled yet, and the node that the choices so far have brought it to.
data Open { penalty: Size, node: NodeId }

// What's known about the choices from some level on. None of them costs less than `floor`. If the
// cheapest was found, it costs just that, and `present` has the levels whose names happen in it.
data Verdict { floor: Integer, present: List<Size>? }

// What one choice pays at once, and leaves open.
data Branch { is_present: Bool, paid: Integer, open: List<Open> }

type Search {
  costs: List<Cost>,
  is_usual: List<Bool>,
  // These two have an item for each level, including that of the constants.
  starting: List<List<Open>>,
  floors: List<Integer>,
  seen: Map<(Size, List<Open>), Verdict> = Map(),
  words_left: Int,
  words: Size,
}

// Returns the world that pays least, as whether the name at each level happens, or none if no world
// pays less than the budget. A name that makes no difference is as it is in the usual world.
pub fn cheapest_world(
  diagram: Diagram,
  penalties: [Penalty],
  budget: Integer,
  words: Size = memory_words,
  usual: World = Set(),
) -> List<Bool>? {
  claim if result is none {
    every world: World { total_paid(diagram, penalties, world) >= budget.value() }
  }

  var search = Search(diagram, penalties, words, usual)
  for level in reverse 1..=diagram.names.size {
    search.floors[level] = search.explore(diagram, level, [], budget).floor
  }

  var is_present = List.filled(diagram.names.size, false)
  verdict = search.explore(diagram, 0, [], budget)
  if verdict.floor.compare(budget) >= 0 { return none }
  for level in verdict.present else panic("a verdict under budget has its world") {
    is_present[level] = true
  }

  is_present
}

fn Search.new(diagram: Diagram, penalties: [Penalty], words: Size, usual: World) -> Search {
  claim result.is_sound(diagram)
  claim every world: World {
    owed_from(diagram, result.costs, result.starting, 0, world)
      == total_paid(diagram, penalties, world)
  }

  costs = penalties.map(penalty => penalty.cost)
  var starting = List.filled(diagram.names.size + 1, List<Open>())
  for at, penalty in penalties {
    invariant starting.size == diagram.names.size + 1
    invariant every world: World {
      starting.sum(open => owed(diagram, costs, open, world))
        == total_paid(diagram, penalties[..at], world)
    }

    starting[diagram.nodes[penalty.node].level].push(Open { penalty: at, node: penalty.node })
  }

  Search {
    costs,
    is_usual: diagram.names.map(name => usual.has(name)),
    starting,
    floors: List.filled(starting.size, Integer.from_int(0)),
    words_left: words,
    words,
  }
}

// Judges the open penalties together with all that start at this level or below. It finds the
// cheapest choices if they're under the budget, and always does if there's no budget.
fn Search.explore(
  edit self,
  diagram: Diagram,
  level: Size,
  take open: List<Open>,
  budget: Integer?,
) -> Verdict {
  proved require @is_sound(diagram) and level <= diagram.names.size
  claim @is_sound(diagram) and @has_penalties_of(old self)
  claim is_floor(diagram, @costs, @starting, level, old open, result.floor)

  if level == diagram.names.size {
    return Verdict { floor: @branch(diagram, level, open, false).paid, present: [] }
  }

  if reaches(@floors[level], budget) { return Verdict { floor: @floors[level], present: none } }

  state = (level, open)
  var limit = copy budget
  if @seen.get(state) is some(known) {
    if known.present is not none or reaches(known.floor, budget) { return known }

    // Solving it outright means that it won't be explored again for each slightly larger budget.
    limit = none
  }

  var first = @branch(diagram, level, state.1, @is_usual[level])
  var second = @branch(diagram, level, state.1, not @is_usual[level])
  if second.paid.compare(first.paid) < 0 { swap(edit first, edit second) }

  // allow(may-not-terminate): Each call is on the next level, and the last level makes none.
  one = @follow(diagram, level, first, limit)
  if one.present is not none and not reaches(one.floor, limit) { limit = one.floor }
  other = @follow(diagram, level, second, limit)

  verdict = if other.floor.compare(one.floor) < 0 { other } else { one }
  @remember(state, verdict)
  verdict
}

fn reaches(cost: Integer, budget: Integer?) -> Bool {
  budget is some(limit) and cost.compare(limit) >= 0
}

fn Search.branch(self, diagram: Diagram, level: Size, open: [Open], is_present: Bool) -> Branch {
  claim result.is_present == is_present
  claim every world: World {
    if has_level(diagram.names, level, world) == is_present {
      result.paid.value() + owed(diagram, @costs, result.open, world)
        == owed(diagram, @costs, open, world) + owed(diagram, @costs, @starting[level], world)
    }
  }

  items = open + @starting[level]
  var paid = Integer.from_int(0), still_open = List<Open>()
  for at, item in items {
    invariant every world: World {
      if has_level(diagram.names, level, world) == is_present {
        paid.value() + owed(diagram, @costs, still_open, world)
          == owed(diagram, @costs, items[..at], world)
      }
    }

    node = diagram.step(item.node, level, is_present)
    if node == always_node {
      paid = paid.add(@costs[item.penalty])
    } else if node != never_node {
      still_open.push(Open { penalty: item.penalty, node })
    }
  }

  Branch { is_present, paid, open: still_open }
}

fn Search.follow(
  edit self,
  diagram: Diagram,
  level: Size,
  take branch: Branch,
  budget: Integer?,
) -> Verdict {
  proved require @is_sound(diagram) and level < diagram.names.size
  claim @is_sound(diagram) and @has_penalties_of(old self)
  claim every world: World {
    result.floor.value()
      <= (old branch).paid.value()
        + owed(diagram, @costs, (old branch).open, world)
        + owed_from(diagram, @costs, @starting, level + 1, world)
  }

  Branch { is_present, paid, open } = take branch
  var verdict = @explore(diagram, level + 1, open, budget.map(limit => limit.sub(paid)))
  verdict.floor = verdict.floor.add(paid)
  if is_present and edit verdict.present is some(levels) { levels.push(level) }
  verdict
}

fn Search.remember(edit self, take state: (Size, List<Open>), verdict: Verdict) {
  if @words_left <= 0 {
    @seen.clear()
    @words_left = @words
  }

  overhead = 24
  @words_left -= overhead + 2 * state.1.size + (verdict.present?.size else 0)
  @seen[state] = verdict
}

pub spec fn total_paid(diagram: Diagram, penalties: [Penalty], world: World) -> Int {
  penalties.sum(penalty => if diagram.holds(penalty.node, world) {
    penalty.cost.value()
  } else {
    0
  })
}

// What a world pays for some open penalties.
spec fn owed(diagram: Diagram, costs: [Cost], open: [Open], world: World) -> Int {
  claim result >= 0

  open.sum(item => if diagram.holds(item.node, world) and item.penalty < costs.size {
    costs[item.penalty].value()
  } else {
    0
  })
}

// What a world pays for the penalties that start at a level or below.
spec fn owed_from(
  diagram: Diagram,
  costs: [Cost],
  starting: [List<Open>],
  level: Int,
  world: World,
) -> Int {
  decreases max(starting.size - level, 0)
  claim result >= 0
  claim if 0 <= level <= starting.size {
    result == starting[level..].sum(open => owed(diagram, costs, open, world))
  }

  if level < 0 or level >= starting.size { return 0 }
  owed(diagram, costs, starting[level], world)
    + owed_from(diagram, costs, starting, level + 1, world)
}

spec fn is_floor(
  diagram: Diagram,
  costs: [Cost],
  starting: [List<Open>],
  level: Int,
  open: [Open],
  floor: Integer,
) -> Bool {
  every world: World {
    floor.value()
      <= owed(diagram, costs, open, world) + owed_from(diagram, costs, starting, level, world)
  }
}

// No world pays less than a floor that the search has kept.
spec fn Search.is_sound(self, diagram: Diagram) -> Bool {
  @starting.size == diagram.names.size + 1
    and (every level, floor in @floors { is_floor(diagram, @costs, @starting, level, [], floor) })
    and every (level, open), verdict in @seen {
      is_floor(diagram, @costs, @starting, level, open, verdict.floor)
    }
}

spec fn Search.has_penalties_of(self, other: Search) -> Bool {
  @costs == other.costs and @starting == other.starting
}
