// Finds the world that pays the least in penalties, by branch and bound, without listing the
// worlds.
//
// Names are decided in the diagram's order. Two things keep that small. The penalties that begin at
// each level or below are solved first, from the last level up, which gives a floor for the levels
// above. And choices that leave the same penalties open at the same nodes are only explored once.

import big { Integer }
import ./diagram { Diagram, NodeId, always_node, never_node }

// A hard search would fill the memory with what it remembers, so it forgets it all when it holds
// about this many words. That only costs time.
const memory_words = 1 << 24

pub type Cost = Integer where it.sign() >= 0

// A world pays the cost if the node holds in it.
pub data Penalty { node: NodeId, cost: Cost }

// A penalty that isn't settled yet, and the node that the choices so far have brought it to.
data Open { penalty: Size, node: NodeId }

// What's known about the choices from some level on. None of them costs less than `floor`. If the
// cheapest was found, it costs just that, and `present` has the levels whose names happen in it.
data Verdict { floor: Integer, present: List<Size>? }

// What one choice pays at once, and leaves open.
data Branch { is_present: Bool, paid: Integer, open: List<Open> }

type Search {
  costs: List<Cost>,
  // These two have an item for each level, including that of the constants.
  starting: List<List<Open>>,
  floors: List<Integer>,
  seen: Map<(Size, List<Open>), Verdict> = Map(),
  words_left: Int,
  words: Size,
}

// Returns the world that pays least, as whether the name at each level happens, or none if no world
// pays less than the budget.
pub fn cheapest_world(
  diagram: Diagram,
  penalties: [Penalty],
  budget: Integer,
  words: Size = memory_words,
) -> List<Bool>? {
  var search = Search(diagram, penalties, words)
  for level in reverse 1..=diagram.names.size {
    search.floors[level] = search.explore(diagram, level, [], budget).floor
  }

  var is_present = List.filled(diagram.names.size, false)
  verdict = search.explore(diagram, 0, [], budget)
  if verdict.floor.compare(budget) >= 0 { return none }
  for level in verdict.present else panic("a verdict under budget has its world") {
    is_present[level] = true
  }

  is_present
}

fn Search.new(diagram: Diagram, penalties: [Penalty], words: Size) -> Search {
  var starting = List.filled(diagram.names.size + 1, List<Open>())
  for at, penalty in penalties {
    starting[diagram.nodes[penalty.node].level].push(Open { penalty: at, node: penalty.node })
  }

  Search {
    costs: penalties.map(penalty => penalty.cost),
    starting,
    floors: List.filled(starting.size, Integer.from_int(0)),
    words_left: words,
    words,
  }
}

// Judges the open penalties together with all that start at this level or below. It finds the
// cheapest choices if they're under the budget, and always does if there's no budget.
fn Search.explore(
  edit self,
  diagram: Diagram,
  level: Size,
  take open: List<Open>,
  budget: Integer?,
) -> Verdict {
  if level == diagram.names.size {
    return Verdict { floor: @branch(diagram, level, open, false).paid, present: [] }
  }

  if reaches(@floors[level], budget) { return Verdict { floor: @floors[level], present: none } }

  state = (level, open)
  var limit = copy budget
  if @seen.get(state) is some(known) {
    if known.present is not none or reaches(known.floor, budget) { return known }

    // Solving it outright means that it won't be explored again for each slightly larger budget.
    limit = none
  }

  var first = @branch(diagram, level, state.1, false)
  var second = @branch(diagram, level, state.1, true)
  if second.paid.compare(first.paid) < 0 { swap(edit first, edit second) }

  one = @follow(diagram, level, first, limit)
  if one.present is not none and not reaches(one.floor, limit) { limit = one.floor }
  other = @follow(diagram, level, second, limit)

  verdict = if other.floor.compare(one.floor) < 0 { other } else { one }
  @remember(state, verdict)
  verdict
}

fn reaches(cost: Integer, budget: Integer?) -> Bool {
  budget is some(limit) and cost.compare(limit) >= 0
}

fn Search.branch(self, diagram: Diagram, level: Size, open: [Open], is_present: Bool) -> Branch {
  var paid = Integer.from_int(0), still_open = List<Open>()
  for item in open + @starting[level] {
    node = diagram.step(item.node, level, is_present)
    if node == always_node {
      paid = paid.add(@costs[item.penalty])
    } else if node != never_node {
      still_open.push(Open { penalty: item.penalty, node })
    }
  }

  Branch { is_present, paid, open: still_open }
}

fn Search.follow(
  edit self,
  diagram: Diagram,
  level: Size,
  take branch: Branch,
  budget: Integer?,
) -> Verdict {
  Branch { is_present, paid, open } = take branch
  var verdict = @explore(diagram, level + 1, open, budget.map(limit => limit.sub(paid)))
  verdict.floor = verdict.floor.add(paid)
  if is_present and edit verdict.present is some(levels) { levels.push(level) }
  verdict
}

fn Search.remember(edit self, take state: (Size, List<Open>), verdict: Verdict) {
  if @words_left <= 0 {
    @seen.clear()
    @words_left = @words
  }

  overhead = 24
  @words_left -= overhead + 2 * state.1.size + (verdict.present?.size else 0)
  @seen[state] = verdict
}
