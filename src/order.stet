// Chooses the order in which names are decided. Any order gives the same answers, but one that
// keeps related names together can make the diagram and the search exponentially smaller.

import ./event { Event }
import ./statement { Question }

// A group pulls on each of its names with this strength, divided by how many it still lacks.
const full_pull = 1 << 30

// A group has the names in one question, or in one part of an event, as positions in `names`.
type Groups { names: Map<Text, Size> = Map(), all: Set<List<Size>> = Set() }

type Candidate {
  groups: List<Size> = [],
  is_placed: Bool = false,
  pull: Int = 0,
  unopened_groups: Int = 0,
  last_pulled: Size = 0,
}

// Returns each name in the questions once. It always goes on with the name that does most to finish
// the groups that have been opened.
pub fn order_names(questions: [Question]) -> List<Text> {
  var found = Groups {}
  for question in questions { _ = found.add(:all_of([question.given, question.event])) }
  (names, groups) = (found.names.keys(), found.all.keys())

  var candidates = List.filled(names.size, Candidate {})
  for group, members in groups {
    for member in members {
      candidates[member].groups.push(group)
      candidates[member].unopened_groups += 1
    }
  }

  var lacking = groups.map(members => Int(members.size)), order = List<Text>()
  while next_name(candidates) is some(chosen) {
    order.push(names[chosen])
    candidates[chosen].is_placed = true
    for group in copy candidates[chosen].groups {
      size = groups[group].size
      gain = pull(size, lacking[group] - 1) - pull(size, lacking[group])
      for member in groups[group] {
        edit candidate = candidates[member]
        candidate.pull += gain
        candidate.last_pulled = order.size
        if lacking[group] == size { candidate.unopened_groups -= 1 }
      }

      lacking[group] -= 1
    }
  }

  order
}

fn pull(size: Size, lacking: Int) -> Int {
  if 0 < lacking < size { full_pull / lacking } else { 0 }
}

// Breaking ties by the latest pull takes a tree one branch at a time.
fn next_name(candidates: [Candidate]) -> Size? {
  best = try candidates.find_min_by(candidate => {
    (candidate.is_placed, -candidate.pull, candidate.unopened_groups, -candidate.last_pulled)
  })

  if candidates[best].is_placed { none } else { best }
}

// Adds a group for an event and for each of its parts, and returns the event's names.
fn Groups.add(edit self, event: Event) -> List<Size> {
  match event {
    :named(name) => [@names.get_or_insert(name, @names.size)]
    :opposite(inner) => @add(inner)
    :all_of(parts)
        | :any_of(parts)
        | :at_least(_, parts)
        | :at_most(_, parts)
        | :exactly(_, parts) => {
      var members = List<Size>()
      for part in parts { members.append(@add(part)) }
      @add_group(members)
    }
    :total(amounts, _, _) => {
      var members = List<Size>()
      for amount in amounts { members.append(@add(amount.event)) }
      @add_group(members)
    }
  }
}

fn Groups.add_group(edit self, take members: List<Size>) -> List<Size> {
  members.sort()
  members.dedup()
  if members.size > 1 { @all.add(members) }
  members
}
