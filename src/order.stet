// Chooses the order in which names are decided. Any order gives the same answers, but one that
// keeps related names together can make the diagram and the search exponentially smaller.

import ./event { Event }
import ./statement { Question }

// The group of a whole question pulls on each of its names with this strength, divided by how many
// it still lacks.
const full_pull = 1 << 30

// That's enough for a part to outweigh thousands of statements.
const most_doublings = 12

// A group has the names in one question, or in one part of an event, as positions in `names`. Each
// is kept with its strength.
type Groups { names: Map<Text, Size> = Map(), strengths: Map<List<Size>, Int> = Map() }

type Candidate {
  groups: List<Size> = [],
  is_placed: Bool = false,
  pull: Int = 0,
  unopened_groups: Int = 0,
  last_pulled: Size = 0,
}

// Returns each name in the questions once. It always goes on with the name that does most to finish
// the groups that have been opened.
pub fn order_names(questions: [Question]) -> List<Text> {
  var found = Groups {}
  for question in questions { found.add_question(question) }
  (names, groups, strengths) =
    (found.names.keys(), found.strengths.keys(), found.strengths.values())

  var candidates = List.filled(names.size, Candidate {})
  for group, members in groups {
    for member in members {
      candidates[member].groups.push(group)
      candidates[member].unopened_groups += 1
    }
  }

  var lacking = groups.map(members => Int(members.size)), order = List<Text>()
  while next_name(candidates) is some(chosen) {
    order.push(names[chosen])
    candidates[chosen].is_placed = true
    for group in copy candidates[chosen].groups {
      (size, strength) = (groups[group].size, strengths[group])
      gain = pull(strength, size, lacking[group] - 1) - pull(strength, size, lacking[group])
      for member in groups[group] {
        edit candidate = candidates[member]
        candidate.pull += gain
        candidate.last_pulled = order.size
        if lacking[group] == size { candidate.unopened_groups -= 1 }
      }

      lacking[group] -= 1
    }
  }

  order
}

fn pull(strength: Int, size: Size, lacking: Int) -> Int {
  if 0 < lacking < size { strength / lacking } else { 0 }
}

// Breaking ties by the latest pull takes a tree one branch at a time.
fn next_name(candidates: [Candidate]) -> Size? {
  best = try candidates.find_min_by(candidate => {
    (candidate.is_placed, -candidate.pull, candidate.unopened_groups, -candidate.last_pulled)
  })

  if candidates[best].is_placed { none } else { best }
}

// Each part of an event that's left open can double its diagram, which has to fit in the memory.
// Separate questions that are left open only make the search longer. So a part pulls twice as hard
// for each other one of its size that its question has room for.
fn Groups.add_question(edit self, question: Question) {
  var parts = List<List<Size>>()
  whole = @add(:all_of([question.given, question.event]), edit parts)
  for part in take parts {
    doublings = min(whole.size / part.size - 1, most_doublings)
    edit strength = @strengths.get_or_insert(part, 0)
    strength = max(strength, full_pull << doublings)
  }
}

// Lists a group for an event and for each of its parts, and returns the event's names.
fn Groups.add(edit self, event: Event, edit groups: List<List<Size>>) -> List<Size> {
  match event {
    :named(name) => [@names.get_or_insert(name, @names.size)]
    :opposite(inner) => @add(inner, edit groups)
    :all_of(parts)
        | :any_of(parts)
        | :at_least(_, parts)
        | :at_most(_, parts)
        | :exactly(_, parts) => {
      var members = List<Size>()
      for part in parts { members.append(@add(part, edit groups)) }
      add_group(members, edit groups)
    }
    :total(amounts, _, _) => {
      var members = List<Size>()
      for amount in amounts { members.append(@add(amount.event, edit groups)) }
      add_group(members, edit groups)
    }
  }
}

fn add_group(take members: List<Size>, edit groups: List<List<Size>>) -> List<Size> {
  members.sort()
  members.dedup()
  if members.size > 1 { groups.push(members) }
  members
}
