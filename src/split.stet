// The three ways in which a world can answer a question, as nodes of a diagram.

import ./diagram { Diagram, NodeId, always_node, never_node }
import ./event { World, happens }
import ./statement { Question }

// It's a hit if the condition and the event happen, a miss if only the condition does, and
// otherwise off.
pub data Split { hit: NodeId, miss: NodeId, off: NodeId }

pub const always_hit = Split { hit: always_node, miss: never_node, off: never_node }

pub fn Split.new(edit diagram: Diagram, question: Question) -> Split {
  claim diagram.keeps(old diagram) and result.stands_for(question, diagram)

  given = diagram.add(question.given)
  event = diagram.add(question.event)
  Split {
    hit: diagram.choose(event, given, never_node),
    miss: diagram.choose(event, never_node, given),
    off: diagram.choose(given, never_node, always_node),
  }
}

pub spec fn Split.stands_for(self, question: Question, diagram: Diagram) -> Bool {
  max(@hit, max(@miss, @off)) < diagram.nodes.size and every world: World {
    (is_given, is_event) = (happens(question.given, world), happens(question.event, world))
    diagram.holds(@hit, world) == (is_given and is_event)
      and diagram.holds(@miss, world) == (is_given and not is_event)
      and diagram.holds(@off, world) == not is_given
  }
}
