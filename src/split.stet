// The three ways in which a world can answer a question, as nodes of a diagram.

import ./diagram { Diagram, NodeId, always_node, never_node }
import ./statement { Question }

// It's a hit if the condition and the event happen, a miss if only the condition does, and
// otherwise off.
pub data Split { hit: NodeId, miss: NodeId, off: NodeId }

pub const always_hit = Split { hit: always_node, miss: never_node, off: never_node }

pub fn Split.new(edit diagram: Diagram, question: Question) -> Split {
  given = diagram.add(question.given)
  event = diagram.add(question.event)
  Split {
    hit: diagram.choose(event, given, never_node),
    miss: diagram.choose(event, never_node, given),
    off: diagram.choose(given, never_node, always_node),
  }
}
