// Binary decision diagrams. Each event becomes a node that asks about one name at a time, in a
// fixed order, until the answer is known. Events that mean the same get the same node, which lets
// the search see that two partly chosen worlds have left it with the same problem.

import ./event { Event, World }

pub type NodeId = Size

pub const never_node: NodeId = 0
pub const always_node: NodeId = 1

// Asks about the name at `level`. The two constant nodes are on a level below all the names.
pub data Node { level: Size, if_absent: NodeId, if_present: NodeId }

pub type Diagram {
  pub readonly names: List<Text>,
  pub readonly nodes: List<Node>,
  levels: Map<Text, Size>,
  ids: Map<Node, NodeId>,
  choices: Map<(NodeId, NodeId, NodeId), NodeId>,
}

// The diagram can hold events that use only these names, and asks about them in this order.
pub fn Diagram.new(take names: List<Text>) -> Diagram {
  var levels = Map<Text, Size>()
  for level, name in names { levels[name] = level }

  nodes: List<Node> = [
    Node { level: names.size, if_absent: never_node, if_present: never_node },
    Node { level: names.size, if_absent: always_node, if_present: always_node },
  ]

  Diagram { names, nodes, levels, ids: Map(), choices: Map() }
}

pub fn Diagram.add(edit self, event: Event) -> NodeId {
  match event {
    :named(name) => {
      level = @levels.get(name) else panic("the diagram was made with every name")
      @intern(Node { level, if_absent: never_node, if_present: always_node })
    }
    :opposite(inner) => {
      node = @add(inner)
      @choose(node, never_node, always_node)
    }
    :all_of(parts) => @add_count(parts, parts.size, parts.size)
    :any_of(parts) => @add_count(parts, 1, parts.size)
    :at_least(count, parts) => @add_count(parts, count, parts.size)
    :at_most(count, parts) => @add_count(parts, 0, count)
    :exactly(count, parts) => @add_count(parts, count, count)
  }
}

// Returns the node for "from `low` to `high` of these happen".
fn Diagram.add_count(edit self, parts: [Event], low: Size, high: Size) -> NodeId {
  var part_nodes = List<NodeId>()
  for part in parts { part_nodes.push(@add(part)) }

  // In this order, each part goes on top of what's built from the later ones, without copying it.
  part_nodes.sort_by(node => @nodes[node].level)

  // Item n is the node for the rest of the parts, if n of those before them happened.
  var rest =
    List.filled_by(parts.size + 1, n => if low <= n <= high { always_node } else { never_node })
  for at, part in reverse part_nodes {
    for n in 0..=at { rest[n] = @choose(part, rest[n + 1], rest[n]) }
  }

  rest[0]
}

// Returns the node that agrees with `yes` wherever `test` holds, and with `no` elsewhere.
pub fn Diagram.choose(edit self, test: NodeId, yes: NodeId, no: NodeId) -> NodeId {
  if test == always_node or yes == no { return yes }
  if test == never_node { return no }
  if yes == always_node and no == never_node { return test }
  if @choices.get((test, yes, no)) is some(node) { return node }

  level = min(@nodes[test].level, min(@nodes[yes].level, @nodes[no].level))
  if_absent = @choose(@step(test, level, false), @step(yes, level, false), @step(no, level, false))
  if_present = @choose(@step(test, level, true), @step(yes, level, true), @step(no, level, true))
  node = @intern(Node { level, if_absent, if_present })
  @choices[(test, yes, no)] = node
  node
}

fn Diagram.intern(edit self, node: Node) -> NodeId {
  if node.if_absent == node.if_present { return node.if_absent }
  if @ids.get(node) is some(id) { return id }

  id = @nodes.size
  @nodes.push(node)
  @ids[node] = id
  id
}

// Returns what's left of a node once the name at `level` is known.
pub fn Diagram.step(self, id: NodeId, level: Size, is_present: Bool) -> NodeId {
  node = @nodes[id]
  if node.level != level { id } else if is_present { node.if_present } else { node.if_absent }
}

// Whether a node's event happens in the world that has the name at each level where this is true.
pub fn Diagram.follow(self, start: NodeId, is_present: [Bool]) -> Bool {
  var id = start
  while id > always_node {
    node = @nodes[id]
    id = if is_present[node.level] { node.if_present } else { node.if_absent }
  }

  id == always_node
}

pub fn Diagram.world(self, is_present: [Bool]) -> World {
  var world = Set<Text>()
  for level, name in @names {
    if is_present[level] { world.add(name) }
  }

  world
}

// Returns the levels of the names that these nodes depend on.
pub fn Diagram.levels_under(self, roots: [NodeId]) -> Set<Size> {
  var levels = Set<Size>(), visited = Set.of([never_node, always_node]), waiting = copy roots
  while waiting.pop() is some(id) {
    if not visited.add(id) { continue }
    node = @nodes[id]
    levels.add(node.level)
    waiting.extend([node.if_absent, node.if_present])
  }

  levels
}
