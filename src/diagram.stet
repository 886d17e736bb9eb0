// Binary decision diagrams. Each event becomes a node that asks about one name at a time, in a
// fixed order, until the answer is known. Events that mean the same get the same node, which lets
// the search see that two partly chosen worlds have left it with the same problem.

part limit, proofs/limit

import big { Integer }
import ./event { Amount, Comparison, Event, World, compares, happens, total_of }
import ./fraction { Fraction, common_denominator }
import ./rational { Rational }

pub type NodeId = Size

pub const never_node: NodeId = 0
pub const always_node: NodeId = 1

// Asks about the name at `level`. The two constant nodes are on a level below all the names.
pub data Node { level: Size, if_absent: NodeId, if_present: NodeId }

pub type Diagram {
  pub readonly names: List<Text>,
  pub readonly nodes: List<Node>,
  levels: Map<Text, Size>,
  ids: Map<Node, NodeId>,
  choices: Map<(NodeId, NodeId, NodeId), NodeId>,
}
  claim is_well_formed(@nodes)
  claim every name, level in @levels { level < @names.size and @names[level] == name }
  claim every node, id in @ids { always_node < id < @nodes.size and @nodes[id] == node }
  claim every (test, yes, no), id in @choices {
    test < @nodes.size
      and yes < @nodes.size
      and no < @nodes.size
      and id < @nodes.size
      and every world: World {
        holds(@nodes, @names, id, world)
          == if holds(@nodes, @names, test, world) {
            holds(@nodes, @names, yes, world)
          } else {
            holds(@nodes, @names, no, world)
          }
      }
  }

// The diagram can hold events that use only these names, and asks about them in this order.
pub fn Diagram.new(take names: List<Text>) -> Diagram {
  var levels = Map<Text, Size>()
  for level, name in names { levels[name] = level }

  nodes: List<Node> = [
    Node { level: names.size, if_absent: never_node, if_present: never_node },
    Node { level: names.size, if_absent: always_node, if_present: always_node },
  ]

  Diagram { names, nodes, levels, ids: Map(), choices: Map() }
}

pub fn Diagram.add(edit self, event: Event) -> NodeId {
  claim @keeps(old self) and result < @nodes.size
  claim every world: World { @holds(result, world) == happens(event, world) }

  match event {
    :named(name) => {
      level = @levels.get(name) else panic("the diagram was made with every name")
      @intern(Node { level, if_absent: never_node, if_present: always_node })
    }
    :opposite(inner) => {
      node = @add(inner)
      @choose(node, never_node, always_node)
    }
    :all_of(parts) => @add_count(parts, parts.size, parts.size)
    :any_of(parts) => @add_count(parts, 1, parts.size)
    :at_least(count, parts) => @add_count(parts, count, parts.size)
    :at_most(count, parts) => @add_count(parts, 0, count)
    :exactly(count, parts) => @add_count(parts, count, count)
    :total(amounts, comparison, limit) => @add_limit(amounts, comparison, limit)
  }
}

// Returns the node for "from `low` to `high` of these happen".
fn Diagram.add_count(edit self, parts: [Event], low: Size, high: Size) -> NodeId {
  claim @keeps(old self) and result < @nodes.size
  claim every world: World {
    @holds(result, world) == (low <= parts.count(part => happens(part, world)) <= high)
  }

  var part_nodes = @add_each(parts)

  // In this order, each part goes on top of what's built from the later ones, without copying it.
  part_nodes.sort_by(node => @nodes[node].level)
  @count(part_nodes, low, high)
}

fn Diagram.add_each(edit self, events: [Event]) -> List<NodeId> {
  claim @keeps(old self) and result.size == events.size
  claim every at, id in result {
    id < @nodes.size and every world: World { @holds(id, world) == happens(events[at], world) }
  }

  var ids = List<NodeId>()
  for at, event in events {
    invariant @keeps(old self) and ids.size == at

    ids.push(@add(event))
  }

  ids
}

fn Diagram.count(edit self, parts: [NodeId], low: Size, high: Size) -> NodeId {
  proved require every part in parts { part < @nodes.size }
  claim @keeps(old self) and result < @nodes.size
  claim every world: World {
    @holds(result, world) == (low <= (old self).holding(parts, world) <= high)
  }

  // Item n is the node for the rest of the parts, if n of those before them happened.
  var rest =
    List.filled_by(parts.size + 1, n => if low <= n <= high { always_node } else { never_node })
  for at, part in reverse parts {
    invariant @keeps(old self) and rest.size == at + 1
    invariant every n, id in rest {
      id < @nodes.size and every world: World {
        @holds(id, world) == (low <= n + (old self).holding(parts[at..], world) <= high)
      }
    }

    rest = @count_one_more(part, rest)
  }

  rest[0]
}

fn Diagram.count_one_more(edit self, part: NodeId, rest: [NodeId]) -> List<NodeId> {
  proved require rest.size > 0 and part < @nodes.size and every id in rest { id < @nodes.size }
  claim @keeps(old self) and result.size == rest.size - 1
  claim every n, id in result {
    id < @nodes.size and every world: World {
      @holds(id, world) == (old self).chosen(part, rest[n + 1], rest[n], world)
    }
  }

  var ids = List<NodeId>()
  for n in 0..rest.size - 1 {
    invariant @keeps(old self) and ids.size == n

    ids.push(@choose(part, rest[n + 1], rest[n]))
  }

  ids
}

// Returns the node that agrees with `yes` wherever `test` holds, and with `no` elsewhere.
pub fn Diagram.choose(edit self, test: NodeId, yes: NodeId, no: NodeId) -> NodeId {
  proved require test < @nodes.size and yes < @nodes.size and no < @nodes.size
  claim @keeps(old self) and result < @nodes.size
  claim every world: World {
    @holds(result, world) == (old self).chosen(test, yes, no, world)
  }

  if test == always_node or yes == no { return yes }
  if test == never_node { return no }
  if yes == always_node and no == never_node { return test }
  if @choices.get((test, yes, no)) is some(node) { return node }

  level = min(@nodes[test].level, min(@nodes[yes].level, @nodes[no].level))

  // allow(may-not-terminate): Each call is on a later level than its caller.
  if_absent = @choose(@step(test, level, false), @step(yes, level, false), @step(no, level, false))
  if_present = @choose(@step(test, level, true), @step(yes, level, true), @step(no, level, true))
  node = @intern(Node { level, if_absent, if_present })
  @choices[(test, yes, no)] = node
  node
}

fn Diagram.intern(edit self, node: Node) -> NodeId {
  proved require node.if_absent < @nodes.size and node.if_present < @nodes.size
  claim @keeps(old self) and result < @nodes.size
  claim every world: World {
    @holds(result, world) == (old self).holds(
      if has_level(@names, node.level, world) { node.if_present } else { node.if_absent },
      world,
    )
  }

  if node.if_absent == node.if_present { return node.if_absent }
  if @ids.get(node) is some(id) { return id }

  id = @nodes.size
  @nodes.push(node)
  @ids[node] = id
  id
}

// Returns what's left of a node once the name at `level` is known.
pub fn Diagram.step(self, id: NodeId, level: Size, is_present: Bool) -> NodeId {
  claim id < @nodes.size and result <= id
  claim every world: World {
    if has_level(@names, level, world) == is_present { @holds(result, world) == @holds(id, world) }
  }

  node = @nodes[id]
  if node.level != level { id } else if is_present { node.if_present } else { node.if_absent }
}

// Whether a node's event happens in the world that has the name at each level where this is true.
pub fn Diagram.follow(self, start: NodeId, is_present: [Bool]) -> Bool {
  var id = start
  while id > always_node {
    node = @nodes[id]
    id = if is_present[node.level] { node.if_present } else { node.if_absent }
  }

  id == always_node
}

pub fn Diagram.world(self, is_present: [Bool]) -> World {
  var world = Set<Text>()
  for level, name in @names {
    if is_present[level] { world.add(name) }
  }

  world
}

// Returns the levels of the names that these nodes depend on.
pub fn Diagram.levels_under(self, roots: [NodeId]) -> Set<Size> {
  var levels = Set<Size>(), visited = Set.of([never_node, always_node]), waiting = copy roots
  while waiting.pop() is some(id) {
    if not visited.add(id) { continue }
    node = @nodes[id]
    levels.add(node.level)
    waiting.extend([node.if_absent, node.if_present])
  }

  levels
}

// What a node means, for the claims above.

pub spec fn Diagram.holds(self, id: Int, world: World) -> Bool { holds(@nodes, @names, id, world) }

spec fn holds(nodes: [Node], names: [Text], id: Int, world: World) -> Bool {
  decreases max(id, 0)

  if id <= always_node or id >= nodes.size { return id == always_node }
  node = nodes[id]
  next = if has_level(names, node.level, world) { node.if_present } else { node.if_absent }
  next < id and holds(nodes, names, next, world)
}

pub spec fn has_level(names: [Text], level: Int, world: World) -> Bool {
  0 <= level < names.size and world.has(names[level])
}

pub spec fn Diagram.chosen(self, test: Int, yes: Int, no: Int, world: World) -> Bool {
  if @holds(test, world) { @holds(yes, world) } else { @holds(no, world) }
}

spec fn Diagram.holding(self, ids: [NodeId], world: World) -> Int {
  ids.count(id => @holds(id, world))
}

// Every node of the earlier diagram still means the same.
pub spec fn Diagram.keeps(self, earlier: Diagram) -> Bool {
  @names == earlier.names
    and @nodes.size >= earlier.nodes.size
    and every id in 0..earlier.nodes.size {
      every world: World { @holds(id, world) == earlier.holds(id, world) }
    }
}

// The constants lead to themselves, and every other node leads to earlier ones.
spec fn is_well_formed(nodes: [Node]) -> Bool {
  nodes.size > always_node and every id, node in nodes {
    if id <= always_node {
      node.if_absent == id and node.if_present == id
    } else {
      node.if_absent < id and node.if_present < id
    }
  }
}
