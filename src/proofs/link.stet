// Why the groups that have a question's names hold just the statements that are linked to it.

part of link

spec fn meets(names: Names, list: [Text]) -> Bool {
  any name in list { names.has(name) }
}

spec fn keeps_together(names: Names, lists: [List<Text>]) -> Bool {
  every list in lists {
    if meets(names, list) {
      every name in list { names.has(name) }
    }
  }
}

// The position is in the same set as the first use of each of these names.
spec fn is_joined(sets: UnionFind, first_uses: Map<Text, Size>, at: Int, list: [Text]) -> Bool {
  every name in list {
    first_uses.get(name) is some(first) and sets.smallest_in_set(first) == sets.smallest_in_set(at)
  }
}

spec fn joins_only_linked(sets: UnionFind, lists: [List<Text>]) -> Bool {
  every names: Names {
    if keeps_together(names, lists) {
      every at, list in lists {
        every other_at, other in lists {
          if sets.smallest_in_set(at) == sets.smallest_in_set(other_at) {
            meets(names, list) == meets(names, other)
          }
        }
      }
    }
  }
}

proof fn shared_name_links(
  before: UnionFind,
  after: UnionFind,
  lists: [List<Text>],
  one: Int,
  other: Int,
  name: Text,
) {
  spec joined = [before.smallest_in_set(one), before.smallest_in_set(other)]

  require joins_only_linked(before, lists), 0 <= one < lists.size, 0 <= other < lists.size
  require lists[one].has(name), lists[other].has(name)
  require every at: Int {
    own = before.smallest_in_set(at)
    if joined.has(own) {
      joined.has(after.smallest_in_set(at))
    } else {
      after.smallest_in_set(at) == own
    }
  }

  claim joins_only_linked(after, lists)
}

spec fn Links.is_in(self, group: Int, name: Text) -> Bool {
  @first_uses.get(name) is some(at) and @group_ids.get(at) is some(own) and own == group
}

spec fn Links.has_groups_of(self, groups: Set<GroupId>, question: Question) -> Bool {
  every group: GroupId {
    groups.has(group) == any name: Text { question.has_name(name) and @is_in(group, name) }
  }
}

proof fn own_groups_are_linked(
  links: Links,
  question: Question,
  statements: [Statement],
  at: Int,
  name: Text,
) {
  require links.is_for(statements), 0 <= at < statements.size
  require question.has_name(name), links.is_in(links.group_ids[at], name)
  claim is_linked(statements[at], question, statements)

  prove every names: Names {
    if is_closed(names, question, statements) { has_some(names, statements[at].question) }
  } by {
    prove every k, list in links.lists {
      meets(names, list) == has_some(names, statements[k].question)
    }
  }
}

// The question's names and those of its groups make a set that no statement leads out of.
proof fn other_groups_are_not(
  links: Links,
  question: Question,
  statements: [Statement],
  groups: Set<GroupId>,
  asked: [Text],
) {
  require links.is_for(statements), links.has_groups_of(groups, question)
  require every name: Text { asked.has(name) == question.has_name(name) }
  claim every at, statement in statements {
    if is_linked(statement, question, statements) { groups.has(links.group_ids[at]) }
  }

  names = Names {
    listed: asked
      + links.first_uses.keys().filter(name => groups.any(group => links.is_in(group, name))),
  }

  prove every at, statement in statements {
    every name: Text {
      if statement.question.has_name(name) { names.has(name) == groups.has(links.group_ids[at]) }
    }
  } by {
    if statement.question.has_name(name) {
      prove links.is_in(links.group_ids[at], name)
      prove links.first_uses.keys().has(name)
    }
  }

  prove is_closed(names, question, statements)
}
