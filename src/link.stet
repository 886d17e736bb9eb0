// Which names the statements have, and which statements are linked by them. This is worked out once
// for a model, and its clusters and both of a range's notes come from it.

part proofs/link

import graph { UnionFind }
import ./statement { Question, Statement }

// A group is known by the first position in it.
pub type GroupId = Size

// Puts lists of names into groups, in which they share names directly or through each other. It has
// the position of the first list with each name, and the group of the list at each position.
pub type Links {
  first_uses: Map<Text, Size>,
  group_ids: List<GroupId>,
  lists: ProofOnly<List<List<Text>>>,
}
  claim @group_ids.size == @lists.size
  claim every name, at in @first_uses { at < @lists.size and @lists[at].has(name) }

  // Lists that share a name are in the same group.
  claim every at, list in @lists {
    every name in list {
      @first_uses.get(name) is some(first) and @group_ids[first] == @group_ids[at]
    }
  }

  // Nothing else is: a set of names that no list leads out of meets all of a group, or none of it.
  claim every names: Names {
    if keeps_together(names, @lists) {
      every at, group in @group_ids {
        every other_at, other in @group_ids {
          if group == other { meets(names, @lists[at]) == meets(names, @lists[other_at]) }
        }
      }
    }
  }

pub fn Links.new(lists: [List<Text>]) -> Links {
  claim result.lists == lists

  var sets = UnionFind(), first_uses = Map<Text, Size>()
  for at, list in lists {
    // The lists so far are joined wherever they share a name, and only where they're linked.
    invariant every earlier in 0..at { is_joined(sets, first_uses, earlier, lists[earlier]) }
    invariant joins_only_linked(sets, lists)

    for name in list {
      first = Size(first_uses.get_or_insert(name, at))
      spec before = sets
      _ = sets.union(at, first)
      proof shared_name_links(before, sets, lists, at, first, name)
    }
  }

  Links { first_uses, group_ids: sets.labels(lists.size), lists: proof_only(lists) }
}

pub fn Links.of(statements: [Statement]) -> Links {
  claim result.is_for(statements)

  Links(statements.map(statement => statement.question.names()))
}

// Returns the positions in each group, in order. A list with no names is a group by itself.
pub fn Links.groups(self) -> Map<GroupId, List<Size>> {
  var groups = Map<GroupId, List<Size>>()
  for at, group in @group_ids { groups.get_or_insert(group, []).push(at) }
  groups
}

pub fn Links.has(self, name: Text) -> Bool {
  claim every statements: List<Statement> {
    if @is_for(statements) { result == is_mentioned(name, statements) }
  }

  @first_uses.has(name)
}

pub fn Links.group_of(self, name: Text) -> GroupId? {
  @first_uses.get(name).map(at => @group_ids[at])
}

// Returns the groups that have any of the question's names.
pub fn Links.groups_of(self, question: Question) -> Set<GroupId> {
  claim @has_groups_of(result, question)

  Set.of(question.names().filter_map(name => @group_of(name)))
}

// Returns the positions of the statements that are linked to the question, in order.
pub fn Links.linked_to(
  self,
  question: Question,
  statements: ProofOnly<List<Statement>>,
) -> List<Size> {
  proved require @is_for(statements)
  claim every at in result { at < statements.size }
  claim every at, statement in statements {
    result.has(at) == is_linked(statement, question, statements)
  }

  groups = @groups_of(question)
  var found = List<Size>()
  for done, group in @group_ids {
    invariant every at in found { at < done }
    invariant every at, own in @group_ids[..done] { found.has(at) == groups.has(own) }

    if groups.has(group) { found.push(done) }
  }

  proof other_groups_are_not(self, question, statements, groups, question.names())
  prove every at, group in @group_ids {
    every name: Text {
      if question.has_name(name) and @is_in(group, name) {
        is_linked(statements[at], question, statements)
      }
    }
  } by {
    own_groups_are_linked(self, question, statements, at, name)
  }

  found
}

// The lists are the names of these statements.
pub spec fn Links.is_for(self, statements: [Statement]) -> Bool {
  @lists.size == statements.size and every at, statement in statements {
    every name: Text { @lists[at].has(name) == statement.question.has_name(name) }
  }
}

pub spec fn is_mentioned(name: Text, statements: [Statement]) -> Bool {
  any statement in statements { statement.question.has_name(name) }
}

// The statement shares a name with the question, directly or through other statements. That is, it
// has one of the names in any set that has the question's and that no statement leads out of.
pub spec fn is_linked(statement: Statement, question: Question, statements: [Statement]) -> Bool {
  every names: Names {
    if is_closed(names, question, statements) { has_some(names, statement.question) }
  }
}

// A set of names. Unlike a Set, it has no limit on its size, so a proof can build one.
spec data Names { listed: List<Text> }

spec fn Names.has(self, name: Text) -> Bool { @listed.has(name) }

spec fn is_closed(names: Names, question: Question, statements: [Statement]) -> Bool {
  has_all(names, question) and every statement in statements {
    if has_some(names, statement.question) { has_all(names, statement.question) }
  }
}

spec fn has_some(names: Names, question: Question) -> Bool {
  any name: Text { question.has_name(name) and names.has(name) }
}

spec fn has_all(names: Names, question: Question) -> Bool {
  every name: Text {
    if question.has_name(name) { names.has(name) }
  }
}
