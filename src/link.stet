// Which statements are linked to a question.

import ./statement { Question, Statement }

// Returns the positions of the linked statements, in order. The clusters have those too, but they
// aren't proved.
pub fn linked_to(question: Question, statements: [Statement]) -> List<Size> {
  claim every at in result { at < statements.size }
  claim every at, statement in statements {
    result.has(at) == is_linked(statement, question, statements)
  }

  users = users_by_name(statements)
  var waiting = question.leanings().keys(), reached = Set<Text>(), found = Set<Size>()
  while waiting.pop() is some(name) {
    if not reached.add(name) { continue }
    for at in users.get(name) else [] {
      if found.add(at) { waiting.extend(statements[at].question.leanings().keys()) }
    }
  }

  found.keys().sorted()
}

// Returns the positions of the statements that have each name.
fn users_by_name(statements: [Statement]) -> Map<Text, List<Size>> {
  var users = Map<Text, List<Size>>()
  for at, statement in statements {
    for name in statement.question.leanings().keys() { users.get_or_insert(name, []).push(at) }
  }

  users
}

// The statement shares a name with the question, directly or through other statements. That is, it
// has one of the names in any set that has the question's and that no statement leads out of.
pub spec fn is_linked(statement: Statement, question: Question, statements: [Statement]) -> Bool {
  every names: Set<Text> {
    if is_closed(names, question, statements) { has_some(names, statement.question) }
  }
}

spec fn is_closed(names: Set<Text>, question: Question, statements: [Statement]) -> Bool {
  has_all(names, question) and every statement in statements {
    if has_some(names, statement.question) { has_all(names, statement.question) }
  }
}

spec fn has_some(names: Set<Text>, question: Question) -> Bool {
  any name: Text { question.has_name(name) and names.has(name) }
}

spec fn has_all(names: Set<Text>, question: Question) -> Bool {
  every name: Text {
    if question.has_name(name) { names.has(name) }
  }
}
