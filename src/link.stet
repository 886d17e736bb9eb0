// Which statements are linked to a question.

import ./statement { Question, Statement }

// The statement shares a name with the question, directly or through other statements. That is, it
// has one of the names in any set that has the question's and that no statement leads out of.
pub spec fn is_linked(statement: Statement, question: Question, statements: [Statement]) -> Bool {
  every names: Set<Text> {
    if is_closed(names, question, statements) { has_some(names, statement.question) }
  }
}

spec fn is_closed(names: Set<Text>, question: Question, statements: [Statement]) -> Bool {
  has_all(names, question) and every statement in statements {
    if has_some(names, statement.question) { has_all(names, statement.question) }
  }
}

spec fn has_some(names: Set<Text>, question: Question) -> Bool {
  any name: Text { question.has_name(name) and names.has(name) }
}

spec fn has_all(names: Set<Text>, question: Question) -> Bool {
  every name: Text {
    if question.has_name(name) { names.has(name) }
  }
}
