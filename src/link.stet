// Which statements are linked to a question.

import ./statement { Question, Statement }

// Returns the positions of the linked statements, in order. The clusters have those too, but they
// aren't proved.
pub fn linked_to(question: Question, statements: [Statement]) -> List<Size> {
  claim every at in result { at < statements.size }
  claim every at, statement in statements {
    result.has(at) == is_linked(statement, question, statements)
  }

  names = linked_names(question, statements)
  var found = List<Size>()
  for done, statement in statements {
    invariant every at in found { at < done }
    invariant every at, earlier in statements[..done] {
      found.has(at) == has_some(names, earlier.question)
    }

    if statement.question.names().any(name => names.has(name)) { found.push(done) }
  }

  found
}

// Returns the smallest set that has the question's names, and that no statement leads out of.
fn linked_names(question: Question, statements: [Statement]) -> Set<Text> {
  claim is_closed(result, question, statements)
  claim every name in result { is_reached(name, question, statements) }

  users = users_by_name(statements)
  var waiting = question.names(), names = Set<Text>(), opened = Set<Size>()
  loop {
    invariant every name: Text {
      if names.has(name) or waiting.has(name) { is_reached(name, question, statements) }
    }

    invariant every name: Text {
      if question.has_name(name) { names.has(name) or waiting.has(name) }
    }

    invariant every at, statement in statements {
      if has_some(names, statement.question) { opened.has(at) }
    }

    invariant every at, statement in statements {
      every name: Text {
        if opened.has(at) and statement.question.has_name(name) {
          names.has(name) or waiting.has(name)
        }
      }
    }

    next = waiting.pop() else break
    if not names.add(next) { continue }
    waiting.extend(open_each(edit opened, users.get(next) else [], statements))
  }

  names
}

// Returns the names of the statements at these positions that hadn't been opened yet.
fn open_each(edit opened: Set<Size>, positions: [Size], statements: [Statement]) -> List<Text> {
  claim every at: Size {
    opened.has(at) == ((old opened).has(at) or positions.has(at))
  }

  claim every name: Text {
    result.has(name) == any at, statement in statements {
      positions.has(at) and not (old opened).has(at) and statement.question.has_name(name)
    }
  }

  var names = List<Text>()
  for done, position in positions {
    invariant every at: Size {
      opened.has(at) == ((old opened).has(at) or positions[..done].has(at))
    }

    invariant every name: Text {
      names.has(name) == any at, statement in statements {
        positions[..done].has(at) and not (old opened).has(at) and statement.question.has_name(name)
      }
    }

    if opened.add(position) { names.extend(statements[position].question.names()) }
  }

  names
}

// Returns the positions of the statements that have each name.
fn users_by_name(statements: [Statement]) -> Map<Text, List<Size>> {
  claim lists_users(result, statements)

  var users = Map<Text, List<Size>>()
  for done, statement in statements {
    invariant lists_users(users, statements[..done])

    add_user(edit users, done, statement.question.names())
  }

  users
}

fn add_user(edit users: Map<Text, List<Size>>, user: Size, names: [Text]) {
  claim every name: Text {
    every at: Size {
      is_user(users, name, at) == (is_user(old users, name, at) or (at == user and names.has(name)))
    }
  }

  for done, own in names {
    invariant every name: Text {
      every at: Size {
        is_user(users, name, at)
          == (is_user(old users, name, at) or (at == user and names[..done].has(name)))
      }
    }

    users.get_or_insert(own, []).push(user)
  }
}

spec fn is_user(users: Map<Text, List<Size>>, name: Text, at: Int) -> Bool {
  users.get(name) is some(positions) and any position in positions { position == at }
}

spec fn lists_users(users: Map<Text, List<Size>>, statements: [Statement]) -> Bool {
  every name: Text {
    every at: Size {
      is_user(users, name, at) == (at < statements.size and statements[at].question.has_name(name))
    }
  }
}

spec fn is_reached(name: Text, question: Question, statements: [Statement]) -> Bool {
  every names: Set<Text> {
    if is_closed(names, question, statements) { names.has(name) }
  }
}

// The statement shares a name with the question, directly or through other statements. That is, it
// has one of the names in any set that has the question's and that no statement leads out of.
pub spec fn is_linked(statement: Statement, question: Question, statements: [Statement]) -> Bool {
  every names: Set<Text> {
    if is_closed(names, question, statements) { has_some(names, statement.question) }
  }
}

spec fn is_closed(names: Set<Text>, question: Question, statements: [Statement]) -> Bool {
  has_all(names, question) and every statement in statements {
    if has_some(names, statement.question) { has_all(names, statement.question) }
  }
}

spec fn has_some(names: Set<Text>, question: Question) -> Bool {
  any name: Text { question.has_name(name) and names.has(name) }
}

spec fn has_all(names: Set<Text>, question: Question) -> Bool {
  every name: Text {
    if question.has_name(name) { names.has(name) }
  }
}
