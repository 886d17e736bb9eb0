// The two notes on a range, which point to likely slips in the question or the statements.

part of model

fn Model.unknown_names(self, question: Question) -> List<Text> {
  claim are_unknown_names(result, question, @statements)

  question.names().filter(name => not @links.has(name))
}

fn Model.ruled_out(self, question: Question) -> List<Event> {
  claim are_ruled_out(result, question, @statements)

  @impossible_among(@links.linked_to(question, proof_only(@statements)))
    .map(found => found.condition)
}

pub spec fn are_unknown_names(listed: [Text], question: Question, statements: [Statement]) -> Bool {
  (every at, name in listed { not listed[..at].has(name) }) and every name: Text {
    listed.has(name) == (question.has_name(name) and not is_mentioned(name, statements))
  }
}

pub spec fn are_ruled_out(listed: [Event], question: Question, statements: [Statement]) -> Bool {
  (every at, event in listed { not listed[..at].has(event) }) and every event: Event {
    listed.has(event)
      == (is_impossible(event, statements) and any statement in statements {
        statement.question.given == event and is_linked(statement, question, statements)
      })
  }
}
