import ./diagram { Diagram }
import ./parse

fn order_of(questions: [Str]) -> Text {
  order_names(questions.map(text => parse.question(text))).join(" ")
}

test "a chain is followed from one end, however it's listed" {
  expect order_of(["P(c | b)", "P(e | d)", "P(b | a)", "P(d | c)"]) == "e d c b a"
}

test "a tree is taken one branch at a time" {
  expect order_of(["P(l | top)", "P(r | top)", "P(l1 | l)", "P(r1 | r)", "P(l2 | l)", "P(r2 | r)"])
    == "l1 l l2 top r r1 r2"
}

test "names that are related to nothing are kept, and constants need none" {
  expect order_of(["P(a)", "P(always)", "P(not b)", "P(a | a)"]) == "a b"
  expect order_of([]) == ""
}

// In the order that the names first appear, this diagram would have over a billion nodes.
test "the two halves of each redundant pair are kept together" {
  var questions = List<Question>()
  for side in ["main", "spare"] {
    for n in 0..30 { questions.push(parse.question("P({side}{n})")) }
  }

  failure = parse.event(List.filled_by(30, n => "main{n} and spare{n}").join(" or "))
  questions.push(Question { event: failure })
  var diagram = Diagram(order_names(questions))
  _ = diagram.add(failure)
  expect diagram.nodes.size < 200
}
