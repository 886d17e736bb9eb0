import ./parse

// Each row is a question, its price and the length of its direction.
fn guessed(rows: [(Str, F64, F64)]) -> World? {
  var diagram = Diagram(["a", "b", "c"]), features = List<Feature>()
  for (question, price, length) in rows {
    split = Split(edit diagram, parse.question(question))
    features.push(Feature { split, on_hit: 1.0, on_miss: 0.0, price, direction: [length] })
  }

  var scout = Scout(diagram, features.map(feature => feature.split))
  diagram.world(try scout.guess(diagram, features, [Set<Text>()]))
}

test "a climb goes through losses to a world that gains" {
  expect guessed([
    ("P(always)", -1.5, 0.0),
    ("P(a)", 1.0, 0.0),
    ("P(b | a)", 1.0, 0.0),
    ("P(c)", -1.0, 0.0),
  ]) == Set.of(["a", "b"])
}

test "a steep edge is preferred to a large gain" {
  expect guessed([("P(a)", 2.0, 100.0), ("P(b)", 1.0, 1.0)]) == Set.of(["b"])
}

test "there's no guess if nothing gains, or the floats have overflowed" {
  expect guessed([("P(a)", -1.0, 1.0)]) is none
  expect guessed([("P(a)", F64.infinity(), F64.infinity())]) is none
}

fn idle_turns_for(questions: [Str]) -> Int {
  var diagram = Diagram(["a", "b", "c", "d", "e", "f"]), splits = List<Split>()
  for question in questions { splits.push(Split(edit diagram, parse.question(question))) }

  var scout = Scout(diagram, splits), turns = 0
  while not scout.takes_turn() { turns += 1 }
  turns
}

test "the scout waits if the statements are loosely linked, whatever the question" {
  wide = "P(a or b or c or d or e or f)"
  expect idle_turns_for(["P(b | a)", "P(f | a)", "P(e | d)", wide]) == 20
  expect idle_turns_for([wide, "P(a)"]) == 0
}
