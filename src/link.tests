import ./parse

// Statement 4 joins two groups that had been apart, and 2 and 5 have no names.
fn sample() -> Links {
  Links.of(
    parse.statements(
      "P(a) = 0  P(x) = 0  P(always) = 1  P(b | c) = 1  P(c or a) = 1  P(always) = 1  P(b) = 1"
    )
  )
}

test "statements are grouped by their names, even through later ones" {
  expect sample().groups().values() == [[0, 3, 4, 6], [1], [2], [5]]
  expect Links.of([]).groups().is_empty()
}

test "a question has the groups of the names that the statements mention" {
  expect sample().groups_of(parse.question("P(b or y | x)")) == Set.of([0, 1])
  expect sample().groups_of(parse.question("P(y or always)")).is_empty()
}
