import random { Rng }
import ./diagram { Diagram }
import ./parse
import ./samples

fn order_of(questions: [Str]) -> Text {
  order_names(questions.map(text => parse.question(text))).join(" ")
}

test "a chain is followed from one end, however it's listed" {
  expect order_of(["P(c | b)", "P(e | d)", "P(b | a)", "P(d | c)"]) == "e d c b a"
}

test "a tree is taken one branch at a time" {
  expect order_of(["P(l | top)", "P(r | top)", "P(l1 | l)", "P(r1 | r)", "P(l2 | l)", "P(r2 | r)"])
    == "l1 l l2 top r r1 r2"
}

test "names that are related to nothing are kept, and constants need none" {
  expect order_of(["P(a)", "P(always)", "P(not b)", "P(a | a)"]) == "a b"
  expect order_of([]) == ""
}

// In the order that the names first appear, this diagram would have over a billion nodes.
test "the two halves of each redundant pair are kept together" {
  var questions = List<Question>()
  for side in ["main", "spare"] {
    for n in 0..30 { questions.push(parse.question("P({side}{n})")) }
  }

  failure = parse.event(List.filled_by(30, n => "main{n} and spare{n}").join(" or "))
  questions.push(Question { event: failure })
  var diagram = Diagram(order_names(questions))
  _ = diagram.add(failure)
  expect diagram.nodes.size < 200
}

fn diagram_size(names: List<Text>, event: Event) -> Size {
  var diagram = Diagram(names)
  _ = diagram.add(event)
  diagram.nodes.size
}

// Links each name to the one before it, or to any earlier ones.
fn random_links(edit rng: Rng, names: [Text]) -> List<Question> {
  var links = List<Question>(), per_name = rng.below(4)
  for at in 1..names.size {
    if per_name == 0 {
      links.push(parse.question("P({names[at]} | {names[at - 1]})"))
    }

    for _ in 0..per_name {
      links.push(parse.question("P({names[at]} | {names[rng.below(at)]})"))
    }
  }

  links
}

// With the names of each part together, the diagram grows with the parts. Otherwise it may double
// with each of them.
test "a wide event's diagram stays small, however statements link its names" (seed: u64) {
  var rng = random.new(seed), part_size = 2 + rng.below(3)
  var names = samples.numbered_names(14 * part_size), questions = List<Question>()
  for register in names.chunks(14) { questions.append(random_links(edit rng, register)) }
  if rng.below(2) == 0 { rng.shuffle(edit questions) }

  rng.shuffle(edit names)
  parts = names.chunks(part_size).map(part => "({part.join([" and ", " or "][rng.below(2)])})")
  wide = parse.event(match rng.below(4) {
    0 => parts.join(" or ")
    1 => parts.join(" and ")
    2 => "at least 3 of ({parts.join(", ")})"
    else => "total({parts.map(part => "{1 + rng.below(3)} if {part}").join(", ")}) > 5"
  })

  question = if rng.below(2) == 0 {
    Question { event: wide }
  } else {
    Question { event: :named("other"), given: wide }
  }

  questions.insert(rng.below(questions.size + 1), question)
  expect diagram_size(order_names(questions), wide) <= 3 * diagram_size(names, wide)
}
