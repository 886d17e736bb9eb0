// A risk register from start to end, as README.md shows it.

import odds { Model }

const risks = """
  P(flood) = 10%
  P(fire) = 20%
  P(theft) in [20%, 30%]
  """

const losses = "100 if flood, 60 if fire, 40 if theft"

fn main() {
  var statements = odds.parse_statements(risks)
  model = Model(statements)

  expected = model.expected_range(odds.parse_expectation("E({losses})"))
  Console.print("Expected loss: {expected}")
  Console.print("No more, by {expected.high.reason}")

  over = "total({losses}) > 90"
  chance = model.range(odds.parse_question("P({over})"))
  Console.print("Chance of passing a reserve of 90: {chance}")
  Console.print("{chance.high.example}")

  tail = odds.parse_expectation("E({losses} | {over})")
  Console.print("Expected loss if it's passed: {model.expected_range(tail)}")

  // A report wants decimals or percentages, each with its number of places.
  cause = model.range(odds.parse_question("P(flood | {over})"))
  Console.print("Chance of a flood if it's passed: {cause}")
  Console.print("The same for a report: {cause.decimal_text(3)}, or {cause.percent_text(1)}")
  Console.print("Expected loss to the cent: {expected.decimal_text(2)}")

  // Records show that the reserve is passed in at most 15% of years.
  statements.push(odds.parse_statement("P({over}) <= 15%"))
  both = Model(statements).range(odds.parse_question("P(fire and theft)"))
  Console.print("Then fire and theft together: {both}")
}
