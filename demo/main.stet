// A program that uses the package. A plant's cooling is lost if the power or both pumps fail, and
// nobody knows how those failures are related.

import odds { Conflict, Model }

const known = """
  P(storm) in [10%, 15%]
  P(outage | storm) in [20%, 30%]
  P(outage | not storm) <= 1%
  P(pump_a) = 4%
  P(pump_b) = 5%
  """

fn main() {
  var statements = odds.parse_statements(known)
  model = Model(statements)

  question = odds.parse_question("P(outage or (pump_a and pump_b))")
  range = model.range(question)
  Console.print("{question} is in {range}")
  Console.print("\nThe best case:\n{range.low.example}")
  Console.print("\nThe worst case:\n{range.high.example}")
  Console.print("\nIt can't be worse, by {range.high.reason}")

  cause = odds.parse_question("P(storm | outage)")
  Console.print("\n{cause} is in {model.range(cause)}")

  // Someone hopes for fewer outages than the storms alone would bring.
  statements.push(odds.parse_statement("P(outage) <= 1%"))
  _ = Model(statements) catch Conflict(conflict) {
    Console.print("\nWith P(outage) <= 1%, {conflict.minimal()}")
  }
}
