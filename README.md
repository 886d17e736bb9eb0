# odds

This Stet package is for when you know the chances of some events, but not how they're related. You
state what you know, and it finds the lowest and highest probability that any other event can have. It
never assumes that events are independent. If your statements conflict, it shows you why.

With amounts on the events, it does the same for an expected loss, or the chance of passing a limit.
Every number is an exact fraction, and a range can also be printed in decimals or in percent.

It's proved that a probability's range leaves out nothing that your statements allow, and for an
expected total that's checked on every call. Reading text and most printing are only tested, as
[How sure the answers are](#how-sure-the-answers-are) explains. Before you try more than a few dozen
related events, see [Will my problem be slow?](#will-my-problem-be-slow)

## A first range
Add the package to your project with `stet add PATH/TO/THIS/FOLDER risk/odds`. Then save this as
src/main.stet, and run it with `stet run src/main.stet`:

```stet
import risk/odds

fn main() {
  model = odds.Model(odds.parse_statements("P(late) = 0.7  P(over_budget) = 0.6"))
  range = model.range(odds.parse_question("P(late and over_budget)"))
  Console.print("{range}")
  Console.print("{range.low.example}")
  Console.print("{range.low.reason}")
}
```

That prints the range, a distribution that reaches its low end, and why nothing lower is possible:

```text
[3/10, 3/5]
3/10: over_budget
3/10: late, over_budget
2/5: late
1 × [P(late) >= 7/10] + 1 × [P(over_budget) >= 3/5]
```

Each line of a distribution is a *world*, in which the listed things happen and nothing else does.
[demo/main.stet](demo/main.stet) is a longer example, with conditional statements and a conflict. To
try it, run `stet run demo/main.stet` in this folder.

## Writing statements

```text
P(storm) = 0.1                          # A number is 0.25, 1/4, 25% or 2.5e-6.
P(flood | storm) in [20%, 1/3]          # The bar means "given", and never "or".
P(flood and not storm) <= 1e-3
P(flood implies (outage or "pump #2")) >= 0.9
P(at least 2 of (a, b, c)) <= 5%        # There's also "at most" and "exactly".
P(total(100 if a, 60 if b) > 120) <= 1% # A limit on a total is an event too.
```

`not` binds tightest, then `and`, `or` and `implies`. `always` and `never` are events too. A name has
letters, digits and underscores, or else goes in double quotes. Case matters. You can also build an
`Event`, a `Question` or a `Statement` in code, as in
`odds.Statement.at_most(odds.Question { event: :named("flood") }, odds.Fraction(1, 8))`.

Lines may end with LF, CR or CR LF, in any mixture, and a text may begin with one byte order mark.

**A quoted name has to close on the line where it opens,** so that a stray quote can't swallow other
statements. A name with a line end in it (LF, CR, or any other of Unicode's) can be built, used and
printed in code, but that text is refused when it's read. Every other name reads back as it's printed.

**A question may use a name that no statement mentions,** but that's often a misspelling, and it can
widen the range. So a range lists such names in `unknown_names`, and prints them after its ends:
`[0, 1/10] (no statement mentions flod)`.

**A name that's mistyped in a statement quietly makes a new event,** and no note says so. With
`P(flood) = 0.1` and `P(flod and fire) = 0.5`, `P(flood and fire)` is `[0, 1/10]`, though the two
statements would conflict if they were spelled rightly.

**A conditional statement says nothing if its condition has probability 0.** So `P(a | b) = 0.9` and
`P(a | b) = 0.1` don't conflict, but force `P(b)` to 0. That can make a risk vanish, so a range lists
such conditions in `ruled_out`, and prints them last: `[0, 0] (the statements rule out b)`. It lists
only those of statements that are *linked* to the question, which means that they share a name with it,
directly or through other statements. Each is listed once, in the order of those statements. If you
didn't mean to rule one out, call `impossible_conditions`, which lists them for the whole model, each
with a reason that points to the statements at fault.

**Very deep or very wide events have limits.**
- In text, an event can be nested at most 200 deep. Printing may add parentheses, so an event that's
  near that limit may print as text that's refused.
- In code, nesting has no limit but the stack. 100,000 levels of `:opposite` work, and a million panic.
- Built as Wasm, the package can run out of stack on a very wide event. An `or` of 2,000 names works
  there, and one of 4,000 doesn't. A native build can take 30,000.

## Amounts: a register from start to end

```stet
import risk/odds

const risks = """
  P(flood) = 10%
  P(fire) = 20%
  P(theft) in [20%, 30%]
  """

const losses = "100 if flood, 60 if fire, 40 if theft"

fn main() {
  var statements = odds.parse_statements(risks)
  model = odds.Model(statements)

  expected = model.expected_range(odds.parse_expectation("E({losses})"))
  Console.print("Expected loss: {expected}")
  Console.print("No more, by {expected.high.reason}")

  over = "total({losses}) > 90"
  chance = model.range(odds.parse_question("P({over})"))
  Console.print("Chance of passing a reserve of 90: {chance}")
  Console.print("{chance.high.example}")

  tail = odds.parse_expectation("E({losses} | {over})")
  Console.print("Expected loss if it's passed: {model.expected_range(tail)}")

  // A report wants decimals or percentages, each with its number of places.
  cause = model.range(odds.parse_question("P(flood | {over})"))
  Console.print("Chance of a flood if it's passed: {cause}")
  Console.print("The same for a report: {cause.decimal_text(3)}, or {cause.percent_text(1)}")
  Console.print("Expected loss to the cent: {expected.decimal_text(2)}")

  // Records show that the reserve is passed in at most 15% of years.
  statements.push(odds.parse_statement("P({over}) <= 15%"))
  both = odds.Model(statements).range(odds.parse_question("P(fire and theft)"))
  Console.print("Then fire and theft together: {both}")
}
```

```text
Expected loss: [30, 34]
No more, by 100 × [P(flood) <= 1/10] + 60 × [P(fire) <= 1/5] + 40 × [P(theft) <= 3/10]
Chance of passing a reserve of 90: [1/10, 3/10]
3/5: (nothing)
1/10: theft
1/5: fire, theft
1/10: flood
Expected loss if it's passed: [100, 200]
Chance of a flood if it's passed: [1/3, 1]
The same for a report: [0.333, 1.000], or [33.3%, 100.0%]
Expected loss to the cent: [30.00, 34.00]
Then fire and theft together: [0, 3/20]
```

**A list** such as `100 if flood, 60 if fire or smoke, -25 if rebate` puts amounts on events. Its
total in a world is the sum of the amounts whose events happen there. Events may overlap or repeat,
and an empty list totals 0. An amount is written as other numbers are, but may be negative or
above 1. Each needs its `if`, so `1,000 if flood` is refused, and a fixed cost is `5 if always`.

**`total(…) > 120` is an event,** and goes wherever one does. The signs are `>=`, `>`, `<=`, `<` and
`=`. Nothing is rounded, so a total that's exactly at the limit is neither above nor below it.

**`E(…)` asks for the lowest and highest average of the total,** and `E(… | storm)` for the average
given a condition. It can't be a statement. `total`, `if` and `E` are still names that need no quotes.

In code, a list is made of items such as `odds.Amount { value: odds.Fraction(100), event }`. A limit is
`odds.Event.total_is(amounts, :above, limit)`, where the other signs are `:at_least`, `:at_most`,
`:below` and `:exactly`. A question is `odds.Expectation { amounts, given }`, and `given` is optional.

## Printing for a report
`range.decimal_text(places)` gives either kind of range in decimals, and `range.percent_text(places)`
gives a probability's in percent, where the places come after the percentage's own point. Both keep
every digit of a large amount, and the notes about unknown names and ruled-out conditions. `places` is
an `odds.Places`, from 0 to 100, and any other number panics.

**The low end is rounded down and the high end up,** so the text never leaves out a value that the
statements allow. A probability of exactly 2/3 is `[0.66, 0.67]` to 2 places, and one of 0.0004 is
`[0.0%, 0.1%]` to 1. An end that fits in the places is exact. The package can read each end back.

## Calls

| Call | What it gives |
|-|-|
| `parse_statements`, `parse_statement`, `parse_question`, `parse_expectation`, `parse_event` | What the text says, or a `ParseError` with its line and column |
| `Model(statements)` | A model to ask any number of questions, or it fails with a `Conflict` |
| `model.range(question)` | The bounds `low` and `high`, each with a `probability`, an `example` and a `reason`, the question's `unknown_names`, and the linked conditions that are `ruled_out`. It fails with `ImpossibleCondition` if the question's condition can't happen |
| `model.expected_range(expectation)` | The same for an expected total, where each bound has a `value` in place of a `probability` |
| `range.decimal_text(places)` | The text of either kind of range in decimals, such as `[0.333, 0.667]` |
| `range.percent_text(places)` | The text of a probability's range in percent, such as `[33.3%, 66.7%]` |
| `model.example` | Some distribution that meets every statement |
| `model.impossible_conditions()` | The statements' conditions that are forced to have probability 0 |
| `conflict.reason`, `conflict.loss` | The weighted combination of statements that shows the conflict |
| `conflict.minimal()` | A conflict from which no term can be left out. It solves a problem for each term |
| `distribution.outcomes()`, `.probability(question)`, `.meets(statement)` | Its worlds with their probabilities, and what it says of a question or a statement |
| `distribution.average(expectation)` | Its own average for the total, or none if it gives the condition no chance |
| `total_in(amounts, world)` | The list's total in that world |
| `fraction.to_float()` | The nearest float. A `Fraction` also has `add`, `sub`, `mul`, `div`, `complement` and `compare` |

### Reading a reason
Each term of a reason is a bet that its statement says doesn't lose on average. `w × [P(e | g) >= p]`
pays `w × (1 - p)` if `e` happens and `-w × p` if it doesn't, and is off unless `g` happens. With
`<=` it pays the opposite. `reason.payoff(world)` adds the bets up.

- A conflict's bets lose at least `loss` in every world, so the statements can't all be true.
- A bound's bets never pay more than the bet `1 × [question >= low]` (or `<= high`) does, so that one
  can't lose on average either.
- An expected total's bets never pay more than the total minus `low` (or `high` minus the total), and
  never gain where the condition doesn't happen.
- An impossible condition's bets never gain, and lose at least 1 in each world where it happens.

## Will my problem be slow?
The problem is NP-hard, and nothing limits a call's time or memory, so set your own limit if the
statements come from someone you don't trust.

**Count what's linked, and not the whole register.** Statements are linked by the names that they share.
`P(…)` also links all that it names. `E(…)` only links the names within one item or within its
condition, along with the items that share a name.

- Thousands of statements about separate things take seconds, and so does an expected total over them.
  A hard statement doesn't hold up a question that isn't linked to it.
- A few dozen linked statements usually take seconds at most, but from about 100 they can take minutes.
- A limit on unrelated amounts, or an expected total whose items share names, can be slow with only
  25 or 30 risks.

Find the row that's most like your problem. The times are rough, and are for one core.

| Your problem | What's quick | What's slow |
|-|-|-|
| **Separate statements** | | |
| Probabilities with six decimal places | 8,000 take 0.2 s and 50 MB, and 100,000 take 2 s and 600 MB. | With 17 digits, they take two or three times as much. |
| Unrelated denominators: 1/2, 1/3, 1/4, … | 3,000 take 0.3 s and 50 MB, and 8,000 take 2 s and 170 MB. | 20,000 take 16 s and 550 MB. |
| Those, beside much that's certain, such as `P(a or b) = 1` | Ranges with decimal ends avoid the cost. | 3,000 of each take 30 s and 3 GB. |
| `impossible_conditions` | Thousands of conditions take seconds. | |
| **Linked statements** | | |
| A chain of conditional ranges | 100 events take 3 s, if the numbers have 3 digits. | They take 22 s with 19 digits. |
| A chain or a tree of exact conditionals | | 100 take 25 s. |
| Conditionals on a common cause | 50 risks take 0.4 s. | 100 take 20 s. |
| A table of risks by scenarios that exclude each other | | 40 risks by 4 scenarios take 94 s, nearly all in `Model`. |
| A statement for every pair of events | 15 events take 5 s. | 18 take a minute. |
| Events that exclude each other | `P(at most 1 of (…)) = 1` takes under a second for 30. | Ruling out each pair of the 30 takes minutes. |
| Statements such as `P(a implies b) = 1` | | 300 take a minute, and 120 can take two if their names are written with `not`. |
| Random clauses, two for each event | | 60 events take 10 s, and 80 take over 90 s. |
| One statement about events that each have their own too | | 200 events can take over 30 s. |
| Many ranges for the same event | Give only the tightest. | 2,000 take two minutes. |
| Conditions that `model.example` gives no chance, which each linked question tries for `ruled_out` | A chain of 100 adds 0.3 s. 300 causes of one loss take 3 s. | A chain of 300 adds 10 s. |
| **The chance of many events** | | |
| Any of them | 400 take 0.3 s. 1,000 take a few seconds and 80 MB. | 2,000 take a minute and over 900 MB. |
| At least some number of them | A quarter of 100 takes 3 s. | At least 5 of 200 separate risks takes 39 s, and at least 11 takes over 150 s. |
| A fault tree, or any of many pairs | A tree of 100 events takes 2 s. 40 pairs across two chains take 1 s. | 100 separate pairs take two minutes. |
| Parts that share names in many ways, or events that group the same names differently | | The memory can double with every few parts. |
| An event that's built in code by wrapping it once for each name | Put them all in one `any_of` or `all_of`. | 3,000 names take 30 s. |
| **A limit on a total** | | |
| Unrelated amounts, with the limit at half of their sum, which is about the hardest | 24 risks take 1 s, and 28 take 5 s. | 32 take 40 s, and each two more nearly triple the time. |
| Amounts that are small multiples of one unit | 100 risks of 1 to 20 units take 5 s. | The amounts 1 to 300 take over a minute. |
| Risks with three levels of severity | 24 risks take 9 s. | 40 take over 150 s. |
| **An expected total** | | |
| Separate risks | 3,000 take 0.1 s, and 30,000 take 6 s. | 100,000 take over a minute. |
| Given an event that isn't linked to them | 300 risks take 0.1 s. | |
| Given a common cause, with a conditional for each risk | | 100 risks take 33 s. |
| Given that some risk happens | 100 risks take 2 s. | 200 take 45 s. |
| Given that the total passes a limit | 20 risks take 0.2 s. | It slows down as the limit does. |
| Items that share one name, such as `5 if a and storm` | | It's slow above about 150 risks, and 300 can take minutes. |
| Sites that are each open to two of several hazards | 36 sites and 12 hazards take 3 s. | 45 sites and 15 hazards take 45 s. |
| An item for every pair of risks | | 24 risks take 25 s, and 28 take over four minutes. |

[bench/main.stet](bench/main.stet) times many of these shapes at any size:

```sh
stet build bench/main.stet -o tmp/bench
tmp/bench vote 100
```

## How sure the answers are
In this folder, `stet prove` checks the proofs, and `stet test --scripts` runs the tests.

**These are proved,** for every call that returns:
- No distribution that meets the statements falls outside a probability's range, however its events
  are related.
- A limit such as `total(…) > 120` happens in just the worlds where the exact total meets it, so each
  rule here about events covers it too. `total_in` and `distribution.average` are exact.
- A `Conflict` is only reported if no distribution meets the statements, and an
  `ImpossibleCondition` only if none of those that do gives the condition a chance.
- The lower bound for an event is exactly one minus the upper bound for its opposite.
- A distribution's probabilities are exact fractions that add up to one.
- Every reason for a probability, a conflict or an impossible condition, however long, says what
  [Reading a reason](#reading-a-reason) says it does, in every world. Each term is one end of the
  statement that it names, with a weight above 0, and a conflict's `loss` is above 0. That's also so
  after `minimal`, and `payoff` gives exactly what the bets pay.
- A reason can't back a false answer, whoever made it, if its terms quote your statements with weights
  above 0 and it holds in every world. That covers expected totals too. So someone who checks both of
  those things needn't trust the solver.
- `impossible_conditions` lists only conditions of your statements that can't happen, each once.
- A range's `unknown_names` has each name in the question that no statement mentions, once, and no
  other name. That's so for an expected total too.
- A range's `ruled_out` lists only conditions of linked statements that can't happen, each once. That's
  so for an expected total too.
- `decimal_text` and `percent_text` round the low end down and the high end up, each by less than one
  unit in the last place. So an end that fits is exact, and the text leaves out nothing that the exact
  range has.
- Each of those ends has just the places asked for, a digit before the point, no separators or
  exponent, and a sign only if it's below 0.

The proofs are about your statements and question after they've been read. The only printed text that
they cover is the two ends in decimals or in percent. In them, a distribution has finitely many worlds,
with fractions for probabilities. They take the claims of Stet's own libraries as given.

**These are checked on every call,** by checks that are proved:
- Each example meets every statement, and gives the question exactly the bound's probability, so the
  range is the tightest.
- At each end of an expected total's range, the reason is made of your statements and holds in every
  world, and the example meets every statement and has exactly that average.
- From that check, it's proved that no distribution that meets the statements has an average outside
  the range, and that negating every amount just negates the two ends and swaps them.
- `impossible_conditions` misses none, and `ruled_out` misses none of a linked statement. For each
  condition that they leave out, they've found a distribution that meets the statements and gives that
  condition a chance.
- A `minimal` conflict needs every term. Without any one of them, some distribution meets the rest.
- Reducing a fraction doesn't change its value. Given that, `Fraction`'s arithmetic and `compare`
  are proved exact, as is turning a decimal's digits and exponent into a fraction.

The code that finds the examples isn't proved: that's the simplex method, the splitting of
statements into clusters, the joining of their examples, and the solving of an expected total in
pieces. A bug there could cause a panic or a call that never ends, but not a wrong range or a false
reason. The gcd that reduces fractions isn't proved either.

**These are only tested:**
- That calls finish without a panic, and that asking again gives the same examples and reasons.
- Reading text, including percentages, ratios and the limits on exponents and nesting, an error's
  line and column, and that no comment or quote hides anything beyond its own line.
- Printing exact ranges, examples, reasons and the notes about unknown names and ruled-out conditions.
- That the package can read back a range's ends in decimals or in percent.
- That `unknown_names` and `ruled_out` are in the order in which their items first appear.
- That separate statements take little time and memory, and don't hold up a question about others.
- That a fraction is in lowest terms, which `==` relies on, and `to_float`.
- That a conflict's weights are whole numbers, and the least in their proportions.

The tests also judge the examples and reasons for themselves, in every world of small random
problems, and compare reasons of over 100 terms with ones that are known in closed form.

## How it works
The linear program has a variable for each world, but only holds about one world for each
statement. The simplex method's prices say what a useful world would look like, and a quick climb
or a full branch-and-bound search finds one, until the search shows that there's none left.

Linked statements are solved together as a *cluster*, and a question only solves the clusters that it
mentions. The rest are only checked against its examples. An expected total is solved in *pieces*,
which are linked by the names that their events and statements share.
