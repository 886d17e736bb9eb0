# Notes

## Rules that must always hold
1. Each example distribution uses exact fractions, adds up to one and meets all of my statements, even
   those that the question doesn't use.
2. Independence is never assumed: no distribution that meets my statements has a probability or an
   expected total outside its range.
3. The range is the tightest there is: the example at each end has exactly that probability or total.
4. The lower bound for an event is exactly one minus the upper bound for its opposite. The lowest
   expected total is exactly minus the highest for the same list with every amount negated.
5. I'm told that my statements conflict only if they do, and the weighted combination shows it.
6. Every reason quotes my statements and holds in every world, so I can show it to someone else.
7. The numbers that I write are never rounded. So 0.1 is exactly one tenth, and a total that's exactly
   at the limit is neither above nor below it.
8. `impossible_conditions` lists each of my conditions that can't happen, once, and no other. A range
   does the same for the conditions of the statements that are linked to my question.
9. A range lists every name in my question that no statement mentions, once, and no other name.
10. No comment or quote hides anything beyond its own line.
11. A range in decimals or in percent still leaves out no distribution: its low end is rounded down and
    its high end up, never to the nearest. An end that fits in the places I ask for is exact, and any
    other is off by less than one unit in the last place, however many digits it has. The package can
    read each end. Only that text is rounded, and the bounds stay exact.
12. A hard statement that isn't linked to my question hardly adds to its time.

## Other rules
- A conditional question's range, whether it's `P(…)` or `E(…)`, is over the distributions that give
  the condition some chance.
- The owner wants no work limit and no second solver, since README.md's warnings about speed are enough.
- A name counts wherever it's written: in an event or a condition, in a statement that limits nothing,
  or with an amount of 0. That goes for mentioning a name, for linking and for `unknown_names`. A
  statement with no names is linked to nothing.
- `unknown_names` is in the order in which the names first appear, the event's or the list's before the
  condition's.
- Names are compared byte by byte, so the two ways to encode "é" make two names.
- Two conditions are the same to `impossible_conditions` and `ruled_out` only if they parse alike, so
  `a and b` and `b and a` are both listed.
- A range in a statement includes both of its ends. `<` and `>` are refused, since a strict end might
  leave a bound that no distribution reaches.
- A range whose ends are out of order, or a probability outside 0 to 1, is a `ParseError` and not a
  `Conflict`. In code, building such a `Statement` panics.
- Towards the limit on nesting, a `total(…)` adds one to the depth of the events in its list, and
  `E(…)`, like `P(…)`, adds none.
- An exponent can be at most 9,999 either way, as it's written. More would let a short text fill the
  memory.
- Where a number's only fault is its exponent's size, the error names the limit, whether or not the
  number would be from 0 to 1. So it does for `1e10000`, but `1e-10000/0` gets "expected a number".
- `not`, `and`, `or`, `implies`, `always`, `never`, `at` and `exactly` need quotes to be names, as
  does a name that begins with a digit. Inside quotes, `""` stands for one quote.
- `total` only begins a limit where it has no quotes and `(` comes next.
- `parse_question` refuses `E(…)`. Its list may be empty even if it has a condition, as in
  `E( | storm)`.
- An amount or a limit prints as a fraction in lowest terms, so 0.25 prints as 1/4.
- To 0 places, an end in decimals or in percent has no point. An end that shows only zeros has no sign.
- A comment ends at LF, at CR, or at any other of Unicode's line ends. A quoted name that hasn't closed
  by then is a `ParseError` at the opening quote.
- In an error's line number, LF, CR and CR LF each count as one line end, and nothing else does.
- A byte order mark at the start of a text takes no column. An error's `offset` still counts its bytes,
  so that it's a position in the caller's own text.
- Where several examples or reasons would do, which one is given may change from one version to the
  next.
- A term's `statement` is its position in the caller's list, counted from 0.
