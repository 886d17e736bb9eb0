# Notes

## Rules that must always hold
1. Each example distribution uses exact fractions, adds up to one and meets every statement.
2. Independence is never assumed: no distribution that meets my statements falls outside the range.
3. The range is the tightest there is: the example at each end gives my event exactly that chance.
4. The lower bound for an event is exactly one minus the upper bound for its opposite.
5. I'm told that my statements conflict only if they do, and the weighted combination shows it.
6. The numbers that I write are never rounded: 0.1 is exactly one tenth.
7. Every reason quotes my statements and holds in every world, so I can show it to someone else.
8. `impossible_conditions` lists each of my conditions that can't happen, once, and no other.
9. A range lists every name in my question that no statement mentions, and no other name.
10. No comment or quote hides anything beyond its own line.
11. No distribution that meets my statements has an average outside an expected total's range, and an
    example reaches each end.
12. The lowest expected total is exactly minus the highest for the same list with every amount negated.
13. Amounts are never rounded, so a total that's exactly at the limit is neither above nor below it.
14. A range in decimals or in percent still leaves out no distribution: its low end is rounded down and
    its high end up, never to the nearest. Only that text is rounded, and the bounds stay exact.
15. In that text, an end that fits in the places I ask for is exact. Any other is off by less than one
    unit in the last place, however many digits it has.
16. Each end in decimals or in percent is a number that the package can read.
17. A range lists every condition of a linked statement that can't happen, once, and no other.
18. Each example meets all of my statements, even those that the question doesn't use.
19. A hard statement that isn't linked to my question hardly adds to its time.

## Other rules
- A conditional statement says nothing when its condition has probability 0. `P(a | b) = 0.9` means
  `P(a and b) = 0.9 × P(b)`, so it doesn't conflict with `P(a | b) = 0.1`. They force `P(b)` to 0.
- A question may be conditional, whether it's `P(…)` or `E(…)`. Its range is over the distributions
  that give the condition some chance, and it's refused if there are none.
- Nothing limits a call's time. The owner wants no work limit and no second solver, since README.md's
  list of slow problems is enough.
- Any event may be asked about. A range's `unknown_names` has each name once, in the order in which
  they first appear, the event's or the list's before the condition's. A statement mentions each name
  in its event or its condition, even if it limits nothing. A name counts even if its amount is 0.
- A range's `ruled_out` holds events, and `impossible_conditions` gives their reasons. A name links
  statements wherever it's written, even in one that limits nothing, or with an amount of 0. A
  statement with no names is linked to nothing.
- Names are compared byte by byte, so the two ways to encode "é" make two names.
- A range in a statement includes both of its ends. `<` and `>` are refused, since a strict limit
  might leave a bound that no distribution reaches. A limit on a total may be strict.
- A range whose ends are out of order, or a probability outside 0 to 1, is a `ParseError` and not a
  `Conflict`. In code, building such a `Statement` panics.
- In text, an event can be nested at most 200 deep, and an exponent can be at most 9,999 either way.
  That's the exponent as it's written. More would let a short text overflow the stack or fill the
  memory. A `total(…)` adds one to the depth of the events in its list, and `E(…)`, like `P(…)`, adds
  none.
- Where a number's only fault is its exponent's size, the error names the limit, whether or not the
  number would be from 0 to 1. So it does for `1e10000`, but `1e-10000/0` gets "expected a number".
- `not`, `and`, `or`, `implies`, `always`, `never`, `at` and `exactly` need quotes to be names, as
  does a name that begins with a digit. Inside quotes, `""` stands for one quote.
- `total` only begins a limit where it has no quotes and `(` comes next. Anywhere else it's a name.
- `E(…)` has a call of its own to read it, so `parse_question` refuses it. Its list may be empty even
  if it has a condition, as in `E( | storm)`.
- An amount or a limit prints as a fraction in lowest terms, so 0.25 prints as 1/4.
- A range in decimals or in percent has 0 to 100 places, and any other number panics. Each end shows
  exactly that many, with no point if it's 0. It has a digit before the point, no separators and no
  exponent, and no sign if it shows only zeros.
- A comment ends at LF, at CR, or at any other of Unicode's line ends. A quoted name has to close
  before any of those, or it's a `ParseError` at the opening quote.
- In an error's line number, LF, CR and CR LF each count as one line end, and nothing else does.
- One byte order mark at the very start of a text is skipped, and takes no column. An error's `offset`
  still counts its bytes, so that it's a position in the caller's own text.
- The same statements and question always give the same examples and reasons. Where several would
  do, which one is given may change from one version to the next.
- A term's `statement` is its position in the caller's list, counted from 0.
- Two conditions are the same to `impossible_conditions` and `ruled_out` only if they parse alike, so
  `a and b` and `b and a` are both listed.
- A conflict's weights are the least whole numbers in their proportions.
