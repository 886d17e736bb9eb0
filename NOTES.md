# Notes

## Open questions about the spec
- **What does a conditional statement say when its condition never happens?** Here it says nothing:
  `P(a | b) = 0.9` means `P(a and b) = 0.9 × P(b)`, which a distribution with `P(b) = 0` meets. If
  it also meant `P(b) > 0`, some ranges would have ends that no distribution reaches, and the spec
  asks for a distribution at each end. So `P(a | b) = 0.9` and `P(a | b) = 0.1` don't conflict by
  themselves. They force `P(b)` to 0.
- **May a question be conditional too?** Here it may. Its range is over the distributions that give
  the condition some chance, and it's refused if there are none.
- **How large a problem has to be quick?** The spec gives no size, and nothing limits a call's time
  or memory. Some 100 to 300 linked statements can take minutes, as README.md lists. The alternatives
  are a limit on work that a call can fail with, or a first pass in floats, which is a new solver.
- **May a quoted name run over several lines?** Here it may, so that any name can be printed and read
  back. But then `P("a) = 0.1` on one line and `P(b") = 0.2` on the next are one statement about one
  odd name, with no warning. Refusing that would need some way to write a line end in a name.
- **Should a question about a name that no statement mentions be refused?** Here the name is unknown,
  so a slip such as `Storm` for `storm` gives a wider range with no warning. Names are compared byte
  by byte, so the two ways to encode "é" also make two names.

## Rules that must always hold
1. Each example distribution uses exact fractions, adds up to one and meets every statement.
2. Independence is never assumed: no distribution that meets my statements falls outside the range.
3. The range is the tightest there is: the example at each end gives my event exactly that chance.
4. The lower bound for an event is exactly one minus the upper bound for its opposite.
5. I'm told that my statements conflict only if they do, and the weighted combination shows it.
6. The numbers that I write are never rounded: 0.1 is exactly one tenth.
7. Every reason quotes my statements and holds in every world, so I can show it to someone else.
8. `impossible_conditions` lists each of my conditions that can't happen, once, and no other.

## Other rules
- A range in a statement includes both of its ends. `<` and `>` are refused, since a strict limit
  might leave a bound that no distribution reaches.
- A range whose ends are out of order, or a probability outside 0 to 1, is a `ParseError` and not a
  `Conflict`. In code, building such a `Statement` panics.
- In text, an event can be nested at most 200 deep, and an exponent can be at most 9,999 either way.
  That's the exponent as it's written. More would let a short text overflow the stack or fill the
  memory.
- `not`, `and`, `or`, `implies`, `always`, `never`, `at` and `exactly` need quotes to be names, as
  does a name that begins with a digit. Inside quotes, `""` stands for one quote.
- A comment ends at LF, at CR, or at any other of Unicode's line ends.
- The same statements and question always give the same examples and reasons. Where several would
  do, which one is given may change from one version to the next.
- A term's `statement` is its position in the caller's list, counted from 0.
- Two conditions are the same to `impossible_conditions` only if they parse alike, so `a and b` and
  `b and a` are both listed.
- A conflict's weights are the least whole numbers in their proportions.
