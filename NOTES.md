# Notes

## Open questions about the spec
- **What does a conditional statement say when its condition never happens?** Here it says nothing:
  `P(a | b) = 0.9` means `P(a and b) = 0.9 × P(b)`, which a distribution with `P(b) = 0` meets. If
  it also meant `P(b) > 0`, some ranges would have ends that no distribution reaches, and the spec
  asks for a distribution at each end. So `P(a | b) = 0.9` and `P(a | b) = 0.1` don't conflict by
  themselves. They force `P(b)` to 0.
- **May a question be conditional too?** Here it may. Its range is over the distributions that give
  the condition some chance, and it's refused if there are none.

## Rules that must always hold
1. Each example distribution uses exact fractions, adds up to one and meets every statement.
2. Independence is never assumed: no distribution that meets my statements falls outside the range.
3. The range is the tightest there is: the example at each end gives my event exactly that chance.
4. The lower bound for an event is exactly one minus the upper bound for its opposite.
5. I'm told that my statements conflict only if they do, and the weighted combination shows it.
6. The numbers that I write are never rounded: 0.1 is exactly one tenth.
