# Reviews

## 2027-01-09, at 941ce1a
I found no wrong answer, and no panic on any text. I found four cases that take minutes where seconds
would do. The owner accepts the slow problems that README.md lists, but these aren't among them, and
the first two contradict it. Times are from a `stet build` caller, with a core for each run.

### What I tried
- 60,000 random models of up to 14 names, with over 300,000 answers. They had conditions, counts,
  limits with ties, conflicts, and amounts from 1e-400 to 1e400. A separate Python program checked
  each example, and each reason in every world (or in 20 of them, above 6 names). It also checked the
  decimals at 0, 2 and 100 places, and the percentages at 0 and 100.
- About 50 odd texts: forms of numbers, huge exponents and counts, commas in numbers, Unicode's line
  ends, byte order marks, other scripts, and nesting at the limit.
- About 150 registers of realistic shapes, from 12 to 50,000 names, changing one thing at a time.

### Bugs, worst first
1. **`impossible_conditions` takes minutes on statements about separate things.**
   - Input: for each i from 0 to 1999, `P(cause{i}) <= 0.1` and
     `P(loss{i} | cause{i}) in [0.2, 0.4]`. Then call `model.impossible_conditions()`.
   - Right: an empty list, in seconds. No two pairs share a name, and README.md says that "thousands
     about separate things take seconds". It also sends users to this call to find their slips.
   - Seen: the empty list after 143 to 152 s, though the model is built in 3 s. 500 pairs take 3 s,
     and 1,000 take 22 s. With `P(cause{i}) in [0.01, 0.1]` in their place, the call takes 1 ms.
2. **One stated limit holds up every later question, even one about something else.**
   - Input: `P(x) = 0.5` and `P(total(A0 if e0, …, A35 if e35) > L) <= 0.5`, where Ai is
     7^(i + 20) mod 99999989, and L is half of their sum, rounded down. Then ask for `P(x)`, twice.
   - Right: `[1/2, 1/2]` at once. `x` is linked to nothing, and README.md says that "a question only
     uses the clusters that it mentions". It warns that such a limit is slow, which covers the 73 s
     to build the model, but not the questions.
   - Seen: the right range, after 140 s each time. With 32 amounts, it's 8 s each time.
3. **The chance that several of 200 separate risks happen takes minutes.**
   - Input: for each i from 0 to 199, `P(e{i}) = {1 + i % 20}/1000`. Then ask for
     `P(at least 11 of (e0, …, e199))`, or `P(total(100 if e0, …, 100 if e199) > 1000)`.
   - Right: `[0, 21/110]`, in seconds. The high end is just the probabilities' sum over 11, and "at
     least 1" of the same events takes 0.1 s.
   - Seen: the right range, after 270 to 300 s. "At least 3" takes 14 s, and "at least 5" takes 58 s.
     With 300 risks there was no answer in 7 minutes. README.md only times a count of 100, at 3 s.
   - Perhaps the same: with `P(e{i}) = {1 + 7 * i % 50}/1000` and `P(c{i}) = {1 + 11 * i % 50}/1000`
     for i from 0 to 99, `P(e0 and c0 or … or e99 and c99)` takes 161 s to give `[0, 1]`.
4. **An expected loss given a common cause takes minutes, below the size that README.md warns of.**
   - Input: `P(storm) = 0.2`, and for each i from 0 to 139, `P(e{i} | storm) in [0.1, 0.{2 + i % 7}]`.
     Then ask for `E(1 if e0, …, 1 if e139 | storm)`.
   - Right: `[14, 70]`, in seconds, since it only adds up the statements' own ends.
   - Seen: the right range, after 105 s. With the amounts `1 + 37 * i % 101` it takes 185 s, and 46 s
     for just 100 risks. README.md's warning begins at "more than about 150" linked risks.

### Named gaps, for the owner to decide
- **Two conditionals that disagree make a risk vanish, and the range doesn't say so.** With
  `P(outage | flood) = 0.9`, `P(outage | flood) = 0.85` and `P(flood) <= 0.2`, there's no conflict,
  and `E(1000000 if flood)` prints as `[0.00, 0.00]`. That's the documented rule, but only a caller
  who thinks to ask `impossible_conditions` finds out. Should a range carry a note, as it does for
  unknown names?
- **A name that's misspelled in a statement gets no note.** With `P(flood) = 0.1` and
  `P(flod and fire) = 0.5`, `P(flood and fire)` is `[0, 1/10]`. Spelled rightly, they conflict.
- **An event that's built in code can overflow the stack.** 100,000 levels of `:opposite` work, and a
  million panic. Text can't do that, and I doubt that a user would.
