# Reviews

## 2027-01-09, at 941ce1a
I found no wrong answer, and no panic on any text. I found four cases that take minutes where seconds
would do. The owner accepts the slow problems that README.md lists, but these aren't among them, and
the first two contradict it. Times are from a `stet build` caller, with a core for each run.

### What I tried
- 60,000 random models of up to 14 names, with over 300,000 answers. They had conditions, counts,
  limits with ties, conflicts, and amounts from 1e-400 to 1e400. A separate Python program checked
  each example, and each reason in every world (or in 20 of them, above 6 names). It also checked the
  decimals at 0, 2 and 100 places, and the percentages at 0 and 100.
- About 50 odd texts: forms of numbers, huge exponents and counts, commas in numbers, Unicode's line
  ends, byte order marks, other scripts, and nesting at the limit.
- About 150 registers of realistic shapes, from 12 to 50,000 names, changing one thing at a time.

### Bugs, worst first
1. **`impossible_conditions` takes minutes on statements about separate things.**
   - Input: for each i from 0 to 1999, `P(cause{i}) <= 0.1` and
     `P(loss{i} | cause{i}) in [0.2, 0.4]`. Then call `model.impossible_conditions()`.
   - Right: an empty list, in seconds. No two pairs share a name, and README.md says that "thousands
     about separate things take seconds". It also sends users to this call to find their slips.
   - Seen: the empty list after 143 to 152 s, though the model is built in 3 s. 500 pairs take 3 s,
     and 1,000 take 22 s. With `P(cause{i}) in [0.01, 0.1]` in their place, the call takes 1 ms.
2. **One stated limit holds up every later question, even one about something else.**
   - Input: `P(x) = 0.5` and `P(total(A0 if e0, …, A35 if e35) > L) <= 0.5`, where Ai is
     7^(i + 20) mod 99999989, and L is half of their sum, rounded down. Then ask for `P(x)`, twice.
   - Right: `[1/2, 1/2]` at once. `x` is linked to nothing, and README.md says that "a question only
     uses the clusters that it mentions". It warns that such a limit is slow, which covers the 73 s
     to build the model, but not the questions.
   - Seen: the right range, after 140 s each time. With 32 amounts, it's 8 s each time.
3. **The chance that several of 200 separate risks happen takes minutes.**
   - Input: for each i from 0 to 199, `P(e{i}) = {1 + i % 20}/1000`. Then ask for
     `P(at least 11 of (e0, …, e199))`, or `P(total(100 if e0, …, 100 if e199) > 1000)`.
   - Right: `[0, 21/110]`, in seconds. The high end is just the probabilities' sum over 11, and "at
     least 1" of the same events takes 0.1 s.
   - Seen: the right range, after 270 to 300 s. "At least 3" takes 14 s, and "at least 5" takes 58 s.
     With 300 risks there was no answer in 7 minutes. README.md only times a count of 100, at 3 s.
   - Perhaps the same: with `P(e{i}) = {1 + 7 * i % 50}/1000` and `P(c{i}) = {1 + 11 * i % 50}/1000`
     for i from 0 to 99, `P(e0 and c0 or … or e99 and c99)` takes 161 s to give `[0, 1]`.
4. **An expected loss given a common cause takes minutes, below the size that README.md warns of.**
   - Input: `P(storm) = 0.2`, and for each i from 0 to 139, `P(e{i} | storm) in [0.1, 0.{2 + i % 7}]`.
     Then ask for `E(1 if e0, …, 1 if e139 | storm)`.
   - Right: `[14, 70]`, in seconds, since it only adds up the statements' own ends.
   - Seen: the right range, after 105 s. With the amounts `1 + 37 * i % 101` it takes 185 s, and 46 s
     for just 100 risks. README.md's warning begins at "more than about 150" linked risks.

### Named gaps, for the owner to decide
- **Two conditionals that disagree make a risk vanish, and the range doesn't say so.** With
  `P(outage | flood) = 0.9`, `P(outage | flood) = 0.85` and `P(flood) <= 0.2`, there's no conflict,
  and `E(1000000 if flood)` prints as `[0.00, 0.00]`. That's the documented rule, but only a caller
  who thinks to ask `impossible_conditions` finds out. Should a range carry a note, as it does for
  unknown names?
- **A name that's misspelled in a statement gets no note.** With `P(flood) = 0.1` and
  `P(flod and fire) = 0.5`, `P(flood and fire)` is `[0, 1/10]`. Spelled rightly, they conflict.
- **An event that's built in code can overflow the stack.** 100,000 levels of `:opposite` work, and a
  million panic. Text can't do that, and I doubt that a user would.

## 2027-01-09, at f49b1f2
This second look went where the first didn't. I found no wrong answer. I found five more cases that
take minutes, and two of them also take about 14 GB. None is in README.md's list of slow problems, and
bugs 2 and 3 contradict it. Times are from a `stet build` caller that got the package by `stet add`,
with a core for each run.

### What I tried
- About 80,000 random models of up to 45 statements on up to 9 topics, built from a known
  distribution, some with false statements mixed in. A separate Python program checked 208,000 ranges:
  that each had the known answer in it, that its examples were right and listed no world twice, and
  that its reasons held in every world (or in 10 of them, above 6 names).
- The 23,000 conflicts among those, before and after `minimal`: their terms, their loss, that the
  weights were the least whole numbers, and that each term of a minimal one was needed.
- `to_float` on 20,000 fractions, with ties and at both ends of a float's range. All matched Python's.
- Text at the nesting limit, and one statement about thousands of names, inside a task and as
  JavaScript and Wasm.
- About 250 timed registers, with an eye on memory too: several causes, levels of severity, scenarios,
  two registers in one question, and probabilities with 17 digits or as small as 1e-16.

### Bugs, worst first
1. **A question across two small registers fills the memory.**
   - Input: for each i from 0 to 39, `P(e{i}) = 0.01` and `P(f{i}) = 0.01`. For each i from 0 to 38,
     `P(e{i + 1} | e{i}) <= 0.9` and `P(f{i + 1} | f{i}) <= 0.9`. Then ask for the `or` of the 40 events
     `e{i} and f{7 * i % 40}`, as in `P(e0 and f0 or e1 and f7 or …)`.
   - Right: `[0, 2/5]`, in seconds. All 80 events can be apart, or each pair can happen together and
     apart from the rest. The conditionals change nothing, and without them it takes 0.5 s.
   - Seen: no answer. I stopped it after 90 s, when it had reached 14 GB. With 30 in place of 40, it
     gives the right range after 150 s, in 1 GB. Pairing `e{i}` with `f{i}` takes 3 s and 4 MB.
2. **Thousands of separate statements take minutes and gigabytes, if their probabilities differ.**
   - Input: for each i from 0 to 7999, `P(e{i}) = {i + 1}/1000000`. Then ask for `P(e0 and e1)`.
   - Right: `[0, 1/1000000]`, in seconds. README.md says that "thousands about separate things take
     seconds", and that "a question only uses the clusters that it mentions".
   - Seen: the right range, after 52 s for the model and 105 s for the question, in 13.8 GB. 5,000
     take 60 s and 5.7 GB in all, and 3,000 take 22 s and 2 GB. If all 8,000 are 0.001, the model takes
     17 s and the question 0.2 s, in 50 MB.
3. **An expected loss over 51 sites takes minutes, if each is open to two hazards.**
   - Input: with n = 17, `P(h{j}) = 0.05` for each j below n, and `P(e{i}) = 0.01` for each i below 3n.
     Ask for `E(…)` of the 3n items `A if e{i} and (h{i % n} or h{(7 * i + i / n + 1) % n})`, where A
     is `1000 * (1 + 37 * i % 101)`, and `/` rounds down.
   - Right: `[0, 25840]`, in seconds. The sites can fail only when no hazard happens, or only when all
     do, which gives 1% of the amounts' sum. README.md's warning begins at "more than about 150" linked
     risks, and this has 68 names.
   - Seen: the right range, after 346 s. It takes 3 s with n = 12, and 49 s with 15. With 20 there was
     no answer in 8 minutes.
   - Perhaps the same: with `P(e{i}) = {1 + 7 * i % 50}/1000` for just 28 names, the expected number of
     pairs, `E(1 if e1 and e0, 1 if e2 and e0, …)`, had no answer in 280 s. With 24 it takes 25 s.
4. **A limit on 40 risks takes minutes, if each has three levels of severity.**
   - Input: for each i from 0 to 39, `P(lo{i}) = 0.1`, `P(mid{i}) = 0.05`, `P(hi{i}) = 0.01` and
     `P(at most 1 of (lo{i}, mid{i}, hi{i})) = 1`. Then ask for
     `P(total(1 if lo0, 3 if mid0, 10 if hi0, …, 10 if hi39) > 80)`.
   - Right: `[0, 14/81]`, in seconds. The high end is the expected total, 14, over 81. README.md gives
     5 s for 100 risks whose amounts are small multiples of one unit, with one statement each.
   - Seen: the right range, after 218 to 266 s. 24 risks, with a limit of 48, take 9 s. This may share
     a cause with the first review's bug 3.
5. **A table of 50 risks by 4 scenarios takes minutes to become a model.**
   - Input: `P(exactly 1 of (s0, s1, s2, s3)) = 1` after `P(s{j}) = 1/4` for each j from 0 to 3. Then,
     for each i from 0 to 49 and each j, `P(e{i} | s{j}) = 0.0{1 + (i + j) % 8}`. Call `Model`.
   - Right: a model, in seconds. The scenarios exclude each other, so no such table can conflict.
     README.md gives 20 s for as many conditionals on one common cause, with a question.
   - Seen: a model after 364 s, which then answers `P(e0)` in 0.05 s. 40 risks take 89 s.

### Smaller things, for the owner to decide
- **Built as Wasm, a wide event runs out of stack.** `P(e0 or … or e3999) = 0.3`, with the question
  `P(e0)`, stops with `Depth`, though the text has no nesting. 2,000 names work there, 4,000 work as
  JavaScript, and 30,000 work in a native task.
- **An event that was read may print as text that's refused.** `b or c and (`, 101 times around `a`,
  is read, but prints with parentheses that pass the limit of 200. I doubt that a user would meet it.
- **Long decimals slow a chain down tenfold.** A chain of 100 conditional ranges takes 4 s with 3
  digits, as README.md says, and 44 s with about 19, much as a spreadsheet would export them.
