// Runs the largest easy problems, each within a limit on its CPU time and memory. The tests have
// smaller ones of the same kinds.

import ../tests/helpers { answer, ask, hard_limit, model_of, within_limits }

data WrongAnswer { found: Text, expected: Text }

fn main() {
  decimals = List.filled_by(8_000, n => "P(e{n}) = {n + 1}/1000000").join("\n")
  check("[0, 1/1000000]", () => answer(decimals, "P(e0 and e1)"))

  odds_against = List.filled_by(8_000, n => "P(e{n}) = 1/{n + 2}").join("\n")
  check("[0, 1/3]", () => answer(odds_against, "P(e0 and e1)"), megabytes: 800)

  limited = model_of("P(x) = 0.5  P({hard_limit(32)}) <= 0.5")
  check("[1/2, 1/2] [5, 5]\n".repeat(50), time: 1s, work: () => {
    List.filled_by(50, _ => "{ask(limited, "P(x)")} {ask(limited, "E(10 if x)")}\n").join("")
  })
}

fn check<E: Copy>(
  expected: Str,
  work: fn() -> Text fails E,
  time: Duration = 120s,
  megabytes: Size = 200,
) {
  found = within_limits(time, megabytes, () => work())
  if found != expected { fail WrongAnswer { found, expected } }
}
