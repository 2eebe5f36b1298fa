// Runs a script's cases under limits of time and memory.

import tasks

// Tries every case, prints those that go wrong, and returns the script's exit code.
pub fn run_cases<Case: Shown, E: Copy>(
  cases: [Case],
  limits: tasks.Limits,
  is_solved: fn(Case) -> Bool fails E,
) -> u8 fails E {
  var code: u8 = 0
  for case in cases {
    problem = problem_with(limits, () => is_solved(case)) else continue
    Console.print("{case}: {problem}")
    code = 1
  }

  code
}

fn problem_with<E: Copy>(limits: tasks.Limits, is_solved: fn() -> Bool fails E) -> Text? fails E {
  passes = tasks.isolated(limits: limits, () => is_solved()) catch tasks.StopReport(report) {
    return "{report}"
  }

  if passes { none } else { "wrong outcome" }
}
