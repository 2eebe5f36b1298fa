// Checks that a search of a deep chain of records stays under 1 GB, however many of them differ.

import parted { Budget, Request, Side, Value }
import tasks
import /src/testing/limited { run_cases }
import /src/testing/unchecked { search_runs }

const limits = tasks.Limits { cpu: :total(30s), memory: 1_000_000_000 }

// From step 2, the right's `value` is 1 in the innermost `differing` records.
data Case {
  size: Size,
  differing: Size,
  may_fail: Bool = false,
  // Whether it's 1 in all the others too at step 3, which only the spread shows.
  does_spread: Bool = false,
  // The name of the field that holds the next record.
  next: Text = "next",
  budget: Budget = Budget {},
}

fn Case.state(self, side: Side, step: Int) -> Value {
  var link = Value.nothing
  for at in 0..@size {
    is_off = side is :right and step >= 2 and (at < @differing or (@does_spread and step == 3))
    link = :record([("value", :int(Int(is_off))), (copy @next, link)])
  }

  link
}

fn Case.is_solved(self) -> Bool {
  whole = Request.whole_run(@budget)
  outcome = search_runs(whole, 4, (side, step) => @state(side, step)) catch e {
    return @may_fail and "{e}".contains("parted at step 2,")
  }

  outcome is :diverged(found) and found.step == 2 and found.differences.size == @differing
}

fn main() -> u8 {
  var cases: List<Case> = [
    Case { size: 2000, differing: 2000 },
    Case { size: 100_000, differing: 1 },
  ]
  for size in [1000, 2400, 5000, 20_000, 100_000] {
    cases.push(Case { size, differing: 1, does_spread: true })
    for next in ["n", "next", "n".repeat(200)] {
      cases.push(Case { size, differing: size, next, may_fail: true })
    }
  }

  for differing in [25, 2000] {
    cases.push(Case { size: 100_000, differing, may_fail: true })
  }

  // With enough parts, each level has a place in the spread and in the last replay too.
  cases += cases.map(case => Case { ..case, budget: Budget { parts: 400_000 } })
  run_cases(cases, limits, case => case.is_solved())
}
