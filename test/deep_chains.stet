// Checks that a search of a deep chain of records stays under 1 GB, however many of them differ.

import parted { Budget, Outcome, Recorder, Recording, Request, Side, Value }
import tasks

const limits = tasks.Limits { cpu: :total(30s), memory: 1_000_000_000 }

// From step 2, the right's `value` is 1 in the innermost `differing` records.
data Case {
  size: Size,
  differing: Size,
  may_fail: Bool = false,
  // Whether it's 1 in all the others too at step 3, which only the spread shows.
  does_spread: Bool = false,
  // The name of the field that holds the next record.
  next: Text = "next",
  budget: Budget = Budget {},
}

fn Case.record(self, side: Side, request: Request) -> Recording {
  var recorder = Recorder.new(request)
  for step in 0..4 {
    if not recorder.wants(step) { continue }

    var link = Value.nothing
    for at in 0..@size {
      is_off = side is :right and step >= 2 and (at < @differing or (@does_spread and step == 3))
      link = :record([("value", :int(Int(is_off))), (copy @next, link)])
    }

    recorder.record(step, link)
  }

  recorder.recording()
}

fn Case.search(self) -> Outcome {
  whole = Request.whole_run(@budget)
  parted.locate(@record(:left, whole), @record(:right, whole), (side, request) => {
    @record(side, request)
  })
}

fn Case.is_solved(self) -> Bool {
  outcome = @search() catch e { return @may_fail and "{e}".contains("parted at step 2,") }
  outcome is :diverged(found) and found.step == 2 and found.differences.size == @differing
}

fn Case.passes(self) -> Bool {
  is_solved = tasks.isolated(limits: limits, () => @is_solved()) catch tasks.StopReport(report) {
    Console.print("{self}: {report}")
    return false
  }

  if not is_solved { Console.print("{self}: wrong outcome") }
  is_solved
}

fn main() -> u8 {
  var cases: List<Case> = [
    Case { size: 2000, differing: 2000 },
    Case { size: 100_000, differing: 1 },
  ]
  for size in [1000, 2400, 5000, 20_000, 100_000] {
    cases.push(Case { size, differing: 1, does_spread: true })
    for next in ["n", "next", "n".repeat(200)] {
      cases.push(Case { size, differing: size, next, may_fail: true })
    }
  }

  for differing in [25, 2000] {
    cases.push(Case { size: 100_000, differing, may_fail: true })
  }

  // With enough parts, each level has a place in the spread and in the last replay too.
  cases += cases.map(case => Case { ..case, budget: Budget { parts: 400_000 } })
  if cases.count(case => not case.passes()) == 0 { 0 } else { 1 }
}
