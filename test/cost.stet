// Checks that a search's time and memory don't grow with the square of a run, a state or a budget.

import parted { Budget, Recorder, Recording, Request, Value }
import tasks

// Each search here needs under a tenth of this time, and under half of this memory.
const limits = tasks.Limits { cpu: :total(10s), memory: 512 << 20 }

table Shape | size: Int {
  flag      | 1
  ids       | 200_000
  chain     | 10_000
}

// If `is_off`, the last item differs.
fn Shape.state(self, is_off: Bool) -> Value {
  last = @size - 1
  match self {
    :flag => :bool(is_off)
    :ids => :record(List.filled_by(@size, at => ("boat{at}", Value.bool(is_off and at == last))))
    :chain => {
      var link = Value.bool(is_off)
      for _ in 0..@size { link = :record([("next", link)]) }
      link
    }
  }
}

data Case { shape: Shape, length: Size = 2, budget: Budget = Budget {} }

// The right side is off from halfway through its run.
fn Case.record(self, is_right: Bool, request: Request) -> Recording {
  var recorder = Recorder.new(request)
  for step in request.steps.first..min(@length, request.steps.last + 1) {
    recorder.record(step, @shape.state(is_right and step >= @length / 2))
  }

  recorder.recording()
}

fn Case.is_solved(self) -> Bool {
  whole = Request.whole_run(@budget)
  outcome = parted.locate(@record(false, whole), @record(true, whole), (side, request) => {
    @record(side is :right, request)
  })

  outcome is :diverged(found) and found.step == @length / 2 and found.differences.size == 1
}

fn Case.passes(self) -> Bool {
  is_solved = tasks.isolated(limits: limits, () => @is_solved()) catch tasks.StopReport(report) {
    Console.print("{self}: {report}")
    return false
  }

  if not is_solved { Console.print("{self}: wrong outcome") }
  is_solved
}

fn main() -> u8 {
  cases = [
    Case { shape: :flag, length: 2_000_000, budget: Budget { checkpoints: 500_000 } },
    Case { shape: :ids, budget: Budget { parts: 400_000 } },
    Case { shape: :chain },
  ]

  if cases.count(case => not case.passes()) == 0 { 0 } else { 1 }
}
