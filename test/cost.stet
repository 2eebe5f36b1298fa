// Checks that a search's time and memory don't grow with the square of a run, a state or a budget.

import parted { Budget, Request, Value }
import tasks
import /src/testing/limited { run_cases }
import /src/testing/unchecked { search_runs }

// Each search here needs only a small share of this time, and of this memory.
const limits = tasks.Limits { cpu: :total(10s), memory: 1 << 30 }

// Each shape holds `size` flags. A chain has just one, at its far end.
type Shape = list | ids | entities | unordered | chain

data Case {
  shape: Shape,
  size: Size,
  length: Size = 2,
  budget: Budget,
  // Otherwise only the last flag differs.
  do_all_differ: Bool = false,
  has_patterns: Bool = false,
}

// The patterns watch every flag, and look through the whole state for something that isn't there.
fn Case.first_request(self) -> Request {
  if not @has_patterns { return Request.whole_run(@budget) }

  flags: Text = match @shape {
    :list | :unordered => "[*]"
    :ids => "*"
    :entities => "boats.*.flag"
    :chain => "next" + ".next".repeat(@size - 1)
  }

  Request.with_patterns(watch: [flags], set_aside: ["{flags}.clock"], budget: @budget)
}

fn Case.state(self, is_off: Bool) -> Value {
  flags = List.filled_by(@size, at => Value.bool(is_off and (@do_all_differ or at == @size - 1)))
  match @shape {
    :list => :list(flags)
    :ids => :record(List.filled_by(@size, at => ("boat{at}", flags[at])))
    :entities => {
      boats = List.filled_by(@size, at => ("boat{at}", Value.record([("flag", flags[at])])))
      :record([("boats", :record(boats))])
    }
    :unordered => :unordered(flags)
    :chain => {
      var link = Value.bool(is_off)
      for _ in 0..@size { link = :record([("next", link)]) }
      link
    }
  }
}

fn Case.difference_count(self) -> Int {
  if @do_all_differ and @shape is :list | :ids | :entities { @size } else { 1 }
}

// The right side is off from halfway through its run.
fn Case.is_solved(self) -> Bool {
  outcome = search_runs(@first_request(), @length, (side, step) => {
    @state(side is :right and step >= @length / 2)
  })

  outcome is :diverged(found)
    and found.step == @length / 2
    and found.differences.size == @difference_count()
}

fn main() -> u8 {
  var cases = List<Case>()
  for checkpoints in [2, 256, 10_000, 500_000] {
    cases.push(Case { shape: :list, size: 1, length: 2_000_000, budget: Budget { checkpoints } })
  }

  for shape in Shape.all {
    size = if shape is :chain { 10_000 } else { 100_000 }
    for parts in [1, 256, 400_000] {
      for do_all_differ in [false, true] {
        cases.push(Case { shape, size, budget: Budget { parts }, do_all_differ })
      }
    }
  }

  cases.push(Case { shape: :chain, size: 100_000, budget: Budget {} })
  cases += cases.map(case => Case { ..case, has_patterns: true })
  run_cases(cases, limits, case => case.is_solved())
}
