// Ranges of names that are numeric ids, in patterns and in reports.

import parted { Request, Side, Value }
import ./searches { lines_of, parted_at, places_of, search_runs, search_states }

// Each unit is 0, unless it's one of `changed`.
fn units(count: Size, changed: [Int]) -> Value {
  :record([
    ("units", :record(List.filled_by(count, id => ("{id}", Value.int(Int(changed.has(id))))))),
  ])
}

test "a range covers an id between its ends, though it has fewer digits than one" {
  range = each("units.(1 to 20)", "units.(5 to 20)")
  (left, right) = (units(200, []), units(200, [7]))
  expect lines_of(parted_at(3, search_states(left, right, Request.with_patterns(watch: [range]))))
    == ["units.7: 0 on the left, 1 on the right"]
  expect search_states(left, right, Request.with_patterns(set_aside: [range])) is :agreed(_, _)
}

test "a range doesn't cover a larger id that starts with the same digit" {
  range = "units.(1 to 20)"
  (left, right) = (units(200, []), units(200, [150]))
  outcome = search_states(left, right, Request.with_patterns(set_aside: [range]))
  expect places_of(parted_at(3, outcome)) == ["units.150"]
  expect search_states(left, right, Request.with_patterns(watch: [range])) is :agreed(_, _)
}

test "a range from a larger id to a smaller one is backward" {
  expect Request.with_patterns(watch: ["units.(20 to 5)"]) fails :backward_range("units.(20 to 5)")
}

test "a range of ids that a report prints can be watched" {
  set_time_limit(120s)
  (same, early, late) = (units(2000, []), units(2000, [7]), units(2000, [7, 150]))
  states = [same, early, late]
  found =
    parted_at(3, search_runs(Request.whole_run(), 800, (side, step) => states[stage(side, step)]))
  wave = found.spread.waves.first_where(wave => wave.steps.has(700)) else panic("no wave")
  expect wave.reached.map(place => "{place}") == ["units.(144 to 159)"]

  watching = Request.with_patterns(watch: ["{wave.reached[0]}"])
  outcome = search_runs(watching, 800, (side, step) => states[stage(side, step)])
  expect places_of(parted_at(700, outcome)) == ["units.150"]
}

fn stage(side: Side, step: Int) -> Int {
  if side is :left { 0 } else { Int(step >= 3) + Int(step >= 700) }
}
