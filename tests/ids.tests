// Ranges of names that are numeric ids, in patterns and in reports.

import codec
import parted { Recording, Request, Side, Value }
import /src/testing/searches { lines_of, parted_at, places_of, search_runs, search_states }

// Each unit is 0, unless it's one of `changed`.
fn units(count: Size, changed: [Int]) -> Value {
  :record([
    ("units", :record(List.filled_by(count, id => ("{id}", Value.int(Int(changed.has(id))))))),
  ])
}

test "a range covers an id between its ends, though it has fewer digits than one" {
  range = each("units.(1 to 20)", "units.(5 to 20)")
  (left, right) = (units(200, []), units(200, [7]))
  expect lines_of(parted_at(3, search_states(left, right, Request.with_patterns(watch: [range]))))
    == ["units.7: 0 on the left, 1 on the right"]
  expect search_states(left, right, Request.with_patterns(set_aside: [range])) is :agreed(_, _)
}

test "a range doesn't cover a larger id that starts with the same digit" {
  range = "units.(1 to 20)"
  (left, right) = (units(200, []), units(200, [150]))
  outcome = search_states(left, right, Request.with_patterns(set_aside: [range]))
  expect places_of(parted_at(3, outcome)) == ["units.150"]
  expect search_states(left, right, Request.with_patterns(watch: [range])) is :agreed(_, _)
}

test "a range's ends tell two spellings of a number apart" {
  names: List<Text> = ["007", "7", "08", "009", "9", "10"]
  states = [0, 1].map(value => Value.record(names.map(name => (copy name, Value.int(value)))))
  watched = search_states(states[0], states[1], Request.with_patterns(watch: ["(7 to 9)"]))
  expect places_of(parted_at(3, watched)) == ["7", "08", "009", "9"]

  others = search_states(states[0], states[1], Request.with_patterns(set_aside: ["(7 to 9)"]))
  expect places_of(parted_at(3, others)) == ["007", "10"]
}

test "a range from a larger id to a smaller one is backward" {
  expect Request.with_patterns(watch: ["units.(20 to 5)"]) fails :backward_range("units.(20 to 5)")
}

test "a range of ids that a report prints can be watched" {
  set_time_limit(120s)
  (same, early, late) = (units(2000, []), units(2000, [7]), units(2000, [7, 150]))
  states = [same, early, late]
  whole = search_runs(Request.whole_run(), (800, 800), (side, step) => states[stage(side, step)])
  found = parted_at(3, whole)
  wave = found.spread.waves.first_where(wave => wave.steps.has(700)) else panic("no wave")
  expect wave.reached.map(place => "{place}") == ["units.(144 to 159)"]

  watching = Request.with_patterns(watch: ["{wave.reached[0]}"])
  outcome = search_runs(watching, (800, 800), (side, step) => states[stage(side, step)])
  expect places_of(parted_at(700, outcome)) == ["units.150"]
}

fn stage(side: Side, step: Int) -> Int {
  if side is :left { 0 } else { Int(step >= 3) + Int(step >= 700) }
}

// Both watch `(1 to 20)`, which in their version covered the recording's field `150`.
test "a request or a recording from when names were in byte order is refused" {
  request = codec.from_hex(
    "70617274656420340a4745362928ca99c68533503299019d71a579f881060760820b9918fc19000119000182"
      + "c090f8bb001effffffffffffff827c084344606149283120746f2032302900"
  )
  recording = codec.from_hex(
    "70617274656420340a8eedfc8a36eefc87861837ea41dd697c78a7ee79f88533503299019d71a579f8810607"
      + "60820b9918fc19000119000182c090f8bb001effffffffffffff827c084344606149283120746f2032302900"
      + "82c001b8d46000842d610b993299c5b501a1024e3dc5b5eb02000000000000000084be5d98761aaab6011900"
      + "010160810607a102301625b100c1e5054331353082bf9cc5b50000"
  )

  expect Request.from_bytes(request else panic("not hex")) fails :unknown_format
  expect Recording.from_bytes(recording else panic("not hex")) fails :unknown_format
}
