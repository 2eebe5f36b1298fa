// The limits on how much deep places may take.

import parted { Budget, Outcome, Request, Value }
import /src/testing/searches { parted_at }
import /src/testing/unchecked

// Returns `bottom` inside `depth` records, in fields that have this name. The outermost also has a
// list that never differs, which takes up 273 parts of a first recording.
fn nested(name: Text, depth: Size, take bottom: Value) -> Value {
  var state = bottom
  for _ in 1..depth { state = :record([(copy name, state)]) }
  :record([(copy name, state), ("same", :list(List.filled(256, Value.nothing)))])
}

// The runs have just step 7. Each of `fields` differs, at a place that has `levels` levels, which
// may be too deep to be sent as bytes.
fn search(name: Text, levels: Size, fields: [Text], budget: Budget = Budget {}) -> Outcome {
  unchecked.search_runs(Request.whole_run(budget, first_step: 7), 8, (side, _) => {
    nested(name, levels - 1, :record(fields.map(field => (copy field, Value.int(Int(side))))))
  })
}

// With its 64 bytes, a level that has one of these names counts as 2,000.
fn long_names(count: Size) -> List<Text> {
  List.filled_by(count, at => "{at}".pad_start(1936, 'n'))
}

test "deep differences' places may take 200 MB, and one byte more fails with a real difference" {
  var fields = long_names(100)
  name = copy fields[0]
  expect parted_at(7, search(name, 1000, fields)).differences.size == 100

  fields[0].add("n")
  expect search(name, 1000, fields) fails :too_deep_to_list(7, example)
    and example.place.segments.size == 1000
    and (example.left, example.right) == (Value.int(0), Value.int(1))
}

test "places of up to 255 levels never count toward the limit" {
  fields = long_names(400)
  expect parted_at(7, search(fields[0], 255, fields)).differences.size == 400
  expect search(fields[0], 256, fields) fails :too_deep_to_list(7, _)
}

// Returns how many places the first wave names, and how deep the first is.
fn first_wave(count: Size, parts: Size) -> (Int, Int) {
  fields = long_names(count)
  found = parted_at(7, search(fields[0], 500, fields, Budget { parts }))
  expect found.differences.size == count
  reached = found.spread.waves[0].reached
  (reached.size, reached[0].segments.size)
}

test "if the parts that differ would take over 50 MB, the spread names the one at level 255" {
  expect first_wave(50, 1000) == (50, 500)
  expect first_wave(51, 1000) == (1, 255)
}

test "a replay with too many deep parts still names those that it was asked for" {
  // The first recordings only have room to divide the fields into four ranges.
  expect first_wave(64, 780) == (4, 500)
}
