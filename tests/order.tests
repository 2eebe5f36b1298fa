// The order in which a search gives its differences.

import parted { Request, Value }
import /src/testing/searches { parted_at, places_of, search_states }

fn fields(names: [Text], value: Int) -> Value {
  :record(names.map(name => (copy name, Value.int(value))))
}

test "a list's differences go by position" {
  (zeros, ones) = (List.filled(300, Value.int(0)), List.filled(300, Value.int(1)))
  outcome = search_states(:list(zeros), :list(ones))
  expect places_of(parted_at(3, outcome)) == List.filled_by(300, at => "[{at}]")
  expect "{outcome}".lines()[1] == "  [0]: 0 on the left, 1 on the right"
}

test "a record's differences go by name, whichever side has them" {
  nines = "9".repeat(30)
  names: List<Text> = ["a", "B", "1f", "10", "7", "007", "", nines]
  expect places_of(parted_at(3, search_states(fields(names, 0), fields(names + ["9"], 1))))
    == ["007", "7", "9", "10", nines, `""`, "1f", "B", "a"]
}

test "items come before fields, and a place before those inside it" {
  first = Request.with_patterns(watch: ["[*]", "*"])
  list = Value.list([:int(0), :int(1)])
  (left, right) = each((list, fields(["0"], 1)), (fields(["0"], 1), list))
  expect places_of(parted_at(3, search_states(left, right, first))) == ["[0]", "[1]", "0"]
  expect places_of(parted_at(3, search_states(list, :unordered([:int(2)]), first)))
    == ["(state)", "[0]", "[1]"]
}
