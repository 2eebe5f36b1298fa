// What a report says of unordered collections.

import parted { Value }
import /src/testing/searches { lines_of, parted_at, search_states }

fn units(ids: [Int], speed: Int) -> Value {
  name = Value.text("n".repeat(80))
  items = ids.map(id => {
    Value.record([("id", :int(id)), ("name", name), ("speed", :int(speed)), ("team", :int(7))])
  })

  :record([("units", :unordered(items))])
}

test "the line shows the field that differs, whichever order each side gives its units in" {
  outcome = search_states(units(each([1, 2], [2, 1]), 3), units(each([1, 2], [2, 1]), 4))
  expect "{outcome}" == "{search_states(units([1, 2], 3), units([1, 2], 4))}"
  expect lines_of(parted_at(3, outcome)) is [line]
    and line.cut_text("only the right has") is (left, some(right))
    and left.contains("speed: 3")
    and right.contains("speed: 4")
}

fn numbers(items: [Int]) -> List<Value> { items.map(item => Value.int(item)) }

fn seen(items: [Int]) -> Value { :record([("seen", :unordered(numbers(items)))]) }

test "the items that only one side has are in the byte order of their texts" {
  found = parted_at(3, search_states(seen([9, 10, 5]), seen([6, 5])))
  expect lines_of(found) == ["seen: only the left has [10, 9], and only the right has [6]"]
  expect found.differences[0].unmatched_items() == (numbers([10, 9]), numbers([6]))
}

test "each extra copy of an item is listed" {
  expect lines_of(parted_at(3, search_states(seen([1]), seen([1, 1, 1]))))
    == ["seen: only the left has [], and only the right has [1, 1]"]
}
