// How whole searches print long values, as a user sees them.

import parted { Difference, Outcome, Request, Value }
import /src/testing/searches { parted_at, search_runs }

// Each state is an empty record before step 3, and has these fields from then on.
fn search_fields(first: Request, lefts: [(Text, Value)], rights: [(Text, Value)]) -> Outcome {
  search_runs(first, (10, 10), (side, step) => {
    :record(if step < 3 { [] } else if side is :left { lefts } else { rights })
  })
}

// Also expects that the report has the same line as the difference has alone.
fn difference_between(lefts: [(Text, Value)], rights: [(Text, Value)]) -> Difference {
  outcome = search_fields(Request.whole_run(), lefts, rights)
  [only] = parted_at(3, outcome).differences else panic("there isn't just one difference")
  expect "{outcome}".starts_with("The runs parted at step 3:\n  {only}\nHow it spread:")
  only
}

fn difference_in(name: Text, left: Value, right: Value) -> Difference {
  difference_between([(name, left)], [(name, right)])
}

fn numbers(first: Int, count: Size) -> List<Value> {
  List.filled_by(count, at => Value.int(first + at))
}

test "a value of 100 characters is whole, and one of 101 is shortened" {
  x = "x".repeat(99)
  expect "{difference_in("log", :text("ok"), :text(x[..98]))}"
    == "log: \"ok\" on the left, \"{x[..98]}\" on the right"
  expect "{difference_in("log", :text("ok"), :text(x))}"
    == "log: \"ok\" on the left, \"{x[..86]}...{x[..9]}\" (101 characters) on the right"
}

test "a buffer that one side lacks is shortened, and the difference still has all of it" {
  ram = Value.bytes(List.filled(60_000, u8(0x61)))
  difference = difference_between([], [("ram", ram)])
  kept = "bytes({"61".repeat(40)}6...161616161)"
  expect "{difference}" == "ram: missing on the left, {kept} (120,007 characters) on the right"
  expect difference.right is some(whole) and whole == ram and "{whole}".char_count() == 120_007
}

test "a long list is shortened" {
  line = "{difference_in("queue", :list(numbers(0, 1000)), :nothing)}"
  expect line.starts_with("queue: [0, 1, 2, 3, 4, 5, 6")
  expect line.ends_with("998, 999] (4,890 characters) on the left, nothing on the right")
}

test "characters are counted as code points, and none is split" {
  (left, right) = ("é".repeat(98), "ü".repeat(200))
  kept = "{"ü".repeat(86)}...{"ü".repeat(9)}"
  expect "{difference_in("name", :text(left), :text(right))}"
    == "name: \"{left}\" on the left, \"{kept}\" (202 characters) on the right"
}

test "each list of unmatched items counts as one value" {
  many = Value.unordered([Value.int(7)] + numbers(1000, 1000))
  few = Value.unordered([:int(5), :int(7)])
  difference = difference_in("seen", many, few)
  expect "{difference}".starts_with("seen: only the left has [1000, 1001, 1002, 1")
  expect "{difference}".ends_with("998, 1999] (6,000 characters), and only the right has [5]")
  expect difference.unmatched_items() == (numbers(1000, 1000), numbers(5, 1))

  swapped = "{difference_in("seen", few, many)}"
  expect swapped.starts_with("seen: only the left has [5], and only the right has [1000, 1001, ")
  expect swapped.ends_with("...998, 1999] (6,000 characters)")
}

test "places and patterns are never shortened" {
  name = "n".repeat(150)
  outcome =
    search_fields(Request.with_patterns(watch: [name]), [(name, :int(1))], [(name, :int(2))])
  expect "{outcome}" == """
    The runs parted at step 3:
      {name}: 1 on the left, 2 on the right
    How it spread:
      step 3: {name}
    Later it may have spread further inside (state).
    Watched: {name}
    """
}

fn buffer_with(middle: u8) -> Value {
  :bytes(List.filled_by(60_000, at => if at == 30_000 { middle } else { 0 }))
}

test "long values that differ only in the middle are seen to differ" {
  (left, right) = (buffer_with(0xab), buffer_with(0xcd))
  line = each(
    "{difference_in("ram", left, right)}",
    "{difference_in("ram", :unordered([left]), :unordered([right]))}",
  )

  expect line.split_text("characters)") is [first, second, _]
    and first.contains("00ab00")
    and second.contains("00cd00")
}

// The left is all zeros. The right has a 1 at `changed`, if it's that long.
fn line_for_buffers(left_size: Size, right_size: Size, changed: Int) -> Text {
  right = List.filled_by(right_size, at => u8(Int(at == changed)))
  "{difference_in("ram", :bytes(List.filled(left_size, u8(0))), :bytes(right))}"
}

test "a shortened buffer says where it first differs" {
  (left_size, right_size, changed, ending) = each(
    (60_000, 60_000, 1234, "(120,007 characters) on the right, first differing at byte 1,234"),
    (60_000, 60_000, 51_234, "(120,007 characters) on the right, first differing at byte 51,234"),
    (60_000, 60_001, -1, "(120,009 characters) on the right, first differing at byte 60,000"),
    (47, 47, 0, "(101 characters) on the right, first differing at byte 0"),
  )

  expect line_for_buffers(left_size, right_size, changed).ends_with(ending)
}

test "buffers that are shown whole don't say so" {
  rest = "00".repeat(45)
  expect line_for_buffers(46, 46, 0)
    == "ram: bytes(00{rest}) on the left, bytes(01{rest}) on the right"
}
