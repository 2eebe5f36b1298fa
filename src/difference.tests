import random
import ./testing/random_values { random_value }
import ./testing/value_model { model_same }

fn line_for(left: Value, right: Value) -> Text {
  "{Difference.between(Place {}, left, right) else panic("the values are the same")}"
}

test "unordered collections show just the items that have no match" {
  left = Value.unordered([:int(1), :int(2), :int(2), :ignored(:int(9))])
  expect line_for(left, :unordered([:int(3), :int(2), :int(1)]))
    == "(state): only the left has [2], and only the right has [3]"
}

test "the unmatched items are each side's extra copies, in the order of their texts" (seed: u64) {
  var rng = random.new(seed)
  lefts = List.filled_by(rng.below(30), _ => random_value(edit rng, 1))
  rights = List.filled_by(rng.below(30), _ => random_value(edit rng, 1))
  found = Difference.between(Place {}, :unordered(lefts), :unordered(rights)) else return
  unmatched = found.unmatched_items() else panic("both values are unordered")
  for (extra, own, others) in [(unmatched.0, lefts, rights), (unmatched.1, rights, lefts)] {
    expect extra.map(item => "{item}").is_sorted()
    for item in extra + own {
      expect copies(item, extra) == max(0, copies(item, own) - copies(item, others))
    }
  }
}

fn copies(item: Value, items: [Value]) -> Int {
  items.count(each => each is not :ignored(_) and model_same(each, item))
}

// What follows "on the right" in the line for two values.
fn ending(left: Value, right: Value) -> Text? {
  copy (try line_for(left, right).cut_last_text(" on the right").1)
}

test "a line names the first differing byte just when one of two buffers is shortened" (seed: u64) {
  var rng = random.new(seed)
  size = rng.below([60, 2000][rng.below(2)])
  shared = List.filled_by(size, _ => u8(rng.below(256)))

  // After the bytes that they share, one ends or the two go different ways.
  left = shared + List.filled(rng.below(2) * rng.below(60), u8(0x10))
  right = shared + List.filled(1 + rng.below(60), u8([0x11, 0x20][rng.below(2)]))
  for (a, b) in [(left, right), (right, left)] {
    is_shortened = line_for(:bytes(a), :bytes(b)).contains("...")
    expect ending(:bytes(a), :bytes(b))
      == if is_shortened { ", first differing at byte {size.with_commas()}" } else { "" }
  }
}

test "no other line names a byte" {
  (a, b) = (Value.bytes(List.filled(99, u8(1))), Value.bytes(List.filled(99, u8(2))))
  (left, right) = each(
    (a, Value.text("a".repeat(200))),
    (Value.text("a".repeat(200)), Value.text("b".repeat(200))),
    (a, Value.list([b])),
    (Value.list([]), Value.list([b])),
    (Value.unordered([a]), Value.unordered([b])),
  )

  for line in [line_for(left, right), line_for(right, left)] {
    expect line.contains("...") and not line.contains("first differing")
  }
}
