import random
import ./outline { Outline, root }
import ./testing/random_values { disguised, mutate, random_value }
import ./testing/value_model { matches_model, model_same }

fn whole_differences(left: Value, right: Value) -> List<Difference> {
  differences(Map.of_pairs([(Place {}, left)]), Map.of_pairs([(Place {}, right)]))
}

fn texts(left: Value, right: Value) -> List<Text> {
  whole_differences(left, right).map(difference => "{difference}")
}

test "the innermost differing fields are named, with both values" {
  left = Value.record([
    ("at", :list([:float(0.0), :int(2)])),
    ("gone", :bool(true)),
    ("kind", :list([])),
    ("clock", :ignored(:int(1))),
  ])
  right = Value.record([
    ("clock", :ignored(:int(2))),
    ("kind", :record([])),
    ("at", :list([:float(-0.0), :int(2), :text("new")])),
  ])

  expect texts(left, right) == [
    "at[0]: 0.0 on the left, -0.0 on the right",
    `at[2]: missing on the left, "new" on the right`,
    "gone: true on the left, missing on the right",
    `kind: [] on the left, {} on the right`,
  ]
}

test "unordered collections show just the items that have no match" {
  left = Value.unordered([:int(1), :int(2), :int(2), :ignored(:int(9))])
  expect texts(left, :unordered([:int(3), :int(2), :int(1)]))
    == ["(state): only the left has [2], and only the right has [3]"]
}

test "the unmatched items are each side's extra copies, in the order of their texts" (seed: u64) {
  var rng = random.new(seed)
  lefts = List.filled_by(rng.below(30), _ => random_value(edit rng, 1))
  rights = List.filled_by(rng.below(30), _ => random_value(edit rng, 1))
  [found] = whole_differences(:unordered(lefts), :unordered(rights)) else return
  unmatched = found.unmatched_items() else panic("both values are unordered")
  for (extra, own, others) in [(unmatched.0, lefts, rights), (unmatched.1, rights, lefts)] {
    expect extra.map(item => "{item}").is_sorted()
    for item in extra + own {
      expect copies(item, extra) == max(0, copies(item, own) - copies(item, others))
    }
  }
}

fn copies(item: Value, items: [Value]) -> Int {
  items.count(each => each is not :ignored(_) and model_same(each, item))
}

test "there are differences exactly when a plain model says so" (seed: u64) {
  var rng = random.new(seed)
  values = List.filled_by(8, _ => random_value(edit rng, 2))
  for a in values {
    for b in values { expect texts(a, b).is_empty() == model_same(a, b) }
  }
}

test "each difference has the values that its two sides hold at its place" (seed: u64) {
  var rng = random.new(seed)
  left = Value.list(List.filled_by(6, _ => random_value(edit rng, 3)))
  var right = disguised(left, edit rng)
  for _ in 0..1 + rng.below(8) { mutate(edit right, edit rng) }
  right = if right is :list(_) { right } else { :list([right]) }

  // With a range, each item is recorded by itself, so one side may lack a whole entry.
  var ranged = Outline {}
  _ = ranged.add(root, :items(0, 99))
  for focus in [Outline {}, ranged] {
    for (a, b) in [(left, right), (right, left)] {
      expect matches_model(differences(focus.values_in(a), focus.values_in(b)), a, b)
    }
  }
}

test "a value that only one side recorded is shown on that side" {
  left = Map.of_pairs([(Place {}.then(:field("a")), Value.int(1))])
  right = Map.of_pairs([(Place {}.then(:field("b")), Value.int(2))])
  expect differences(left, right).map(difference => "{difference}")
    == ["a: 1 on the left, missing on the right", "b: missing on the left, 2 on the right"]
}

// What follows "on the right" in the line for two values, if they differ.
fn ending(left: Value, right: Value) -> Text? {
  [line] = texts(left, right) else return none
  copy (try line.cut_last_text(" on the right").1)
}

test "a line names the first differing byte just when one of two buffers is shortened" (seed: u64) {
  var rng = random.new(seed)
  size = rng.below([60, 2000][rng.below(2)])
  shared = List.filled_by(size, _ => u8(rng.below(256)))

  // After the bytes that they share, one ends or the two go different ways.
  left = shared + List.filled(rng.below(2) * rng.below(60), u8(0x10))
  right = shared + List.filled(1 + rng.below(60), u8([0x11, 0x20][rng.below(2)]))
  for (a, b) in [(left, right), (right, left)] {
    is_shortened = texts(:bytes(a), :bytes(b))[0].contains("...")
    expect ending(:bytes(a), :bytes(b))
      == if is_shortened { ", first differing at byte {size.with_commas()}" } else { "" }
  }
}

test "no other line names a byte" {
  (a, b) = (Value.bytes(List.filled(99, u8(1))), Value.bytes(List.filled(99, u8(2))))
  (left, right) = each(
    (a, Value.text("a".repeat(200))),
    (Value.text("a".repeat(200)), Value.text("b".repeat(200))),
    (a, Value.list([b])),
    (Value.list([]), Value.list([b])),
    (Value.unordered([a]), Value.unordered([b])),
  )

  for lines in [texts(left, right), texts(right, left)] {
    expect lines is [line] and line.contains("...") and not line.contains("first differing")
  }
}
