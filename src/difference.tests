import random
import ./samples { model_same, random_value }

fn texts(left: Value, right: Value) -> List<Text> {
  found = differences(Map.of_pairs([(Place {}, left)]), Map.of_pairs([(Place {}, right)]))
  found.map(difference => "{difference}")
}

test "the innermost differing fields are named, with both values" {
  left = Value.record([
    ("at", :list([:float(0.0), :int(2)])),
    ("gone", :bool(true)),
    ("kind", :list([])),
    ("clock", :ignored(:int(1))),
  ])
  right = Value.record([
    ("clock", :ignored(:int(2))),
    ("kind", :record([])),
    ("at", :list([:float(-0.0), :int(2), :text("new")])),
  ])

  expect texts(left, right) == [
    "at[0]: 0.0 on the left, -0.0 on the right",
    `at[2]: missing on the left, "new" on the right`,
    "gone: true on the left, missing on the right",
    `kind: [] on the left, {} on the right`,
  ]
}

test "unordered collections show just the items that have no match" {
  left = Value.unordered([:int(1), :int(2), :int(2), :ignored(:int(9))])
  expect texts(left, :unordered([:int(3), :int(2), :int(1)]))
    == ["(state): only the left has [2], and only the right has [3]"]
}

test "there are differences exactly when a plain model says so" (seed: u64) {
  var rng = random.new(seed)
  values = List.filled_by(8, _ => random_value(edit rng, 2))
  for a in values {
    for b in values { expect texts(a, b).is_empty() == model_same(a, b) }
  }
}
