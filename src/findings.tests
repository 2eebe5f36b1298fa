import random
import ./outline { Outline, root }
import ./testing/random_values { disguised, mutate, random_value }
import ./testing/value_model { matches_model, model_same }

fn whole_differences(left: Value, right: Value) -> List<Difference> {
  differences(Map.of_pairs([(Place {}, left)]), Map.of_pairs([(Place {}, right)]))
}

fn texts(left: Value, right: Value) -> List<Text> {
  whole_differences(left, right).map(difference => "{difference}")
}

test "the innermost differing fields are named, with both values" {
  left = Value.record([
    ("at", :list([:float(0.0), :int(2)])),
    ("gone", :bool(true)),
    ("kind", :list([])),
    ("clock", :ignored(:int(1))),
  ])
  right = Value.record([
    ("clock", :ignored(:int(2))),
    ("kind", :record([])),
    ("at", :list([:float(-0.0), :int(2), :text("new")])),
  ])

  expect texts(left, right) == [
    "at[0]: 0.0 on the left, -0.0 on the right",
    `at[2]: missing on the left, "new" on the right`,
    "gone: true on the left, missing on the right",
    `kind: [] on the left, {} on the right`,
  ]
}

test "there are differences exactly when a plain model says so" (seed: u64) {
  var rng = random.new(seed)
  values = List.filled_by(8, _ => random_value(edit rng, 2))
  for a in values {
    for b in values { expect texts(a, b).is_empty() == model_same(a, b) }
  }
}

test "each difference has the values that its two sides hold at its place" (seed: u64) {
  var rng = random.new(seed)
  left = Value.list(List.filled_by(6, _ => random_value(edit rng, 3)))
  var right = disguised(left, edit rng)
  for _ in 0..1 + rng.below(8) { mutate(edit right, edit rng) }
  right = if right is :list(_) { right } else { :list([right]) }

  // With a range, each item is recorded by itself, so one side may lack a whole entry.
  var ranged = Outline {}
  _ = ranged.add(root, :items(0, 99))
  for focus in [Outline {}, ranged] {
    for (a, b) in [(left, right), (right, left)] {
      expect matches_model(differences(focus.values_in(a), focus.values_in(b)), a, b)
    }
  }
}

test "a value that only one side recorded is shown on that side" {
  left = Map.of_pairs([(Place {}.then(:field("a")), Value.int(1))])
  right = Map.of_pairs([(Place {}.then(:field("b")), Value.int(2))])
  expect differences(left, right).map(difference => "{difference}")
    == ["a: 1 on the left, missing on the right", "b: missing on the left, 2 on the right"]
}
