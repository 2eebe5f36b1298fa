import random
import ./testing/random_values { random_value }

fn tally_for(state: Value, budget: Size) -> Tally {
  var outline = Outline {}
  outline.divide(state, budget)
  Tally.new(outline)
}

test "the parts add up to the whole, however the state changes shape" (seed: u64, spare: u8) {
  var rng = random.new(seed), whole: u64 = 0
  var tally = tally_for(:list(List.filled_by(20, _ => random_value(edit rng, 3))), Int(spare) + 1)
  for step in 0..5 {
    state = Value.list(List.filled_by(step * 7, _ => random_value(edit rng, 3)))
    tally.add(step, ComparedState { kept: state })
    whole +%= fingerprint(state, step_seed(step))
  }

  for print in tally.prints { whole -%= print }
  expect whole == 0
}

test "a change shows in just the smallest part that holds it, even after it's undone" {
  (index, place) = each((3, "[3]"), (20, "[16 to 31]"), (40, "(state)"))
  items = List.filled(40, Value.int(0))
  var changed = items + [Value.ignored(:nothing)]
  changed[index] = :int(1)

  var a = tally_for(:list(items), 20), b = tally_for(:list(items), 20)
  a.add(0, ComparedState { kept: :list(items) })
  b.add(0, ComparedState { kept: :list(changed) })
  a.add(1, ComparedState { kept: :list(items) })
  b.add(1, ComparedState { kept: :list(items) })
  for part, print in a.prints {
    expect (print != b.prints[part]) == ("{a.outline.place(part)}" == place)
  }

  expect a.prints != b.prints
}
