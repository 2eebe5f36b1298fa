import random
import ./testing/random_values { disguised, random_value }
import ./testing/value_model { model_same }

test "order and ignored contents change neither a value nor its fingerprint" (seed: u64) {
  var rng = random.new(seed)
  value = random_value(edit rng, 5)
  other = disguised(value, edit rng)
  expect value.is_same_as(other)
  expect fingerprint(value, seed) == fingerprint(other, seed)
}

test "fingerprints and sameness both agree with a plain model" (seed: u64) {
  var rng = random.new(seed)
  values = List.filled_by(12, _ => random_value(edit rng, 2))
  for a in values {
    for b in values {
      expect a.is_same_as(b) == model_same(a, b)
      expect (fingerprint(a, step_seed(0)) == fingerprint(b, step_seed(0))) == model_same(a, b)
    }
  }
}

fn point(x: Int, y: Int) -> Value { :record([("x", :int(x)), ("y", :int(y))]) }

test "swapped values don't cancel out" {
  seed = step_seed(0)
  expect fingerprint(point(1, 2), seed) != fingerprint(point(2, 1), seed)
  expect fingerprint(:list([:int(1), :int(2)]), seed)
    != fingerprint(:list([:int(2), :int(1)]), seed)
  expect fingerprint(:unordered([point(1, 2), point(3, 4)]), seed)
    != fingerprint(:unordered([point(1, 4), point(3, 2)]), seed)
  expect fingerprint(:int(1), step_seed(0)) +% fingerprint(:int(2), step_seed(1))
    != fingerprint(:int(2), step_seed(0)) +% fingerprint(:int(1), step_seed(1))
}

fn expect_apart(a: Value, b: Value) {
  expect fingerprint(a, step_seed(0)) != fingerprint(b, step_seed(0))
}

test "every bit of a number changes its fingerprint" (number: u64) {
  for bit in 0..64 {
    other = number ^ (1 << bit)
    expect_apart(:unsigned(number), :unsigned(other))
    expect_apart(:int(Int.wrap(number)), :int(Int.wrap(other)))
    (a, b) = (F64.from_bits(number), F64.from_bits(other))
    if not (a.is_nan() and b.is_nan()) { expect_apart(:float(a), :float(b)) }
  }
}

test "so does a byte at the start, the middle or the end of a long text or name" {
  size = each(1, 40, 300, 70_000)
  at = each(0, size / 2, size - 1)
  (a, b) = ("-".repeat(size), "-".repeat(at) + "+" + "-".repeat(size - at - 1))
  expect_apart(:text(a), :text(b))
  expect_apart(:bytes(copy a.bytes), :bytes(copy b.bytes))
  expect_apart(:record([(a, :nothing)]), :record([(b, :nothing)]))
}

// If two shared a seed, their values could swap unnoticed.
test "steps and positions have seeds of their own, however far apart" (first: u32, seed: u64) {
  for bit in 0..56 {
    far = Int(first) + (1 << bit)
    expect step_seed(first) != step_seed(far)
    expect item_seed(seed, first) != item_seed(seed, far)
  }
}

// If this has to change, so does the number in envelope.stet's header.
test "fingerprints stay the same from one build to the next" {
  state = Value.record([
    ("plain", :list([:nothing, :bool(true), :int(-1), :unsigned(2), :float(0.5)])),
    ("loose", :unordered([:text("é"), :bytes([0, 255]), :ignored(:int(3))])),
  ])

  expect fingerprint(state, step_seed(7)) == 16987058446774625801
}
