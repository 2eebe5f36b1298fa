// Draws values and names, and changes to them.

import random
import ../value { Value }

// Draws from few names and numbers, so that two values are often alike.
pub fn random_value(edit rng: random.Rng, depth: Int) -> Value {
  match rng.below(if depth > 0 { 14 } else { 7 }) {
    0 => :nothing
    1 => :bool(rng.below(2) == 0)
    2 => :int(rng.below(2))
    3 => :unsigned(u64(rng.below(2)))
    4 => :float([0.0, -0.0, 1.0, 0.0 / 0.0][rng.below(4)])
    5 => :text("a".repeat(rng.below(2)))
    6 => :bytes(List.filled(rng.below(2), u8('a')))
    7 => :ignored(random_value(edit rng, depth - 1))
    8 | 9 => :unordered(random_values(edit rng, depth - 1))
    10 | 11 => :list(random_values(edit rng, depth - 1))
    else => {
      var names = ["a", "b", "c"]
      rng.shuffle(edit names)
      values = random_values(edit rng, depth - 1)
      :record(List.filled_by(values.size, i => ("{names[i]}", values[i])))
    }
  }
}

fn random_values(edit rng: random.Rng, depth: Int) -> List<Value> {
  count = rng.below(4)
  List.filled_by(count, _ => random_value(edit rng, depth))
}

// Draws numbers that often tie or don't fit in 64 bits, and names that only look like numbers.
pub fn random_name(edit rng: random.Rng) -> Text {
  number = "{rng.below([12, 120][rng.below(2)])}"
  match rng.below(10) {
    0 | 1 => "0".repeat(1 + rng.below(2)) + number
    2 => number + "9".repeat(30)
    3 => ["u", "-", "+", " ", "٣"][rng.below(5)] + number
    4 => number + ["f", ".5", "_", "/", ":"][rng.below(5)]
    5 => ["", "a", "B", "é"][rng.below(4)]
    else => number
  }
}

// Changes everything that mustn't matter, at every depth.
pub fn disguised(value: Value, edit rng: random.Rng) -> Value {
  match value {
    :ignored(_) => :ignored(random_value(edit rng, 1))
    :list(items) => :list(items.map(item => disguised(item, edit rng)))
    :unordered(items) => {
      var shuffled = items.map(item => disguised(item, edit rng))
      rng.shuffle(edit shuffled)
      :unordered(shuffled)
    }
    :record(fields) => {
      var shuffled = fields.map(((name, field)) => ("{name}", disguised(field, edit rng)))
      rng.shuffle(edit shuffled)
      :record(shuffled)
    }
    else => value
  }
}

// Replaces, adds or removes something at a random depth.
pub fn mutate(edit value: Value, edit rng: random.Rng) {
  goes_deeper = rng.below(12) > 0
  match edit value {
    :list(items) if goes_deeper and not items.is_empty() => match rng.below(10) {
      0 => items.push(random_value(edit rng, 1))
      1 => _ = items.pop()
      else => {
        at = rng.below(items.size)
        mutate(edit items[at], edit rng)
      }
    }
    :record(fields) if goes_deeper and not fields.is_empty() => {
      name = "f{rng.below(99)}"
      at = rng.below(fields.size)
      match rng.below(12) {
        0 if fields.all(field => field.0 != name) => fields.push((name, random_value(edit rng, 1)))
        1 => _ = fields.remove(at)
        else => mutate(edit fields[at].1, edit rng)
      }
    }
    else => value = random_value(edit rng, 2)
  }
}
