// Values for the other tests, and a plain model of how two of them differ.

import random
import ./difference { Difference }
import ./place { Place, Segment }
import ./request { Request }
import ./value { Value }

// Draws from few names and numbers, so that two values are often alike.
pub fn random_value(edit rng: random.Rng, depth: Int) -> Value {
  match rng.below(if depth > 0 { 14 } else { 7 }) {
    0 => :nothing
    1 => :bool(rng.below(2) == 0)
    2 => :int(rng.below(2))
    3 => :unsigned(u64(rng.below(2)))
    4 => :float([0.0, -0.0, 1.0, 0.0 / 0.0][rng.below(4)])
    5 => :text("a".repeat(rng.below(2)))
    6 => :bytes(List.filled(rng.below(2), u8('a')))
    7 => :ignored(random_value(edit rng, depth - 1))
    8 | 9 => :unordered(random_values(edit rng, depth - 1))
    10 | 11 => :list(random_values(edit rng, depth - 1))
    else => {
      var names = ["a", "b", "c"]
      rng.shuffle(edit names)
      values = random_values(edit rng, depth - 1)
      :record(List.filled_by(values.size, i => ("{names[i]}", values[i])))
    }
  }
}

fn random_values(edit rng: random.Rng, depth: Int) -> List<Value> {
  count = rng.below(4)
  List.filled_by(count, _ => random_value(edit rng, depth))
}

// Draws numbers that often tie or don't fit in 64 bits, and names that only look like numbers.
pub fn random_name(edit rng: random.Rng) -> Text {
  number = "{rng.below([12, 120][rng.below(2)])}"
  match rng.below(10) {
    0 | 1 => "0".repeat(1 + rng.below(2)) + number
    2 => number + "9".repeat(30)
    3 => ["u", "-", "+", " ", "٣"][rng.below(5)] + number
    4 => number + ["f", ".5", "_", "/", ":"][rng.below(5)]
    5 => ["", "a", "B", "é"][rng.below(4)]
    else => number
  }
}

// README.md's order of names. Numbers of one width are in order of value if they're in byte order.
pub fn model_precedes(a: Str, b: Str) -> Bool {
  width = max(a.size, b.size)
  match (is_all_digits(a), is_all_digits(b)) {
    (true, true) => (a.pad_start(width, '0'), a) < (b.pad_start(width, '0'), b)
    (true, false) => true
    (false, true) => false
    (false, false) => a < b
  }
}

fn is_all_digits(name: Str) -> Bool { name != "" and name.bytes.all(c => "0123456789".has(c)) }

pub fn model_between(first: Str, name: Str, last: Str) -> Bool {
  not model_precedes(name, first) and not model_precedes(last, name)
}

// Changes everything that mustn't matter, at every depth.
pub fn disguised(value: Value, edit rng: random.Rng) -> Value {
  match value {
    :ignored(_) => :ignored(random_value(edit rng, 1))
    :list(items) => :list(items.map(item => disguised(item, edit rng)))
    :unordered(items) => {
      var shuffled = items.map(item => disguised(item, edit rng))
      rng.shuffle(edit shuffled)
      :unordered(shuffled)
    }
    :record(fields) => {
      var shuffled = fields.map(((name, field)) => ("{name}", disguised(field, edit rng)))
      rng.shuffle(edit shuffled)
      :record(shuffled)
    }
    else => value
  }
}

// Replaces, adds or removes something at a random depth.
pub fn mutate(edit value: Value, edit rng: random.Rng) {
  goes_deeper = rng.below(12) > 0
  match edit value {
    :list(items) if goes_deeper and not items.is_empty() => match rng.below(10) {
      0 => items.push(random_value(edit rng, 1))
      1 => _ = items.pop()
      else => {
        at = rng.below(items.size)
        mutate(edit items[at], edit rng)
      }
    }
    :record(fields) if goes_deeper and not fields.is_empty() => {
      name = "f{rng.below(99)}"
      at = rng.below(fields.size)
      match rng.below(12) {
        0 if fields.all(field => field.0 != name) => fields.push((name, random_value(edit rng, 1)))
        1 => _ = fields.remove(at)
        else => mutate(edit fields[at].1, edit rng)
      }
    }
    else => value = random_value(edit rng, 2)
  }
}

pub fn model_same(a: Value, b: Value) -> Bool {
  match (a, b) {
    (:ignored(_), :ignored(_)) => true
    (:float(x), :float(y)) => x.bits() == y.bits()
    (:list(xs), :list(ys)) => {
      indexes = List.filled_by(max(xs.size, ys.size), i => i)
      indexes.all(i => model_same(item_of(xs, i), item_of(ys, i)))
    }
    (:record(xs), :record(ys)) => {
      (xs + ys).all(((name, _)) => model_same(field_of(xs, name), field_of(ys, name)))
    }
    (:unordered(xs), :unordered(ys)) => (xs + ys).all(item => {
      item is :ignored(_)
        or xs.count(x => model_same(x, item)) == ys.count(y => model_same(y, item))
    })
    else => a == b
  }
}

// A value that's missing is written as an ignored one.
data ModelDifference { at: List<Segment>, left: Value, right: Value }

fn model_differences(a: Value, b: Value, at: List<Segment>) -> List<ModelDifference> {
  match (a, b) {
    (:list(xs), :list(ys)) => List
      .filled_by(max(xs.size, ys.size), i => {
        model_differences(item_of(xs, i), item_of(ys, i), at + [Segment.item(i)])
      })
      .flatten()
    (:record(xs), :record(ys)) => Set.of((xs + ys).map(field => copy field.0))
      .keys()
      .flat_map(name => {
        model_differences(field_of(xs, name), field_of(ys, name), at + [Segment.field(name)])
      })
    else => if model_same(a, b) { [] } else { [ModelDifference { at, left: a, right: b }] }
  }
}

// README.md's order of places.
fn model_is_earlier(a: [Segment], b: [Segment]) -> Bool {
  match (a.first(), b.first()) {
    (some(x), some(y)) if x == y => model_is_earlier(a[1..], b[1..])
    (some(:item(x)), some(:item(y))) => x < y
    (some(:field(x)), some(:field(y))) => model_precedes(x, y)
    (some(:item(_)), some(:field(_))) | (none, some(_)) => true
    else => false
  }
}

// Whether each place at which two states differ was found once, in order, with each side's own
// value there.
pub fn matches_model(found: [Difference], left: Value, right: Value) -> Bool {
  matches_model_at(found, left, right, [[]])
}

// The same, if the states are compared at just these places.
pub fn matches_model_at(
  found: [Difference],
  left: Value,
  right: Value,
  places: [List<Segment>],
) -> Bool {
  var expected =
    places.flat_map(at => model_differences(value_at(left, at), value_at(right, at), at))
  expected.sort_with((a, b) => model_is_earlier(a.at, b.at))
  found.size == expected.size and List.filled_by(found.size, i => i).all(i => {
    found[i].place.segments == expected[i].at
      and shows(found[i].left, expected[i].left)
      and shows(found[i].right, expected[i].right)
  })
}

fn shows(shown: Value?, actual: Value) -> Bool {
  if actual is :ignored(_) {
    shown is none
  } else {
    shown is some(value) and model_same(value, actual)
  }
}

fn value_at(value: Value, at: [Segment]) -> Value {
  match (value, at.first() else return value) {
    (:list(items), :item(index)) => value_at(item_of(items, index), at[1..])
    (:record(fields), :field(name)) => value_at(field_of(fields, name), at[1..])
    else => :ignored(:nothing)
  }
}

fn item_of(items: [Value], index: Int) -> Value { items.get(index) else :ignored(:nothing) }

fn field_of(fields: [(Text, Value)], name: Str) -> Value {
  found = fields.first_where(field => field.0 == name) else return :ignored(:nothing)
  found.1
}

pub fn is_inside(inner: [Segment], outer: Place) -> Bool {
  for at, around in outer.segments {
    segment = inner.get(at) else return false
    is_covered = match segment {
      :field(name) => model_has_name(around, name)
      :item(index) => around.has_index(index)
      :fields(first, last) => model_has_name(around, first) and model_has_name(around, last)
      :items(first, last) => around.has_index(first) and around.has_index(last)
    }

    if not is_covered { return false }
  }

  true
}

fn model_has_name(segment: Segment, name: Str) -> Bool {
  if segment is :fields(first, last) {
    model_between(first, name, last)
  } else {
    segment == :field(name)
  }
}

// Whether a request has fewer steps than an earlier one, and no other steps or parts.
pub fn is_narrower(request: Request, earlier: Request) -> Bool {
  earlier.steps.covers(request.steps)
    and request.steps != earlier.steps
    and request.parts().all(part => earlier.parts().any(outer => is_inside(part.segments, outer)))
}
