// A plain model of whether two values are the same, and of where they differ.

import ../difference { Difference }
import ../place { Segment }
import ../value { Value }
import ./place_model { model_place_sorts_before }

pub fn model_same(a: Value, b: Value) -> Bool {
  match (a, b) {
    (:ignored(_), :ignored(_)) => true
    (:float(x), :float(y)) => x.bits() == y.bits()
    (:list(xs), :list(ys)) => {
      indexes = List.filled_by(max(xs.size, ys.size), i => i)
      indexes.all(i => model_same(item_of(xs, i), item_of(ys, i)))
    }
    (:record(xs), :record(ys)) => {
      (xs + ys).all(((name, _)) => model_same(field_of(xs, name), field_of(ys, name)))
    }
    (:unordered(xs), :unordered(ys)) => (xs + ys).all(item => {
      item is :ignored(_)
        or xs.count(x => model_same(x, item)) == ys.count(y => model_same(y, item))
    })
    else => a == b
  }
}

// A value that's missing is written as an ignored one.
data ModelDifference { at: List<Segment>, left: Value, right: Value }

fn model_differences(a: Value, b: Value, at: List<Segment>) -> List<ModelDifference> {
  match (a, b) {
    (:list(xs), :list(ys)) => List
      .filled_by(max(xs.size, ys.size), i => {
        model_differences(item_of(xs, i), item_of(ys, i), at + [Segment.item(i)])
      })
      .flatten()
    (:record(xs), :record(ys)) => Set.of((xs + ys).map(field => copy field.0))
      .keys()
      .flat_map(name => {
        model_differences(field_of(xs, name), field_of(ys, name), at + [Segment.field(name)])
      })
    else => if model_same(a, b) { [] } else { [ModelDifference { at, left: a, right: b }] }
  }
}

// Whether each place at which two states differ was found once, in order, with each side's own
// value there.
pub fn matches_model(found: [Difference], left: Value, right: Value) -> Bool {
  matches_model_at(found, left, right, [[]])
}

// The same, if the states are compared at just these places.
pub fn matches_model_at(
  found: [Difference],
  left: Value,
  right: Value,
  places: [List<Segment>],
) -> Bool {
  var expected =
    places.flat_map(at => model_differences(value_at(left, at), value_at(right, at), at))
  expected.sort_with((a, b) => model_place_sorts_before(a.at, b.at))
  found.size == expected.size and List.filled_by(found.size, i => i).all(i => {
    found[i].place.segments == expected[i].at
      and shows(found[i].left, expected[i].left)
      and shows(found[i].right, expected[i].right)
  })
}

fn shows(shown: Value?, actual: Value) -> Bool {
  if actual is :ignored(_) {
    shown is none
  } else {
    shown is some(value) and model_same(value, actual)
  }
}

fn value_at(value: Value, at: [Segment]) -> Value {
  match (value, at.first() else return value) {
    (:list(items), :item(index)) => value_at(item_of(items, index), at[1..])
    (:record(fields), :field(name)) => value_at(field_of(fields, name), at[1..])
    else => :ignored(:nothing)
  }
}

fn item_of(items: [Value], index: Int) -> Value { items.get(index) else :ignored(:nothing) }

fn field_of(fields: [(Text, Value)], name: Str) -> Value {
  found = fields.first_where(field => field.0 == name) else return :ignored(:nothing)
  found.1
}
