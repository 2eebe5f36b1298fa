// A simulation's state at one step, and what it means for two states to be the same.

part proofs/value

import bytes { Bytes }
import codec
import json
import ./place { name_text }

pub type Value =
  | nothing
  | bool(Bool)
  | int(Int)
  | unsigned(u64)
  // Floats are compared by their bits, so 0.0 isn't -0.0. Every NaN is the same.
  | float(F64)
  | text(Text)
  | bytes(List<u8>)
  | list(List<Value>)
  // Fields are matched by name, whatever their order.
  | record(List<(Text, Value)>)
  // The order of these items doesn't count, but the number of copies of each does.
  | unordered(List<Value>)
  // This counts as missing, though in a list it still takes up a position.
  | ignored(Value)

Value is Bytes

// Whether two values are the same, apart from what's unordered or ignored. It uses no hashes.
pub fn Value.is_same_as(self, other: Value) -> Bool {
  claim if are_same(self, other) { result }
  tested claim if result { are_same(self, other) }

  proof if are_same(self, other) { texts_match(self, other) }
  canonical_text(self) == canonical_text(other)
}

// README.md's table of how values are compared, stated without printing or hashing anything.
pub spec fn are_same(a: Value, b: Value) -> Bool {
  match a {
    :ignored(_) => b is :ignored(_)
    :list(xs) => b is :list(ys)
      and (every i in 0..xs.size {
        if i < ys.size { are_same(xs[i], ys[i]) } else { xs[i] is :ignored(_) }
      })
      and every i in xs.size..ys.size { ys[i] is :ignored(_) }
    :record(xs) => b is :record(ys) and fields_pair_up(xs, xs.size, ys)
    :unordered(xs) => b is :unordered(ys) and items_pair_up(xs, xs.size, ys)
    else => identical(a, b)
  }
}

// Whether the first `count` of `xs` can be matched one to one with `ys`, apart from ignored ones.
pub spec fn items_pair_up(xs: [Value], count: Int, ys: [Value]) -> Bool {
  if count <= 0 or count > xs.size {
    return every y in ys { y is :ignored(_) }
  }

  if xs[count - 1] is :ignored(_) { return items_pair_up(xs, count - 1, ys) }

  any at in 0..ys.size {
    are_same(xs[count - 1], ys[at]) and items_pair_up(xs, count - 1, ys.without(at))
  }
}

pub spec fn fields_pair_up(xs: [(Text, Value)], count: Int, ys: [(Text, Value)]) -> Bool {
  if count <= 0 or count > xs.size {
    return every y in ys { y.1 is :ignored(_) }
  }

  if xs[count - 1].1 is :ignored(_) { return fields_pair_up(xs, count - 1, ys) }

  any at in 0..ys.size {
    xs[count - 1].0 == ys[at].0
      and are_same(xs[count - 1].1, ys[at].1)
      and fields_pair_up(xs, count - 1, ys.without(at))
  }
}

// Whether two states differ only in ignored contents and in the order of unordered items, at any
// depth. To reorder a collection and also change something inside it, apply this twice.
// It's written without `are_same`, since it's a check on that.
pub spec fn differ_only_where_marked(a: Value, b: Value) -> Bool {
  match a {
    :ignored(_) => b is :ignored(_)
    :list(xs) => b is :list(ys)
      and xs.size == ys.size
      and every i in 0..xs.size { differ_only_where_marked(xs[i], ys[i]) }
    :record(xs) => b is :record(ys) and xs.size == ys.size and every i in 0..xs.size {
      xs[i].0 == ys[i].0 and differ_only_where_marked(xs[i].1, ys[i].1)
    }
    :unordered(xs) => b is :unordered(ys)
      and (is_permutation(xs, ys)
        or (xs.size == ys.size
          and every i in 0..xs.size { differ_only_where_marked(xs[i], ys[i]) }))
    else => identical(a, b)
  }
}

// This carries SPEC.md's promise that unordered and ignored fields cause no difference. From here,
// values that are the same are recorded alike, by `same_states_are_recorded_alike`, and are never
// reported, by the claim on `Difference`.
pub proof fn marks_make_no_difference(a: Value, b: Value) {
  require differ_only_where_marked(a, b)
  claim are_same(a, b)

  marked_are_same(a, b)
}

Value is Shown {
  fn text(self) -> Text { canonical_text(self) }
}

// This decides sameness, so it has to show all that counts in a value, and nothing else.
fn canonical_text(value: Value) -> Text {
  claim result == text_of(value)

  match value {
    :nothing => "nothing"
    :bool(flag) => "{flag}"
    :int(number) => "{number}"
    :unsigned(number) => "0x{number.hex(16)}"
    :float(number) => float_text(number)
    :text(text) => json.quote(text)
    :bytes(contents) => "bytes({codec.hex(contents)})"
    :list(items) => {
      end = items.find_last_where(item => item is not :ignored(_)).map(last => last + 1) else 0
      texts = items[..end].map(item => canonical_text(item))
      prove texts == items.map(item => text_of(item))[..end]
      "[{texts.join(", ")}]"
    }
    :record(fields) => {
      var texts = List<Text>()
      for at, (name, field) in fields {
        invariant texts == fields[..at].filter_map(each => field_text(each))

        if field is not :ignored(_) { texts.push("{name_text(name)}: {canonical_text(field)}") }
      }

      "\{{joined_in_order(texts)}}"
    }
    :unordered(items) => {
      var texts = List<Text>()
      for at, item in items {
        invariant texts == items[..at].filter_map(each => item_text(each))

        if item is not :ignored(_) { texts.push(canonical_text(item)) }
      }

      "unordered({joined_in_order(texts)})"
    }
    :ignored(_) => "ignored"
  }
}

fn joined_in_order(texts: [Text]) -> Text {
  claim result == in_order(texts).join(", ")

  sorted = texts.sorted()
  proof only_one_order(sorted, texts)
  sorted.join(", ")
}

// Keeps the sign of a zero, and can't be mistaken for an integer.
fn float_text(number: F64) -> Text {
  if number == 0.0 {
    return if number.bits() == 0 { "0.0" } else { "-0.0" }
  }

  text = "{number}"
  if text.bytes.all(c => c.is_digit() or c == '-') { "{text}.0" } else { text }
}

// Returns the same value with its ignored contents emptied, so that they never leave the machine.
pub fn without_ignored(value: Value) -> Value {
  claim has_no_ignored_contents(result)

  match value {
    :list(items) => :list(items.map(item => without_ignored(item)))
    :record(fields) => :record(fields.map(((name, field)) => (copy name, without_ignored(field))))
    :unordered(items) => :unordered(items.map(item => without_ignored(item)))
    :ignored(_) => :ignored(:nothing)
    else => value
  }
}

pub spec fn has_no_ignored_contents(value: Value) -> Bool {
  match value {
    :ignored(contents) => contents is :nothing
    :list(items) | :unordered(items) => every item in items { has_no_ignored_contents(item) }
    :record(fields) => every field in fields { has_no_ignored_contents(field.1) }
    else => true
  }
}

// Finds a name that one record gives to two fields, since those couldn't be told apart.
pub fn repeated_name(value: Value) -> Text? {
  match value {
    :list(items) | :unordered(items) => for item in items {
      if repeated_name(item) is some(name) { return name }
    }
    :record(fields) => {
      if repeated_among(fields) is some(name) { return name }
      for (_, field) in fields {
        if repeated_name(field) is some(name) { return name }
      }
    }
    else => {}
  }

  none
}

// Up to this many fields, comparing every pair is quicker than building a set.
const few_fields = 16

fn repeated_among(fields: [(Text, Value)]) -> Text? {
  var seen = Set<Text>()
  for at, (name, field) in fields {
    if field is :ignored(_) { continue }

    is_repeat = if fields.size <= few_fields {
      fields[..at].any(earlier => earlier.0 == name and earlier.1 is not :ignored(_))
    } else {
      not seen.add(name)
    }

    if is_repeat { return name }
  }

  none
}
