test "a value prints without its order or what's ignored" {
  value = Value.record([
    ("tags", :unordered([:text("b"), :ignored(:int(1)), :text("a")])),
    ("clock", :ignored(:int(5))),
    ("at", :list([:float(1.0), :ignored(:nothing), :bool(true), :ignored(:nothing)])),
  ])

  expect "{value}" == `{at: [1.0, ignored, true], tags: unordered("a", "b")}`
}

test "values that look alike aren't the same" {
  values: List<Value> = [
    :nothing,
    :text("nothing"),
    :bool(false),
    :int(0),
    :unsigned(0),
    :float(0.0),
    :float(-0.0),
    :int(1),
    :float(1.0),
    :float(F64.infinity()),
    :float(-F64.infinity()),
    :float(0.0 / 0.0),
    :text(""),
    :text("0"),
    :bytes([]),
    :bytes(['0']),
    :list([]),
    :record([]),
    :unordered([]),
    :list([:int(1)]),
    :list([:ignored(:nothing), :int(1)]),
    :unordered([:int(1)]),
    :unordered([:int(1), :int(1)]),
    :record([("a", :int(1)), ("b", :int(2))]),
    :record([("a: 1, b", :int(2))]),
  ]

  for i, a in values {
    for j, b in values { expect a.is_same_as(b) == (i == j) }
  }
}

test "floats are the same only if their bits are" (bits: u64, other: F64) {
  number = F64.from_bits(bits)
  for (a, b) in [
    (number, F64.from_bits(bits ^ 1)),
    (other, F64.from_bits(other.bits() ^ 1)),
    (number, other),
  ] {
    expect Value.float(a).is_same_as(:float(b)) == (a.bits() == b.bits())
  }
}

test "a repeated name is found at any depth, in a narrow or a wide record" {
  var fields = List.filled_by(each(2, 15, 16, 40), i => ("f{i}", Value.int(i)))
  expect repeated_name(:record(fields)) is none
  expect repeated_name(:record(fields + [("f1", Value.ignored(:nothing))])) is none
  fields.push(("f1", :nothing))
  expect repeated_name(:list([:unordered([:record([("in", :record(fields))])])])) == "f1"
  expect repeated_name(:ignored(:record(fields))) is none
}
