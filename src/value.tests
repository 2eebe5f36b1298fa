import ./testing/value_model { model_same }

test "a value prints without its order or what's ignored" {
  value = Value.record([
    ("tags", :unordered([:text("b"), :ignored(:int(1)), :text("a")])),
    ("clock", :ignored(:int(5))),
    ("at", :list([:float(1.0), :ignored(:nothing), :bool(true), :ignored(:nothing)])),
  ])

  expect "{value}" == `{at: [1.0, ignored, true], tags: unordered("a", "b")}`
}

test "values that look alike aren't the same" {
  values: List<Value> = [
    :nothing,
    :text("nothing"),
    :bool(false),
    :int(0),
    :unsigned(0),
    :float(0.0),
    :float(-0.0),
    :int(1),
    :float(1.0),
    :float(F64.infinity()),
    :float(-F64.infinity()),
    :float(0.0 / 0.0),
    :text(""),
    :text("0"),
    :bytes([]),
    :bytes(['0']),
    :list([]),
    :record([]),
    :unordered([]),
    :list([:int(1)]),
    :list([:ignored(:nothing), :int(1)]),
    :unordered([:int(1)]),
    :unordered([:int(1), :int(1)]),
    :record([("a", :int(1)), ("b", :int(2))]),
    :record([("a: 1, b", :int(2))]),
  ]

  for i, a in values {
    for j, b in values { expect a.is_same_as(b) == (i == j) }
  }
}

// Returns every list, unordered collection and record that holds up to two of these.
fn collections_of(values: [Value], names: [(Text, Text)]) -> List<Value> {
  var made: List<Value> = [:list([]), :unordered([]), :record([])]
  for a in values {
    made.append([:list([a]), :unordered([a])])
    for (first, _) in names { made.push(:record([(first, a)])) }
    for b in values {
      made.append([:list([a, b]), :unordered([a, b])])
      for (first, second) in names { made.push(:record([(first, a), (second, b)])) }
    }
  }

  made
}

fn expect_no_two_print_alike(values: [Value]) {
  var printed = Map<Text, Value>()
  for value in values {
    expect model_same(printed.get_or_insert("{value}", value), value)
  }
}

test "no two small values print alike, however they're nested" {
  leaves: List<Value> = [:int(1), :int(11), :ignored(:nothing)]
  shallow = leaves + collections_of(leaves, [("a", "b")])
  expect_no_two_print_alike(shallow + collections_of(shallow, [("a", "b")]))
}

test "no text or name can pass for the punctuation around it" {
  words: List<Text> = [
    "",
    "a",
    "A",
    "a ",
    "a1",
    "1",
    "ignored",
    "a, a",
    `a", "a`,
    `"a"`,
    "\n",
    `\n`,
    "a: 1, b",
    `a": 1, "b`,
    `": 1, "b b`,
  ]
  leaves = words.map(word => Value.text(word)) + [
    Value.int(1),
    :int(11),
    :ignored(:nothing),
    :bytes([1, 0x11]),
    :bytes([0x11, 1]),
    :bytes([0x11]),
  ]
  names = words.flat_map(word => [(copy word, copy "b"), (copy word, copy "b b")])
  expect_no_two_print_alike(leaves + collections_of(leaves, names))
}

test "every bit of a number, and every byte of a text, counts" (
  number: u64,
  text: Text,
  bytes: List<u8>,
) {
  for bit in 0..64 {
    other = number ^ (1 << bit)
    expect not Value.unsigned(number).is_same_as(:unsigned(other))
    expect not Value.int(Int.wrap(number)).is_same_as(:int(Int.wrap(other)))
  }

  long = text + "-".repeat(300)
  expect not Value.text(long + "a").is_same_as(:text(long + "b"))
  expect not Value.bytes(concat([bytes, long, "a"])).is_same_as(:bytes(concat([bytes, long, "b"])))
}

test "floats are the same only if their bits are" (bits: u64, other: F64) {
  number = F64.from_bits(bits)
  for (a, b) in [
    (number, F64.from_bits(bits ^ 1)),
    (other, F64.from_bits(other.bits() ^ 1)),
    (number, other),
  ] {
    expect Value.float(a).is_same_as(:float(b)) == (a.bits() == b.bits())
  }
}

test "a repeated name is found at any depth, in a narrow or a wide record" {
  var fields = List.filled_by(each(2, 15, 16, 40), i => ("f{i}", Value.int(i)))
  expect repeated_name(:record(fields)) is none
  expect repeated_name(:record(fields + [("f1", Value.ignored(:nothing))])) is none
  expect repeated_name(:record([("f1", Value.ignored(:nothing))] + fields)) is none
  fields.push(("f1", :nothing))
  expect repeated_name(:list([:unordered([:record([("in", :record(fields))])])])) == "f1"
  expect repeated_name(:ignored(:record(fields))) is none
}
