fn places(state: Value, budget: PartBudget) -> List<Text> {
  var outline = Outline {}
  outline.divide(state, budget)
  outline.leaves().map(part => "{outline.place(part)}")
}

test "a state is divided a layer at a time, as far as the budget goes" {
  state = Value.record([
    ("wind", :float(1.5)),
    ("clock", :ignored(:int(3))),
    ("buoys", :unordered([:int(1), :int(2)])),
    ("boats", :list([:record([("y", :int(1)), ("x", :int(2))]), :nothing])),
  ])

  expect places(state, 3) == ["(state)"]
  expect places(state, 4) == ["boats", "buoys", "wind"]
  expect places(state, 7) == ["buoys", "wind", "boats[0]", "boats[1]"]
  expect places(state, 99) == ["buoys", "wind", "boats[1]", "boats[0].x", "boats[0].y"]
}

test "a long list or a wide record is divided into ranges" {
  expect places(:list(List.filled(513, Value.nothing)), 4)
    == ["[0 to 255]", "[256 to 511]", "[512]"]

  fields = List.filled_by(20, i => ("f{(19 - i).zero_pad(2)}", Value.nothing))
  expect places(:record(fields), 3) == ["(f00 to f15)", "(f16 to f19)"]
}

test "a part that doesn't fit leaves the budget to the smaller ones after it" {
  state = Value.list([:list(List.filled(9, Value.nothing)), :list([:nothing])])
  expect places(state, 5) == ["[0]", "[1][0]"]
}

test "a range takes the members between its ends, though those ends have gone" {
  var focus = Outline {}
  _ = focus.add(root, :fields("b", "f"))
  _ = focus.add(root, :field("h"))
  state = Value.record(["i", "e", "a", "g", "c"].map(name => ("{name}", Value.nothing)))
  expect focus.values_in(state).keys().map(place => "{place}") == ["c", "e"]

  focus.divide(state, 99)
  expect focus.leaves().map(part => "{focus.place(part)}") == ["h", "c", "e"]
}
