import ./outline { root }

test "a range at level 255 takes memory, but isn't dropped as a deep part" {
  var outline = Outline {}, list = root
  for _ in 0..255 { list = outline.add(list, :item(0)) }
  range = outline.add(list, :items(0, 15))
  _ = outline.add(range, :item(3))

  expect deep_bytes(outline.place(list)) == 0
  expect deep_bytes(outline.place(range)) == 256 * 64
  expect without_deep_parts(outline, focus: Outline {}).leaves() == [range]
  expect without_deep_parts(outline, focus: outline) == outline
}
