// No two of its characters are alike, and they take two, three and four bytes in turn.
fn distinct_chars(length: Size) -> List<Char> {
  List.filled_by(length, at => {
    Char.of(u32([0x100, 0x4e00, 0x20000][at % 3] + at)) else panic("that isn't a character")
  })
}

test "a text of up to 100 characters is left whole, however many bytes it takes" {
  text = Text.from_chars(distinct_chars(each(0, 1, 99, 100)))
  expect shortened(text, "x".repeat(each(1, 500))) == text
}

test "the spare room shows where two texts first differ" {
  (a, z) = ("a".repeat(1000), "z".repeat(1000))
  expect shortened("1{z}", "2{z}") == "1{z[..86]}...{z[..10]} (1,001 characters)"
  expect shortened("{a}1", "{a}2") == "{a[..20]}...{a[..32]}1 (1,001 characters)"
  expect shortened("{a}1{z}", "{a}2{z}")
    == "{a[..20]}...{a[..32]}1{z[..31]}...{z[..10]} (2,001 characters)"
}

test "what's kept is the text's own, in order, with both ends and the first difference" {
  length: Size = each(101, 102, 103, 104, 150, 300)
  chars = distinct_chars(length)
  text = Text.from_chars(chars)
  for at in 0..=length {
    line = shortened(text, Text.from_chars(chars[..at]) + "!")
    (kept, note) = line.cut(' ')
    expect note == "({length} characters)" and kept.char_count() <= 100
    expect kept.starts_with(Text.from_chars(chars[..20]))
    expect kept.ends_with(Text.from_chars(chars[length - 10..]))
    expect kept.contains(Text.from_chars(chars[max(at - 32, 0)..min(at + 32, length)]))

    var rest = text[..]
    for index, piece in kept.split_text("...") {
      (skipped, after) = rest.cut_text(piece)
      expect not piece.is_empty() and (index == 0 or skipped.char_count() > 3)
      rest = after else panic("a piece isn't in the rest of the text")
    }
  }
}

test "long texts that differ anywhere are told apart without their lengths, even among dots" {
  chars = each("x", ".", "é").repeat(each(101, 102, 250)).char_list()
  for at in 0..=chars.size {
    var inserted = copy chars
    inserted.insert(at, 'è')
    longer = chars + chars[..at]
    for others in [inserted[..], inserted[..chars.size], longer[..]] {
      (a, b) = (Text.from_chars(chars), Text.from_chars(others))
      (left, right) = (shortened(a, b), shortened(b, a))
      expect (left.cut(' ').0 == right.cut(' ').0) == (a == b)
    }
  }
}
