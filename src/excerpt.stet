// Shortens the text of a long value, without hiding where it differs from the other side's.

// These all count code points.
const max_length = 100
const head_length = 20
const tail_length = 10
const gap_length = 3
const window_length = max_length - head_length - tail_length - 2 * gap_length

// Returns `text` as it's printed beside `other`.
pub fn shortened(text: Str, other: Str) -> Text {
  claim if text.char_count() <= 100 {
    result == text
  } else {
    result == "{excerpt(text, other)} ({text.char_count().with_commas()} characters)"
  }

  length = text.char_count()
  if length <= max_length { return text }

  "{excerpt(text, other)} ({length.with_commas()} characters)"
}

// Keeps both ends, and a window around the first character that differs. The window starts at the
// same position on both sides, so two texts that differ have excerpts that differ.
fn excerpt(text: Str, other: Str) -> Text {
  require text.char_count() > max_length

  spec whole = utf8_chars(text)
  spec at = shared_length(text, other)

  claim result.char_count() <= 100
  claim utf8_chars(result).first_items(20) == whole[..20]
  claim utf8_chars(result).last_items(10) == whole[whole.size - 10..]
  claim utf8_chars(result).get(position_in_excerpt(at)) == whole.get(at)

  length = text.char_count()
  start = shared_length(text, other) - window_length / 2
  end = start + window_length
  head = chars_between(text, 0, head_length)
  tail = chars_between(text, length - tail_length, length)

  // The window joins the head or the tail if a gap between them would save nothing.
  if start <= head_length + gap_length {
    "{chars_between(text, 0, head_length + gap_length + window_length)}...{tail}"
  } else if end >= length - tail_length - gap_length {
    "{head}...{chars_between(text, start, length)}"
  } else {
    "{head}...{chars_between(text, start, end)}...{tail}"
  }
}

// Where an excerpt has the first character that differs, if its text has that at `at`.
spec fn position_in_excerpt(at: Int) -> Int {
  min(at, head_length + gap_length + window_length / 2)
}

// Counts the characters before the first that differs. `Str.common_prefix` doesn't claim to find
// them all.
fn shared_length(a: Str, b: Str) -> Int {
  spec xs = utf8_chars(a)
  spec ys = utf8_chars(b)

  claim 0 <= result <= min(xs.size, ys.size) and xs[..result] == ys[..result]
  claim result == min(xs.size, ys.size) or xs[result] != ys[result]

  var a_rest = a, b_rest = b, count = 0
  while a_rest.next_char() is some(char) and b_rest.next_char() == char {
    invariant utf8_chars(a_rest) == xs[count..] and utf8_chars(b_rest) == ys[count..]

    count += 1
  }

  count
}

fn chars_between(text: Str, start: Int, end: Int) -> Str {
  require 0 <= start <= end <= text.char_count()
  claim result.char_count() == end - start
  claim utf8_chars(result) == utf8_chars(text)[start..end]

  front = text.first_chars(end)
  cut = front.first_chars(start).size
  proof utf8_chars_cut(text, front.size)
  proof utf8_chars_cut(front, cut)
  front[cut..]
}

// Shortening never makes two long texts that differ look alike, even without their lengths.
pub proof fn excerpts_differ(a: Str, b: Str) {
  require a != b, a.char_count() > 100, b.char_count() > 100
  claim excerpt(a, b) != excerpt(b, a)

  utf8_back(a, b)

  // Both excerpts have their first differing character at the same position.
  prove shared_length(a, b) == shared_length(b, a)
}
