// Shortens the text of a long value, without hiding where it differs from the other side's.

// These all count code points.
const max_length = 100
const head_length = 20
const tail_length = 10
const gap_length = 3
const window_length = max_length - head_length - tail_length - 2 * gap_length

// Returns `text` as it's printed beside `other`.
pub fn shortened(text: Str, other: Str) -> Text {
  length = text.char_count()
  if length <= max_length { return text }

  "{excerpt(text, other)} ({length.with_commas()} characters)"
}

// Keeps both ends, and a window around the first character that differs. The window starts at the
// same position on both sides, so two texts that differ have excerpts that differ.
fn excerpt(text: Str, other: Str) -> Text {
  require text.char_count() > max_length

  length = text.char_count()
  start = text.common_prefix(other).char_count() - window_length / 2
  end = start + window_length
  head = chars_between(text, 0, head_length)
  tail = chars_between(text, length - tail_length, length)

  // The window joins the head or the tail if a gap between them would save nothing.
  if start <= head_length + gap_length {
    "{chars_between(text, 0, head_length + gap_length + window_length)}...{tail}"
  } else if end >= length - tail_length - gap_length {
    "{head}...{chars_between(text, start, length)}"
  } else {
    "{head}...{chars_between(text, start, end)}...{tail}"
  }
}

fn chars_between(text: Str, start: Int, end: Int) -> Str {
  require 0 <= start <= end <= text.char_count()

  front = text.first_chars(end)
  front[front.first_chars(start).size..]
}
