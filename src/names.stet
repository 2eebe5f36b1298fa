// The one order of field names, which patterns, parts and reports all go by.

// Numbers come first, by value and then in byte order. All other names follow, in byte order.
// Requests and recordings hold ranges of names, so any change here is a new format.
pub fn precedes(a: Str, b: Str) -> Bool {
  match (is_number(a), is_number(b)) {
    (true, true) => if a.size == b.size { a < b } else { number_key(a) < number_key(b) }
    (true, false) => true
    (false, true) => false
    (false, false) => a < b
  }
}

const digit_bytes = ascii_set_where(c => c.is_digit())

fn is_number(name: Str) -> Bool {
  not name.is_empty() and name.skip(0, digit_bytes) == name.size
}

// A number may be too long for any integer type, so it's compared by its digits.
fn number_key(number: Str) -> (Size, Str, Str) {
  digits = number.trim_start_chars("0")
  (digits.size, digits, number)
}
