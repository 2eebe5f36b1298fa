// The one order of field names, which patterns, parts and reports all go by.

part proofs/names

// Numbers come first, by value and then in byte order. All other names follow, in byte order.
// Requests and recordings hold ranges of names, so any change here is a new format.
pub fn name_sorts_before(a: Str, b: Str) -> Bool {
  match (is_number(a), is_number(b)) {
    (true, true) => if a.size == b.size { a < b } else { number_key(a) < number_key(b) }
    (true, false) => true
    (false, true) => false
    (false, false) => a < b
  }
}

pub proof fn names_are_in_order(a: Str, b: Str) {
  claim name_sorts_before(a, b) == spec_name_sorts_before(a, b)

  if is_numeral(a) and is_numeral(b) { numbers_go_by_value(a, b) }
}

// README.md's order of names, in terms of numbers of any size.
pub spec fn spec_name_sorts_before(a: [u8], b: [u8]) -> Bool {
  if is_numeral(a) != is_numeral(b) { return is_numeral(a) }
  if is_numeral(a) and value_of(a) != value_of(b) { value_of(a) < value_of(b) } else { a.less(b) }
}

pub spec fn is_numeral(name: [u8]) -> Bool { name.size > 0 and are_digits(name) }

pub spec fn value_of(number: [u8]) -> Int { value_of_digits(number, 10) }

const digit_bytes = ascii_set_where(c => c.is_digit())

fn is_number(name: Str) -> Bool {
  not name.is_empty() and name.skip(0, digit_bytes) == name.size
}

// A number may be too long for any integer type, so it's compared by its digits.
fn number_key(number: Str) -> (Size, Str, Str) {
  digits = number.trim_start_chars("0")
  (digits.size, digits, number)
}
