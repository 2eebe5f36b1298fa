// Why comparing two numbers' digits gives the order of their values.

part of names

proof fn numbers_go_by_value(a: Str, b: Str) {
  require is_numeral(a) and is_numeral(b)
  claim if value_of(a) != value_of(b) { name_sorts_before(a, b) == (value_of(a) < value_of(b)) }
  claim if value_of(a) == value_of(b) { name_sorts_before(a, b) == (a < b) }

  (x, y) = (a.trim_start_chars("0"), b.trim_start_chars("0"))
  zeros_add_nothing(a, a.size - x.size)
  zeros_add_nothing(b, b.size - y.size)
  if a.size == b.size { same_sizes_go_by_value(a, b) }
  if x.size == y.size { same_sizes_go_by_value(x, y) }
  if x.size < y.size { longer_is_larger(x, y) }
  if y.size < x.size { longer_is_larger(y, x) }
}

spec fn are_digits(bytes: [u8]) -> Bool {
  every c in bytes { '0' <= c <= '9' }
}

proof fn zeros_add_nothing(number: [u8], zeros: Int) {
  require 0 <= zeros <= number.size and every i in 0..zeros { number[i] == '0' }
  claim value_of(number) == value_of(number[zeros..])

  if number.size > 0 {
    zeros_add_nothing(number[..number.size - 1], min(zeros, number.size - 1))
  }
}

proof fn same_sizes_go_by_value(a: [u8], b: [u8]) {
  require a.size == b.size and are_digits(a) and are_digits(b)
  claim (value_of(a) < value_of(b)) == a.less(b)
  claim (value_of(a) == value_of(b)) == (a == b)

  if a.size > 0 {
    last = a.size - 1
    same_sizes_go_by_value(a[..last], b[..last])
    if a[..last] == b[..last] { less_past(a, b, last) } else { less_before(a, b, last) }
  }
}

proof fn longer_is_larger(a: [u8], b: [u8]) {
  require a.size < b.size and are_digits(a) and are_digits(b) and b[0] != '0'
  claim value_of(a) < value_of(b)

  if a.size > 0 { longer_is_larger(a[..a.size - 1], b[..b.size - 1]) } else { valued_on(b, 10, 1) }
}
