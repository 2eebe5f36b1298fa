// Why values that are the same are never told apart by how they print.

part of value

spec fn text_of(value: Value) -> [u8] {
  match value {
    :nothing => "nothing"
    :bool(flag) => "{flag}"
    :int(number) => "{number}"
    :unsigned(number) => "0x{number.hex(16)}"
    :float(number) => float_text(number)
    :text(text) => json.quoted(text)
    :bytes(contents) => "bytes({codec.hex_of(contents)})"
    :list(items) =>
      "[".bytes + items.map(item => text_of(item))[..shown_count(items)].join(", ") + "]".bytes
    :record(fields) =>
      "\{".bytes + in_order(fields.filter_map(field => field_text(field))).join(", ") + "}".bytes
    :unordered(items) => "unordered(".bytes
      + in_order(items.filter_map(item => item_text(item))).join(", ")
      + ")".bytes
    :ignored(_) => "ignored"
  }
}

spec fn shown_count(items: [Value]) -> Int {
  if items.find_last_where(item => item is not :ignored(_)) is some(last) { last + 1 } else { 0 }
}

spec fn item_text(item: Value) -> List<u8>? {
  if item is :ignored(_) { none } else { text_of(item) }
}

spec fn field_text(field: (Text, Value)) -> List<u8>? {
  if field.1 is :ignored(_) {
    none
  } else {
    name_text(field.0).bytes + ": ".bytes + text_of(field.1)
  }
}

proof fn texts_match(a: Value, b: Value) {
  require are_same(a, b)
  claim text_of(a) == text_of(b)

  if a is :list(xs) and b is :list(ys) {
    prove every i in 0..min(xs.size, ys.size) { text_of(xs[i]) == text_of(ys[i]) } by {
      texts_match(xs[i], ys[i])
    }

    prove every i in 0..min(xs.size, ys.size) { (xs[i] is :ignored(_)) == (ys[i] is :ignored(_)) }
  } else if a is :record(xs) and b is :record(ys) {
    field_texts_match(xs, xs.size, ys)
    sort_alike(xs.filter_map(field => field_text(field)), ys.filter_map(field => field_text(field)))
  } else if a is :unordered(xs) and b is :unordered(ys) {
    item_texts_match(xs, xs.size, ys)

    // As with a record's fields, sorting undoes the order.
    sort_alike(xs.filter_map(item => item_text(item)), ys.filter_map(item => item_text(item)))
  }
}

proof fn item_texts_match(xs: [Value], count: Int, ys: [Value]) {
  require 0 <= count <= xs.size and items_pair_up(xs, count, ys)
  claim is_permutation(
    xs[..count].filter_map(item => item_text(item)),
    ys.filter_map(item => item_text(item)),
  )

  if count == 0 { return }

  if xs[count - 1] is :ignored(_) {
    item_texts_match(xs, count - 1, ys)
  } else {
    at = partner_of_item(xs, count, ys)
    texts_match(xs[count - 1], ys[at])
    item_texts_match(xs, count - 1, ys.without(at))
    one_more_match(xs, count, ys, at, item => item_text(item))
  }
}

proof fn field_texts_match(xs: [(Text, Value)], count: Int, ys: [(Text, Value)]) {
  require 0 <= count <= xs.size and fields_pair_up(xs, count, ys)
  claim is_permutation(
    xs[..count].filter_map(field => field_text(field)),
    ys.filter_map(field => field_text(field)),
  )

  if count == 0 { return }

  if xs[count - 1].1 is :ignored(_) {
    field_texts_match(xs, count - 1, ys)
  } else {
    at = partner_of_field(xs, count, ys)
    texts_match(xs[count - 1].1, ys[at].1)
    field_texts_match(xs, count - 1, ys.without(at))
    one_more_match(xs, count, ys, at, field => field_text(field))
  }
}

// Where in `ys` the last of the first `count` of `xs` has its match.
pub spec fn partner_of_item(xs: [Value], count: Int, ys: [Value]) -> Int {
  require 0 < count <= xs.size and items_pair_up(xs, count, ys) and xs[count - 1] is not :ignored(_)
  claim 0 <= result < ys.size and are_same(xs[count - 1], ys[result])
  claim items_pair_up(xs, count - 1, ys.without(result))

  for at in 0..ys.size {
    if are_same(xs[count - 1], ys[at]) and items_pair_up(xs, count - 1, ys.without(at)) {
      return at
    }
  }

  0
}

pub spec fn partner_of_field(xs: [(Text, Value)], count: Int, ys: [(Text, Value)]) -> Int {
  require 0 < count <= xs.size
    and fields_pair_up(xs, count, ys)
    and xs[count - 1].1 is not :ignored(_)
  claim 0 <= result < ys.size
    and xs[count - 1].0 == ys[result].0
    and are_same(xs[count - 1].1, ys[result].1)
  claim fields_pair_up(xs, count - 1, ys.without(result))

  for at in 0..ys.size {
    if xs[count - 1].0 == ys[at].0
        and are_same(xs[count - 1].1, ys[at].1)
        and fields_pair_up(xs, count - 1, ys.without(at)) {
      return at
    }
  }

  0
}

proof fn one_more_match<T: Exact>(xs: [T], count: Int, ys: [T], at: Int, f: fn(T) -> List<u8>?) {
  require 0 < count <= xs.size and 0 <= at < ys.size and f(xs[count - 1]) == f(ys[at])
  require is_permutation(xs[..count - 1].filter_map(f), ys.without(at).filter_map(f))
  claim is_permutation(xs[..count].filter_map(f), ys.filter_map(f))
}

proof fn sort_alike(xs: [List<u8>], ys: [List<u8>]) {
  require is_permutation(xs, ys)
  claim in_order(xs) == in_order(ys)

  only_one_order(in_order(xs), ys)
}

proof fn only_one_order(sorted: [List<u8>], texts: [List<u8>]) {
  require is_permutation(sorted, texts) and sorted.sorted((a, b) => a < b)
  claim sorted == in_order(texts)
}

// `sorted`, for lists of any size.
spec fn in_order(texts: [List<u8>]) -> List<List<u8>> {
  claim is_permutation(result, texts)
  claim result.sorted((a, b) => a < b)

  last = texts.last() else return []
  rest = in_order(texts[..texts.size - 1])
  at = rest.find_where(text => last < text) else rest.size
  rest[..at] + [last] + rest[at..]
}

proof fn marked_are_same(a: Value, b: Value) {
  require differ_only_where_marked(a, b)
  claim are_same(a, b)

  if a is :list(xs) and b is :list(ys) {
    prove every i in 0..xs.size { are_same(xs[i], ys[i]) } by { marked_are_same(xs[i], ys[i]) }
  } else if a is :record(xs) and b is :record(ys) {
    prove every i in 0..xs.size { are_same(xs[i].1, ys[i].1) } by {
      marked_are_same(xs[i].1, ys[i].1)
    }

    fields_pair_up_in_order(xs, xs.size, ys)
  } else if a is :unordered(xs) and b is :unordered(ys) {
    if is_permutation(xs, ys) {
      prove every i in 0..xs.size { are_same(xs[i], xs[i]) } by {
        differs_nowhere_from_itself(xs[i])
        marked_are_same(xs[i], xs[i])
      }

      reordered_items_pair_up(xs, xs.size, ys)
    } else {
      prove every i in 0..xs.size { are_same(xs[i], ys[i]) } by { marked_are_same(xs[i], ys[i]) }
      items_pair_up_in_order(xs, xs.size, ys)
    }
  }
}

proof fn differs_nowhere_from_itself(value: Value) {
  claim differ_only_where_marked(value, value)

  if value is :list(items) {
    prove every i in 0..items.size { differ_only_where_marked(items[i], items[i]) } by {
      differs_nowhere_from_itself(items[i])
    }
  } else if value is :record(fields) {
    prove every i in 0..fields.size { differ_only_where_marked(fields[i].1, fields[i].1) } by {
      differs_nowhere_from_itself(fields[i].1)
    }
  }
}

// In these, `ys` goes on with ignored ones that have been passed over.
proof fn fields_pair_up_in_order(xs: [(Text, Value)], count: Int, ys: [(Text, Value)]) {
  require 0 <= count <= min(xs.size, ys.size)
  require every i in 0..count { xs[i].0 == ys[i].0 and are_same(xs[i].1, ys[i].1) }
  require every i in count..ys.size { ys[i].1 is :ignored(_) }
  claim fields_pair_up(xs, count, ys)

  if count == 0 { return }
  fields_pair_up_in_order(
    xs,
    count - 1,
    if xs[count - 1].1 is :ignored(_) { ys } else { ys.without(count - 1) },
  )
}

proof fn items_pair_up_in_order(xs: [Value], count: Int, ys: [Value]) {
  require 0 <= count <= min(xs.size, ys.size)
  require every i in 0..count { are_same(xs[i], ys[i]) }
  require every i in count..ys.size { ys[i] is :ignored(_) }
  claim items_pair_up(xs, count, ys)

  if count == 0 { return }
  items_pair_up_in_order(
    xs,
    count - 1,
    if xs[count - 1] is :ignored(_) { ys } else { ys.without(count - 1) },
  )
}

proof fn reordered_items_pair_up(xs: [Value], count: Int, ys: [Value]) {
  require 0 <= count <= xs.size and every x in xs { are_same(x, x) }
  require every x in xs + ys {
    x is :ignored(_) or xs[..count].count_of(x) == ys.count_of(x)
  }

  claim items_pair_up(xs, count, ys)

  if count == 0 { return }

  if xs[count - 1] is :ignored(_) {
    reordered_items_pair_up(xs, count - 1, ys)
  } else {
    prove ys.count_of(xs[count - 1]) > 0
    at = ys.find_where(y => identical(y, xs[count - 1])) else 0
    reordered_items_pair_up(xs, count - 1, ys.without(at))
  }
}
