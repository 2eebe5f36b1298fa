// Why what a sieve leaves out has no effect on what it keeps.

part of sieve

// Whether two values are identical, apart from what a pattern covers.
pub spec fn differ_only_under(selectors: [Selector], a: Value, b: Value) -> Bool {
  [next, ..] = selectors else return true
  rest = selectors[1..]
  match (a, b) {
    (:list(xs), :list(ys)) => xs.size == ys.size and every i in 0..xs.size {
      identical(xs[i], ys[i]) or (next.matches(:item(i)) and differ_only_under(rest, xs[i], ys[i]))
    }
    (:record(xs), :record(ys)) => xs.size == ys.size and every i in 0..xs.size {
      xs[i].0 == ys[i].0
        and (identical(xs[i].1, ys[i].1)
          or (next.matches(:field(xs[i].0)) and differ_only_under(rest, xs[i].1, ys[i].1)))
    }
    (:unordered(xs), :unordered(ys)) if next is :any_item => xs.size == ys.size
      and every i in 0..xs.size { differ_only_under(rest, xs[i], ys[i]) }
    else => identical(a, b)
  }
}

// Whether two values are identical in what a pattern covers, and have the same shape on the way.
pub spec fn agree_under(selectors: [Selector], a: Value, b: Value) -> Bool {
  [next, ..] = selectors else return identical(a, b)
  rest = selectors[1..]
  match a {
    :list(xs) => b is :list(ys) and xs.size == ys.size and every i in 0..xs.size {
      if next.matches(:item(i)) { agree_under(rest, xs[i], ys[i]) }
    }
    :record(xs) => b is :record(ys) and xs.size == ys.size and every i in 0..xs.size {
      xs[i].0 == ys[i].0
        and (not next.matches(:field(xs[i].0)) or agree_under(rest, xs[i].1, ys[i].1))
    }
    :unordered(xs) => b is :unordered(ys) and xs.size == ys.size and every i in 0..xs.size {
      if next is :any_item { agree_under(rest, xs[i], ys[i]) }
    }
    else => not (b is :list(_) | :record(_) | :unordered(_))
  }
}

pub proof fn unwanted_values_leave_no_trace(
  selectors: [Selector],
  a: Value,
  b: Value,
  sieve: Sieve,
) {
  require identical(a, b) or (sieve.unwanted.has(selectors) and differ_only_under(selectors, a, b))
  claim identical(sifted(a, sieve), sifted(b, sieve))

  if identical(a, b) or selectors.size == 0 { return }

  prove every i in 0..member_count(a) { sift_alike_at(a, b, i, sieve) } by {
    unwanted_values_leave_no_trace(
      selectors[1..],
      member_at(a, i),
      member_at(b, i),
      sieve.inside(key_at(a, i)),
    )
  }

  members_decide(a, b, sieve)
}

pub proof fn only_wanted_values_leave_a_trace(a: Value, b: Value, sieve: Sieve) {
  require sieve.wanted is some(tails) and every tail in tails { agree_under(tail, a, b) }
  claim identical(sifted(a, sieve), sifted(b, sieve))

  if sieve.wants_all() or sieve.keeps_nothing() { return }

  prove sieve.wanted is some(tails) and agree_under(tails[0], a, b)
  prove every i in 0..member_count(a) { sift_alike_at(a, b, i, sieve) } by {
    only_wanted_values_leave_a_trace(member_at(a, i), member_at(b, i), sieve.inside(key_at(a, i)))
  }

  members_decide(a, b, sieve)
}

spec fn member_count(value: Value) -> Int {
  match value {
    :list(items) | :unordered(items) => items.size
    :record(fields) => fields.size
    else => 0
  }
}

spec fn member_at(value: Value, at: Size) -> Value {
  match value {
    :list(items) | :unordered(items) if at < items.size => items[at]
    :record(fields) if at < fields.size => fields[at].1
    else => :nothing
  }
}

spec fn key_at(value: Value, at: Size) -> MemberKey? {
  match value {
    :record(fields) if at < fields.size => :field(fields[at].0)
    :unordered(_) => unordered_item
    else => :item(at)
  }
}

spec fn sift_alike_at(a: Value, b: Value, at: Size, sieve: Sieve) -> Bool {
  inside = sieve.inside(key_at(a, at))
  key_at(a, at) == key_at(b, at)
    and identical(sifted(member_at(a, at), inside), sifted(member_at(b, at), inside))
}

proof fn members_decide(a: Value, b: Value, sieve: Sieve) {
  require member_count(a) == member_count(b)
  require every i in 0..member_count(a) { sift_alike_at(a, b, i, sieve) }
  claim if (a, b) is (:list(_), :list(_))
      | (:record(_), :record(_))
      | (:unordered(_), :unordered(_)) {
    identical(sifted(a, sieve), sifted(b, sieve))
  }

  if a is :list(xs) and b is :list(ys) {
    items_decide(xs, ys, xs.size, sieve)
  } else if a is :record(xs) and b is :record(ys) {
    kept_alike(xs, ys, xs.size, each => sifted_field(each, sieve))
  } else if a is :unordered(xs) and b is :unordered(ys) {
    inside = sieve.inside(unordered_item)
    kept_alike(xs, ys, xs.size, item => sifted(item, inside))
  }
}

proof fn items_decide(xs: [Value], ys: [Value], count: Int, sieve: Sieve) {
  require 0 <= count <= xs.size and xs.size == ys.size
  require every i in 0..count {
    identical(sifted(xs[i], sieve.inside(:item(i))), sifted(ys[i], sieve.inside(:item(i))))
  }

  claim identical(sifted_items(xs, count, sieve), sifted_items(ys, count, sieve))

  if count > 0 { items_decide(xs, ys, count - 1, sieve) }
}

proof fn kept_alike<T: Exact>(xs: [T], ys: [T], count: Int, f: fn(T) -> T?) {
  require 0 <= count <= xs.size and xs.size == ys.size
  require every i in 0..count { identical(f(xs[i]), f(ys[i])) }
  claim identical(xs[..count].filter_map(f), ys[..count].filter_map(f))

  if count > 0 { kept_alike(xs, ys, count - 1, f) }
}
