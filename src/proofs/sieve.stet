// Why values that are the same still are, once they've been sifted.

part of sieve

// `sift`, written without loops.
pub spec fn sifted(value: Value, sieve: Sieve) -> Value? {
  claim result is not some(:ignored(_))

  if sieve.keeps_nothing() { return none }

  match value {
    :list(items) => {
      kept = sifted_items(items, items.size, sieve)
      if sieve.wants_all() or kept.size > 0 { :list(kept) } else { none }
    }
    :record(fields) => {
      kept = fields.filter_map(each => sifted_field(each, sieve))
      if sieve.wants_all() or kept.size > 0 { :record(kept) } else { none }
    }
    :unordered(items) => {
      if not sieve.keeps_unordered { return none }

      inside = sieve.inside(unordered_item)
      kept = items.filter_map(item => sifted(item, inside))
      if sieve.wants_all() or kept.size > 0 { :unordered(kept) } else { none }
    }
    :ignored(_) => none
    else => if sieve.wants_all() { value } else { none }
  }
}

spec fn sifted_items(items: [Value], count: Int, sieve: Sieve) -> List<Value> {
  claim result.size <= max(count, 0)

  if count <= 0 or count > items.size { return [] }

  before = sifted_items(items, count - 1, sieve)
  last = sifted(items[count - 1], sieve.inside(:item(count - 1))) else return before
  before + items[before.size..count - 1].map(_ => Value.ignored(:nothing)) + [last]
}

spec fn sifted_field(field: (Text, Value), sieve: Sieve) -> (Text, Value)? {
  (field.0, try sifted(field.1, sieve.inside(:field(field.0))))
}

pub spec fn are_both_gone_or_same(a: Value?, b: Value?) -> Bool {
  if a is some(x) { b is some(y) and are_same(x, y) } else { b is none }
}

pub proof fn sifted_alike(a: Value, b: Value, sieve: Sieve) {
  require are_same(a, b)
  claim are_both_gone_or_same(sifted(a, sieve), sifted(b, sieve))

  if a is :list(xs) and b is :list(ys) {
    prove every i in 0..min(xs.size, ys.size) {
      are_both_gone_or_same(
        sifted(xs[i], sieve.inside(:item(i))),
        sifted(ys[i], sieve.inside(:item(i))),
      )
    } by {
      sifted_alike(xs[i], ys[i], sieve.inside(:item(i)))
    }

    items_keep_their_positions(xs, xs.size, sieve)
    items_keep_their_positions(ys, ys.size, sieve)
  } else if a is :record(xs) and b is :record(ys) {
    sifted_fields_pair_up(xs, xs.size, ys, sieve)
  } else if a is :unordered(xs) and b is :unordered(ys) {
    sifted_items_pair_up(xs, xs.size, ys, sieve.inside(unordered_item))
  }
}

proof fn items_keep_their_positions(items: [Value], count: Int, sieve: Sieve) {
  require 0 <= count <= items.size

  spec kept = sifted_items(items, count, sieve)
  claim kept.size == 0 or kept[kept.size - 1] is not :ignored(_)
  claim every i in 0..count {
    if sifted(items[i], sieve.inside(:item(i))) is some(item) {
      i < kept.size and identical(kept[i], item)
    } else {
      i >= kept.size or kept[i] is :ignored(_)
    }
  }

  if count > 0 { items_keep_their_positions(items, count - 1, sieve) }
}

proof fn sifted_fields_pair_up(xs: [(Text, Value)], count: Int, ys: [(Text, Value)], sieve: Sieve) {
  require 0 <= count <= xs.size and fields_pair_up(xs, count, ys)
  claim fields_pair_up(
    xs.filter_map(each => sifted_field(each, sieve)),
    xs[..count].filter_map(each => sifted_field(each, sieve)).size,
    ys.filter_map(each => sifted_field(each, sieve)),
  )

  if count == 0 { return }

  position_among_kept(xs, count - 1, each => sifted_field(each, sieve))
  if xs[count - 1].1 is :ignored(_) {
    sifted_fields_pair_up(xs, count - 1, ys, sieve)
  } else {
    at = partner_of_field(xs, count, ys)
    sifted_alike(xs[count - 1].1, ys[at].1, sieve.inside(:field(ys[at].0)))
    sifted_fields_pair_up(xs, count - 1, ys.without(at), sieve)
    position_among_kept(ys, at, each => sifted_field(each, sieve))
  }
}

proof fn sifted_items_pair_up(xs: [Value], count: Int, ys: [Value], sieve: Sieve) {
  require 0 <= count <= xs.size and items_pair_up(xs, count, ys)
  claim items_pair_up(
    xs.filter_map(item => sifted(item, sieve)),
    xs[..count].filter_map(item => sifted(item, sieve)).size,
    ys.filter_map(item => sifted(item, sieve)),
  )

  if count == 0 { return }

  position_among_kept(xs, count - 1, item => sifted(item, sieve))
  if xs[count - 1] is :ignored(_) {
    sifted_items_pair_up(xs, count - 1, ys, sieve)
  } else {
    at = partner_of_item(xs, count, ys)
    sifted_alike(xs[count - 1], ys[at], sieve)
    sifted_items_pair_up(xs, count - 1, ys.without(at), sieve)
    position_among_kept(ys, at, item => sifted(item, sieve))
  }
}

proof fn position_among_kept<T: Exact>(xs: [T], at: Int, f: fn(T) -> T?) {
  require 0 <= at < xs.size

  spec kept = xs.filter_map(f)
  spec position = xs[..at].filter_map(f).size
  claim xs[..at + 1].filter_map(f).size == position + Int(f(xs[at]) is not none)
  claim if f(xs[at]) is some(x) {
    position < kept.size
      and identical(kept[position], x)
      and identical(xs.without(at).filter_map(f), kept.without(position))
  } else {
    identical(xs.without(at).filter_map(f), kept)
  }
}
