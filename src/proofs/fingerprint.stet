// The induction behind `same_values_have_one_fingerprint`.

part of fingerprint

pub proof fn prints_match(a: Value, b: Value, seed: u64) {
  require are_same(a, b)
  claim print_of(a, seed) == print_of(b, seed)

  if a is :list(xs) and b is :list(ys) {
    prove every i in 0..min(xs.size, ys.size) {
      print_of(xs[i], item_seed(seed, i)) == print_of(ys[i], item_seed(seed, i))
    } by {
      prints_match(xs[i], ys[i], item_seed(seed, i))
    }

    list_sums_match(xs, ys, max(xs.size, ys.size), seed)
  } else if a is :record(xs) and b is :record(ys) {
    field_sums_match(xs, xs.size, ys, seed)
  } else if a is :unordered(xs) and b is :unordered(ys) {
    item_sums_match(xs, xs.size, ys, seed)
  }
}

proof fn list_sums_match(xs: [Value], ys: [Value], count: Int, seed: u64) {
  require 0 <= count <= max(xs.size, ys.size)
  require every i in 0..min(xs.size, ys.size) {
    print_of(xs[i], item_seed(seed, i)) == print_of(ys[i], item_seed(seed, i))
  }

  require every i in ys.size..xs.size { xs[i] is :ignored(_) }
  require every i in xs.size..ys.size { ys[i] is :ignored(_) }

  claim list_sum(xs, min(count, xs.size), seed) == list_sum(ys, min(count, ys.size), seed)

  if count > 0 { list_sums_match(xs, ys, count - 1, seed) }
}

proof fn field_sums_match(xs: [(Text, Value)], count: Int, ys: [(Text, Value)], seed: u64) {
  require 0 <= count <= xs.size and fields_pair_up(xs, count, ys)
  claim xs[..count].sum(each => Int(print_of(each.1, field_seed(seed, each.0))))
    == ys.sum(each => Int(print_of(each.1, field_seed(seed, each.0))))

  if count == 0 { return }

  if xs[count - 1].1 is :ignored(_) {
    field_sums_match(xs, count - 1, ys, seed)
  } else {
    at = partner_of_field(xs, count, ys)
    prints_match(xs[count - 1].1, ys[at].1, field_seed(seed, ys[at].0))
    field_sums_match(xs, count - 1, ys.without(at), seed)
  }
}

proof fn item_sums_match(xs: [Value], count: Int, ys: [Value], seed: u64) {
  require 0 <= count <= xs.size and items_pair_up(xs, count, ys)
  claim xs[..count].sum(each => Int(mix(print_of(each, item_seed(seed, 0)))))
    == ys.sum(each => Int(mix(print_of(each, item_seed(seed, 0)))))

  if count == 0 { return }

  if xs[count - 1] is :ignored(_) {
    item_sums_match(xs, count - 1, ys, seed)
  } else {
    at = partner_of_item(xs, count, ys)
    prints_match(xs[count - 1], ys[at], item_seed(seed, 0))
    item_sums_match(xs, count - 1, ys.without(at), seed)
  }
}
