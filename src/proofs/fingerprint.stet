// The induction behind `marked_fields_cause_no_difference`.

part of fingerprint

proof fn prints_match(a: Value, b: Value, seed: u64) {
  require differ_only_where_marked(a, b)
  claim print_of(a, seed) == print_of(b, seed)

  if a is :list(xs) and b is :list(ys) {
    prove every i in 0..xs.size {
      print_of(xs[i], item_seed(seed, i)) == print_of(ys[i], item_seed(seed, i))
    } by {
      prints_match(xs[i], ys[i], item_seed(seed, i))
    }

    list_sums_match(xs, ys, xs.size, seed)
  } else if a is :record(xs) and b is :record(ys) {
    prove every i in 0..xs.size {
      print_of(xs[i].1, field_seed(seed, xs[i].0)) == print_of(ys[i].1, field_seed(seed, ys[i].0))
    } by {
      prints_match(xs[i].1, ys[i].1, field_seed(seed, xs[i].0))
    }
  } else if a is :unordered(xs) and b is :unordered(ys) {
    shared = item_seed(seed, 0)
    if is_permutation(xs, ys) {
      permutation_sum(xs, ys, each => Int(mix(print_of(each, shared))))
    } else {
      prove every i in 0..xs.size { print_of(xs[i], shared) == print_of(ys[i], shared) } by {
        prints_match(xs[i], ys[i], shared)
      }
    }
  }
}

proof fn list_sums_match(xs: [Value], ys: [Value], count: Int, seed: u64) {
  require xs.size == ys.size and 0 <= count <= xs.size
  require every i in 0..xs.size {
    print_of(xs[i], item_seed(seed, i)) == print_of(ys[i], item_seed(seed, i))
  }

  claim list_sum(xs, count, seed) == list_sum(ys, count, seed)

  if count > 0 { list_sums_match(xs, ys, count - 1, seed) }
}
