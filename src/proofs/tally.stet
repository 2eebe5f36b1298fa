// Why states that are the same add the same to each part.

part of tally

proof fn sums_wrap_in_any_order(print: u64, first: Int, second: Int) {
  about wrapping_sum(wrapping_sum(print, first), second)
  claim wrapping_sum(wrapping_sum(print, first), second) == wrapping_sum(print, first + second)
}

// What a value that's at `part` adds to the print of `target`.
spec fn share_of(router: Router, value: Value, seed: u64, part: Size, target: Int) -> Int {
  is_divided = router.children.get(part) is some(children) and children.size > 0
  own = if part == target { Int(own_print(value, seed)) } else { 0 }
  match value {
    :list(items) if is_divided => own + items_share(router, items, items.size, seed, part, target)
    :record(fields) if is_divided =>
      own + fields.sum(each => field_share(router, each, seed, part, target))
    else => if part == target { Int(print_of(value, seed)) } else { 0 }
  }
}

spec fn items_share(
  router: Router,
  items: [Value],
  count: Int,
  seed: u64,
  part: Size,
  target: Int,
) -> Int {
  if count <= 0 or count > items.size { return 0 }

  index = count - 1
  items_share(router, items, index, seed, part, target) + member_share(
    router,
    items[index],
    item_seed(seed, index),
    item_route(router, part, index),
    target,
  )
}

spec fn field_share(
  router: Router,
  field: (Text, Value),
  seed: u64,
  part: Size,
  target: Int,
) -> Int {
  member_share(
    router,
    field.1,
    field_seed(seed, field.0),
    field_route(router, part, field.0),
    target,
  )
}

spec fn member_share(router: Router, value: Value, seed: u64, route: Route?, target: Int) -> Int {
  match route {
    some(:exactly(part)) => share_of(router, value, seed, part, target)
    some(:inside(part)) if part == target => Int(print_of(value, seed))
    else => 0
  }
}

// To a proof, these are none if routing doesn't return.
fn item_route(router: Router, part: Size, index: Size) -> Route? { router.route_item(part, index) }

fn field_route(router: Router, part: Size, name: Str) -> Route? { router.route_field(part, name) }

proof fn shares_match(router: Router, a: Value, b: Value, seed: u64, part: Size, target: Int) {
  require are_same(a, b)
  claim share_of(router, a, seed, part, target) == share_of(router, b, seed, part, target)

  prints_match(a, b, seed)
  if a is :list(xs) and b is :list(ys) {
    item_shares_match(router, xs, ys, max(xs.size, ys.size), seed, part, target)
  } else if a is :record(xs) and b is :record(ys) {
    field_shares_match(router, xs, xs.size, ys, seed, part, target)
  }
}

proof fn member_shares_match(
  router: Router,
  a: Value,
  b: Value,
  seed: u64,
  route: Route?,
  target: Int,
) {
  require are_same(a, b)
  claim member_share(router, a, seed, route, target) == member_share(router, b, seed, route, target)

  prints_match(a, b, seed)
  if route is some(:exactly(part)) { shares_match(router, a, b, seed, part, target) }
}

proof fn item_shares_match(
  router: Router,
  xs: [Value],
  ys: [Value],
  count: Int,
  seed: u64,
  part: Size,
  target: Int,
) {
  require 0 <= count <= max(xs.size, ys.size)
  require every i in 0..min(xs.size, ys.size) { are_same(xs[i], ys[i]) }
  require every i in ys.size..xs.size { xs[i] is :ignored(_) }
  require every i in xs.size..ys.size { ys[i] is :ignored(_) }
  claim items_share(router, xs, min(count, xs.size), seed, part, target)
    == items_share(router, ys, min(count, ys.size), seed, part, target)

  if count == 0 { return }

  index = count - 1
  item_shares_match(router, xs, ys, index, seed, part, target)
  if index < min(xs.size, ys.size) {
    member_shares_match(
      router,
      xs[index],
      ys[index],
      item_seed(seed, index),
      item_route(router, part, index),
      target,
    )
  }
}

proof fn field_shares_match(
  router: Router,
  xs: [(Text, Value)],
  count: Int,
  ys: [(Text, Value)],
  seed: u64,
  part: Size,
  target: Int,
) {
  require 0 <= count <= xs.size and fields_pair_up(xs, count, ys)
  claim xs[..count].sum(each => field_share(router, each, seed, part, target))
    == ys.sum(each => field_share(router, each, seed, part, target))

  if count == 0 { return }

  if xs[count - 1].1 is :ignored(_) {
    field_shares_match(router, xs, count - 1, ys, seed, part, target)
  } else {
    at = partner_of_field(xs, count, ys)
    name = ys[at].0
    member_shares_match(
      router,
      xs[count - 1].1,
      ys[at].1,
      field_seed(seed, name),
      field_route(router, part, name),
      target,
    )
    field_shares_match(router, xs, count - 1, ys.without(at), seed, part, target)
  }
}
