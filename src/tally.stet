// Adds up each part's fingerprints over all the steps so far, so that no difference is forgotten
// when a checkpoint is dropped.

part proofs/tally

import ./compared { ComparedState }
import ./fingerprint {
  field_seed, fingerprint, item_seed, list_sum, modulus, own_print, print_of, prints_match,
  step_seed,
}
import ./outline { Outline, root }
import ./place { Segment }
import ./sieve { are_both_gone_or_same }
import ./value { Value, are_same, fields_pair_up, partner_of_field }

// A part's print covers what's in it but in none of its children. Together they cover the whole
// state, including fields that appear after the outline was made.
pub type Tally {
  pub readonly outline: Outline,
  pub readonly prints: List<u64>,
  children: List<List<Size>>,
}

pub fn Tally.new(take outline: Outline) -> Tally {
  claim result.outline == outline and result.prints.sum() == 0

  Tally { prints: List.filled(outline.part_count(), u64(0)), children: outline.children(), outline }
}

// Shares `compared.print(step)` out among the parts.
pub fn Tally.add(edit self, step: Size, compared: ComparedState) {
  claim every part, print in @prints {
    with_kept = wrapping_sum((old @prints)[part], @share(step, compared.kept, part))
    if compared.surroundings is some(around) {
      print == with_kept -% wrapping_sum(0, @share(step, around, part))
    } else {
      print == with_kept
    }
  }

  @add_value(step, compared.kept)
  if compared.surroundings is some(around) { @subtract_value(step, around) }
}

fn Tally.add_value(edit self, step: Size, value: Value) {
  // All of the value is counted, once.
  claim @prints.sum() % modulus
    == ((old @prints).sum() + print_of(value, step_seed(step))) % modulus
  claim identical(self, Tally { ..old self, prints: @prints }) and @prints.size == old @prints.size
  claim every part, print in @prints {
    print == wrapping_sum((old @prints)[part], @share(step, value, part))
  }

  Router { outline: @outline, children: @children }.add(value, step_seed(step), root, edit @prints)
}

fn Tally.subtract_value(edit self, step: Size, value: Value) {
  claim (@prints.sum() + print_of(value, step_seed(step))) % modulus
    == (old @prints).sum() % modulus
  claim identical(self, Tally { ..old self, prints: @prints }) and @prints.size == old @prints.size
  claim every part, print in @prints {
    print == (old @prints)[part] -% wrapping_sum(0, @share(step, value, part))
  }

  var shares = List.filled(@prints.size, u64(0))
  Router { outline: @outline, children: @children }.add(value, step_seed(step), root, edit shares)
  for part, share in shares {
    invariant (@prints.sum() + shares[..part].sum()) % modulus == (old @prints).sum() % modulus

    @prints[part] -%= share
  }
}

spec fn wrapping_sum(print: u64, amount: Int) -> u64 {
  opaque
  u64.wrap(print + amount)
}

// Returns a copy that has the step too, since a claim can't call a method that edits.
pub fn Tally.added(self, step: Size, compared: ComparedState) -> Tally {
  var tally = self
  tally.add(step, compared)
  tally
}

pub proof fn same_states_add_the_same(
  tally: Tally,
  step: Size,
  a: ComparedState,
  b: ComparedState,
) {
  require are_same(a.kept, b.kept) and are_both_gone_or_same(a.surroundings, b.surroundings)
  claim if tally.added(step, a) returns x and tally.added(step, b) returns y { x == y }

  same_states_have_the_same_shares(tally, step, a.kept, b.kept)
  if a.surroundings is some(x) and b.surroundings is some(y) {
    same_states_have_the_same_shares(tally, step, x, y)
  }
}

proof fn same_states_have_the_same_shares(tally: Tally, step: Size, a: Value, b: Value) {
  require are_same(a, b)
  claim every part in 0..tally.prints.size {
    tally.share(step, a, part) == tally.share(step, b, part)
  } by {
    shares_match(tally.router(), a, b, step_seed(step), root, part)
  }
}

// What a step adds to one part's print.
spec fn Tally.share(self, step: Size, state: Value, part: Int) -> Int {
  share_of(@router(), state, step_seed(step), root, part)
}

spec fn Tally.router(self) -> Router { Router { outline: @outline, children: @children } }

type Router { outline: read Outline, children: [List<Size>] }

fn Router.add(self, value: Value, seed: u64, part: Size, edit prints: [u64]) {
  claim prints.sum() % modulus == ((old prints).sum() + print_of(value, seed)) % modulus
  claim every target, print in prints {
    print == wrapping_sum((old prints)[target], share_of(self, value, seed, part, target))
  }

  match value {
    :list(items) if not @children[part].is_empty() => {
      prints[part] +%= own_print(value, seed)
      spec before = prints
      for index, item in items {
        invariant prints.sum() % modulus == (before.sum() + list_sum(items, index, seed)) % modulus
        invariant every target, print in prints {
          print == wrapping_sum(before[target], items_share(self, items, index, seed, part, target))
        }

        @add_member(item, item_seed(seed, index), @route_item(part, index), edit prints)
      }
    }
    :record(fields) if not @children[part].is_empty() => {
      prints[part] +%= own_print(value, seed)
      spec before = prints
      for at, (name, field) in fields {
        invariant prints.sum() % modulus
          == (
            before.sum() + fields[..at].sum(each => Int(print_of(each.1, field_seed(seed, each.0))))
          ) % modulus
        invariant every target, print in prints {
          print == wrapping_sum(
            before[target],
            fields[..at].sum(each => field_share(self, each, seed, part, target)),
          )
        }

        @add_member(field, field_seed(seed, name), @route_field(part, name), edit prints)
      }
    }
    else => prints[part] +%= fingerprint(value, seed)
  }
}

// A member is a part by itself, or else counts toward the smallest part that's around it.
type Route = exactly(Size) | inside(Size)

fn Router.add_member(self, value: Value, seed: u64, route: Route, edit prints: [u64]) {
  claim prints.sum() % modulus == ((old prints).sum() + print_of(value, seed)) % modulus
  claim every target, print in prints {
    print == wrapping_sum((old prints)[target], member_share(self, value, seed, route, target))
  }

  match route {
    :exactly(part) => @add(value, seed, part, edit prints)
    :inside(part) => prints[part] +%= fingerprint(value, seed)
  }
}

fn Router.route_item(self, part: Size, index: Size) -> Route {
  @route(part, segment => segment.has_index(index))
}

fn Router.route_field(self, part: Size, name: Str) -> Route {
  @route(part, segment => segment.has_name(name))
}

fn Router.route(self, start: Size, covers: fn(Segment) -> Bool) -> Route {
  var part = start
  while @children[part].first_where(child => covers(@outline.branch(child).segment))
      is some(found) {
    if not @outline.branch(found).segment.is_range() { return :exactly(found) }
    part = found
  }

  :inside(part)
}
