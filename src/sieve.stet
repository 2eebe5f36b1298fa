// Cuts a state down by patterns. What's cut out is the same as if it were ignored.

part proofs/sieve, proofs/left_out

import ./pattern { Selector, unordered_item }
import ./place { MemberKey }
import ./value { Value, are_same, fields_pair_up, items_pair_up, partner_of_field, partner_of_item }

// The selectors that a pattern has left, after matching at each level on the way to a value.
pub type Tail = [Selector]

// Says what to keep of one value, by the tails of the patterns that reach it.
pub data Sieve {
  // If this is none, all of the value is wanted.
  wanted: List<Tail>?,
  // These win over the wanted ones.
  unwanted: List<Tail>,
  // This is false when sifting for the watched values' surroundings. An unordered collection is
  // never among those: its items have no places of their own, so it's compared as one value.
  keeps_unordered: Bool = true,
}

// Returns the sieve for one of the value's members.
fn Sieve.inside(self, key: MemberKey?) -> Sieve {
  from self

  Sieve {
    wanted: if @wanted is some(tails) and not any_ends_here(tails) {
      tails_inside(tails, key)
    } else {
      none
    },
    unwanted: tails_inside(@unwanted, key),
    keeps_unordered: @keeps_unordered,
  }
}

// Takes each pattern one level down, and drops those that don't match there.
fn tails_inside(tails: [Tail], key: MemberKey?) -> List<Tail> {
  from tails

  tails.filter_map(tail => if tail is [next, ..] and next.matches(key) { tail[1..] } else { none })
}

// A pattern that ends at a value has matched it, with everything inside.
fn any_ends_here(tails: [Tail]) -> Bool { tails.any(tail => tail.is_empty()) }

fn Sieve.wants_all(self) -> Bool {
  if @wanted is some(tails) { any_ends_here(tails) } else { true }
}

fn Sieve.keeps_nothing(self) -> Bool {
  any_ends_here(@unwanted) or (@wanted is some(tails) and tails.is_empty())
}

// Returns what the sieve keeps of a value, if anything. The rest leaves no trace, not even a name,
// except that a list's items keep their positions.
pub fn sift(value: Value, sieve: Sieve) -> Value? {
  claim identical(result, sifted(value, sieve))

  if sieve.keeps_nothing() { return none }

  match value {
    :list(items) => {
      var kept = List<Value>()
      for index, item in items {
        // Each loop here keeps what the spec does of the members so far.
        invariant identical(kept, sifted_items(items, index, sieve))

        inner = sift(item, sieve.inside(:item(index))) else continue
        if kept.size < index { kept.grow_to(index, :ignored(:nothing)) }
        kept.push(inner)
      }

      if sieve.wants_all() or not kept.is_empty() { :list(kept) } else { none }
    }
    :record(fields) => {
      var kept = List<(Text, Value)>()
      for at, (name, field) in fields {
        invariant identical(kept, fields[..at].filter_map(each => sifted_field(each, sieve)))

        inner = sift(field, sieve.inside(:field(name))) else continue
        kept.push((copy name, inner))
      }

      if sieve.wants_all() or not kept.is_empty() { :record(kept) } else { none }
    }
    :unordered(items) => {
      if not sieve.keeps_unordered { return none }

      inside = sieve.inside(unordered_item)
      var kept = List<Value>()
      for at, item in items {
        invariant identical(kept, items[..at].filter_map(each => sifted(each, inside)))

        if sift(item, inside) is some(inner) { kept.push(inner) }
      }

      if sieve.wants_all() or not kept.is_empty() { :unordered(kept) } else { none }
    }
    :ignored(_) => none
    else => if sieve.wants_all() { value } else { none }
  }
}
