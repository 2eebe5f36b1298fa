// Cuts a state down by patterns. What's cut out is the same as if it were ignored.

part proofs/sieve, proofs/left_out

import ./pattern { Selector, Slot }
import ./value { Value, are_same, fields_pair_up, items_pair_up, partner_of_field, partner_of_item }

// Says what to keep of one value. It has the rest of each pattern that has matched on the way to
// that value, so an empty one covers it.
pub data Sieve {
  // If this is none, all of the value is wanted.
  wanted: List<[Selector]>?,
  // These win over the wanted ones.
  unwanted: List<[Selector]>,
  // This is false when sifting for the watched values' surroundings. An unordered collection is
  // never among those: its items have no places of their own, so it's compared as one value.
  keeps_unordered: Bool = true,
}

// Returns the sieve for one of the value's members.
fn Sieve.inside(self, slot: Slot) -> Sieve {
  from self

  Sieve {
    wanted: if @wanted is some(rests) and not covers(rests) { after(rests, slot) } else { none },
    unwanted: after(@unwanted, slot),
    keeps_unordered: @keeps_unordered,
  }
}

fn after(rests: [[Selector]], slot: Slot) -> List<[Selector]> {
  from rests

  rests.filter_map(rest => if rest is [next, ..] and next.matches(slot) { rest[1..] } else { none })
}

fn covers(rests: [[Selector]]) -> Bool { rests.any(rest => rest.is_empty()) }

fn Sieve.wants_all(self) -> Bool {
  if @wanted is some(rests) { covers(rests) } else { true }
}

fn Sieve.keeps_nothing(self) -> Bool {
  covers(@unwanted) or (@wanted is some(rests) and rests.is_empty())
}

// Returns what the sieve keeps of a value, if anything. The rest leaves no trace, not even a name,
// except that a list's items keep their positions.
pub fn sift(value: Value, sieve: Sieve) -> Value? {
  claim identical(result, sifted(value, sieve))

  if sieve.keeps_nothing() { return none }

  match value {
    :list(items) => {
      var kept = List<Value>()
      for index, item in items {
        // Each loop here keeps what the spec does of the members so far.
        invariant identical(kept, sifted_items(items, index, sieve))

        inner = sift(item, sieve.inside(:item(index))) else continue
        if kept.size < index { kept.grow_to(index, :ignored(:nothing)) }
        kept.push(inner)
      }

      if sieve.wants_all() or not kept.is_empty() { :list(kept) } else { none }
    }
    :record(fields) => {
      var kept = List<(Text, Value)>()
      for at, (name, field) in fields {
        invariant identical(kept, fields[..at].filter_map(each => sifted_field(each, sieve)))

        inner = sift(field, sieve.inside(:field(name))) else continue
        kept.push((copy name, inner))
      }

      if sieve.wants_all() or not kept.is_empty() { :record(kept) } else { none }
    }
    :unordered(items) => {
      if not sieve.keeps_unordered { return none }

      inside = sieve.inside(:unordered_item)
      var kept = List<Value>()
      for at, item in items {
        invariant identical(kept, items[..at].filter_map(each => sifted(each, inside)))

        if sift(item, inside) is some(inner) { kept.push(inner) }
      }

      if sieve.wants_all() or not kept.is_empty() { :unordered(kept) } else { none }
    }
    :ignored(_) => none
    else => if sieve.wants_all() { value } else { none }
  }
}
