// Hashes a state so that its fingerprint is the wrapping sum of its parts' fingerprints.
//
// Each value is hashed with a seed that stands for its step and its place. So sums can be taken
// over any parts and any steps, and subtracted again, without two differences canceling out.
// Recordings are compared across machines and builds: any change here is a new format.

part proofs/fingerprint

import splitmix { mix }
import xxh
import ./value { Value, are_same, fields_pair_up, items_pair_up, partner_of_field, partner_of_item }

pub fn step_seed(step: Size) -> u64 { item_seed(0, step) }

pub fn item_seed(seed: u64, index: Size) -> u64 {
  mix(seed +% u64(index + 1) *% splitmix.increment)
}

pub fn field_seed(seed: u64, name: Str) -> u64 { xxh.xxh64(name, seed) }

pub fn fingerprint(value: Value, seed: u64) -> u64 {
  claim result == print_of(value, seed)

  var sum = own_print(value, seed)
  spec own = sum
  match value {
    :list(items) => for index, item in items {
      invariant sum == (own + list_sum(items, index, seed)) % modulus

      sum +%= fingerprint(item, item_seed(seed, index))
    }
    :record(fields) => for at, (name, field) in fields {
      invariant sum
        == (own + fields[..at].sum(each => Int(print_of(each.1, field_seed(seed, each.0)))))
          % modulus

      sum +%= fingerprint(field, field_seed(seed, name))
    }
    :unordered(items) => for at, item in items {
      invariant sum
        == (own + items[..at].sum(each => Int(mix(print_of(each, item_seed(seed, 0)))))) % modulus

      // The items share a seed, so each is mixed. Otherwise two could swap a field unnoticed.
      // An ignored item still adds nothing, since 0 mixes to 0.
      sum +%= mix(fingerprint(item, item_seed(seed, 0)))
    }
    else => {}
  }

  sum
}

// A value's share of its fingerprint, without its contents'. An empty collection counts too.
pub fn own_print(value: Value, seed: u64) -> u64 {
  match value {
    :ignored(_) => 0
    :nothing => mix(seed +% 1)
    :bool(flag) => mix(mix(seed +% 2) ^ u64(Int(flag)))
    :int(number) => mix(mix(seed +% 3) ^ u64.wrap(number))
    :unsigned(number) => mix(mix(seed +% 4) ^ number)
    :float(number) => mix(mix(seed +% 5) ^ number.bits())
    :text(text) => xxh.xxh64(text, mix(seed +% 6))
    :bytes(bytes) => xxh.xxh64(bytes, mix(seed +% 7))
    :list(_) => mix(seed +% 8)
    :record(_) => mix(seed +% 9)
    :unordered(_) => mix(seed +% 10)
  }
}

pub const modulus: i128 = 1 << 64

// The fingerprint, written with sums.
pub spec fn print_of(value: Value, seed: u64) -> u64 {
  contents: Int = match value {
    :list(items) => list_sum(items, items.size, seed)
    :record(fields) => fields.sum(each => Int(print_of(each.1, field_seed(seed, each.0))))
    :unordered(items) => items.sum(each => Int(mix(print_of(each, item_seed(seed, 0)))))
    else => 0
  }

  u64.wrap(own_print(value, seed) + contents)
}

pub spec fn list_sum(items: [Value], count: Int, seed: u64) -> Int {
  claim result >= 0

  if count <= 0 or count > items.size { return 0 }
  list_sum(items, count - 1, seed) + print_of(items[count - 1], item_seed(seed, count - 1))
}

// A step toward `same_states_are_recorded_alike`, in recorder.stet.
pub proof fn same_values_have_one_fingerprint(a: Value, b: Value, seed: u64) {
  require are_same(a, b)
  claim fingerprint(a, seed) == fingerprint(b, seed)

  prints_match(a, b, seed)
}
