// Hashes a state so that its fingerprint is the wrapping sum of its parts' fingerprints.
//
// Each value is hashed with a seed that stands for its step and its place. So sums can be taken
// over any parts and any steps, and subtracted again, without two differences canceling out.
// Recordings are compared across machines and builds: any change here is a new format.

import splitmix { mix }
import xxh
import ./value { Value }

pub fn step_seed(step: Size) -> u64 { item_seed(0, step) }

pub fn item_seed(seed: u64, index: Size) -> u64 {
  mix(seed +% u64(index + 1) *% splitmix.increment)
}

pub fn field_seed(seed: u64, name: Str) -> u64 { xxh.xxh64(name, seed) }

pub fn fingerprint(value: Value, seed: u64) -> u64 {
  var sum = kind_print(value, seed)
  match value {
    :nothing | :ignored(_) => {}
    :bool(flag) => sum = mix(sum ^ u64(Int(flag)))
    :int(number) => sum = mix(sum ^ u64.wrap(number))
    :unsigned(number) => sum = mix(sum ^ number)
    :float(number) => sum = mix(sum ^ number.bits())
    :text(text) => sum = xxh.xxh64(text, sum)
    :bytes(bytes) => sum = xxh.xxh64(bytes, sum)
    :list(items) => for index, item in items { sum +%= fingerprint(item, item_seed(seed, index)) }
    :record(fields) => for (name, field) in fields {
      sum +%= fingerprint(field, field_seed(seed, name))
    }
    :unordered(items) => for item in items {
      // The items share a seed, so each is mixed. Otherwise two could swap a field unnoticed.
      if item is not :ignored(_) { sum +%= mix(fingerprint(item, item_seed(seed, 0))) }
    }
  }

  sum
}

// What a list or a record adds to its contents' fingerprints, so that an empty one counts too.
pub fn kind_print(value: Value, seed: u64) -> u64 {
  kind: u64 = match value {
    :ignored(_) => return 0
    :nothing => 1
    :bool(_) => 2
    :int(_) => 3
    :unsigned(_) => 4
    :float(_) => 5
    :text(_) => 6
    :bytes(_) => 7
    :list(_) => 8
    :record(_) => 9
    :unordered(_) => 10
  }

  mix(seed +% kind)
}
