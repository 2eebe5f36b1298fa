// Limits the memory that deep places take. Each holds all of its segments, so a place at every
// level of a chain takes memory by the square of the depth.

import ./place { Place }

// A place of up to this many levels counts toward no limit.
pub const shallow_levels = 255

// This is about what a segment takes, apart from its name.
const bytes_per_level = 64

// A search's differences may have this much. They're copied once, when its outcome is returned.
pub const max_difference_bytes = 200_000_000

// The parts that differ in a comparison may have this much, which only a large budget can reach.
// It's less, since the spread and the last replay hold about ten copies of them.
pub const max_part_bytes = 50_000_000

pub fn deep_bytes(place: Place) -> Int {
  if place.segments.size <= shallow_levels { return 0 }

  place.segments.sum(
    segment => bytes_per_level + match segment {
      :field(name) => name.size
      :fields(first, last) => first.size + last.size
      :item(_) | :items(_, _) => 0
    }
  )
}
