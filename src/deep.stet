// Limits the memory that deep places take. Each holds all of its segments, so a place at every
// level of a chain takes memory by the square of the depth.
//
// There are two limits. If the differences pass theirs, the search fails. If the parts that differ
// pass theirs, the recordings are compared by a shallower outline.

import ./outline { Outline }
import ./place { Place }

// A place of up to this many levels counts toward no limit.
const shallow_levels = 255

// This is about what a segment takes, apart from its name.
const bytes_per_level = 64

// What's left of one of the limits.
pub type Allowance { bytes_left: Int }

// A search's differences are copied once, when its outcome is returned.
pub fn Allowance.for_differences() -> Allowance { Allowance { bytes_left: 200_000_000 } }

// Only a large budget can reach this. It's less, since the spread and the last replay hold about
// ten copies of the parts that differ.
fn Allowance.for_parts() -> Allowance { Allowance { bytes_left: 50_000_000 } }

pub fn Allowance.spend_on(edit self, place: Place) { @bytes_left -= deep_bytes(place) }

pub fn Allowance.is_exceeded(self) -> Bool { @bytes_left < 0 }

// A range at the end of a part's place counts as a level here, since it takes as much memory. It
// doesn't in `Outline.levels`, which goes by the state.
fn deep_bytes(place: Place) -> Int {
  if place.segments.size <= shallow_levels { return 0 }

  place.segments.sum(
    segment => bytes_per_level + match segment {
      :field(name) => name.size
      :fields(first, last) => first.size + last.size
      :item(_) | :items(_, _) => 0
    }
  )
}

pub fn are_too_deep_to_name(outline: Outline, parts: Set<Size>) -> Bool {
  var allowance = Allowance.for_parts()
  for part in parts {
    allowance.spend_on(outline.place(part))
    if allowance.is_exceeded() { return true }
  }

  false
}

// Drops the parts that are below the state's shallow levels. A range of the last level's members
// stays, though `deep_bytes` counts it. So do the focus's parts, which are the outline's first, so
// that the next request is no wider.
pub fn without_deep_parts(outline: Outline, focus: Outline) -> Outline {
  levels = outline.levels()
  is_kept = List.filled_by(outline.part_count(), part => {
    levels[part] <= shallow_levels or part < focus.part_count()
  })

  outline.only(is_kept)
}
