// Divides a state into layers of parts, each of which gets a fingerprint of its own.

import ./members { Member, members_at }
import ./place { Place, Segment }
import ./value { Value }

// The whole state is always one of the parts.
pub type PartBudget = Size where it >= 1

// A part with more members than this is divided into ranges of them.
const fan_out = 16

// Parts are numbered, and this one is the whole state.
pub const root = 0

pub data Branch { parent: Size, segment: Segment }

// Part n is `branches[n - 1]`, and comes after its parent. Siblings are in the order of their
// indexes or names, and don't overlap.
pub data Outline { branches: List<Branch> = [] }
  where every at, branch in branches { branch.parent <= at }

pub fn Outline.part_count(self) -> Size { @branches.size + 1 }

pub fn Outline.branch(self, part: Size) -> read Branch { @branches[part - 1] }

// Adds a part, and returns its number.
pub fn Outline.add(edit self, parent: Size, segment: Segment) -> Size {
  require parent < @part_count()

  @branches.push(Branch { parent, segment })
  @branches.size
}

pub fn Outline.place(self, part: Size) -> Place {
  var ancestry = List<Segment>(), at = part, place = Place {}
  while at != root {
    ancestry.push(@branch(at).segment)
    at = @branch(at).parent
  }

  for segment in reverse ancestry { place = place.then(segment) }
  place
}

// Returns the children of each part.
pub fn Outline.children(self) -> List<List<Size>> {
  var children = List.filled(@part_count(), List<Size>())
  for at, branch in @branches { children[branch.parent].push(at + 1) }
  children
}

// Returns the parts that aren't divided.
pub fn Outline.leaves(self) -> List<Size> {
  var leaves = List<Size>()
  for part, children in @children() {
    if children.is_empty() { leaves.push(part) }
  }

  leaves
}

// Returns an outline without the parts that aren't marked, or anything inside those.
pub fn Outline.only(self, is_kept: [Bool]) -> Outline {
  require is_kept.size == @part_count()

  var kept = Outline {}, numbers: List<Size?> = [root]
  for at, branch in @branches {
    numbers.push(
      if is_kept[at + 1] and numbers[branch.parent] is some(parent) {
        kept.add(parent, branch.segment)
      } else {
        none
      }
    )
  }

  kept
}

// Returns the outline whose leaves are these parts. One that's inside another isn't listed itself.
pub fn Outline.focused_on(self, parts: [Size]) -> Outline {
  chosen = Set.of(parts)
  var is_kept = List.filled_by(@part_count(), part => chosen.has(part))
  for at, branch in reverse @branches {
    if is_kept[at + 1] { is_kept[branch.parent] = true }
    if chosen.has(branch.parent) { is_kept[at + 1] = false }
  }

  @only(is_kept)
}

// Divides the leaves by what `state` has in them, a layer at a time, while the budget lasts.
pub fn Outline.divide(edit self, state: Value, budget: PartBudget) {
  claim @part_count() <= max(old @part_count(), budget)

  var waiting = Deque<Size>()
  for leaf in @leaves() { waiting.push_back(leaf) }
  while @part_count() < budget and waiting.pop_front() is some(part) {
    segments = segments_covering(members_at(state, @place(part)))
    if @part_count() + segments.size > budget { continue }
    for segment in segments { waiting.push_back(@add(part, segment)) }
  }
}

fn segments_covering(members: [Member]) -> List<Segment> {
  var width = 1
  while members.size > width * fan_out { width *= fan_out }

  members.chunks(width).map(chunk => match (chunk[0].segment, chunk[chunk.size - 1].segment) {
    (:item(first), :item(last)) if first != last => Segment.items(first, last)
    (:field(first), :field(last)) if first != last => Segment.fields(first, last)
    (only, _) => only
  })
}
