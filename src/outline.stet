// Divides a state into layers of parts, each of which gets a fingerprint of its own.

import ./members { Contents, Member, split }
import ./place { Place, Segment }
import ./value { Value, has_no_ignored_contents, without_ignored }

// The whole state is always one of the parts.
pub type PartBudget = Size where it >= 1

// A part with more members than this is divided into ranges of them.
const fan_out = 16

// Parts are numbered, and this one is the whole state.
pub const root = 0

pub data Branch { parent: Size, segment: Segment }

// Part n is `branches[n - 1]`, and comes after its parent. Siblings are in the order of their
// indexes or names, and don't overlap.
pub data Outline { branches: List<Branch> = [] }
  where every at, branch in branches { branch.parent <= at }

pub fn Outline.part_count(self) -> Size { @branches.size + 1 }

pub fn Outline.branch(self, part: Size) -> read Branch { @branches[part - 1] }

// Adds a part, and returns its number.
pub fn Outline.add(edit self, parent: Size, segment: Segment) -> Size {
  require parent < @part_count()

  @branches.push(Branch { parent, segment })
  @branches.size
}

pub fn Outline.place(self, part: Size) -> Place {
  var segments = List<Segment>(), at = part
  while at != root {
    // A range isn't a level of the state, so it only shows at the end.
    if at == part or not @branch(at).segment.is_range() { segments.push(@branch(at).segment) }
    at = @branch(at).parent
  }

  segments.reverse()
  Place { segments }
}

// Returns how many levels down in the state each part is. A range isn't a level.
pub fn Outline.levels(self) -> List<Int> {
  var levels: List<Int> = [0]
  for branch in @branches {
    levels.push(levels[branch.parent] + Int(not branch.segment.is_range()))
  }

  levels
}

// Returns the children of each part.
pub fn Outline.children(self) -> List<List<Size>> {
  var children = List.filled(@part_count(), List<Size>())
  for at, branch in @branches { children[branch.parent].push(at + 1) }
  children
}

// Returns the parts that aren't divided.
pub fn Outline.leaves(self) -> List<Size> {
  var leaves = List<Size>()
  for part, children in @children() {
    if children.is_empty() { leaves.push(part) }
  }

  leaves
}

// Returns an outline without the parts that aren't marked, or anything inside those.
pub fn Outline.only(self, is_kept: [Bool]) -> Outline {
  require is_kept.size == @part_count()

  var kept = Outline {}, numbers: List<Size?> = [root]
  for at, branch in @branches {
    numbers.push(
      if is_kept[at + 1] and numbers[branch.parent] is some(parent) {
        kept.add(parent, branch.segment)
      } else {
        none
      }
    )
  }

  kept
}

// Returns the outline whose leaves are these parts. One that's inside another isn't listed itself.
pub fn Outline.focused_on(self, parts: [Size]) -> Outline {
  chosen = Set.of(parts)
  var is_kept = List.filled_by(@part_count(), part => chosen.has(part))
  for at, branch in reverse @branches {
    if is_kept[at + 1] { is_kept[branch.parent] = true }
    if chosen.has(branch.parent) { is_kept[at + 1] = false }
  }

  @only(is_kept)
}

// Returns each leaf, with what `state` has there. It goes through each list or record just once.
fn Outline.leaves_in(self, state: Value) -> List<(Size, Contents)> {
  from state

  var leaves = List<(Size, Contents)>(), found = List.filled(@part_count(), Contents.missing)
  if state is not :ignored(_) { found[root] = :value(state) }
  for part, children in @children() {
    contents = replace(edit found[part], :missing)
    if children.is_empty() {
      leaves.push((part, contents))
    } else {
      segments = children.map(child => copy @branch(child).segment)
      for at, inside in take split(contents.members(), segments) { found[children[at]] = inside }
    }
  }

  leaves
}

// Copies what's at each leaf, without any ignored contents. A range gives each of its members.
pub fn Outline.values_in(self, state: Value) -> Map<Place, Value> {
  claim every _, value in result { has_no_ignored_contents(value) }

  var values = Map<Place, Value>()
  for (leaf, contents) in @leaves_in(state) {
    place = @place(leaf)
    match contents {
      :missing => {}
      :value(value) => values[place] = without_ignored(value)
      :range(members) => for member in members {
        values[place.then(member.key.segment())] = without_ignored(member.value)
      }
    }
  }

  values
}

// Divides the leaves by what `state` has in them, a layer at a time, while the budget lasts.
pub fn Outline.divide(edit self, state: Value, budget: PartBudget) {
  claim @part_count() <= max(old @part_count(), budget)

  var waiting = Deque.of(@leaves_in(state))
  while @part_count() < budget and waiting.pop_front() is some((part, contents)) {
    members = contents.members()
    segments = segments_covering(members)
    if @part_count() + segments.size > budget { continue }
    for at, inside in take split(members, segments) {
      waiting.push_back((@add(part, segments[at]), inside))
    }
  }
}

fn segments_covering(members: [Member]) -> List<Segment> {
  var width = 1
  while members.size > width * fan_out { width *= fan_out }

  members.chunks(width).map(chunk => match (chunk[0].key, chunk[chunk.size - 1].key) {
    (:item(first), :item(last)) if first != last => Segment.items(first, last)
    (:field(first), :field(last)) if first != last => Segment.fields(first, last)
    (only, _) => only.segment()
  })
}
