// Walks two sides' actual values to find their differences, which is the only way that a divergence
// is confirmed.

import ./deep { Allowance }
import ./difference { Difference }
import ./members { members_of }
import ./place { Place }
import ./selection { Selection }
import ./value { Value }

// The differences' places would take too much memory. This is one of those differences.
pub data TooDeepToList { example: Difference }

type Findings { differences: List<Difference> = [], allowance: Allowance }

// Returns the innermost places at which two sets of values differ, in order. The values have to
// have been cut down by `selection`.
pub fn differences(
  left: Map<Place, Value>,
  right: Map<Place, Value>,
  selection: Selection = Selection {},
) -> List<Difference> fails TooDeepToList {
  var found = Findings { allowance: Allowance.for_differences() }
  for place, value in left {
    var at = copy place
    collect(selection, edit at, value, right.get(place), edit found)
  }

  for place, value in right {
    if left.has(place) { continue }

    var at = copy place
    collect(selection, edit at, none, value, edit found)
  }

  if found.allowance.is_exceeded() { fail TooDeepToList { example: found.differences[0] } }

  found.differences.sort_with((a, b) => a.place.is_before(b.place))
  take found.differences
}

// It leaves `place` as it was. A copy at each level would take memory by the square of the depth.
// allow(may-not-terminate): each call goes one level down into both values.
fn collect(
  selection: Selection,
  edit place: Place,
  left: read Value?,
  right: read Value?,
  edit found: Findings,
) {
  if not selection.watches(place) {
    // A list or record here only leads to watched values, which are shown at their own places.
    // An unordered collection's items have none, so it's shown whole.
    if left is some(:unordered(_)) or right is some(:unordered(_)) {
      found.add_if_different(place, left, right)
    }
  } else if not (left is some(a) and right is some(b) and have_members(a, b)) {
    return found.add_if_different(place, left, right)
  }

  lefts = if left is some(value) { members_of(value) } else { [] }
  rights = if right is some(value) { members_of(value) } else { [] }
  var unmatched = Map.of(rights, member => (member.segment, member.value))
  for member in lefts {
    place.segments.push(member.segment)
    collect(selection, edit place, member.value, unmatched.swap_remove(member.segment), edit found)
    _ = place.segments.pop()
  }

  for member in rights {
    if not unmatched.has(member.segment) { continue }

    place.segments.push(member.segment)
    collect(selection, edit place, none, member.value, edit found)
    _ = place.segments.pop()
  }
}

// Once it's over the limit it adds no more. To fail here would take more stack at each level.
fn Findings.add_if_different(edit self, place: Place, left: read Value?, right: read Value?) {
  if @allowance.is_exceeded() { return }

  difference = Difference.between(place, left, right) else return
  @differences.push(difference)
  @allowance.spend_on(place)
}

fn have_members(a: Value, b: Value) -> Bool {
  (a is :list(_) and b is :list(_)) or (a is :record(_) and b is :record(_))
}
