// Walks two sides' actual values to find their differences, which is the only way that a divergence
// is confirmed.

import ./deep { Allowance }
import ./difference { Difference }
import ./members { paired_members }
import ./place { Place }
import ./selection { Selection }
import ./value { Value }

// The differences' places would take too much memory. This is one of those differences.
pub data TooDeepToList { example: Difference }

type Findings { differences: List<Difference> = [], allowance: Allowance }

// Returns the innermost places at which two sets of values differ, in order. The values have to
// have been cut down by `selection`.
pub fn differences(
  left: Map<Place, Value>,
  right: Map<Place, Value>,
  selection: Selection = Selection {},
) -> List<Difference> fails TooDeepToList {
  var found = Findings { allowance: Allowance.for_differences() }
  for place, value in left {
    var at = copy place
    collect(selection, edit at, value, right.get(place), edit found)
  }

  for place, value in right {
    if left.has(place) { continue }

    var at = copy place
    collect(selection, edit at, none, value, edit found)
  }

  if found.allowance.is_exceeded() { fail TooDeepToList { example: found.differences[0] } }

  found.differences.sort_with((a, b) => a.place.sorts_before(b.place))
  take found.differences
}

// It leaves `place` as it was. A copy at each level would take memory by the square of the depth.
// allow(may-not-terminate): each call goes one level down into both values.
fn collect(
  selection: Selection,
  edit place: Place,
  left: read Value?,
  right: read Value?,
  edit found: Findings,
) {
  match approach_to(left, right, selection.watches(place)) {
    :whole => return found.add_if_different(place, left, right)
    :whole_and_members => found.add_if_different(place, left, right)
    :members => {}
  }

  for pair in paired_members(left, right) {
    place.segments.push(pair.key.segment())
    collect(selection, edit place, pair.left, pair.right, edit found)
    _ = place.segments.pop()
  }
}

// Once it's over the limit it adds no more. To fail here would take more stack at each level.
fn Findings.add_if_different(edit self, place: Place, left: read Value?, right: read Value?) {
  if @allowance.is_exceeded() { return }

  difference = Difference.between(place, left, right) else return
  @differences.push(difference)
  @allowance.spend_on(place)
}

// What to compare of the two values at one place.
type Approach = whole | members | whole_and_members

fn approach_to(left: read Value?, right: read Value?, is_watched: Bool) -> Approach {
  match (left, right) {
    (some(:list(_)), some(:list(_))) | (some(:record(_)), some(:record(_))) => :members
    _ if is_watched => :whole
    // The watched values are further in, and an unordered collection has no places to show them at.
    // The other side's list or record may.
    (some(:unordered(_)), _) | (_, some(:unordered(_))) => :whole_and_members
    // These only lead to watched values, which are shown at their own places.
    else => :members
  }
}
