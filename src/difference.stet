// Compares actual values, which is the only way that a divergence is confirmed.

import ./deep { Allowance }
import ./excerpt { shortened }
import ./members { members_of }
import ./place { Place, Segment }
import ./selection { Selection }
import ./value { Value, are_same }

// A side's value is none if it has no such field, or ignores it.
pub type Difference {
  pub readonly place: Place,
  pub readonly left: Value?,
  pub readonly right: Value?,
}
  claim are_different(@left, @right)
  // This doesn't rest on how values print.
  claim match (@left, @right) {
    (some(a), some(b)) => not are_same(a, b)
    (some(only), none) | (none, some(only)) => only is not :ignored(_)
    (none, none) => false
  }

fn are_different(left: read Value?, right: read Value?) -> Bool {
  match (left, right) {
    (some(a), some(b)) => not a.is_same_as(b)
    (some(only), none) | (none, some(only)) => only is not :ignored(_)
    (none, none) => false
  }
}

// The differences' places would take too much memory. This is one of those differences.
pub data TooDeepToList { example: Difference }

type Findings { differences: List<Difference> = [], allowance: Allowance }

// Returns the innermost places at which two sets of values differ, in order. The values have to
// have been cut down by `selection`.
pub fn differences(
  left: Map<Place, Value>,
  right: Map<Place, Value>,
  selection: Selection = Selection {},
) -> List<Difference> fails TooDeepToList {
  var found = Findings { allowance: Allowance.for_differences() }
  for place, value in left {
    var at = copy place
    collect(selection, edit at, value, right.get(place), edit found)
  }

  for place, value in right {
    if left.has(place) { continue }

    var at = copy place
    collect(selection, edit at, none, value, edit found)
  }

  if found.allowance.is_exceeded() { fail TooDeepToList { example: found.differences[0] } }

  found.differences.sort_with((a, b) => a.place.is_before(b.place))
  take found.differences
}

// It leaves `place` as it was. A copy at each level would take memory by the square of the depth.
// allow(may-not-terminate): each call goes one level down into both values.
fn collect(
  selection: Selection,
  edit place: Place,
  left: read Value?,
  right: read Value?,
  edit found: Findings,
) {
  if not selection.watches(place) {
    // A list or record here only leads to watched values, which are shown at their own places.
    // An unordered collection's items have none, so it's shown whole.
    if left is some(:unordered(_)) or right is some(:unordered(_)) {
      found.add_if_different(place, left, right)
    }
  } else if not (left is some(a) and right is some(b) and have_members(a, b)) {
    return found.add_if_different(place, left, right)
  }

  lefts = if left is some(value) { members_of(value) } else { [] }
  rights = if right is some(value) { members_of(value) } else { [] }
  var unmatched = Map.of(rights, member => (member.segment, member.value))
  for member in lefts {
    place.segments.push(member.segment)
    collect(selection, edit place, member.value, unmatched.swap_remove(member.segment), edit found)
    _ = place.segments.pop()
  }

  for member in rights {
    if not unmatched.has(member.segment) { continue }

    place.segments.push(member.segment)
    collect(selection, edit place, none, member.value, edit found)
    _ = place.segments.pop()
  }
}

// Once it's over the limit it adds no more. To fail here would take more stack at each level.
fn Findings.add_if_different(edit self, place: Place, left: read Value?, right: read Value?) {
  if @allowance.is_exceeded() or not are_different(left, right) { return }

  @differences.push(Difference { place, left: copy left, right: copy right })
  @allowance.spend_on(place)
}

fn have_members(a: Value, b: Value) -> Bool {
  (a is :list(_) and b is :list(_)) or (a is :record(_) and b is :record(_))
}

// If both values are unordered, returns the items that only the left has and only the right has.
// Each list is in the byte order of its items' texts, so a side's own order never shows.
pub fn Difference.unmatched_items(self) -> (List<Value>, List<Value>)? {
  some(:unordered(left)) = @left else return none
  some(:unordered(right)) = @right else return none
  (surplus(left, right), surplus(right, left))
}

fn surplus(items: [Value], others: [Value]) -> List<Value> {
  var counts = Map<Text, Int>(), extra = List<Value>()
  for other in others { counts.increment("{other}") }
  for item in items {
    if item is :ignored(_) { continue }

    edit count = counts.get_or_insert("{item}", 0)
    if count > 0 { count -= 1 } else { extra.push(item) }
  }

  extra.sort_by(item => "{item}")
  extra
}

Difference is Shown {
  fn text(self) -> Text {
    if @unmatched_items() is some((lefts, rights)) {
      (left, right) = both_shortened("{lefts}", "{rights}")
      "{@place}: only the left has {left}, and only the right has {right}"
    } else {
      (whole_left, whole_right) = (side_text(@left), side_text(@right))
      (left, right) = both_shortened(whole_left, whole_right)
      line = "{@place}: {left} on the left, {right} on the right"
      if (left != whole_left or right != whole_right) and @first_differing_byte() is some(at) {
        "{line}, first differing at byte {at.with_commas()}"
      } else {
        line
      }
    }
  }
}

// Returns none unless both values are bytes.
fn Difference.first_differing_byte(self) -> Size? {
  some(:bytes(left)) = @left else return none
  some(:bytes(right)) = @right else return none
  left.common_prefix(right).size
}

fn both_shortened(left: Str, right: Str) -> (Text, Text) {
  (shortened(left, right), shortened(right, left))
}

fn side_text(value: Value?) -> Text {
  if value is some(present) { "{present}" } else { "missing" }
}
