// Two values that really differ at one place, and the line that a report prints for them.

import ./excerpt { shortened }
import ./place { Place }
import ./unordered { surplus }
import ./value { Value, are_same }

// A side's value is none if it has no such field, or ignores it.
pub type Difference {
  pub readonly place: Place,
  pub readonly left: Value?,
  pub readonly right: Value?,
}
  claim are_different(@left, @right)
  // This doesn't rest on how values print.
  claim match (@left, @right) {
    (some(a), some(b)) => not are_same(a, b)
    (some(only), none) | (none, some(only)) => only is not :ignored(_)
    (none, none) => false
  }

// Returns none unless the values differ.
internal fn Difference.between(place: Place, left: read Value?, right: read Value?) -> Difference? {
  if not are_different(left, right) { return none }

  Difference { place, left: copy left, right: copy right }
}

fn are_different(left: read Value?, right: read Value?) -> Bool {
  match (left, right) {
    (some(a), some(b)) => not a.is_same_as(b)
    (some(only), none) | (none, some(only)) => only is not :ignored(_)
    (none, none) => false
  }
}

// If both values are unordered, returns the items that only the left has and only the right has.
// Each list is in the byte order of its items' texts, so a side's own order never shows.
pub fn Difference.unmatched_items(self) -> (List<Value>, List<Value>)? {
  some(:unordered(left)) = @left else return none
  some(:unordered(right)) = @right else return none
  (surplus(left, right), surplus(right, left))
}

Difference is Shown {
  fn text(self) -> Text {
    if @unmatched_items() is some((lefts, rights)) {
      (left, right) = both_shortened("{lefts}", "{rights}")
      "{@place}: only the left has {left}, and only the right has {right}"
    } else {
      (whole_left, whole_right) = (side_text(@left), side_text(@right))
      (left, right) = both_shortened(whole_left, whole_right)
      line = "{@place}: {left} on the left, {right} on the right"
      if (left != whole_left or right != whole_right) and @first_differing_byte() is some(at) {
        "{line}, first differing at byte {at.with_commas()}"
      } else {
        line
      }
    }
  }
}

// Returns none unless both values are bytes.
fn Difference.first_differing_byte(self) -> Size? {
  some(:bytes(left)) = @left else return none
  some(:bytes(right)) = @right else return none
  left.common_prefix(right).size
}

fn both_shortened(left: Str, right: Str) -> (Text, Text) {
  (shortened(left, right), shortened(right, left))
}

fn side_text(value: Value?) -> Text {
  if value is some(present) { "{present}" } else { "missing" }
}
