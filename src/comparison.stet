// Lines up two recordings, and finds which parts differed between one checkpoint and the next.

import ./outline { Branch, Outline, root }
import ./recorder { Recording }
import ./steps { Steps }

// The steps after one shared checkpoint up to the next, and the parts that differed in any of them.
pub data Stretch { steps: Steps, differing: List<Size> }

pub fn Stretch.differs(self) -> Bool { not @differing.is_empty() }

// The outline has the parts that both sides have. Runs of unequal length may go on past the last
// stretch.
pub data Comparison { outline: Outline, stretches: List<Stretch> }

pub fn compare(left: Recording, right: Recording) -> Comparison {
  require left.request == right.request

  outline = shared_outline(left.outline, right.outline)
  left_homes = homes(left.outline, outline)
  right_homes = homes(right.outline, outline)
  right_prints = Map.of(right.timeline.checkpoints, each => (each.length, each.prints))
  start = left.request.steps.first

  var stretches = List<Stretch>(), compared = 0
  var earlier_gaps = List.filled(outline.part_count(), u64(0))
  for checkpoint in left.timeline.checkpoints {
    others = right_prints.get(checkpoint.length) else continue

    // The gap between the two sides' running sums only moves while a part differs.
    var gaps = List.filled(outline.part_count(), u64(0)), differing = List<Size>()
    for part, print in checkpoint.prints { gaps[left_homes[part]] +%= print }
    for part, print in others { gaps[right_homes[part]] -%= print }
    for part, gap in gaps {
      if gap != earlier_gaps[part] { differing.push(part) }
    }

    steps = Steps { first: start + compared, last: start + checkpoint.length - 1 }
    stretches.push(Stretch { steps, differing })
    (compared, earlier_gaps) = (checkpoint.length, gaps)
  }

  Comparison { outline, stretches }
}

// Two sides' outlines differ only if their states had different shapes at the first step.
fn shared_outline(left: Outline, right: Outline) -> Outline {
  left.only(counterparts(left, right).map(part => part is not none))
}

// For each part of `outline`, returns the same part of `other`, if it has it.
fn counterparts(outline: Outline, other: Outline) -> List<Size?> {
  var numbers = Map<Branch, Size>(), found: List<Size?> = [root]
  for at, branch in other.branches { numbers[branch] = at + 1 }
  for branch in outline.branches {
    found.push(
      if found[branch.parent] is some(parent) {
        numbers.get(Branch { ..branch, parent })
      } else {
        none
      }
    )
  }

  found
}

// For each part of `outline`, returns the smallest part of `shared` that holds it.
fn homes(outline: Outline, shared: Outline) -> List<Size> {
  var found = List<Size>()
  for part, counterpart in counterparts(outline, shared) {
    found.push(counterpart else found[outline.branch(part).parent])
  }

  found
}
