// Lines up two recordings, and finds which parts differed between one checkpoint and the next.

import ./deep { are_too_deep_to_name, without_deep_parts }
import ./outline { Branch, Outline, root }
import ./recorder { Recording }
import ./steps { Steps }
import ./timeline { checkpoints_split_the_run, equal_lengths_keep_the_same_checkpoints }

// The steps after one shared checkpoint up to the next, and the parts that differed in any of them.
pub data Stretch { steps: Steps, differing: List<Size> }

pub fn Stretch.differs(self) -> Bool { not @differing.is_empty() }

// The outline has the parts that both sides have. Runs of unequal length may go on past the last
// stretch.
pub data Comparison { outline: Outline, stretches: List<Stretch> }

// If too many deep parts differ to name them all, each counts toward a shallow one around it.
pub fn compare(left: Recording, right: Recording) -> Comparison {
  require left.request == right.request
  claim line_up(result.stretches, left, right)

  shared = shared_outline(left.outline, right.outline)
  detailed = compare_parts(shared, left, right)
  if not are_too_deep_to_name(shared, detailed.differing_parts()) { return detailed }

  compare_parts(without_deep_parts(shared, left.request.focus), left, right)
}

fn Comparison.differing_parts(self) -> Set<Size> {
  var parts = Set<Size>()
  for stretch in @stretches { parts.extend(stretch.differing) }
  parts
}

fn compare_parts(outline: Outline, left: Recording, right: Recording) -> Comparison {
  require left.request == right.request
  claim line_up(result.stretches, left, right)

  proof checkpoints_split_the_run(left.timeline)
  proof checkpoints_split_the_run(right.timeline)
  prove if left.steps() == right.steps() {
    left.timeline.checkpoints.map(each => each.length)
      == right.timeline.checkpoints.map(each => each.length)
  } by {
    equal_lengths_keep_the_same_checkpoints(left.timeline, right.timeline)
  }

  left_homes = homes(left.outline, outline)
  right_homes = homes(right.outline, outline)
  right_prints = Map.of(right.timeline.checkpoints, each => (each.length, each.prints))
  start = left.request.steps.first

  var stretches = List<Stretch>(), compared = 0
  var earlier_gaps = List.filled(outline.part_count(), u64(0))
  for at, checkpoint in left.timeline.checkpoints {
    invariant start + compared
      == if stretches.last() is some(last) { last.steps.last + 1 } else { start }
    invariant every stretch in stretches {
      left.can_check(stretch.steps) and right.can_check(stretch.steps)
    }

    invariant every stretch in stretches {
      left.steps().covers(stretch.steps) and right.steps().covers(stretch.steps)
    }

    invariant if left.steps() == right.steps() {
      stretches.size == at and (at == 0 or compared == left.timeline.checkpoints[at - 1].length)
    }

    invariant if left.has_prints_of(right) {
      (every gap in earlier_gaps { gap == 0 })
        and every stretch in stretches { not stretch.differs() }
    }

    others = right_prints.get(checkpoint.length) else continue

    // The gap between the two sides' running sums only moves while a part differs.
    lefts = gathered(checkpoint.prints, left_homes, outline.part_count())
    rights = gathered(others, right_homes, outline.part_count())
    gaps = List.filled_by(outline.part_count(), part => lefts[part] -% rights[part])
    var differing = List<Size>()
    for part, gap in gaps {
      if gap != earlier_gaps[part] { differing.push(part) }
    }

    steps = Steps { first: start + compared, last: start + checkpoint.length - 1 }
    stretches.push(Stretch { steps, differing })
    (compared, earlier_gaps) = (checkpoint.length, gaps)
  }

  Comparison { outline, stretches }
}

// Adds each print to that of its home, among `count` shared parts.
fn gathered(prints: [u64], homes_of_parts: [Size], count: Size) -> List<u64> {
  var sums = List.filled(count, u64(0))
  for part, print in prints { sums[homes_of_parts[part]] +%= print }
  sums
}

// What a comparison's stretches say of two recordings, whichever parts it has.
spec fn line_up(stretches: [Stretch], left: Recording, right: Recording) -> Bool {
  are_checkable = every stretch in stretches {
    left.can_check(stretch.steps) and right.can_check(stretch.steps)
  }

  are_shared = every stretch in stretches {
    left.steps().covers(stretch.steps) and right.steps().covers(stretch.steps)
  }

  // Runs of equal length are compared to their end, in more than one stretch.
  reach_the_end = stretches.last() is some(last)
    and last.steps.last == left.steps().last
    and (left.steps().count() == 1 or stretches.size >= 2)

  follow_on(stretches, left.request.steps.first)
    and are_checkable
    and are_shared
    and (left.steps() != right.steps() or reach_the_end)
    and (not left.has_prints_of(right) or every stretch in stretches { not stretch.differs() })
}

// Whether these begin at `start`, and leave no step out.
pub spec fn follow_on(stretches: [Stretch], start: Int) -> Bool {
  every at, stretch in stretches {
    stretch.steps.first == if at == 0 { start } else { stretches[at - 1].steps.last + 1 }
  }
}

// Two sides' outlines differ only if their states had different shapes at the first step.
fn shared_outline(left: Outline, right: Outline) -> Outline {
  left.only(counterparts(left, right).map(part => part is not none))
}

// For each part of `outline`, returns the same part of `other`, if it has it.
fn counterparts(outline: Outline, other: Outline) -> List<Size?> {
  var numbers = Map<Branch, Size>(), found: List<Size?> = [root]
  for at, branch in other.branches { numbers[branch] = at + 1 }
  for branch in outline.branches {
    found.push(
      if found[branch.parent] is some(parent) {
        numbers.get(Branch { ..branch, parent })
      } else {
        none
      }
    )
  }

  found
}

// For each part of `outline`, returns the smallest part of `shared` that holds it.
fn homes(outline: Outline, shared: Outline) -> List<Size> {
  var found = List<Size>()
  for part, counterpart in counterparts(outline, shared) {
    found.push(counterpart else found[outline.branch(part).parent])
  }

  found
}
