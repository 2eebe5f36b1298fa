// A plain model of a search, which simply looks at every field of every step.

import ../outcome { Divergence, Outcome, Patterns }
import ../place { Segment }
import ../request { Budget }
import ../steps { Steps }
import ../value { Value }
import ./pattern_model { Choice }
import ./place_model { is_inside }
import ./value_model { matches_model, model_same }

pub fn check_outcome(outcome: Outcome, start: Size, lefts: [Value], rights: [Value]) {
  length = min(lefts.size, rights.size)
  for at, left in lefts[..length] {
    if model_same(left, rights[at]) { continue }

    :diverged(divergence) = outcome else panic("the divergence was missed")
    expect divergence.step == start + at
    expect matches_model(divergence.differences, left, rights[at])
    return
  }

  shared = Steps { first: start, last: start + length - 1 }
  if lefts.size == rights.size {
    expect outcome == :agreed(shared, Patterns {})
  } else {
    expect outcome
      == :ended_early(if lefts.size == length { :left } else { :right }, shared, Patterns {})
  }
}

pub fn check_waves(
  divergence: Divergence,
  budget: Budget,
  lefts: [Value],
  rights: [Value],
  choice: Choice,
) {
  end = divergence.spread.compared_until
  is_equal_length = lefts.size == rights.size
  expect divergence.step <= end < min(lefts.size, rights.size)
  if is_equal_length { expect end == lefts.size - 1 }

  last_shared = min(lefts.size, rights.size) - 1
  expect divergence.spread.left_out
    == if end < last_shared { Steps { first: end + 1, last: last_shared } } else { none }

  onsets = model_onsets(lefts[..end + 1], rights, choice)
  waves = divergence.spread.waves

  expect waves[0].steps == Steps { first: divergence.step, last: divergence.step }
  for at, wave in waves {
    expect at == 0 or waves[at - 1].steps.last < wave.steps.first
    for place in wave.reached {
      expect onsets.any((node, step) => wave.steps.has(step) and is_inside(node, place))
    }
  }

  for node, step in onsets {
    in_waves = waves.filter(wave => wave.steps.first <= step).flat_map(wave => wave.reached)
    unresolved = divergence.spread.unresolved.filter(part => part.steps.has(step))
    expect (in_waves + unresolved.map(part => part.place)).any(place => is_inside(node, place))
  }

  healed = divergence.spread.agreed_again()

  // With a smaller budget, the last step may share its checkpoint with earlier ones.
  if is_equal_length and budget.checkpoints >= 5 and model_same(lefts[end], rights[end]) {
    expect healed is not none
  }

  // A difference that died out never comes back, for as long as both runs go on.
  if healed is some(steps) {
    expect steps.last < min(lefts.size, rights.size)
    for step in steps.first..min(lefts.size, rights.size) {
      expect model_same(lefts[step], rights[step])
    }
  }
}

// Returns the step at which each node first differs, in states that `choice` has marked.
pub fn model_onsets(
  lefts: [Value],
  rights: [Value],
  choice: Choice = Choice {},
) -> Map<List<Segment>, Int> {
  var onsets = Map<List<Segment>, Int>()
  for step, left in lefts {
    (xs, ys) = (compared_nodes(left, choice), compared_nodes(rights[step], choice))
    for node in xs.keys() + ys.keys() {
      is_same = xs.get(node) is some(x) and ys.get(node) is some(y) and model_same(x, y)
      if not is_same and not onsets.has(node) { onsets[node] = step }
    }
  }

  onsets
}

// Leaves out the lists and records that are only around something watched.
pub fn compared_nodes(state: Value, choice: Choice) -> Map<List<Segment>, Value> {
  var nodes = Map<List<Segment>, Value>()
  flatten(state, [], edit nodes)
  nodes.retain((node, value) => choice.watches(node) or value is :unordered(_))
  nodes
}

// Lists every node of a value. A list or a record stands for itself, without its contents.
fn flatten(value: Value, at: List<Segment>, edit nodes: Map<List<Segment>, Value>) {
  match value {
    :ignored(_) => {}
    :list(items) => {
      nodes[at] = :list([])
      for i, item in items { flatten(item, at + [Segment.item(i)], edit nodes) }
    }
    :record(fields) => {
      nodes[at] = :record([])
      for (name, field) in fields { flatten(field, at + [Segment.field(name)], edit nodes) }
    }
    else => nodes[at] = value
  }
}
