// Draws runs to search, as lists of states, and budgets to search them with.

import random
import ../request { Budget }
import ../value { Value }
import ./random_values { disguised, mutate, random_name, random_value }

pub fn random_budget(edit rng: random.Rng) -> Budget {
  Budget { checkpoints: 2 + rng.below(10), parts: 1 + rng.below(60) }
}

// Makes two runs whose states change shape as they go, and now and then differ.
pub fn random_runs(edit rng: random.Rng) -> (List<Value>, List<Value>) {
  var lefts = List<Value>(), rights = List<Value>()
  var state = Value.record([
    ("long", :list(List.filled_by(20, _ => random_value(edit rng, 1)))),
    ("wide", :record(List.filled_by(20, i => ("f{i * 3}", random_value(edit rng, 1))))),
  ])

  for _ in 0..1 + rng.below(30) {
    mutate(edit state, edit rng)
    var other = disguised(state, edit rng)
    if rng.below(10) == 0 {
      for _ in 0..1 + rng.below(3) { mutate(edit other, edit rng) }
    }

    lefts.push(state)
    rights.push(other)
  }

  (lefts, rights)
}

// Makes such runs, and ends one of them early.
pub fn unequal_runs(edit rng: random.Rng) -> (List<Value>, List<Value>) {
  (lefts, rights) = random_runs(edit rng)
  length = 1 + rng.below(lefts.size)
  extra = List.filled_by(1 + rng.below(20), _ => random_value(edit rng, 1))
  if rng.below(2) == 0 {
    (copy lefts[..length], rights + extra)
  } else {
    (lefts + extra, copy rights[..length])
  }
}

// Makes runs that differ often, so that some of the differences are in what's watched.
pub fn noisy_runs(edit rng: random.Rng) -> (List<Value>, List<Value>) {
  var state = Value.list(List.filled_by(3, _ => random_value(edit rng, 3)))
  var lefts = List<Value>(), rights = List<Value>()
  for _ in 0..20 {
    if rng.below(4) == 0 { mutate(edit state, edit rng) }
    var other = disguised(state, edit rng)
    if rng.below(3) == 0 { mutate(edit other, edit rng) }
    lefts.push(state)
    rights.push(other)
  }

  if rng.below(2) == 0 { lefts.truncate(1 + rng.below(20)) }
  if rng.below(2) == 0 { (lefts, rights) } else { (rights, lefts) }
}

// Makes runs of one wide record, whose fields each go wrong at a step of their own, or never do.
pub fn runs_with_ids(edit rng: random.Rng) -> (List<Value>, List<Value>) {
  names = Set.of(List.filled_by(60, _ => random_name(edit rng))).keys()
  onsets = names.map(name => (copy name, rng.below(100)))
  lefts = List.filled(12, Value.record(names.map(name => (copy name, Value.bool(false)))))
  rights = List.filled_by(12, step => {
    Value.record(onsets.map(((name, onset)) => (copy name, Value.bool(step >= onset))))
  })

  (lefts, rights)
}

// Any two of these runs have collections in which each has several items that the other lacks.
pub fn crowded_run(edit rng: random.Rng) -> List<Value> {
  List.filled_by(3, _ => Value.record([
    ("crowd", :unordered(List.filled_by(rng.below(12), _ => random_value(edit rng, 2)))),
    ("other", random_value(edit rng, 3)),
  ]))
}

// It has enough members to be divided into ranges, and any two share only some of their names.
pub fn wide_state(edit rng: random.Rng) -> Value {
  names = Set.of(List.filled_by(30, _ => random_name(edit rng))).keys()
  :list([
    :record(names.map(name => (copy name, random_value(edit rng, 2)))),
    :list(List.filled_by(rng.below(40), _ => random_value(edit rng, 2))),
    random_value(edit rng, 2),
  ])
}
