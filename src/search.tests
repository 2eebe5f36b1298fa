// Compares whole searches of drawn runs with the model in testing/search_model.tests.

import random
import ./envelope
import ./request { Budget }
import ./testing/pattern_model { Choice, written }
import ./testing/place_model { is_inside }
import ./testing/random_patterns { random_choice }
import ./testing/random_runs {
  crowded_run, noisy_runs, random_budget, random_runs, runs_with_ids, unequal_runs, wide_state,
}
import ./testing/random_values { disguised, mutate }
import ./testing/search_model { check_outcome, check_waves, compared_nodes, model_onsets }
import ./testing/searches { parted_at, record_list, search_lists, search_with }
import ./testing/value_model { matches_model_at }
import ./value { Value }

test "a search finds the model's first step, with its fields and values" (seed: u64, start: u32) {
  var rng = random.new(seed)
  budget = random_budget(edit rng)
  (lefts, rights) = random_runs(edit rng)
  whole = Request.whole_run(budget, start)
  check_outcome(search_lists(whole, lefts, rights, start), start, lefts, rights)
}

test "so does a search of runs of unequal length" (seed: u64, start: u32) {
  var rng = random.new(seed)
  budget = random_budget(edit rng)
  (lefts, rights) = unequal_runs(edit rng)
  whole = Request.whole_run(budget, start)
  check_outcome(search_lists(whole, lefts, rights, start), start, lefts, rights)
}

test "whatever a flaky side does in its replays, an outcome is true of the first runs" (seed: u64) {
  var rng = random.new(seed)
  whole = Request.whole_run(random_budget(edit rng))
  (lefts, rights) = if rng.below(4) == 0 { random_runs(edit rng) } else { unequal_runs(edit rng) }
  for flaky in Side.all {
    (own, other) = if flaky is :left { (lefts, rights) } else { (rights, lefts) }

    // It now does as the other side did, and may go wrong somewhere new.
    var again = List.filled_by(own.size, at => other.get(at) else own[at])
    if rng.below(2) == 0 {
      at = rng.below(again.size)
      mutate(edit again[at], edit rng)
    }

    outcome = search_with(whole, (side, request) => {
      states = if side != flaky { other } else if request == whole { own } else { again }
      record_list(request, states)
    }) catch :not_reproduced(side, _) {
      expect side == flaky
      continue
    }

    check_outcome(outcome, 0, lefts, rights)
  }
}

fn replays_asked_for(first: Request, lefts: [Value], rights: [Value]) -> List<Request> {
  var replays = List<Request>()
  _ = search_with(first, (side, request) => {
    if side is :left and request != first { replays.push(request) }
    record_list(request, if side is :left { lefts } else { rights })
  })

  replays
}

test "whichever request a search starts from, its outcome is true of the whole state" (seed: u64) {
  var rng = random.new(seed)
  whole = Request.whole_run(random_budget(edit rng))
  (lefts, rights) = if rng.below(2) == 0 { random_runs(edit rng) } else { unequal_runs(edit rng) }
  for request in replays_asked_for(whole, lefts, rights) {
    (first, end) = (request.compared().first, request.compared().last + 1)
    at = first + rng.below(end - first)
    var changed = copy rights
    mutate(edit changed[at], edit rng)

    // It may only give up on one step, and only for a difference that it has no values for.
    outcome = search_lists(request, lefts, changed) catch :unconfirmed(steps) {
      expect steps == request.compared() and steps.count() == 1
      nodes = model_onsets(lefts[first..end], changed[first..end]).keys()
      expect nodes.any(node => not request.parts().any(part => is_inside(node, part)))
      continue
    }

    check_outcome(outcome, first, lefts[first..end], changed[first..end])
  }
}

test "each wave is where something first differed, and the spread leaves nothing out" (seed: u64) {
  check_spread(seed, random_runs)
}

test "the same holds of the spread in runs of unequal length" (seed: u64) {
  check_spread(seed, unequal_runs)
}

test "the spread doesn't lose a part that a replay narrowed" {
  check_spread(1987761650623779840, random_runs)
}

fn check_spread(seed: u64, make_runs: fn(edit random.Rng) -> (List<Value>, List<Value>)) {
  var rng = random.new(seed)
  budget = random_budget(edit rng)
  (lefts, rights) = make_runs(edit rng)
  :diverged(divergence) = search_lists(Request.whole_run(budget), lefts, rights) else return
  check_waves(divergence, budget, lefts, rights, Choice {})
}

fn request_for(choice: Choice, budget: Budget) -> Request {
  Request.with_patterns(written(choice.watched), written(choice.set_aside), budget)
}

test "a search with patterns has the model's step, fields, spread and lists" (seed: u64) {
  var rng = random.new(seed)
  budget = random_budget(edit rng)
  (lefts, rights) = noisy_runs(edit rng)
  choice = random_choice(edit rng, lefts + rights)
  (xs, ys) = (lefts.map(state => choice.marked(state)), rights.map(state => choice.marked(state)))
  whole = request_for(choice, budget)
  if not choice.watched.is_empty() and (xs + ys).all(state => state is :ignored(_)) {
    expect search_lists(whole, lefts, rights) fails :nothing_compared
    return
  }

  outcome = search_lists(whole, lefts, rights)
  expect outcome.patterns() == Patterns {
    watched: written(choice.watched),
    set_aside: written(choice.set_aside),
    never_matched: choice.never_matched(lefts + rights),
  }

  length = min(xs.size, ys.size)
  step = model_onsets(xs[..length], ys, choice).values().min() else {
    expect outcome is :agreed(steps, _) | :ended_early(_, steps, _) and steps.count() == length
    return
  }

  divergence = parted_at(step, outcome)
  nodes = Set.of(compared_nodes(xs[step], choice).keys() + compared_nodes(ys[step], choice).keys())
  outermost =
    nodes.keys().filter(node => node.is_empty() or not choice.watches(node[..node.size - 1]))
  expect matches_model_at(divergence.differences, xs[step], ys[step], outermost)
  check_waves(divergence, budget, xs, ys, choice)
}

test "whatever the names, a place in a report means the same as a pattern" (seed: u64) {
  var rng = random.new(seed)
  budget = random_budget(edit rng)
  (lefts, rights) = runs_with_ids(edit rng)
  outcome = search_lists(Request.whole_run(budget), lefts, rights)
  check_outcome(outcome, 0, lefts, rights)
  :diverged(divergence) = outcome else return
  check_waves(divergence, budget, lefts, rights, Choice {})

  for place in divergence.spread.waves.flat_map(wave => wave.reached) {
    inside = model_onsets(lefts, rights).filter((node, _) => is_inside(node, place))
    watched = search_lists(Request.with_patterns(watch: ["{place}"]), lefts, rights)
    :diverged(again) = watched else panic("the divergence was missed")
    expect inside.values().min() == again.step
    expect matches_model_at(again.differences, lefts[again.step], rights[again.step], inside.keys())
  }
}

test "two unrelated states give every difference, in the order of their places" (seed: u64) {
  var rng = random.new(seed)
  whole = Request.whole_run(random_budget(edit rng))
  (lefts, rights) = ([wide_state(edit rng)], [wide_state(edit rng)])
  check_outcome(search_lists(whole, lefts, rights), 0, lefts, rights)
}

test "reordering what's unordered never changes a report" (seed: u64) {
  var rng = random.new(seed)
  whole = Request.whole_run(random_budget(edit rng))
  (lefts, rights) = (crowded_run(edit rng), crowded_run(edit rng))
  reordered = [lefts, rights].map(run => run.map(state => disguised(state, edit rng)))
  expect "{search_lists(whole, reordered[0], reordered[1])}"
    == "{search_lists(whole, lefts, rights)}"
}

test "setting a value aside gives the report that marking it on both sides does" (seed: u64) {
  var rng = random.new(seed)
  budget = random_budget(edit rng)
  (lefts, rights) = noisy_runs(edit rng)
  choice = Choice { set_aside: random_choice(edit rng, lefts + rights).set_aside }
  (xs, ys) = (lefts.map(state => choice.marked(state)), rights.map(state => choice.marked(state)))
  report = "{search_lists(request_for(choice, budget), lefts, rights)}"
  expect report.cut_text("\nSet aside: ").0 == "{search_lists(Request.whole_run(budget), xs, ys)}"
}

test "what isn't compared changes no byte of any recording in a search" (seed: u64) {
  var rng = random.new(seed)
  (lefts, rights) = noisy_runs(edit rng)
  choice = random_choice(edit rng, lefts + rights)
  whole = request_for(choice, random_budget(edit rng))
  replays = replays_asked_for(whole, lefts, rights) catch :nothing_compared { [] }
  scrambled = lefts.map(state => choice.scrambled(state))
  for request in replays + [whole] {
    expect record_list(request, scrambled).to_bytes() == record_list(request, lefts).to_bytes()
  }
}

test "fingerprints that differ confirm nothing if the values don't" {
  (lefts, rights) = ([Value.text("north")], [Value.text("south")])
  var search =
    Search.new(record_list(Request.whole_run(), lefts), record_list(Request.whole_run(), rights))
  :replay(request) = search.next() else panic("fingerprints alone ended the search")

  honest = record_list(request, rights).to_bytes()
  forged = Recording.from_bytes(envelope.wrap(envelope.unwrap(honest).replace("south", "north")))
  expect search.add(record_list(request, lefts), forged) fails :unconfirmed(_)
}
