// Which of a state's values a search compares.

import ./compared { ComparedState }
import ./pattern { Pattern, PatternError, Selector }
import ./place { Place }
import ./sieve {
  Sieve, agree_under, are_both_gone_or_same, differ_only_under, only_wanted_values_leave_a_trace,
  sift, sifted, sifted_alike, unwanted_values_leave_no_trace,
}
import ./value { Value, are_same }

// An empty watch list watches everything.
pub data Selection { watched: List<Pattern> = [], set_aside: List<Pattern> = [] }

pub fn Selection.parse(watch: [Text], set_aside: [Text]) -> Selection fails PatternError {
  Selection {
    watched: watch.map(text => Pattern.parse(text)),
    set_aside: set_aside.map(text => Pattern.parse(text)),
  }
}

pub fn Selection.has_patterns(self) -> Bool { not @watched.is_empty() or not @set_aside.is_empty() }

// Returns the state with just the compared values, and the lists and records around them.
pub fn Selection.cut_down(self, state: Value) -> Value {
  sift(state, @sieve()) else :ignored(:nothing)
}

fn Selection.sieve(self) -> Sieve {
  Sieve {
    wanted: if @watched.is_empty() { none } else { selectors_of(@watched) },
    unwanted: selectors_of(@set_aside),
  }
}

// Returns just the lists and records that are around the watched values, in what `cut_down` kept.
// compared.stet says what they're for.
pub fn Selection.surroundings(self, kept: Value) -> Value? {
  if @watched.is_empty() { none } else { sift(kept, @surroundings_sieve()) }
}

fn Selection.surroundings_sieve(self) -> Sieve {
  Sieve { wanted: none, unwanted: selectors_of(@watched), keeps_unordered: false }
}

// All that a recording's parts, fingerprints and values are made from.
pub spec fn Selection.seen(self, state: Value) -> Value {
  if @has_patterns() { sifted(state, @sieve()) else :ignored(:nothing) } else { state }
}

pub spec fn Selection.around(self, kept: Value) -> Value? {
  if @watched.is_empty() { none } else { sifted(kept, @surroundings_sieve()) }
}

pub spec fn Selection.compared_state(self, state: Value) -> ComparedState {
  ComparedState { kept: @seen(state), surroundings: @around(@seen(state)) }
}

pub proof fn same_states_are_seen_alike(selection: Selection, a: Value, b: Value) {
  spec x = selection.seen(a)
  spec y = selection.seen(b)

  require are_same(a, b) or are_same(x, y)

  claim are_same(x, y) and are_both_gone_or_same(selection.around(x), selection.around(y))

  if are_same(a, b) { sifted_alike(a, b, selection.sieve()) }

  // The surroundings come from sifting a second time.
  sifted_alike(x, y, selection.surroundings_sieve())
}

pub proof fn whats_set_aside_is_never_seen(
  selection: Selection,
  pattern: Pattern,
  a: Value,
  b: Value,
) {
  require selection.set_aside.has(pattern) and differ_only_under(pattern.selectors, a, b)
  claim identical(selection.seen(a), selection.seen(b))

  unwanted_values_leave_no_trace(pattern.selectors, a, b, selection.sieve())
}

pub proof fn only_whats_watched_is_seen(selection: Selection, a: Value, b: Value) {
  require selection.watched.size > 0
  require every pattern in selection.watched { agree_under(pattern.selectors, a, b) }
  claim identical(selection.seen(a), selection.seen(b))

  only_wanted_values_leave_a_trace(a, b, selection.sieve())
}

pub fn Selection.watches(self, place: Place) -> Bool {
  @watched.is_empty() or @watched.any(pattern => pattern.covers(place))
}

fn selectors_of(patterns: [Pattern]) -> List<[Selector]> {
  patterns.map(pattern => pattern.selectors[..])
}

// What a selection has met with in one side's run.
pub data Coverage {
  // The patterns that haven't matched anything, each taken alone. The watched ones come first.
  unmatched: List<Pattern> = [],
  // Whether a watch list has left nothing to compare at every step.
  is_watching_nothing: Bool = false,
}

pub fn Coverage.new(selection: Selection) -> Coverage {
  Coverage {
    unmatched: selection.watched + selection.set_aside,
    is_watching_nothing: not selection.watched.is_empty(),
  }
}

// Takes a step's whole state, and what it was cut down to.
pub fn Coverage.add(edit self, state: Value, kept: Value) {
  @unmatched.retain(pattern => not pattern.matches_in(state))
  if kept is not :ignored(_) { @is_watching_nothing = false }
}
