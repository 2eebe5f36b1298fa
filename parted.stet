// Finds the first step and field at which two supposedly identical runs diverged.

pub module

import ./src/difference
import ./src/envelope
import ./src/outcome
import ./src/outline
import ./src/pattern
import ./src/place
import ./src/recorder
import ./src/request
import ./src/search
import ./src/spread
import ./src/steps
import ./src/timeline
import ./src/value

pub type Value = value.Value
pub type Place = place.Place
pub type Segment = place.Segment
pub type Steps = steps.Steps

pub type Budget = request.Budget
pub type CheckpointBudget = timeline.CheckpointBudget
pub type PartBudget = outline.PartBudget
pub type Request = request.Request
pub type PatternError = pattern.PatternError
pub type Recorder = recorder.Recorder
pub type Recording = recorder.Recording
pub type RecordError = recorder.RecordError
pub type ReadError = envelope.ReadError

pub type Search = search.Search
pub type Progress = search.Progress
pub type SearchError = search.SearchError
pub type Side = outcome.Side
pub type Outcome = outcome.Outcome
pub type Patterns = outcome.Patterns
pub type Divergence = outcome.Divergence
pub type Difference = difference.Difference
pub type Spread = spread.Spread
pub type Wave = spread.Wave
pub type Unresolved = spread.Unresolved

// Runs a whole search from two first recordings, and calls `replay` for each other one it needs.
pub fn locate<E>(
  left: Recording,
  right: Recording,
  replay: fn(Side, Request) -> Recording fails E,
) -> Outcome fails SearchError | E {
  // The search ends. This bound is loose, and a million steps take three replays by default.
  claim Search.add.calls.size <= min(left.steps().count(), right.steps().count())
  claim if succeeds { search.are_patterns_of(result.patterns(), left.request) }

  var narrowing = Search.new(left, right)
  loop {
    invariant Search.add.calls.size
        + (if narrowing.next() is :replay(asked) { asked.compared().count() } else { 0 })
      <= min(left.steps().count(), right.steps().count())

    match narrowing.next() {
      :replay(wanted) => narrowing.add(replay(:left, wanted), replay(:right, wanted))
      :done(found) => return found
    }
  }
}
