// Records and searches with no checks on the way, for states that are too large or deep for those.
// This isn't a .tests file, since the scripts in test/ import it.

import parted { Outcome, Recorder, Recording, Request, SearchError, Side, Value }

// The run's last step is `length - 1`.
pub fn record(request: Request, length: Size, state_at: fn(Int) -> Value) -> Recording {
  var recorder = Recorder.new(request)
  for step in request.steps.first..length {
    if recorder.wants(step) { recorder.record(step, state_at(step)) }
  }

  recorder.recording()
}

pub fn search_with<E>(first: Request, run: fn(Side, Request) -> Recording fails E) -> Outcome
    fails SearchError | E {
  parted.locate(run(:left, first), run(:right, first), run)
}

pub fn search_runs(first: Request, length: Size, state_at: fn(Side, Int) -> Value) -> Outcome {
  search_with(first, (side, request) => record(request, length, step => state_at(side, step)))
}
