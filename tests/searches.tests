// Whole searches for the other tests here, made as a user makes them.

import parted { Divergence, Outcome, Recorder, Recording, Request, Side, Value }

pub fn record(request: Request, length: Size, state_at: fn(Int) -> Value) -> Recording {
  var recorder = Recorder.new(Request.from_bytes(request.to_bytes()))
  for step in request.steps.first..length {
    if recorder.wants(step) { recorder.record(step, state_at(step)) }
  }

  Recording.from_bytes(recorder.recording().to_bytes())
}

pub fn search_runs(first: Request, length: Size, state_at: fn(Side, Int) -> Value) -> Outcome {
  left = record(first, length, step => state_at(:left, step))
  right = record(first, length, step => state_at(:right, step))
  parted.locate(left, right, (side, request) => {
    record(request, length, step => state_at(side, step))
  })
}

// The runs have steps 0 to 9, and the right's state is the left's until step 3.
pub fn search_states(left: Value, right: Value, first: Request = Request.whole_run()) -> Outcome {
  search_runs(first, 10, (side, step) => if side is :right and step >= 3 { right } else { left })
}

pub fn parted_at(step: Size, outcome: Outcome) -> Divergence {
  :diverged(found) = outcome else panic("no divergence was found")
  expect found.step == step
  found
}

pub fn lines_of(found: Divergence) -> List<Text> { found.differences.map(each => "{each}") }

pub fn places_of(found: Divergence) -> List<Text> { found.differences.map(each => "{each.place}") }
