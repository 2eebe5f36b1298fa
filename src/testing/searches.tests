// Recordings and whole searches for the other tests, with the checks that all of them have to pass.

import parted { Divergence, Outcome, Place, Recorder, Recording, Request, SearchError, Side, Value }
import ./place_model { is_narrower }
import ./unchecked

// Builds just the states that the recorder wants. The run's last step is `length - 1`.
pub fn record(request: Request, length: Size, state_at: fn(Int) -> Value) -> Recording {
  sent_recording(request, unchecked.record(sent_request(request), length, state_at))
}

// Gives the recorder every state, even those that it has to pass over.
pub fn record_list(request: Request, states: [Value], first_step: Size = 0) -> Recording {
  var recorder = Recorder.new(sent_request(request))
  for at, state in states { recorder.record(first_step + at, state) }
  sent_recording(request, recorder.recording())
}

// Requests and recordings travel as bytes, as they would between machines.
fn sent_request(request: Request) -> Request {
  received = Request.from_bytes(request.to_bytes())
  expect received == request
  received
}

// A test puts the word "secret" in whatever mustn't be sent.
fn sent_recording(request: Request, recording: Recording) -> Recording {
  sent = recording.to_bytes()
  received = Recording.from_bytes(sent)
  holds_a_nan = recording.values != recording.values  // A NaN doesn't equal itself.
  expect received == recording or holds_a_nan
  expect received.to_bytes() == sent and received.request == request
  expect not sent.contains("secret")
  expect received.outline.part_count() <= request.budget.parts
  received
}

// `run` makes each side's first recording, and then its replays.
pub fn search_with<E>(first: Request, run: fn(Side, Request) -> Recording fails E) -> Outcome
    fails SearchError | E {
  // A request from another search may leave out a part that differs, which a replay then asks for.
  is_of_whole_state = first.parts() == [Place {}]
  var latest = copy first
  parted.locate(run(:left, first), run(:right, first), (side, request) => {
    if side is :left {
      expect request.budget == first.budget
      if is_of_whole_state { expect is_narrower(request, latest) }
      latest = request
    }

    run(side, request)
  })
}

pub fn search_runs(
  first: Request,
  lengths: (Size, Size),
  state_at: fn(Side, Int) -> Value,
) -> Outcome {
  search_with(first, (side, request) => {
    record(request, if side is :left { lengths.0 } else { lengths.1 }, step => state_at(side, step))
  })
}

pub fn search_lists(
  first: Request,
  lefts: [Value],
  rights: [Value],
  first_step: Size = 0,
) -> Outcome {
  search_with(first, (side, request) => {
    record_list(request, if side is :left { lefts } else { rights }, first_step)
  })
}

// The runs have steps 0 to 9, and the right's state is the left's until step 3.
pub fn search_states(left: Value, right: Value, first: Request = Request.whole_run()) -> Outcome {
  search_runs(first, (10, 10), (side, step) => {
    if side is :right and step >= 3 { right } else { left }
  })
}

pub fn parted_at(step: Size, outcome: Outcome) -> Divergence {
  :diverged(found) = outcome else panic("no divergence was found")
  expect found.step == step
  found
}

pub fn lines_of(found: Divergence) -> List<Text> { found.differences.map(each => "{each}") }

pub fn places_of(found: Divergence) -> List<Text> { found.differences.map(each => "{each.place}") }
