// Searches a very long run and two very large states, with the default budget.

import parted { Recorder, Recording, Request, Side, Value }

data Unexpected { what: Text }

// The default budget's fingerprints take half a megabyte.
const max_recording_size = 600_000

fn record(request: Request, length: Size, state_at: fn(Int) -> Value) -> Recording {
  var recorder = Recorder.new(request)
  for step in request.steps.first..min(length, request.steps.last + 1) {
    recorder.record(step, state_at(step))
  }

  sent = recorder.recording().to_bytes()
  if sent.size > max_recording_size { fail Unexpected { what: "{sent.size} bytes" } }

  Recording.from_bytes(sent)
}

// From `bad_step` on, the right side's state is off at `place`.
fn check_search(length: Size, bad_step: Size, place: Str, state_at: fn(Int, Bool) -> Value) {
  whole = Request.whole_run()
  left = record(whole, length, step => state_at(step, false))
  right = record(whole, length, step => state_at(step, step >= bad_step))

  var replays = 0
  outcome = parted.locate(left, right, (side, request) => {
    if side is :left { replays += 1 }
    record(request, length, step => state_at(step, side is :right and step >= bad_step))
  })

  is_found = outcome is :diverged(found)
    and found.step == bad_step
    and found.differences is [only]
    and "{only.place}" == place
  if not is_found { fail Unexpected { what: "{outcome}" } }
  if replays > 3 { fail Unexpected { what: "{replays} replays" } }
}

fn main() {
  check_search(1_000_000, 777_777, "flag", (step, is_off) => {
    :record([("step", :int(step)), ("flag", :bool(is_off))])
  })

  check_search(4, 2, "[654321]", (step, is_off) => {
    :list(List.filled_by(1_000_000, at => Value.int(step + Int(is_off and at == 654_321))))
  })

  check_search(4, 2, "boat54321", (_, is_off) => {
    :record(List.filled_by(100_000, at => ("boat{at}", Value.bool(is_off and at == 54_321))))
  })
}
