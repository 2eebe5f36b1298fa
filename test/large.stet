// Searches a very long run and two very large states, with the default budget.

import parted { Recording, Request, Value }
import /src/testing/unchecked { record, search_with }

data Unexpected { what: Text }

// The default budget's fingerprints take half a megabyte.
const max_recording_size = 600_000

fn sent_as_bytes(recording: Recording) -> Recording {
  sent = recording.to_bytes()
  if sent.size > max_recording_size { fail Unexpected { what: "{sent.size} bytes" } }

  Recording.from_bytes(sent)
}

// From `bad_step` on, the right side's state is off at `place`.
fn check_search(length: Size, bad_step: Size, place: Str, state_at: fn(Int, Bool) -> Value) {
  whole = Request.whole_run()
  var replays = 0
  outcome = search_with(whole, (side, request) => {
    if side is :left and request != whole { replays += 1 }
    sent_as_bytes(
      record(request, length, step => state_at(step, side is :right and step >= bad_step))
    )
  })

  is_found = outcome is :diverged(found)
    and found.step == bad_step
    and found.differences is [only]
    and "{only.place}" == place
  if not is_found { fail Unexpected { what: "{outcome}" } }
  if replays > 3 { fail Unexpected { what: "{replays} replays" } }
}

fn main() {
  check_search(1_000_000, 777_777, "flag", (step, is_off) => {
    :record([("step", :int(step)), ("flag", :bool(is_off))])
  })

  check_search(4, 2, "[654321]", (step, is_off) => {
    :list(List.filled_by(1_000_000, at => Value.int(step + Int(is_off and at == 654_321))))
  })

  check_search(4, 2, "boat54321", (_, is_off) => {
    :record(List.filled_by(100_000, at => ("boat{at}", Value.bool(is_off and at == 54_321))))
  })
}
