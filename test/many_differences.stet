// Searches a list of a million items that all differ, and checks that they come in order.

import parted { Recorder, Recording, Request, Side, Value }

const size = 1_000_000

fn record(side: Side, request: Request) -> Recording {
  var recorder = Recorder.new(request)
  for step in 0..10 {
    if not recorder.wants(step) { continue }

    recorder.record(step, :list(List.filled(size, Value.int(Int(side is :right and step >= 3)))))
  }

  recorder.recording()
}

fn main() -> u8 {
  whole = Request.whole_run()
  outcome = parted.locate(record(:left, whole), record(:right, whole), record)
  is_in_order = outcome is :diverged(found)
    and found.step == 3
    and found.differences.map(each => "{each.place}") == List.filled_by(size, at => "[{at}]")
  if is_in_order { return 0 }

  Console.print("{outcome}".first_chars(200))
  1
}
