// The exact words of some reports and failures.

import parted { Recorder, Recording, Request, Search, Value }
import /src/testing/searches { lines_of, parted_at, record, search_runs, search_states }

test "a search may start at a late step" {
  first = Request.with_patterns(set_aside: ["b"], first_step: 999_998)
  outcome = search_runs(first, (1_000_008, 1_000_008), (side, step) => {
    :record([("a", :int(Int(side is :right and step == 1_000_001))), ("b", :int(Int(side)))])
  })

  expect "{outcome}" == """
    The runs parted at step 1,000,001:
      a: 0 on the left, 1 on the right
    How it spread:
      step 1,000,001: a
    The runs agree again in steps 1,000,002 to 1,000,007.
    Set aside: b
    """
}

test "a field that just one side ignores is missing there" {
  outcome = search_states(:record([("a", :int(5))]), :record([("a", :ignored(:int(5)))]))
  expect lines_of(parted_at(3, outcome)) == ["a: 5 on the left, missing on the right"]
}

test "runs whose whole states are ignored agree" {
  outcome = search_runs(Request.whole_run(), (10, 10), (side, _) => :ignored(:int(Int(side))))
  expect "{outcome}" == "The runs agree in steps 0 to 9."
}

test "a list that's empty at the first step is one part of the later spread" {
  outcome = search_runs(Request.whole_run(), (1000, 1000), (side, step) => {
    units = [600, 700].map(onset => Value.int(Int(side is :right and step >= onset)))
    :record([("units", :list(if step == 0 { [] } else { units }))])
  })

  expect "{outcome}" == """
    The runs parted at step 600:
      units[0]: 0 on the left, 1 on the right
    How it spread:
      step 600: units[0]
    Later it may have spread further inside units.
    """
}

// `a` is 0, until it's `later` from step 3.
fn run_with(later: Int, request: Request) -> Recording {
  record(request, 10, step => :record([("a", :int(if step < 3 { 0 } else { later }))]))
}

test "a search says why it refuses a replay" {
  whole = Request.whole_run()
  var search = Search.new(run_with(0, whole), run_with(1, whole))
  :replay(request) = search.next() else panic("no replay was asked for")
  (left, right) = (run_with(0, request), run_with(1, request))
  expect search.add(left, left) fails e
    and "{e}" == "the right side didn't repeat its own run in steps 3 to 3"
  expect search.add(run_with(0, whole), right) fails e
    and "{e}" == "the left recording was made for a different request"

  search.add(left, right)
  expect search.next() is :done(:diverged(found)) and found.step == 3
  expect search.add(left, right) fails e and "{e}" == "the search needs no more replays"
}

test "a recorder says why it refuses a step, and a reader why it refuses bytes" {
  var recorder = Recorder.new(Request.whole_run())
  expect recorder.recording() fails e and "{e}" == "none of the requested steps was recorded"
  recorder.record(0, :int(0))
  expect recorder.record(2, :int(0)) fails e and "{e}" == "the recorder needs step 1 next, not 2"

  sent = recorder.recording().to_bytes()
  expect Recording.from_bytes(sent[..sent.size - 1]) fails e
    and "{e}" == "the bytes were damaged or cut short"
  expect Request.from_bytes(sent) fails e and "{e}" == "the bytes don't hold what was asked for"
  expect Recording.from_bytes([]) fails e
    and "{e}" == "the bytes weren't written by this version of parted"
}
