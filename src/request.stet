// Tells a recorder what to record. Both sides have to be given the same request.

import bytes { Bytes }
import ./envelope { ReadError }
import ./outline { Outline, PartBudget }
import ./pattern { PatternError }
import ./place { Place }
import ./selection { Selection }
import ./steps { Steps }
import ./timeline { CheckpointBudget }

// A checkpoint takes eight bytes for each part. More checkpoints mean fewer replays, and more parts
// mean fewer values in the last one.
pub data Budget { checkpoints: CheckpointBudget = 256, parts: PartBudget = 256 }

pub type Request {
  pub readonly steps: Steps,
  pub readonly budget: Budget,
  // Its leaves are the parts to look into.
  internal readonly focus: Outline = Outline {},
  // This many of the steps come after the shorter run's end. They take the longer side on to a
  // checkpoint of its first recording, so that its replay can be checked.
  internal readonly overrun_length: Size = 0,
  // Every request in a search has the same one.
  internal readonly selection: Selection = Selection {},
} where overrun_length <= steps.last - steps.first

// The last step for which a count of steps still fits in a Size.
const highest_step = (1 << 56) - 1

// Asks for a run's first recording, however long the run turns out to be.
pub fn Request.whole_run(budget: Budget = Budget {}, first_step: Size = 0) -> Request {
  require first_step <= highest_step

  Request { steps: Steps { first: first_step, last: highest_step }, budget }
}

// Asks for a first recording as `whole_run` does, but of just the values that a pattern in `watch`
// covers, and none in `set_aside` does. An empty watch list watches everything.
pub fn Request.with_patterns(
  watch: [Text] = [],
  set_aside: [Text] = [],
  budget: Budget = Budget {},
  first_step: Size = 0,
) -> Request fails PatternError {
  require first_step <= highest_step

  Request { ..Request.whole_run(budget, first_step), selection: Selection.parse(watch, set_aside) }
}

// Returns the steps in which the two sides will be compared. That's all of them, unless one side's
// run ends before they do. That side needn't go any further.
pub fn Request.compared(self) -> Steps {
  Steps { first: @steps.first, last: @steps.last - @overrun_length }
}

// Once the interval is down to one step, a recording holds the parts' actual values too.
pub fn Request.wants_values(self) -> Bool { @compared().count() == 1 }

internal fn Request.narrowed(self, steps: Steps, take focus: Outline) -> Request {
  Request { steps, budget: @budget, focus, overrun_length: 0, selection: @selection }
}

// Asks to compare the whole state in `compared`, and to carry on from there until `last`.
internal fn Request.running_on(self, compared: Steps, last: Size) -> Request {
  require compared.last <= last

  Request {
    steps: Steps { first: compared.first, last },
    budget: @budget,
    overrun_length: last - compared.last,
    selection: @selection,
  }
}

// Returns the parts of the state that will be looked at in detail.
pub fn Request.parts(self) -> List<Place> { @focus.leaves().map(part => @focus.place(part)) }

pub Request is Bytes { overrun_length as "overrun" }

pub fn Request.to_bytes(self) -> List<u8> { envelope.wrap(bytes.encode(self)) }

pub fn Request.from_bytes(input: [u8]) -> Request fails ReadError {
  bytes.try_decode<Request>(envelope.unwrap(input)) else fail :invalid
}
