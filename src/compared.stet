// What's compared of one step's state, once the patterns have cut it down.
//
// A watched value has to stay inside its lists and records, since they give it its place. But each
// of those has a fingerprint of its own, and they mustn't make a difference unless they're watched
// too. A fingerprint is a sum, so the one for just the watched values comes from adding all that
// was kept, and then subtracting those surroundings.

import ./fingerprint { fingerprint, step_seed }
import ./value { Value }

pub data ComparedState {
  // The compared values, in their places. With no patterns, this is the whole state.
  kept: read Value,
  // Just the lists and records around them. With no watch list, there are none to leave out.
  surroundings: Value? = none,
}

pub fn ComparedState.print(self, step: Size) -> u64 {
  whole = fingerprint(@kept, step_seed(step))
  if @surroundings is some(around) { whole -% fingerprint(around, step_seed(step)) } else { whole }
}
