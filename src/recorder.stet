// Takes one side's state at each step, and makes the recording that a request asks for.

import bytes { Bytes }
import ./compared { ComparedState }
import ./envelope { ReadError }
import ./fingerprint { modulus, same_values_have_one_fingerprint, step_seed }
import ./outline { Outline }
import ./place { Place }
import ./request { Request }
import ./selection { Coverage, same_states_are_seen_alike }
import ./steps { Steps }
import ./tally { Tally, same_states_add_the_same }
import ./timeline { Timeline, checkpoints_split_the_run, equal_lengths_keep_the_same_checkpoints }
import ./value { Value, are_same, has_no_ignored_contents, repeated_name }

pub type RecordError = wrong_step(expected: Int, given: Int) | repeated_name(Text) | no_steps

RecordError is Shown {
  fn text(self) -> LogLine {
    match self {
      :wrong_step(expected, given) => "the recorder needs step {expected} next, not {given}"
      :repeated_name(name) => "a record has two fields named {name}"
      :no_steps => "none of the requested steps was recorded"
    }
  }
}

// Counts the steps that have come after the compared ones, and sums their fingerprints. A request
// asks for `overrun_length` of them.
data Overrun { length: Size = 0, print: u64 = 0 }

fn Overrun.added(self, step: Size, compared: ComparedState) -> Overrun {
  Overrun { length: @length + 1, print: @print +% compared.print(step) }
}

pub type Recorder {
  request: Request,
  tally: Tally,
  timeline: Timeline,
  values: Map<Place, Value> = Map(),
  overrun: Overrun = Overrun {},
  coverage: Coverage,
}
  claim @timeline.budget == @request.budget.checkpoints
  claim @timeline.length <= @request.compared().count()
  claim @overrun.length == 0 or @timeline.length == @request.compared().count()
  claim every _, value in @values { has_no_ignored_contents(value) }
  claim if @timeline.checkpoints.last() is some(last) {
    last.prints == @tally.prints
  } else {
    @tally.prints.sum() == 0
  }

pub fn Recorder.new(take request: Request) -> Recorder {
  Recorder {
    tally: Tally.new(request.focus),
    timeline: Timeline.new(request.budget.checkpoints),
    coverage: Coverage.new(request.selection),
    request,
  }
}

// Whether the request covers this step. For any other, there's no need to build the state.
pub fn Recorder.wants(self, step: Size) -> Bool { @request.steps.has(step) }

// Takes the whole state after a step. It needs every step that it wants, in order, and passes over
// the others.
pub fn Recorder.record(edit self, step: Size, state: Value) fails RecordError {
  spec is_wanted = old @request.steps.has(step)
  spec seen = (old @request).selection.seen(state)

  claim fails == (is_wanted and (step != (old self).next_step() or repeated_name(seen) is not none))
  claim if fails or not is_wanted { identical(self, old self) }

  claim if succeeds and is_wanted { @follows(old self, step, state) }
  claim identical(@values, old @values) or identical(@values, @request.focus.values_in(seen))

  // The newest checkpoint adds the fingerprint of all that's compared to the earlier steps'.
  claim if succeeds and @request.compared().has(step) {
    @timeline.length == old @timeline.length + 1
      and @tally.prints.sum() % modulus
        == ((old @tally.prints).sum() + @request.selection.compared_state(state).print(step))
          % modulus
  }

  if not @wants(step) { return }

  expected = @next_step()
  if step != expected { fail :wrong_step(expected, step) }

  // Cutting a state down copies it, which a request without patterns shouldn't pay for.
  if not @request.selection.has_patterns() { return @add(step, @comparable(state)) }

  kept = @request.selection.cut_down(state)
  @add(step, @comparable(kept))
  @coverage.add(state, kept)
}

// Takes what the patterns kept of a state, and refuses it if two fields can't be told apart.
fn Recorder.comparable(self, kept: Value) -> ComparedState fails RecordError {
  from kept

  if repeated_name(kept) is some(name) { fail :repeated_name(name) }
  ComparedState { kept, surroundings: @request.selection.surroundings(kept) }
}

fn Recorder.add(edit self, step: Size, compared: ComparedState) {
  proved require @wants(step) and step == @next_step()

  if @request.compared().has(step) {
    @add_checkpoint(step, compared)
  } else {
    @overrun = @overrun.added(step, compared)
  }
}

fn Recorder.add_checkpoint(edit self, step: Size, compared: ComparedState) {
  proved require @request.compared().has(step) and step == @next_step()

  if @timeline.length == 0 { @start_from(compared.kept) }
  @tally.add(step, compared)
  @timeline.add(@tally.prints)
}

// The first step chooses the parts. If it's the only step, the recording holds its values too.
fn Recorder.start_from(edit self, kept: Value) {
  proved require @timeline.length == 0

  var outline = copy @request.focus
  outline.divide(kept, @request.budget.parts)
  @tally = Tally.new(outline)
  if @request.wants_values() { @values = @request.focus.values_in(kept) }
}

fn Recorder.next_step(self) -> Int { @request.steps.first + @timeline.length + @overrun.length }

// Whether a recorder's fingerprints are an earlier one's, with this step added.
spec fn Recorder.follows(self, earlier: Recorder, step: Size, state: Value) -> Bool {
  compared = earlier.request.selection.compared_state(state)
  if not earlier.request.compared().has(step) {
    return @request == earlier.request
      and @tally == earlier.tally
      and @timeline == earlier.timeline
      and earlier.overrun.added(step, compared) returns _
      and @overrun == earlier.overrun.added(step, compared)
  }

  @request == earlier.request
    and @overrun == earlier.overrun
    and earlier.tally_for(@tally.outline).added(step, compared) returns _
    and @tally == earlier.tally_for(@tally.outline).added(step, compared)
    and earlier.timeline.added(@tally.prints) returns _
    and @timeline == earlier.timeline.added(@tally.prints)
}

// The first step chooses the outline.
spec fn Recorder.tally_for(self, outline: Outline) -> Tally {
  if @timeline.length == 0 { Tally.new(outline) } else { @tally }
}

// If two recorders' fingerprints match, they still do after a step whose states are the same, or
// are once they've been cut down. That such states are divided into the same parts, at the
// first step, is only tested.
pub proof fn same_states_are_recorded_alike(
  before: (Recorder, Recorder),
  after: (Recorder, Recorder),
  step: Size,
  a: Value,
  b: Value,
) {
  spec chosen = before.0.request.selection

  require before.0.is_level_with(before.1)
  require are_same(a, b) or are_same(chosen.seen(a), chosen.seen(b))
  require after.0.follows(before.0, step, a) and after.1.follows(before.1, step, b)
  require before.0.timeline.length > 0 or after.0.tally.outline == after.1.tally.outline

  claim after.0.is_level_with(after.1)

  (x, y) = (chosen.compared_state(a), chosen.compared_state(b))
  same_states_are_seen_alike(chosen, a, b)
  same_states_add_the_same(before.0.tally_for(after.0.tally.outline), step, x, y)
  same_values_have_one_fingerprint(x.kept, y.kept, step_seed(step))
  if x.surroundings is some(p) and y.surroundings is some(q) {
    same_values_have_one_fingerprint(p, q, step_seed(step))
  }
}

spec fn Recorder.is_level_with(self, other: Recorder) -> Bool {
  @request == other.request
    and @tally == other.tally
    and @timeline == other.timeline
    and @overrun == other.overrun
}

// Returns what's been recorded so far. The recorder can carry on afterward.
pub fn Recorder.recording(self) -> Recording fails RecordError {
  claim fails == (@timeline.length == 0)
  claim if succeeds {
    result.request == @request
      and result.outline == @tally.outline
      and result.timeline == @timeline
      and result.overrun == @overrun
      and result.coverage == @coverage
  }

  claim if succeeds {
    every _, value in result.values { has_no_ignored_contents(value) }
  }

  if @timeline.length == 0 { fail :no_steps }

  Recording {
    request: @request,
    outline: @tally.outline,
    timeline: @timeline,
    values: @values,
    overrun: @overrun,
    coverage: @coverage,
  }
}

pub type Recording {
  pub readonly request: Request,
  internal readonly outline: Outline,
  internal readonly timeline: Timeline,
  internal readonly values: Map<Place, Value>,
  overrun: Overrun = Overrun {},
  internal readonly coverage: Coverage = Coverage {},
}
  claim @timeline.budget == @request.budget.checkpoints
  claim 1 <= @timeline.length <= @request.compared().count()

// Returns the steps that can be compared, which are all but those past a shorter run's end.
pub fn Recording.steps(self) -> Steps {
  Steps { first: @request.steps.first, last: @request.steps.first + @timeline.length - 1 }
}

// Returns the steps that have a checkpoint, in order.
pub fn Recording.checkpoint_steps(self) -> List<Int> {
  claim result.size <= @request.budget.checkpoints
  claim result.last() == @steps().last

  @timeline.checkpoints.map(checkpoint => @request.steps.first + checkpoint.length - 1)
}

pub proof fn equal_runs_keep_the_same_checkpoints(a: Recording, b: Recording) {
  require a.steps() == b.steps() and a.request.budget.checkpoints == b.request.budget.checkpoints
  claim a.checkpoint_steps() == b.checkpoint_steps()

  equal_lengths_keep_the_same_checkpoints(a.timeline, b.timeline)
}

// Returns the first step from `step` on that has a checkpoint.
internal fn Recording.checkpoint_from(self, step: Size) -> Size {
  require @steps().has(step)
  claim step <= result <= @steps().last
  claim @timeline.has_checkpoint(result + 1 - @request.steps.first)

  proof checkpoints_split_the_run(@timeline)
  start = @request.steps.first
  found = @timeline.checkpoints.first_where(each => start + each.length > step)
    else panic("the last step has a checkpoint")
  start + found.length - 1
}

// Returns the whole state's fingerprint over just these steps, if they lie between two checkpoints.
internal fn Recording.print_over(self, steps: Steps) -> u64? {
  claim (result is not none) == @can_check(steps)

  start = @request.steps.first
  before = try @timeline.total_after(steps.first - start)
  after = try @timeline.total_after(steps.last + 1 - start)
  after -% before
}

// Returns the whole state's fingerprint over the first `length` steps, if that's where the
// compared ones end, or the recording does.
internal fn Recording.print_of_first(self, length: Int) -> u64? {
  compared = try @print_over(@steps())
  if length == @timeline.length { return compared }
  if length == @timeline.length + @overrun.length { compared +% @overrun.print } else { none }
}

internal spec fn Recording.has_prints_of(self, other: Recording) -> Bool {
  @request == other.request and @outline == other.outline and @timeline == other.timeline
}

// Whether these steps lie between two checkpoints, so that a replay of them can be checked.
internal spec fn Recording.can_check(self, steps: Steps) -> Bool {
  start = @request.steps.first
  (steps.first == start or @timeline.has_checkpoint(steps.first - start))
    and (steps.last + 1 == start or @timeline.has_checkpoint(steps.last + 1 - start))
}

Recording is Bytes

// Fails only for the last replay, if its values nest too deeply for the encoding.
pub fn Recording.to_bytes(self) -> List<u8> fails TooDeep {
  var contents = List<u8>()
  bytes.encode_deep_to(self, edit contents)
  envelope.wrap(contents)
}

pub fn Recording.from_bytes(input: [u8]) -> Recording fails ReadError {
  recording = bytes.try_decode<Recording>(envelope.unwrap(input)) else fail :invalid
  part_count = recording.outline.part_count()
  if recording.timeline.checkpoints.any(each => each.prints.size != part_count) { fail :invalid }
  if recording.values.any((_, value) => repeated_name(value) is not none) { fail :invalid }
  if recording.values.any((place, _) => place.segments.any(each => each.is_range())) {
    fail :invalid
  }

  recording
}
