// Narrows a divergence down, by asking both sides for one replay after another.

import ./comparison { Comparison, Stretch, compare, follow_on }
import ./difference { Difference }
import ./findings { differences }
import ./outcome { Divergence, Outcome, Patterns, Side, confirm }
import ./pattern { Pattern }
import ./recorder { Recording }
import ./request { Request }
import ./spread { Spread, spread_in }
import ./steps { Steps }

pub type Progress = replay(Request) | done(Outcome)

pub type SearchError =
  | wrong_request(Side)
  | cut_short(Side, Steps)
  | not_reproduced(Side, Steps)
  | unconfirmed(Steps)
  | already_done
  | nothing_compared
  // The runs parted at this step, as the example shows.
  | too_deep_to_list(step: Size, example: Difference)

SearchError is Shown {
  fn text(self) -> LogLine {
    match self {
      :wrong_request(side) => "the {side.name} recording was made for a different request"
      :cut_short(side, steps) => "the {side.name} replay stopped before step {steps.last}"
      :not_reproduced(side, steps) =>
        "the {side.name} side didn't repeat its own run in steps {steps.first} to {steps.last}"
      :unconfirmed(steps) =>
        "fingerprints differed in steps {steps.first} to {steps.last}, where no recorded values do"
      :already_done => "the search needs no more replays"
      :nothing_compared => "nothing was compared, as the watch list leaves no value in either run"
      :too_deep_to_list(step, _) =>
        "the runs parted at step {step}, where the differences are too many and too deep to list"
    }
  }
}

pub type Search { runs: Runs, stage: Stage }
  // Until something differs, a replay goes on to the end of the shorter run.
  claim if @stage is :awaiting(pending) and pending.spread is none {
    pending.request.compared().last >= @runs.shared.last
  }

// What the first recordings say of the two whole runs. A replay sees only some of the steps.
type Runs {
  // The steps that both runs have.
  shared: Steps,
  shorter: Side?,
  patterns: Patterns,
}

type Stage = awaiting(PendingReplay) | done(Outcome)

type PendingReplay {
  request: Request,
  // What each side's last recording says of the steps that it's to replay. These aren't optional,
  // so no replay goes unchecked.
  left_print: u64,
  right_print: u64,
  // This is none until some fingerprints have differed.
  spread: Spread?,
}

// Starts from each side's recording of its whole run.
pub fn Search.new(left: Recording, right: Recording) -> Search fails SearchError {
  spec is_empty = left.coverage.is_watching_nothing and right.coverage.is_watching_nothing

  claim (fails :nothing_compared) == (left.request == right.request and is_empty)
  claim if left.has_prints_of(right) and not is_empty {
    succeeds and result.next() is :done(:agreed(steps, _)) and steps == left.steps()
  }

  claim if succeeds { result.expects_repeat_of(left, right) }
  claim if succeeds {
    result.keeps_to(left.request) and result.keeps_to(right.request)
  }

  claim if succeeds and result.next() is :replay(next) {
    next.compared().is_narrower_than(left.request.steps)
      and left.steps().covers(result.runs.steps_for(:left, next))
      and right.steps().covers(result.runs.steps_for(:right, next))
  }

  if right.request != left.request { fail :wrong_request(:right) }
  if left.coverage.is_watching_nothing and right.coverage.is_watching_nothing {
    fail :nothing_compared
  }

  runs = Runs.of(left, right)
  stage = runs.stage_after(left, right, earlier: none)
  Search { runs, stage }
}

fn Runs.of(left: Recording, right: Recording) -> Runs {
  (left_last, right_last) = (left.steps().last, right.steps().last)
  Runs {
    shared: if left_last < right_last { left.steps() } else { right.steps() },
    shorter: if left_last < right_last {
      :left
    } else if right_last < left_last {
      :right
    } else {
      none
    },
    patterns: patterns_of(left, right),
  }
}

fn patterns_of(left: Recording, right: Recording) -> Patterns {
  selection = left.request.selection
  unmatched_on_right = Set.of(texts_of(right.coverage.unmatched))
  Patterns {
    watched: texts_of(selection.watched),
    set_aside: texts_of(selection.set_aside),
    never_matched: texts_of(left.coverage.unmatched).filter(text => unmatched_on_right.has(text)),
  }
}

fn texts_of(patterns: [Pattern]) -> List<Text> { patterns.map(pattern => copy pattern.text) }

// Returns the replay that both sides have to make next, or else what was found.
pub fn Search.next(self) -> Progress {
  match @stage {
    :awaiting(pending) => :replay(pending.request)
    :done(outcome) => :done(outcome)
  }
}

// Takes both sides' replays for the current request. After a failure, they can be tried again.
pub fn Search.add(edit self, left: Recording, right: Recording) fails SearchError {
  claim if fails { identical(self, old self) }

  // It takes just the replays that were asked for and repeat their runs, the last one included.
  claim (succeeds or fails :unconfirmed(_) or fails :too_deep_to_list(_, _))
    == (old @stage is :awaiting(PendingReplay { request: asked, left_print, right_print, .. })
      and is_faithful(left, asked, (old @runs).steps_for(:left, asked), left_print)
      and is_faithful(right, asked, (old @runs).steps_for(:right, asked), right_print))
  claim if succeeds { @expects_repeat_of(left, right) }
  claim every first: Request {
    if (old self).keeps_to(first) { @keeps_to(first) }
  }

  claim if succeeds and @next() is :replay(next) {
    (old self).next() is :replay(asked) and next.steps.is_narrower_than(asked.compared())
  }

  :awaiting(pending) = @stage else fail :already_done
  @runs.check_replay(:left, left, pending.request, pending.left_print)
  @runs.check_replay(:right, right, pending.request, pending.right_print)
  @stage = @runs.stage_after(left, right, pending.spread)
}

// Returns the steps that a side has to repeat. The shorter one may stop where its run did.
fn Runs.steps_for(self, side: Side, request: Request) -> Steps {
  if @shorter == side { request.compared() } else { request.steps }
}

spec fn is_faithful(replay: Recording, request: Request, steps: Steps, earlier: u64) -> Bool {
  replay.request == request
    and replay.steps() == request.compared()
    and replay.print_of_first(steps.count()) is some(print)
    and print == earlier
}

// Whether each side's next replay will be checked against its own recording.
spec fn Search.expects_repeat_of(self, left: Recording, right: Recording) -> Bool {
  :awaiting(pending) = @stage else return true
  left.print_over(@runs.steps_for(:left, pending.request)) == pending.left_print
    and right.print_over(@runs.steps_for(:right, pending.request)) == pending.right_print
}

// Whether the next replay carries this request's patterns, or the outcome names them.
pub spec fn Search.keeps_to(self, first: Request) -> Bool {
  are_patterns_of(@runs.patterns, first) and match @stage {
    :awaiting(pending) => pending.request.selection == first.selection
    :done(outcome) => outcome.patterns() == @runs.patterns
  }
}

pub spec fn are_patterns_of(patterns: Patterns, request: Request) -> Bool {
  patterns.watched == request.selection.watched.map(pattern => pattern.text)
    and patterns.set_aside == request.selection.set_aside.map(pattern => pattern.text)
}

// A replay that went another way than its first run would lead to some other divergence.
fn Runs.check_replay(self, side: Side, replay: Recording, request: Request, earlier: u64)
    fails SearchError {
  steps = @steps_for(side, request)
  if replay.request != request { fail :wrong_request(side) }
  if replay.steps() != request.compared() { fail :cut_short(side, steps) }

  print = replay.print_of_first(steps.count()) else fail :cut_short(side, steps)
  if print != earlier { fail :not_reproduced(side, steps) }
}

// Decides what follows from two recordings of one request. `earlier` is the spread so far.
fn Runs.stage_after(self, left: Recording, right: Recording, earlier: Spread?) -> Stage
    fails SearchError {
  proved require earlier is not none
    or @are_spanned_by(left, right)
    or (left.steps() == right.steps() and left.steps().last >= @shared.last)

  comparison = compare(left, right)
  if spread_so_far(earlier, comparison, left, right) is some(spread) {
    if left.request.wants_values() {
      :done(:diverged(@confirmed_divergence(comparison, spread, left, right)))
    } else {
      @ask_for(closer_look(left.request, comparison), spread, left, right)
    }
  } else if @request_for_last_steps(comparison, left, right) is some(request) {
    @ask_for(request, none, left, right)
  } else {
    :done(@agreement())
  }
}

// Whether these recordings cover just the two whole runs.
spec fn Runs.are_spanned_by(self, left: Recording, right: Recording) -> Bool {
  match @shorter {
    some(:left) => @shared == left.steps() and right.steps().covers(@shared)
    some(:right) => @shared == right.steps() and left.steps().covers(@shared)
    none => @shared == left.steps() and @shared == right.steps()
  }
}

// Returns none if nothing has differed yet. Once something has, every replay has to show it.
fn spread_so_far(
  earlier: Spread?,
  comparison: Comparison,
  left: Recording,
  right: Recording,
) -> Spread? fails SearchError {
  seen = spread_in(comparison, min(left.steps().last, right.steps().last))
  coarser = earlier else return seen
  coarser.refined(seen else fail :unconfirmed(left.request.steps))
}

// The longer run may have no checkpoint where the shorter one ends. Those steps need a replay,
// which goes on to its next checkpoint. Returns none if every shared step has been compared.
fn Runs.request_for_last_steps(
  self,
  comparison: Comparison,
  left: Recording,
  right: Recording,
) -> Request? {
  next = if comparison.stretches.last() is some(last) { last.steps.last + 1 } else { @shared.first }
  if next > @shared.last { return none }

  longer = if @shorter is some(:left) { right } else { left }
  compared = Steps { first: next, last: @shared.last }
  longer.request.running_on(compared, longer.checkpoint_from(compared.last))
}

fn Runs.agreement(self) -> Outcome {
  if @shorter is some(side) {
    :ended_early(side, @shared, @patterns)
  } else {
    :agreed(@shared, @patterns)
  }
}

// Each side's replay will be checked against its own recording here.
fn Runs.ask_for(
  self,
  take request: Request,
  take spread: Spread?,
  left: Recording,
  right: Recording,
) -> Stage {
  proved require left.can_check(@steps_for(:left, request))
    and right.can_check(@steps_for(:right, request))

  left_print = left.print_over(@steps_for(:left, request)) else panic("no checkpoints to check by")
  right_print =
    right.print_over(@steps_for(:right, request)) else panic("no checkpoints to check by")
  :awaiting(PendingReplay { request, left_print, right_print, spread })
}

// Compares the values in two recordings of one step.
fn Runs.confirmed_divergence(
  self,
  comparison: Comparison,
  take spread: Spread,
  left: Recording,
  right: Recording,
) -> Divergence fails SearchError {
  request = left.request
  if differs_outside_focus(request, comparison) { fail :unconfirmed(request.steps) }

  found = differences(left.values, right.values, request.selection) catch e {
    fail :too_deep_to_list(request.steps.first, e.example)
  }

  confirm(request.steps.first, found, spread, @patterns) else fail :unconfirmed(request.steps)
}

// Whether something differs that the request didn't ask for, as it may if the request came from
// another search. The focus's parts are the first in every outline, so they keep their numbers.
fn differs_outside_focus(request: Request, comparison: Comparison) -> Bool {
  surrounding = Set.of(request.focus.branches.map(branch => branch.parent))
  comparison.stretches.any(stretch => stretch.differing.any(part => surrounding.has(part)))
}

// Asks for the first stretch that differs, and the parts that differ in it. The runs may have
// parted at its very end, so the next stretch is added to show the spread, if that still halves
// the interval.
fn closer_look(request: Request, comparison: Comparison) -> Request {
  proved require follow_on(comparison.stretches, request.steps.first)
  proved require every stretch in comparison.stretches {
    stretch.steps.is_narrower_than(request.compared())
  }

  claim result.overrun_length == 0 and result.steps.is_narrower_than(request.compared())
  claim comparison.stretches.first_where(stretch => stretch.differs()) is some(earliest)
    and result.steps.first == earliest.steps.first
    and result.steps.covers(earliest.steps)
  claim any stretch in comparison.stretches { stretch.steps.last == result.steps.last }

  stretches = comparison.stretches
  at = stretches.find_where(stretch => stretch.differs()) else panic("no stretch differs")
  first = stretches[at]
  compared = stretches.sum(stretch => stretch.steps.count())

  var steps = first.steps, parts = copy first.differing
  if steps.count() > 1
      and stretches.get(at + 1) is some(next)
      and steps.count() + next.steps.count() <= compared / 2 {
    steps = Steps { first: steps.first, last: next.steps.last }
    parts.extend(next.differing)
  }

  request.narrowed(steps, comparison.outline.focused_on(parts))
}
