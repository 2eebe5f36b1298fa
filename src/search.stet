// Narrows a divergence down, by asking both sides for one replay after another.

import ./comparison { Comparison, Stretch, compare, follow_on }
import ./difference { Difference, differences }
import ./outcome { Outcome, Patterns, Side, confirm }
import ./pattern { Pattern }
import ./recorder { Recording }
import ./request { Request }
import ./spread { Spread, spread_in }
import ./steps { Steps }

pub type Progress = replay(Request) | done(Outcome)

pub type SearchError =
  | wrong_request(Side)
  | cut_short(Side, Steps)
  | not_reproduced(Side, Steps)
  | unconfirmed(Steps)
  | already_done
  | nothing_compared
  // The runs parted at this step, as the example shows.
  | too_deep_to_list(step: Size, example: Difference)

SearchError is Shown {
  fn text(self) -> LogLine {
    match self {
      :wrong_request(side) => "the {side.name} recording was made for a different request"
      :cut_short(side, steps) => "the {side.name} replay stopped before step {steps.last}"
      :not_reproduced(side, steps) =>
        "the {side.name} side didn't repeat its own run in steps {steps.first} to {steps.last}"
      :unconfirmed(steps) =>
        "fingerprints differed in steps {steps.first} to {steps.last}, where no recorded values do"
      :already_done => "the search needs no more replays"
      :nothing_compared => "nothing was compared, as the watch list leaves no value in either run"
      :too_deep_to_list(step, _) =>
        "the runs parted at step {step}, where the differences are too many and too deep to list"
    }
  }
}

pub type Search {
  progress: Progress,
  // What each side's earlier recording says of the steps that it's to replay.
  left_print: u64? = none,
  right_print: u64? = none,
  // The steps that both runs have.
  shared: Steps,
  shorter: Side?,
  // These come from the first recordings, since a replay sees only some of the steps.
  patterns: Patterns,
  // This is none until some fingerprints have differed.
  spread: Spread? = none,
}
  // Until something differs, a replay goes on to the end of the shorter run.
  claim if @spread is none and @progress is :replay(request) {
    request.compared().last >= @shared.last
  }
  // No replay goes unchecked.
  claim if @progress is :replay(_) { @left_print is not none and @right_print is not none }

// Starts from each side's recording of its whole run.
pub fn Search.new(left: Recording, right: Recording) -> Search fails SearchError {
  spec is_empty = left.coverage.is_watching_nothing and right.coverage.is_watching_nothing

  claim (fails :nothing_compared) == (left.request == right.request and is_empty)
  claim if left.has_prints_of(right) and not is_empty {
    succeeds and result.next() is :done(:agreed(steps, _)) and steps == left.steps()
  }

  claim if succeeds { result.expects_repeat_of(left, right) }
  claim if succeeds {
    result.keeps_to(left.request) and result.keeps_to(right.request)
  }

  claim if succeeds and result.next() is :replay(next) {
    next.compared().is_narrower_than(left.request.steps)
      and left.steps().covers(result.steps_for(:left, next))
      and right.steps().covers(result.steps_for(:right, next))
  }

  if right.request != left.request { fail :wrong_request(:right) }
  if left.coverage.is_watching_nothing and right.coverage.is_watching_nothing {
    fail :nothing_compared
  }

  (left_last, right_last) = (left.steps().last, right.steps().last)
  shared = if left_last < right_last { left.steps() } else { right.steps() }
  patterns = patterns_of(left, right)
  var search = Search {
    progress: :done(:agreed(shared, patterns)),
    patterns,
    shared,
    shorter: if left_last < right_last {
      :left
    } else if right_last < left_last {
      :right
    } else {
      none
    },
  }

  search.advance(left, right)
  search
}

fn patterns_of(left: Recording, right: Recording) -> Patterns {
  selection = left.request.selection
  unmatched_on_right = Set.of(texts_of(right.coverage.unmatched))
  Patterns {
    watched: texts_of(selection.watched),
    set_aside: texts_of(selection.set_aside),
    never_matched: texts_of(left.coverage.unmatched).filter(text => unmatched_on_right.has(text)),
  }
}

fn texts_of(patterns: [Pattern]) -> List<Text> { patterns.map(pattern => copy pattern.text) }

// Returns the replay that both sides have to make next, or else what was found.
pub fn Search.next(self) -> Progress { copy @progress }

// Takes both sides' replays for the current request. After a failure, they can be tried again.
pub fn Search.add(edit self, left: Recording, right: Recording) fails SearchError {
  claim if fails { identical(self, old self) }

  // It takes just the replays that were asked for and repeat their runs, the last one included.
  claim (succeeds or fails :unconfirmed(_) or fails :too_deep_to_list(_, _))
    == (old @progress is :replay(asked)
      and is_faithful(left, asked, (old self).steps_for(:left, asked), old @left_print)
      and is_faithful(right, asked, (old self).steps_for(:right, asked), old @right_print))
  claim if succeeds { @expects_repeat_of(left, right) }
  claim every first: Request {
    if (old self).keeps_to(first) { @keeps_to(first) }
  }

  claim if succeeds and @next() is :replay(next) {
    (old self).next() is :replay(asked) and next.steps.is_narrower_than(asked.compared())
  }

  :replay(request) = @progress else fail :already_done
  @check_replay(:left, left, request, @left_print)
  @check_replay(:right, right, request, @right_print)
  @advance(left, right)
}

// Returns the steps that a side has to repeat. The shorter one may stop where its run did.
fn Search.steps_for(self, side: Side, request: Request) -> Steps {
  if @shorter == side { request.compared() } else { request.steps }
}

spec fn is_faithful(replay: Recording, request: Request, steps: Steps, earlier: u64?) -> Bool {
  replay.request == request
    and replay.steps() == request.compared()
    and replay.print_of_first(steps.count()) is some(print)
    and print == earlier
}

// Whether each side's next replay will be checked against its own recording.
spec fn Search.expects_repeat_of(self, left: Recording, right: Recording) -> Bool {
  :replay(request) = @progress else return true
  @left_print == left.print_over(@steps_for(:left, request))
    and @right_print == right.print_over(@steps_for(:right, request))
}

// Whether the next replay carries this request's patterns, or the outcome names them.
pub spec fn Search.keeps_to(self, first: Request) -> Bool {
  are_patterns_of(@patterns, first) and match @progress {
    :replay(request) => request.selection == first.selection
    :done(outcome) => outcome.patterns() == @patterns
  }
}

pub spec fn are_patterns_of(patterns: Patterns, request: Request) -> Bool {
  patterns.watched == request.selection.watched.map(pattern => pattern.text)
    and patterns.set_aside == request.selection.set_aside.map(pattern => pattern.text)
}

// A replay that went another way than its first run would lead to some other divergence.
fn Search.check_replay(self, side: Side, replay: Recording, request: Request, earlier: u64?)
    fails SearchError {
  steps = @steps_for(side, request)
  if replay.request != request { fail :wrong_request(side) }
  if replay.steps() != request.compared() { fail :cut_short(side, steps) }

  print = replay.print_of_first(steps.count()) else fail :cut_short(side, steps)
  if print != earlier { fail :not_reproduced(side, steps) }
}

fn Search.advance(edit self, left: Recording, right: Recording) fails SearchError {
  proved require @spread is not none
    or @ends_like(left, right)
    or (left.steps() == right.steps() and left.steps().last >= @shared.last)
  claim if succeeds { @expects_repeat_of(left, right) }

  request = left.request
  comparison = compare(left, right)
  seen = spread_in(comparison, min(left.steps().last, right.steps().last)) else {
    if @spread is not none { fail :unconfirmed(request.steps) }

    longer = if @shorter is some(:left) { right } else { left }
    return @go_on(@after_agreement(longer, comparison), none, left, right)
  }

  spread = if @spread is some(earlier) { earlier.refined(seen) } else { seen }
  if request.wants_values() {
    if differs_outside_focus(request, comparison) { fail :unconfirmed(request.steps) }

    found = differences(left.values, right.values, request.selection) catch e {
      fail :too_deep_to_list(request.steps.first, e.example)
    }

    divergence =
      confirm(request.steps.first, found, spread, @patterns) else fail :unconfirmed(request.steps)
    @progress = :done(:diverged(divergence))
  } else {
    @go_on(:replay(closer_look(request, comparison)), spread, left, right)
  }
}

// Whether something differs that the request didn't ask for, as it may if the request came from
// another search. The focus's parts are the first in every outline, so they keep their numbers.
fn differs_outside_focus(request: Request, comparison: Comparison) -> Bool {
  surrounding = Set.of(request.focus.branches.map(branch => branch.parent))
  comparison.stretches.any(stretch => stretch.differing.any(part => surrounding.has(part)))
}

// Whether these recordings cover just the two whole runs.
spec fn Search.ends_like(self, left: Recording, right: Recording) -> Bool {
  match @shorter {
    some(:left) => @shared == left.steps() and right.steps().covers(@shared)
    some(:right) => @shared == right.steps() and left.steps().covers(@shared)
    none => @shared == left.steps() and @shared == right.steps()
  }
}

fn Search.go_on(
  edit self,
  take progress: Progress,
  take spread: Spread?,
  left: Recording,
  right: Recording,
) {
  proved require if progress is :replay(request) {
    (spread is not none or request.compared().last >= @shared.last)
      and left.can_check(@steps_for(:left, request))
      and right.can_check(@steps_for(:right, request))
  }

  claim identical(@progress, old progress) and @expects_repeat_of(left, right)

  if progress is :replay(request) {
    @left_print = left.print_over(@steps_for(:left, request))
    @right_print = right.print_over(@steps_for(:right, request))
  }

  (@progress, @spread) = (progress, spread)
}

// The longer run may have no checkpoint where the shorter one ends. Those steps need a replay,
// which goes on to its next checkpoint.
fn Search.after_agreement(self, longer: Recording, comparison: Comparison) -> Progress {
  next = if comparison.stretches.last() is some(last) { last.steps.last + 1 } else { @shared.first }
  if next <= @shared.last {
    compared = Steps { first: next, last: @shared.last }
    :replay(longer.request.running_on(compared, longer.checkpoint_from(compared.last)))
  } else if @shorter is some(side) {
    :done(:ended_early(side, @shared, @patterns))
  } else {
    :done(:agreed(@shared, @patterns))
  }
}

// Asks for the first stretch that differs, and the parts that differ in it. The runs may have
// parted at its very end, so the next stretch is added to show the spread, if that still halves
// the interval.
fn closer_look(request: Request, comparison: Comparison) -> Request {
  proved require follow_on(comparison.stretches, request.steps.first)
  proved require every stretch in comparison.stretches {
    stretch.steps.is_narrower_than(request.compared())
  }

  claim result.overrun_length == 0 and result.steps.is_narrower_than(request.compared())
  claim comparison.stretches.first_where(stretch => stretch.differs()) is some(earliest)
    and result.steps.first == earliest.steps.first
    and result.steps.covers(earliest.steps)
  claim any stretch in comparison.stretches { stretch.steps.last == result.steps.last }

  stretches = comparison.stretches
  at = stretches.find_where(stretch => stretch.differs()) else panic("no stretch differs")
  first = stretches[at]
  compared = stretches.sum(stretch => stretch.steps.count())

  var steps = first.steps, parts = copy first.differing
  if steps.count() > 1
      and stretches.get(at + 1) is some(next)
      and steps.count() + next.steps.count() <= compared / 2 {
    steps = Steps { first: steps.first, last: next.steps.last }
    parts.extend(next.differing)
  }

  request.narrowed(steps, comparison.outline.focused_on(parts))
}
