import random
import ./request { Budget }
import ./testing/random_values { disguised, random_value }
import ./testing/searches { record_list }
import ./testing/unchecked

test "runs of equal length keep the same checkpoints, within both budgets" (seed: u64) {
  var rng = random.new(seed)
  budget = Budget { checkpoints: 2 + rng.below(14), parts: 1 + rng.below(8) }
  length = 1 + rng.below(80)
  a = record_list(Request.whole_run(budget), List.filled_by(length, _ => random_value(edit rng, 3)))
  b = record_list(Request.whole_run(budget), List.filled(length, Value.nothing))
  expect a.checkpoint_steps() == b.checkpoint_steps()
  expect a.checkpoint_steps().size <= budget.checkpoints
  expect a.timeline.checkpoints.all(checkpoint => checkpoint.prints.size <= budget.parts)
}

test "order and ignored contents leave no trace in a recording" (seed: u64) {
  var rng = random.new(seed)
  whole = Request.whole_run(Budget { checkpoints: 4, parts: 1 + rng.below(12) })
  states = List.filled_by(6, _ => random_value(edit rng, 4))
  others = states.map(state => disguised(state, edit rng))
  expect record_list(whole, states) == record_list(whole, others)
}

test "a skipped or repeated step, or a repeated name, is refused and changes nothing" {
  var recorder = Recorder.new(Request.whole_run(first_step: 10))
  recorder.record(9, :nothing)
  expect recorder.recording() fails :no_steps
  recorder.record(10, :nothing)
  before = recorder.recording()
  expect recorder.record(10, :nothing) fails :wrong_step(11, 10)
  expect recorder.record(12, :nothing) fails :wrong_step(11, 12)
  expect recorder.record(11, :record([("a", :int(1)), ("a", :int(2))])) fails :repeated_name("a")
  expect recorder.recording() == before
  recorder.record(11, :nothing)
  expect recorder.recording().checkpoint_steps() == [10, 11]
}

test "a replay of one step has the first run's fingerprint, and just the values asked for" {
  boat = Value.record([("x", :int(7)), ("key", :ignored(:text("secret")))])
  state = Value.record([("wind", :int(1)), ("boats", :list([:nothing, boat, :int(2), :int(3)]))])
  whole = record_list(Request.whole_run(), [:nothing, state, :nothing])

  var focus = Outline {}
  boats = focus.add(0, :field("boats"))
  _ = focus.add(boats, :items(1, 2))
  steps = Steps { first: 1, last: 1 }
  replay = record_list(whole.request.narrowed(steps, focus), [state, state, state])

  expect whole.values.is_empty()
  expect replay.values.keys().map(place => "{place}") == ["boats[1]", "boats[2]"]
  expect replay.values.values() == [:record([("x", :int(7)), ("key", :ignored(:nothing))]), :int(2)]
  expect replay.print_over(steps) is some(print) and whole.print_over(steps) == print
}

fn replay_of(state: Value, focus: Outline) -> Recording {
  unchecked.record(Request.whole_run().narrowed(Steps { first: 0, last: 0 }, focus), 1, _ => state)
}

type Container = list | record | unordered

fn Container.around(self, value: Value) -> Value {
  match self {
    :list => :list([:int(1), value])
    :record => :record([("a", :int(1)), ("b", value)])
    :unordered => :unordered([:int(1), value])
  }
}

test "ignored contents aren't sent, whatever holds them and whichever parts are asked for" {
  (outer, middle, inner) = (each(Container.all), each(Container.all), each(Container.all))
  holding = [Value.record([("secret name", :text("secret text"))]), :nothing].map(contents => {
    outer.around(middle.around(inner.around(:ignored(contents))))
  })

  // The padding makes ranges, and a larger budget then divides them down to single fields.
  states = holding.map(value => Value.list(List.filled(17, Value.nothing) + [value]))
  for budget in 1..=30 {
    var focus = Outline {}
    focus.divide(states[0], budget)
    sent = replay_of(states[0], focus).to_bytes()
    expect not sent.contains("secret")
    expect sent == replay_of(states[1], focus).to_bytes()
  }
}

test "damaged, cut or mistaken bytes are refused" {
  recording = record_list(Request.whole_run(), [:list([:int(1)]), :nothing])
  sent = recording.to_bytes()
  expect Recording.from_bytes(sent) == recording
  expect Request.from_bytes(sent) fails :invalid
  expect Recording.from_bytes(recording.request.to_bytes()) fails :invalid
  for at in 0..sent.size {
    var damaged = copy sent
    damaged[at] ^= 1
    for input in [damaged[..], sent[..at]] {
      if at < 9 {
        expect Recording.from_bytes(input) fails :unknown_format
      } else {
        expect Recording.from_bytes(input) fails :damaged
      }
    }
  }
}

test "a recording whose checkpoints don't fit its parts is refused" {
  recording = record_list(Request.whole_run(), [:list([:int(1)])])
  expect Recording.from_bytes(
    Recording { ..recording, outline: Outline {} }.to_bytes()
  ) fails :invalid

  var wider = copy recording.outline
  _ = wider.add(0, :item(1))
  expect Recording.from_bytes(Recording { ..recording, outline: wider }.to_bytes()) fails :invalid
}

test "a recording whose values repeat a name is refused" {
  values = Map.of_pairs([(Place {}, Value.record([("a", :int(1)), ("a", :int(2))]))])
  sent = Recording { ..replay_of(:nothing, Outline {}), values }.to_bytes()
  expect Recording.from_bytes(sent) fails :invalid
}

test "a replay has no values for a field of what's now a list, or an item of a record" {
  var focus = Outline {}
  _ = focus.add(0, :fields("a", "z"))
  expect replay_of(:list([:int(1)]), focus).values.is_empty()

  focus = Outline {}
  _ = focus.add(0, :item(0))
  expect replay_of(:record([("a", :int(1))]), focus).values.is_empty()
}

fn nested_replay(container: Container, depth: Int) -> Recording {
  var state = Value.int(1)
  for _ in 0..depth { state = container.around(state) }
  replay_of(state, Outline {})
}

test "values that are 255 levels deep can be sent, and deeper ones fail" {
  container = each(Container.all)
  deepest = nested_replay(container, 255)
  expect Recording.from_bytes(deepest.to_bytes()) == deepest
  expect nested_replay(container, 256).to_bytes() fails TooDeep {}
}

test "a request whose bytes hold a malformed pattern is refused" {
  sent = Request.with_patterns(set_aside: ["clock"]).to_bytes()
  forged = envelope.wrap(envelope.unwrap(sent).replace("clock", "c..ck"))
  expect Request.from_bytes(forged) fails :invalid
}

test "a recording with a value at a range is refused" {
  values = Map.of_pairs([(Place {}.then(:items(0, 1)), Value.nothing)])
  sent = Recording { ..replay_of(:nothing, Outline {}), values }.to_bytes()
  expect Recording.from_bytes(sent) fails :invalid
}
