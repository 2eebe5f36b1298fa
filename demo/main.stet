// Two machines simulate beads on a string for a million steps. One of them fuses a multiplication
// and an addition, which now and then rounds differently. Where do they part?

import parted { Recorder, Recording, Request, Side, Value }

const run_length = 1_000_000
const bead_count = 12
const steps_between_gusts = 70_003

data Bead { height: F64 = 0.0, speed: F64 = 0.0 }
data World { machine: Side, beads: List<Bead> }

fn World.advance(edit self, step: Int) {
  for at in 0..bead_count {
    // The string's ends are tied at height 0.
    neighbors = (@beads.get(at - 1)?.height else 0.0) + (@beads.get(at + 1)?.height else 0.0)
    @beads[at].speed += 0.3 * (neighbors - 2.0 * @beads[at].height)
  }

  for edit bead in @beads { bead.height += bead.speed }

  if step % steps_between_gusts == 0 {
    edit bead = @beads[step % bead_count]
    bead.speed = match @machine {
      :left => bead.speed * 0.9 + 0.7
      :right => bead.speed.mul_add(0.9, 0.7)
    }
  }
}

fn World.state(self) -> Value {
  var raised = List<Value>()
  for at, bead in @beads {
    if bead.height > 0.0 { raised.push(:int(at)) }
  }

  // As with a hash table, each machine lists these in its own order.
  if @machine is :right { raised.reverse() }

  :record([
    ("beads", :list(@beads.map(bead => bead.state()))),
    ("raised", :unordered(raised)),
    ("machine", :ignored(:text(@machine.name))),
  ])
}

fn Bead.state(self) -> Value {
  :record([("height", :float(@height)), ("speed", :float(@speed))])
}

// Makes the first recording and each replay. A program that saves snapshots could start from the
// last one before `request.steps.first`.
fn run(machine: Side, request: Request) -> Recording {
  var world = World { machine, beads: List.filled(bead_count, Bead {}) }
  var recorder = Recorder.new(request)
  for step in 0..min(run_length, request.steps.last + 1) {
    world.advance(step)
    if recorder.wants(step) { recorder.record(step, world.state()) }
  }

  recording = recorder.recording()
  if machine is :left {
    Console.print("Recorded {recording.steps()} in {recording.to_bytes().size.with_commas()} bytes")
  }

  recording
}

fn main() {
  request = Request.whole_run()
  outcome = parted.locate(run(:left, request), run(:right, request), run)
  Console.print("\n{outcome}")
}
