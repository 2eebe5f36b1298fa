// Keeps checkpoints within a budget: each of the latest steps, and evenly spaced older ones.

import bytes { Bytes }

// It takes two checkpoints to narrow an interval down.
pub type CheckpointBudget = Size where it >= 2

// The fingerprints of everything in a recording's first `length` steps.
pub data Checkpoint { length: Size, prints: List<u64> }

pub type Timeline {
  pub readonly budget: CheckpointBudget,
  pub readonly length: Size = 0,
  spacing: Size = 1,
  pub readonly checkpoints: List<Checkpoint> = [],
}
  claim @checkpoints.size <= @budget
  claim is_spacing(@spacing, @budget, @length)
  claim @checkpoints.size
    == spaced_count(@budget, @length, @spacing) + min(@length, latest_count(@budget))
  claim every at, checkpoint in @checkpoints {
    checkpoint.length == length_at(at, @budget, @length, @spacing)
  }

pub Timeline is Bytes

pub fn Timeline.new(budget: CheckpointBudget) -> Timeline {
  claim result.budget == budget and result.length == 0

  Timeline { budget }
}

pub fn Timeline.add(edit self, take prints: List<u64>) {
  claim @budget == old @budget and @length == old @length + 1
  claim @checkpoints.last() is some(last) and last.prints == old prints
  claim every checkpoint in @checkpoints {
    checkpoint.length == @length or (old @checkpoints).has(checkpoint)
  }

  @length += 1
  @checkpoints.push(Checkpoint { length: @length, prints })

  latest = latest_count(@budget)
  if @length <= latest { return }

  // One checkpoint has just stopped being among the latest.
  aged = @checkpoints.size - 1 - latest
  proof next_quotient(@length - latest, @spacing)
  if (@length - latest) % @spacing != 0 {
    _ = @checkpoints.remove(aged)
  } else if @checkpoints.size > @budget {
    drop_every_other(edit @checkpoints, aged + 1)
    @spacing *= 2
  }
}

// Returns a copy that has the step too, since a claim can't call a method that edits.
pub fn Timeline.added(self, take prints: List<u64>) -> Timeline {
  var timeline = self
  timeline.add(prints)
  timeline
}

// Returns the sum of all the parts' prints after `length` steps, if that's still known.
pub fn Timeline.total_after(self, length: Int) -> u64? {
  claim (result is not none) == (length == 0 or @has_checkpoint(length))

  if length == 0 { return 0 }

  checkpoint = try @checkpoints.first_where(each => each.length == length)
  var total: u64 = 0
  for print in checkpoint.prints { total +%= print }
  total
}

// Most steps move all of the latest checkpoints down by one, so their number sets a step's cost.
const max_latest = 256

// A quarter of the budget, rounded up, goes to the latest steps.
fn latest_count(budget: CheckpointBudget) -> Size { min((budget + 3) / 4, max_latest) }

// Of the first `count` checkpoints, keeps the second, the fourth and so on.
fn drop_every_other(edit checkpoints: List<Checkpoint>, count: Size) {
  require count <= checkpoints.size
  claim checkpoints.size == old checkpoints.size - count + count / 2
  claim every at, checkpoint in checkpoints {
    checkpoint
      == (old checkpoints)[if at < count / 2 { 2 * at + 1 } else { at + count - count / 2 }]
  }

  checkpoints = List.filled_by(count / 2, at => checkpoints[2 * at + 1]) + checkpoints[count..]
}

// The steps that come before the latest ones.
spec fn older_steps(budget: CheckpointBudget, length: Int) -> Int {
  max(length - latest_count(budget), 0)
}

spec fn spaced_count(budget: CheckpointBudget, length: Int, spacing: Int) -> Int {
  older_steps(budget, length) / max(spacing, 1)
}

// The spacing is the least power of two at which the older checkpoints fit.
spec fn is_spacing(spacing: Size, budget: CheckpointBudget, length: Int) -> Bool {
  too_many = budget - latest_count(budget) + 1
  older = older_steps(budget, length)
  spacing > 0
    and (spacing & (spacing - 1)) == 0
    and older < too_many * spacing
    and (spacing == 1 or 2 * older >= too_many * spacing)
}

spec fn length_at(at: Int, budget: CheckpointBudget, length: Int, spacing: Int) -> Int {
  spaced = spaced_count(budget, length, spacing)
  if at < spaced { (at + 1) * spacing } else { older_steps(budget, length) + at - spaced + 1 }
}

proof fn next_quotient(n: Int, divisor: Int) {
  require n > 0 and divisor > 0
  claim n / divisor == (n - 1) / divisor + if n % divisor == 0 { 1 } else { 0 }
  claim n / (divisor * 2) == n / divisor / 2
}

pub proof fn equal_lengths_keep_the_same_checkpoints(a: Timeline, b: Timeline) {
  require a.budget == b.budget and a.length == b.length
  claim a.checkpoints.map(each => each.length) == b.checkpoints.map(each => each.length)

  prove a.spacing < 2 * b.spacing and b.spacing < 2 * a.spacing
  prove a.spacing == b.spacing
}

pub spec fn Timeline.has_checkpoint(self, length: Int) -> Bool {
  any checkpoint in @checkpoints { checkpoint.length == length }
}

// There's a checkpoint at the end, and another before it, so any interval can be split.
pub proof fn checkpoints_split_the_run(timeline: Timeline) {
  require timeline.length >= 1
  claim every checkpoint in timeline.checkpoints { checkpoint.length <= timeline.length }
  claim timeline.checkpoints.last() is some(last) and last.length == timeline.length
  claim every j in 0..timeline.checkpoints.size {
    every i in 0..j {
      timeline.checkpoints[i].length < timeline.checkpoints[j].length
    }
  }

  claim timeline.length == 1 or timeline.checkpoints[0].length < timeline.length
}
