fn lengths_after(length: Size, budget: CheckpointBudget) -> List<Size> {
  var timeline = Timeline.new(budget)
  for _ in 0..length { timeline.add([]) }
  timeline.checkpoints.map(checkpoint => checkpoint.length)
}

test "older checkpoints are thinned once the budget is used up" {
  expect lengths_after(8, budget: 8) == [1, 2, 3, 4, 5, 6, 7, 8]
  expect lengths_after(9, budget: 8) == [2, 4, 6, 8, 9]
  expect lengths_after(100, budget: 8) == [16, 32, 48, 64, 80, 96, 99, 100]
}

test "a large budget goes to older checkpoints, apart from 256 for the latest steps" {
  expect lengths_after(3256, budget: 2000)
    == List.filled_by(1500, at => 2 * (at + 1)) + List.filled_by(256, at => 3001 + at)
}

test "at every length, the budget is kept and well used, and each checkpoint has its own prints" {
  budget = each(2, 3, 4, 5, 6, 7, 8, 13, 64)
  var timeline = Timeline.new(budget)
  for length in 1..=1500 {
    timeline.add([u64(length)])
    expect min(length, budget / 2) <= timeline.checkpoints.size <= budget
    expect timeline.checkpoints.last()?.length == length
    expect timeline.checkpoints.all(checkpoint => checkpoint.prints == [u64(checkpoint.length)])
  }
}
