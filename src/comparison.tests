import ./request { Budget, Request }
import ./testing/searches { record }
import ./value { Value }

const whole = Request.whole_run(Budget { checkpoints: 4 })

fn summary(left: Recording, right: Recording) -> List<Text> {
  comparison = compare(left, right)
  comparison.stretches.map(stretch => {
    "{stretch.steps}: {stretch.differing.map(part => comparison.outline.place(part))}"
  })
}

fn pair(a: Value, b: Int) -> Value { :record([("a", a), ("b", :int(b))]) }

test "a difference that heals between checkpoints shows in its own stretch alone" {
  left = record(whole, 25, _ => pair(:nothing, 0))
  right = record(whole, 25, step => pair(:nothing, Int(step == 10)))
  expect summary(left, right)
    == ["steps 0 to 7: []", "steps 8 to 15: [b]", "steps 16 to 23: []", "step 24: []"]
}

test "runs of unequal length are compared at the checkpoints that both have" {
  expect summary(record(whole, 25, _ => :nothing), record(whole, 13, _ => :nothing))
    == ["steps 0 to 7: []"]
}

test "a part that only one side has counts toward its parent" {
  left = record(whole, 2, _ => pair(:list([:int(1)]), 0))
  right = record(
    whole,
    2,
    step => pair(if step == 0 { pair(:nothing, 0) } else { :list([:int(1)]) }, step),
  )
  expect summary(left, right) == ["step 0: [a]", "step 1: [b]"]
}
