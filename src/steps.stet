// An interval of a run's steps.

import bytes { Bytes }

// It includes both ends.
pub data Steps is Bytes { first: Size, last: Size } where first <= last

pub fn Steps.count(self) -> Int { @last - @first + 1 }

pub fn Steps.has(self, step: Int) -> Bool { @first <= step <= @last }

pub fn Steps.covers(self, other: Steps) -> Bool { @first <= other.first and other.last <= @last }

pub spec fn Steps.is_narrower_than(self, other: Steps) -> Bool {
  other.first <= @first and @last <= other.last and @last - @first < other.last - other.first
}

Steps is Shown {
  fn text(self) -> Text {
    first = @first.with_commas()
    if @first == @last { "step {first}" } else { "steps {first} to {@last.with_commas()}" }
  }
}
