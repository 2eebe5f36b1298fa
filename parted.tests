import ./src/testing/searches { lines_of, parted_at, record, search_runs }

const small = Request.whole_run(Budget { checkpoints: 8, parts: 40 })

fn counter(step: Int, is_wrong: Bool) -> Value {
  :record([("step", :int(step)), ("flag", :bool(is_wrong))])
}

test "a difference is found at any step, whether it lasts or heals at once" {
  whole = Request.whole_run(Budget { checkpoints: each(2, 3, 4, 5, 8), parts: each(1, 9) })
  does_last = each(false, true)
  for length in 1..30 {
    for bad in 0..length {
      found = search_runs(whole, (length, length), (side, step) => {
        counter(step, side is :right and (step == bad or (does_last and step > bad)))
      })

      expect lines_of(parted_at(bad, found)) == ["flag: false on the left, true on the right"]
    }
  }
}

test "runs that agree need no replay" {
  run = record(small, 500, step => counter(step, false))
  var finished = Search.new(run, run)
  expect finished.next() is :done(found) and "{found}" == "The runs agree in steps 0 to 499."
  expect finished.add(run, run) fails :already_done
}

test "runs of unequal length are compared up to the shorter one's last step" {
  short: Size = each(1, 2, 63, 64, 65, 100, 299)
  shorter = each(Side.all)
  lengths: (Size, Size) = if shorter is :left { (short, 300) } else { (300, short) }
  expect search_runs(small, lengths, (_, step) => counter(step, false))
    == :ended_early(shorter, Steps { first: 0, last: short - 1 }, Patterns {})

  found =
    search_runs(small, lengths, (side, step) => counter(step, side is :left and step == short - 1))
  expect found is :diverged(divergence) and divergence.step == short - 1
}

test "a replay that isn't the one asked for is refused, and can be tried again" {
  var narrowing = Search.new(
    record(small, 100, step => counter(step, false)),
    record(small, 100, step => counter(step, step >= 40)),
  )

  :replay(wanted) = narrowing.next() else panic("no replay was asked for")
  left = record(wanted, 100, step => counter(step, false))
  right = record(wanted, 100, step => counter(step, step >= 40))
  flaky = record(wanted, 100, step => counter(step, step >= 41))
  expect narrowing.add(left, flaky) fails :not_reproduced(:right, _)
  expect narrowing.add(left, left) fails :not_reproduced(:right, _)
  expect narrowing.add(right, left) fails :not_reproduced(:left, _)
  expect narrowing.add(record(wanted, 41, step => counter(step, false)), right) fails :cut_short(
    :left, _,
  )
  expect narrowing.add(record(small, 100, _ => :nothing), right) fails :wrong_request(:left)
  narrowing.add(left, right)
  expect narrowing.next() is :replay(next) and next.steps.has(40) and next != wanted
}

// Expects each replay to be refused if its side strays at any one step, even outside the parts
// that were asked for. Returns how many replays there were.
fn stray_in_each_replay(lengths: (Size, Size), bad: Int, stray: Side) -> Int {
  whole = Request.whole_run(Budget { checkpoints: 4 })
  var replays = 0
  var narrowing = Search.new(
    record(whole, lengths.0, step => counter(step, false)),
    record(whole, lengths.1, step => counter(step, step >= bad)),
  )

  while narrowing.next() is :replay(wanted) {
    left = record(wanted, lengths.0, step => counter(step, false))
    right = record(wanted, lengths.1, step => counter(step, step >= bad))
    length = if stray is :left { lengths.0 } else { lengths.1 }
    own = Steps { first: wanted.steps.first, last: min(wanted.steps.last, length - 1) }
    for odd in own.first..=own.last {
      for (drift, does_flip) in [(1, false), (0, true)] {
        strayed = record(wanted, wanted.steps.last + 1, step => {
          is_wrong = stray is :right and step >= bad
          if step == odd {
            counter(step + drift, is_wrong != does_flip)
          } else {
            counter(step, is_wrong)
          }
        })

        (a, b) = if stray is :left { (strayed, right) } else { (left, strayed) }
        expect narrowing.add(a, b) fails :not_reproduced(side, span)
          and side == stray
          and span == own
      }
    }

    narrowing.add(left, right)
    replays += 1
  }

  expect narrowing.next() is :done(:diverged(divergence)) and divergence.step == bad
  replays
}

test "a side that doesn't repeat its run is refused at every replay, down to the last" {
  expect stray_in_each_replay((100, 100), 41, each(Side.all)) >= 3
}

test "both sides are checked when the shorter one's last steps are replayed" {
  expect stray_in_each_replay(each((45, 100), (100, 45)), 41, each(Side.all)) >= 3
}

test "the longer side has to replay past the shorter one's end, and the shorter one may" {
  whole = Request.whole_run(Budget { checkpoints: 4 })
  var narrowing = Search.new(
    record(whole, 100, step => counter(step, false)),
    record(whole, 45, step => counter(step, false)),
  )

  :replay(wanted) = narrowing.next() else panic("no replay was asked for")
  expect wanted.steps == Steps { first: 32, last: 63 }
  expect wanted.compared() == Steps { first: 32, last: 44 }

  // What it does after its first run's end doesn't count.
  shorter = record(wanted, each(45, 50, 100), step => counter(step, step >= 45))
  stopped = record(wanted, each(44, 45, 63), step => counter(step, false))
  expect narrowing.add(stopped, shorter) fails :cut_short(:left, Steps { first: 32, last: 63 })
  narrowing.add(record(wanted, 64, step => counter(step, false)), shorter)
  expect narrowing.next() == :done(:ended_early(:right, Steps { first: 0, last: 44 }, Patterns {}))
}

test "a longer run that went wrong, but doesn't in a replay, isn't said to agree" {
  (length, bad, short) = each((1000, 898, 900), (100_000, 10, 500))
  whole = Request.whole_run()
  left = record(whole, length, step => counter(step, step >= bad))
  right = record(whole, short, step => counter(step, false))
  expect locate(left, right, (side, wanted) => {
    record(wanted, if side is :left { length } else { short }, step => counter(step, false))
  }) fails :not_reproduced(:left, _)
}

test "an earlier search's last request doesn't hide the fields that it leaves out" {
  whole = Request.whole_run()
  earlier = Search.new(
    record(whole, 100, step => counter(step, false)),
    record(whole, 100, step => counter(step, step >= 40)),
  )

  :replay(just_the_flag) = earlier.next() else panic("no replay was asked for")
  left = record(just_the_flag, 100, step => counter(step, false))
  right = record(just_the_flag, 100, step => counter(step + 1, true))
  expect Search.new(left, right) fails :unconfirmed(Steps { first: 40, last: 40 })
}

test "recordings with different budgets aren't compared" {
  left = record(Request.whole_run(), 5, _ => :nothing)
  expect Search.new(left, record(small, 5, _ => :nothing)) fails :wrong_request(_)
}

test "the spread is exact near the divergence, and coarser later" {
  whole = Request.whole_run(Budget { checkpoints: 32 })
  found = search_runs(whole, (1000, 1000), (side, step) => {
    is_off = side is :right and step < 900
    :record([
      ("fuel", :int(Int(is_off and step == 511))),
      ("speed", :int(Int(is_off and step >= 512))),
      ("at", :list([:int(0), :int(Int(is_off and step >= 514))])),
      ("score", :int(Int(is_off and step >= 800))),
      ("name", :text("Gull")),
    ])
  })

  expect "{found}" == """
    The runs parted at step 511:
      fuel: 0 on the left, 1 on the right
    How it spread:
      step 511: fuel
      step 512: speed
      step 514: at[1]
      steps 768 to 831: score
    The runs agree again in steps 960 to 999.
    """
}

test "a difference of one step is known to have healed at the next" {
  found =
    search_runs(small, (500, 500), (side, step) => counter(step, side is :left and step == 77))
  expect found is :diverged(divergence)
    and divergence.spread.agreed_again() == Steps { first: 78, last: 499 }
}

test "a difference isn't said to die out if the runs' last steps weren't compared" {
  found = search_runs(small, (400, 120), (side, step) => {
    counter(step, side is :right and (step == 10 or step >= 64))
  })

  expect found is :diverged(divergence) and divergence.spread.agreed_again() is none
  expect "{found}" == """
    The runs parted at step 10:
      flag: false on the left, true on the right
    How it spread:
      step 10: flag
    One run is shorter, so the spread leaves out steps 64 to 119.
    """
}

test "a large part that goes on differing is reported as unresolved" {
  whole = Request.whole_run(Budget { checkpoints: 8, parts: 20 })
  found = search_runs(whole, (64, 64), (side, step) => {
    :list(List.filled_by(64, at => {
      Value.bool(side is :right and ((at == 20 and step >= 10) or (at == 21 and step >= 50)))
    }))
  })

  expect "{found}" == """
    The runs parted at step 10:
      [20]: false on the left, true on the right
    How it spread:
      step 10: [20]
    Later it may have spread further inside [16 to 31].
    """
  expect found is :diverged(divergence)
    and divergence.spread.unresolved.map(part => "{part.steps}") == ["steps 32 to 63"]
}

test "a wave names four places, and counts the rest" {
  (count, names) = each((4, "[0], [1], [2], [3]"), (6, "[0], [1], [2], [3] and 2 more"))
  found = search_runs(small, (1, 1), (side, _) => :list(List.filled(count, Value.text(side.name))))
  expect found is :diverged(divergence) and "{divergence.spread.waves[0]}" == "step 0: {names}"
}

test "the side that ended early is named" {
  expect "{search_runs(small, (9, 5), (_, _) => :nothing)}"
    == "The runs agree in steps 0 to 4, and then the right one ends."
}

test "a step that has a checkpoint of its own takes just one replay" {
  whole = Request.whole_run()
  narrowing = Search.new(
    record(whole, 100, step => counter(step, false)),
    record(whole, 100, step => counter(step, step >= 40)),
  )

  expect narrowing.next() is :replay(wanted) and wanted.steps == Steps { first: 40, last: 40 }
}
