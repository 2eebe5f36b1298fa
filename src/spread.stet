// Works out how a difference spread, from the recordings that a search has already asked for.

import ./comparison { Comparison }
import ./place { Place }
import ./steps { Steps }

// In these steps, something in each of these parts differed for the first time.
pub data Wave { steps: Steps, reached: List<Place> }

// This rests on fingerprints alone. It's most precise near the divergence, where replays were made.
pub type Spread {
  // These are in order, and begin with the step at which the runs parted.
  pub readonly waves: List<Wave>,
  // Nothing differed after this step.
  differed_until: Size,
  pub readonly compared_until: Size,
}

// Returns none if nothing differed.
pub fn spread_in(comparison: Comparison) -> Spread? {
  last_differing = try comparison.stretches.last_where(stretch => stretch.differs())
  last = try comparison.stretches.last()

  var waves = List<Wave>(), seen = Set<Size>()
  for stretch in comparison.stretches {
    reached = stretch.differing.filter(part => not seen.has(part))
    if reached.is_empty() { continue }

    seen.extend(reached)
    waves.push(Wave {
      steps: stretch.steps,
      reached: reached.map(part => comparison.outline.place(part)),
    })
  }

  Spread { waves, differed_until: last_differing.steps.last, compared_until: last.steps.last }
}

// Replaces the first waves with what a replay of them showed.
internal fn Spread.refined(self, closer: Spread) -> Spread {
  end = closer.compared_until
  Spread {
    waves: closer.waves + @waves.filter(wave => wave.steps.first > end),
    differed_until: if @differed_until > end { @differed_until } else { closer.differed_until },
    compared_until: @compared_until,
  }
}

// If the difference died out, returns the final steps in which the runs are known to agree again.
pub fn Spread.agreed_again(self) -> Steps? {
  if @differed_until >= @compared_until { return none }

  Steps { first: @differed_until + 1, last: @compared_until }
}

// A summary names this many of a wave's parts, and counts the rest.
const named_parts = 4

Wave is Shown {
  fn text(self) -> Text {
    names = @reached.first_items(named_parts).map(place => "{place}").join(", ")
    rest = if @reached.size > named_parts { " and {@reached.size - named_parts} more" } else { "" }
    "{@steps}: {names}{rest}"
  }
}

Spread is Shown {
  fn text(self) -> Text {
    var out = "How it spread:"
    for wave in @waves { out.add("\n  {wave}") }
    if @agreed_again() is some(steps) { out.add("\nThe runs agree again in {steps}.") }
    out
  }
}
