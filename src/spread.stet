// Works out how a difference spread, from the recordings that a search has already asked for.

import ./comparison { Comparison }
import ./place { Place }
import ./steps { Steps }

// In these steps, something in each of these parts differed for the first time.
pub data Wave { steps: Steps, reached: List<Place> }

// This part still differed in these steps, but only had one fingerprint. So the difference may
// have spread inside it, beyond what the waves name.
pub data Unresolved { place: Place, steps: Steps }

// This rests on fingerprints alone. It's most precise near the divergence, where replays were made.
pub type Spread {
  // These are in order, and begin with the step at which the runs parted.
  pub readonly waves: List<Wave>,
  pub readonly unresolved: List<Unresolved> = [],
  // For each part in the latest replay's waves, a step after which it didn't differ.
  part_ends: Map<Place, Size>,
  // Nothing differed after this step.
  differed_until: Size,
  pub readonly compared_until: Size,
  // Both runs have these later steps, but the longer one has no checkpoint among them.
  pub readonly left_out: Steps?,
}

// Returns none if nothing differed. Both recordings go on at least to `last_shared`.
pub fn spread_in(comparison: Comparison, last_shared: Size) -> Spread? {
  last_differing = try comparison.stretches.last_where(stretch => stretch.differs())
  last = try comparison.stretches.last()

  var waves = List<Wave>(), ends = Map<Size, Size>()
  for stretch in comparison.stretches {
    reached = stretch.differing.filter(part => not ends.has(part))
    for part in stretch.differing { ends[part] = stretch.steps.last }
    if reached.is_empty() { continue }

    waves.push(Wave {
      steps: stretch.steps,
      reached: reached.map(part => comparison.outline.place(part)),
    })
  }

  Spread {
    waves,
    part_ends: Map.of_pairs(ends.map((part, end) => (comparison.outline.place(part), end))),
    differed_until: last_differing.steps.last,
    compared_until: last.steps.last,
    left_out: if last.steps.last < last_shared {
      Steps { first: last.steps.last + 1, last: last_shared }
    } else {
      none
    },
  }
}

// Replaces the first waves with what a replay of them showed.
internal fn Spread.refined(self, closer: Spread) -> Spread {
  end = closer.compared_until
  var part_ends = copy closer.part_ends, unresolved = List<Unresolved>()
  replaced = Set.of(@waves.filter(wave => wave.steps.first <= end).flat_map(wave => wave.reached))
  for place, last in @part_ends {
    if last <= end or not replaced.has(place) { continue }

    if part_ends.has(place) {
      part_ends[place] = last
    } else {
      unresolved.push(Unresolved { place, steps: Steps { first: end + 1, last } })
    }
  }

  Spread {
    waves: closer.waves + @waves.filter(wave => wave.steps.first > end),
    unresolved: unresolved + @unresolved,
    part_ends,
    differed_until: if @differed_until > end { @differed_until } else { closer.differed_until },
    compared_until: @compared_until,
    left_out: @left_out,
  }
}

// If the difference died out, returns the final steps in which the runs are known to agree again.
// It may have come back in steps that were left out, so then this is none.
pub fn Spread.agreed_again(self) -> Steps? {
  if @left_out is not none or @differed_until >= @compared_until { return none }

  Steps { first: @differed_until + 1, last: @compared_until }
}

// A summary names this many places, and counts the rest.
const named_places = 4

fn summary(places: [Place]) -> Text {
  names = places.first_items(named_places).map(place => "{place}").join(", ")
  if places.size > named_places { "{names} and {places.size - named_places} more" } else { names }
}

Wave is Shown {
  fn text(self) -> Text { "{@steps}: {summary(@reached)}" }
}

Spread is Shown {
  fn text(self) -> Text {
    var out = "How it spread:"
    for wave in @waves { out.add("\n  {wave}") }
    if not @unresolved.is_empty() {
      places = @unresolved.map(part => part.place)
      out.add("\nLater it may have spread further inside {summary(places)}.")
    }

    if @left_out is some(steps) {
      out.add("\nOne run is shorter, so the spread leaves out {steps}.")
    }

    if @agreed_again() is some(steps) { out.add("\nThe runs agree again in {steps}.") }
    out
  }
}
