// What a search finds.

import ./difference { Difference }
import ./spread { Spread }
import ./steps { Steps }

pub type Side = left | right

// The patterns that limited a comparison, as they were given.
pub data Patterns {
  watched: List<Text> = [],
  set_aside: List<Text> = [],
  // Each of those that, taken alone, matched nothing at any step of either run.
  never_matched: List<Text> = [],
}

pub type Outcome =
  // The fingerprints matched at every step.
  | agreed(Steps, Patterns)
  // They matched at every step that both runs have, but this side has fewer.
  | ended_early(Side, Steps, Patterns)
  | diverged(Divergence)

pub fn Outcome.patterns(self) -> read Patterns {
  match self {
    :agreed(_, patterns) | :ended_early(_, _, patterns) => patterns
    :diverged(divergence) => divergence.patterns
  }
}

pub type Divergence {
  // The first step at which the runs differed.
  pub readonly step: Size,
  // Every field that differed at that step, in the order of their places.
  pub readonly differences: List<Difference>,
  pub readonly spread: Spread,
  pub readonly patterns: Patterns,
}
  claim not @differences.is_empty()

// Returns none unless some values really differ.
pub fn confirm(
  step: Size,
  take differences: List<Difference>,
  take spread: Spread,
  take patterns: Patterns,
) -> Divergence? {
  if differences.is_empty() { none } else { Divergence { step, differences, spread, patterns } }
}

Outcome is Shown {
  fn text(self) -> Text {
    match self {
      :agreed(steps, patterns) => "The runs agree in {steps}.{patterns.closing_lines()}"
      :ended_early(side, steps, patterns) =>
        "The runs agree in {steps}, and then the {side.name} one ends.{patterns.closing_lines()}"
      :diverged(divergence) => "{divergence}"
    }
  }
}

Divergence is Shown {
  fn text(self) -> Text {
    var out = "The runs parted at step {@step.with_commas()}:"
    for difference in @differences { out.add("\n  {difference}") }
    "{out}\n{@spread}{@patterns.closing_lines()}"
  }
}

fn Patterns.closing_lines(self) -> Text {
  line_for("Watched", @watched)
    + line_for("Set aside", @set_aside)
    + line_for("Never matched", @never_matched)
}

fn line_for(title: Str, patterns: [Text]) -> Text {
  if patterns.is_empty() { "" } else { "\n{title}: {patterns.join(", ")}" }
}
