// What a search finds.

import ./difference { Difference }
import ./spread { Spread }
import ./steps { Steps }

pub type Side = left | right

pub type Outcome =
  // The fingerprints matched at every step.
  | agreed(Steps)
  // They matched at every step that both runs have, but this side has fewer.
  | ended_early(Side, Steps)
  | diverged(Divergence)

pub type Divergence {
  // The first step at which the runs differed.
  pub readonly step: Size,
  // Every field that differed at that step.
  pub readonly differences: List<Difference>,
  pub readonly spread: Spread,
}
  claim not @differences.is_empty()

// Returns none unless some values really differ.
pub fn confirm(step: Size, take differences: List<Difference>, take spread: Spread) -> Divergence? {
  if differences.is_empty() { none } else { Divergence { step, differences, spread } }
}

Outcome is Shown {
  fn text(self) -> Text {
    match self {
      :agreed(steps) => "The runs agree in {steps}."
      :ended_early(side, steps) => "The runs agree in {steps}, and then the {side.name} one ends."
      :diverged(divergence) => "{divergence}"
    }
  }
}

Divergence is Shown {
  fn text(self) -> Text {
    var out = "The runs parted at step {@step.with_commas()}:"
    for difference in @differences { out.add("\n  {difference}") }
    "{out}\n{@spread}"
  }
}
