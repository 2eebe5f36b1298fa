// Draws patterns to watch and to set aside.

import random
import ../pattern { Selector }
import ../value { Value }
import ./pattern_model { Choice, ways_in }

// Draws patterns near the states' own places, so that most of them match something.
pub fn random_choice(edit rng: random.Rng, states: [Value]) -> Choice {
  (watch_count, aside_count) = (rng.below(5), rng.below(3))
  Choice {
    watched: List.filled_by(watch_count, _ => random_pattern(edit rng, states)),
    set_aside: List.filled_by(aside_count, _ => random_pattern(edit rng, states)),
  }
}

fn random_pattern(edit rng: random.Rng, states: [Value]) -> List<Selector> {
  ways = ways_in(states[rng.below(states.size)], [])
  way = rng.choice(ways) else return []
  way.map(segment => match (segment, rng.below(8)) {
    (_, 0) => Selector.segment(if rng.below(2) == 0 { :item(0) } else { :field("a") })
    (some(only), 1 | 2) => Selector.segment(only)
    (some(:item(index)), 3) => Selector.segment(:items(index / 2, index + rng.below(2)))
    (some(:field(name)), 3) => Selector.segment(:fields(name.first_bytes(1), name))
    (some(:field(_)), _) => Selector.any_field
    else => Selector.any_item
  })
}
