// Finds the first step and field at which two supposedly identical runs diverged.

pub module

import ./src/place
import ./src/value

pub type Value = value.Value
pub type Place = place.Place
pub type Segment = place.Segment
