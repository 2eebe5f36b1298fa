// Finds the first step and field at which two supposedly identical runs diverged.

pub module

import ./src/difference
import ./src/outline
import ./src/place
import ./src/recorder
import ./src/request
import ./src/steps
import ./src/timeline
import ./src/value

pub type Value = value.Value
pub type Place = place.Place
pub type Segment = place.Segment
pub type Steps = steps.Steps

pub type Budget = request.Budget
pub type CheckpointBudget = timeline.CheckpointBudget
pub type PartBudget = outline.PartBudget
pub type Request = request.Request
pub type Recorder = recorder.Recorder
pub type Recording = recorder.Recording
pub type RecordError = recorder.RecordError

pub type Difference = difference.Difference
