// The two limits that a caller may choose.

import ./samples { Sample }
import ./steps { Step }

pub type Turn = F64 where 0.0 < it <= 90.0
pub type SmallGain = F64 where 0.0 <= it < 1.0

pub const default_floor = 1e-6

pub data Limits {
  // The most degrees that neighboring samples may turn, around the origin or around -1.
  max_turn: Turn = 60.0,
  // A gain at or below this is taken to be nothing, and its phase to be noise.
  noise_floor: SmallGain = default_floor,
}

internal fn Limits.is_quiet(self, sample: Sample) -> Bool { sample.gain <= @noise_floor }

internal fn Limits.is_quiet_step(self, step: Step) -> Bool { step.stays_at_or_below(@noise_floor) }
