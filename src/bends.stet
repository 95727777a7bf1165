// How the curve leads into a step and out of it, which hints at what it does in between.

import ./samples { Sample }
import ./steps { Step }

// How much something changes over a step's own width, just before the step and just after it.
// Measuring over that width keeps the noise in rows that are close together from being magnified.
pub data Bend { before: F64, after: F64 }

// Says whether there's a peak or a dip, with a change of more than this on each side.
pub fn Bend.reverses_by(self, change: F64) -> Bool {
  (@before > change and @after < -change) or (@before < -change and @after > change)
}

// This is positive at a peak, and negative at a dip.
pub fn Bend.height(self) -> F64 { @before - @after }

// Returns how the gain bends at a step, in decibels.
pub fn of_gain(step: Step, samples: [Sample], noise_floor: F64) -> Bend {
  (before, after) = surroundings(step, samples, noise_floor)
  Bend { before: decibels(before), after: decibels(after) }
}

fn decibels(step: Step) -> F64 { 20.0 * (step.to.gain / step.from.gain).log10() }

// Returns the parts of the curve on each side of a step. They're as wide as it is, unless the
// samples end first.
fn surroundings(step: Step, samples: [Sample], noise_floor: F64) -> (Step, Step) {
  below = point_at(step.from.frequency / step.spacing(), samples, noise_floor)
  above = point_at(step.to.frequency * step.spacing(), samples, noise_floor)
  (
    Step { from: below, to: lifted(step.from, noise_floor) },
    Step { from: lifted(step.to, noise_floor), to: above },
  )
}

fn point_at(frequency: F64, samples: [Sample], noise_floor: F64) -> Sample {
  next = samples.partition_point(sample => sample.frequency < frequency)
  if next == 0 { return lifted(samples[0], noise_floor) }

  from = lifted(samples[next - 1], noise_floor)
  if next == samples.size { return from }

  step = Step { from, to: lifted(samples[next], noise_floor) }
  step.at((frequency / from.frequency).ln() / step.spacing().ln())
}

// What the gain does below the floor is only noise.
fn lifted(sample: Sample, noise_floor: F64) -> Sample {
  Sample { ..sample, gain: max(sample.gain, noise_floor) }
}
