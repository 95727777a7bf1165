// How the curve leads into a step and out of it, which hints at what it does in between.

import ./crossovers { GainCrossover, PhaseCrossover }
import ./samples { Sample, wrapped }
import ./steps { Step }

// How much something changes over a step's own width, just before the step and just after it.
// Measuring over that width keeps the noise in rows that are close together from being magnified.
pub data Bend { before: F64, after: F64 }

// Says whether there's a peak or a dip, with a change of more than this on each side.
pub fn Bend.reverses_by(self, change: F64) -> Bool {
  (@before > change and @after < -change) or (@before < -change and @after > change)
}

// This is positive at a peak, and negative at a dip.
pub fn Bend.height(self) -> F64 { @before - @after }

// Says whether a peak or a dip may turn back beyond 0, in a step that has these values at its ends.
fn Bend.may_graze(self, from: F64, to: F64) -> Bool {
  // A parabola would bulge by a quarter of this. A resonance is more pointed, but within the bound.
  bulge = @height() / 4.0
  @reverses_by(0.0) and min(from, to) + min(bulge, 0.0) < 0.0 < max(from, to) + max(bulge, 0.0)
}

// The parts of the curve on each side of a step. They're as wide as it is, unless the samples end
// first.
pub type Surroundings { before: Step, after: Step }

// This is in decibels.
pub fn Surroundings.gain(self) -> Bend {
  Bend {
    before: decibels(@before.to.gain / @before.from.gain),
    after: decibels(@after.to.gain / @after.from.gain),
  }
}

fn Surroundings.phase(self) -> Bend { Bend { before: @before.turn(), after: @after.turn() } }

fn decibels(gain: F64) -> F64 { 20.0 * gain.log10() }

// Stand-ins for the crossovers that a straight line between two samples would miss.
pub data Grazes { gains: List<GainCrossover>, phases: List<PhaseCrossover> }

// Finds the steps in which the curve may pass a gain of 1, or a phase of -180°, and come back. That
// could be anywhere in such a step, so both its ends stand in for the crossovers.
pub fn grazes(steps: [Step], samples: [Sample], noise_floor: F64) -> Grazes {
  var found = Grazes { gains: [], phases: [] }
  for step in steps {
    Step { from, to } = step
    sides = around(step, samples, noise_floor)
    if sides.gain().may_graze(decibels(from.gain), decibels(to.gain)) {
      found.gains.extend([GainCrossover.at(from), GainCrossover.at(to)])
    }

    past_half_turn = wrapped(from.angle() + 180.0)
    if sides.phase().may_graze(past_half_turn, past_half_turn + step.turn()) {
      found.phases.extend([PhaseCrossover.at(from), PhaseCrossover.at(to)])
    }
  }

  found
}

pub fn around(step: Step, samples: [Sample], noise_floor: F64) -> Surroundings {
  below = point_at(step.width_below(), samples, noise_floor)
  above = point_at(step.width_above(), samples, noise_floor)
  Surroundings {
    before: Step { from: below, to: lifted(step.from, noise_floor) },
    after: Step { from: lifted(step.to, noise_floor), to: above },
  }
}

fn point_at(frequency: F64, samples: [Sample], noise_floor: F64) -> Sample {
  next = samples.partition_point(sample => sample.frequency < frequency)
  if next == 0 { return lifted(samples[0], noise_floor) }

  from = lifted(samples[next - 1], noise_floor)
  if next == samples.size { return from }

  step = Step { from, to: lifted(samples[next], noise_floor) }
  step.at((frequency / from.frequency).ln() / step.spacing().ln())
}

// What the gain does below the floor is only noise.
fn lifted(sample: Sample, noise_floor: F64) -> Sample {
  Sample { ..sample, gain: max(sample.gain, noise_floor) }
}
