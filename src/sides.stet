// How the curve leads into a step and out of it, which hints at what it does in between. This
// measures whichever curve it's passed, so its samples may be the rows as they were given.

import ./limits { Limits }
import ./samples { Sample, wrapped }
import ./steps { Step }

// How much something changes over a step's own width, just before the step and just after it.
// Measuring over that width keeps the noise in rows that are close together from being magnified.
pub data Bend { before: F64, after: F64 }

// Says whether there's a peak or a dip, with a change of more than this on each side.
pub fn Bend.reverses_by(self, change: F64) -> Bool {
  (@before > change and @after < -change) or (@before < -change and @after > change)
}

// This is positive at a peak, and negative at a dip.
pub fn Bend.height(self) -> F64 { @before - @after }

// The parts of the curve on each side of a step. They're as wide as it is, unless the samples end
// first.
pub type Surroundings { before: Step, after: Step }

// This is in decibels.
pub fn Surroundings.gain(self) -> Bend {
  Bend {
    before: decibels(@before.to.gain / @before.from.gain),
    after: decibels(@after.to.gain / @after.from.gain),
  }
}

// This is in degrees.
pub fn Surroundings.phase(self) -> Bend { Bend { before: @before.turn(), after: @after.turn() } }

pub fn decibels(gain: F64) -> F64 { 20.0 * gain.log10() }

pub fn around(step: Step, samples: [Sample], noise_floor: F64) -> Surroundings {
  below = point_at(step.width_below(), samples, noise_floor)
  above = point_at(step.width_above(), samples, noise_floor)
  Surroundings {
    before: Step { from: below, to: lifted(step.from, noise_floor) },
    after: Step { from: lifted(step.to, noise_floor), to: above },
  }
}

fn point_at(frequency: F64, samples: [Sample], noise_floor: F64) -> Sample {
  next = samples.partition_point(sample => sample.frequency < frequency)
  if next == 0 { return lifted(samples[0], noise_floor) }

  from = lifted(samples[next - 1], noise_floor)
  if next == samples.size { return from }

  step = Step { from, to: lifted(samples[next], noise_floor) }
  step.at((frequency / from.frequency).ln() / step.spacing().ln())
}

// What the gain does below the floor is only noise.
fn lifted(sample: Sample, noise_floor: F64) -> Sample {
  Sample { ..sample, gain: max(sample.gain, noise_floor) }
}

// Whether phases say how far the curve really went between samples, or only where it got to.
pub type Phases = wrapped | unwrapped

const max_wrapped_phase = 361.0  // This is one turn, with room for phases that were rounded.

// Wrapped phases stay within one turn, which has 0 in it. In any others, a jump of 350° isn't a
// turn of 10° the other way.
pub fn phases_of(samples: [Sample]) -> Phases {
  phases = samples.map(sample => sample.phase)
  is_beyond_a_turn = phases.max() is some(most)
    and phases.min() is some(least)
    and (most - least > 360.0 or most > max_wrapped_phase or least < -max_wrapped_phase)
  if is_beyond_a_turn { :unwrapped } else { :wrapped }
}

// Returns the degrees that the curve turns around the origin between two frequencies, as far as the
// samples go and leaving out the noise. A step that's partly in between adds its share.
pub fn turn_between(low: F64, high: F64, samples: [Sample], limits: Limits, phases: Phases) -> F64 {
  var total = 0.0
  for i in max(samples.partition_point(sample => sample.frequency <= low), 1)..samples.size {
    step = Step { from: samples[i - 1], to: samples[i] }
    if step.from.frequency >= high { break }
    if limits.is_quiet_step(step) { continue }

    covered = min(step.to.frequency, high) / max(step.from.frequency, low)
    turn = if phases is :unwrapped { step.to.phase - step.from.phase } else { step.turn() }
    total += covered.ln() / step.spacing().ln() * turn
  }

  total
}
