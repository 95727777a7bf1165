// Finds where the curve may pass a crossover and come back between two samples.

import ./crossovers { GainCrossover, PhaseCrossover }
import ./samples { Sample, wrapped }
import ./sides { Bend, decibels }
import ./steps { Step }

// Stand-ins for the crossovers that a straight line between two samples would miss.
pub data Grazes { gains: List<GainCrossover>, phases: List<PhaseCrossover> }

// Finds the steps in which the curve may pass a gain of 1, or a phase of -180°, and come back. That
// could be anywhere in such a step, so both its ends stand in for the crossovers.
pub fn find(steps: [Step], samples: [Sample], noise_floor: F64) -> Grazes {
  var found = Grazes { gains: [], phases: [] }
  for step in steps {
    Step { from, to } = step
    near = sides.around(step, samples, noise_floor)
    if may_graze(near.gain(), decibels(from.gain), decibels(to.gain)) {
      found.gains.extend([GainCrossover.at(from), GainCrossover.at(to)])
    }

    past_half_turn = wrapped(from.angle() + 180.0)
    if may_graze(near.phase(), past_half_turn, past_half_turn + step.turn()) {
      found.phases.extend([PhaseCrossover.at(from), PhaseCrossover.at(to)])
    }
  }

  found
}

// Says whether a peak or a dip may turn back beyond 0, in a step that has these values at its ends.
fn may_graze(bend: Bend, from: F64, to: F64) -> Bool {
  // A parabola would bulge by a quarter of this. A resonance is more pointed, but within the bound.
  bulge = bend.height() / 4.0
  bend.reverses_by(0.0) and min(from, to) + min(bulge, 0.0) < 0.0 < max(from, to) + max(bulge, 0.0)
}
