// The frequencies at which a change of gain or phase would put the curve on -1.

import ./samples { Sample, wrapped }
import ./steps { Step }

// A frequency at which the gain is 1.
pub data GainCrossover {
  frequency: F64,
  // The degrees of extra lag that would reach -1. It's negative if -1 is nearer by way of lead.
  phase_margin: F64,
  // The least extra delay that would reach -1.
  delay_margin: F64,
}

// A frequency at which the curve is on the negative real axis.
pub data PhaseCrossover {
  frequency: F64,
  // Multiplying the loop's gain by this would reach -1. It's below 1 if that takes less gain.
  gain_margin: F64,
}

internal fn GainCrossover.at(point: Sample) -> GainCrossover {
  // A delay only ever adds lag, so it may have to go the long way round.
  lag = (point.angle() + 180.0).floor_mod(360.0)
  GainCrossover {
    frequency: point.frequency,
    phase_margin: wrapped(lag),
    delay_margin: lag.to_radians() / point.frequency,
  }
}

internal fn PhaseCrossover.at(point: Sample) -> PhaseCrossover {
  PhaseCrossover { frequency: point.frequency, gain_margin: 1.0 / point.gain }
}

// Returns the gain crossovers that are on these samples or inside these steps, lowest first.
pub fn gain_crossovers(samples: [Sample], steps: [Step]) -> List<GainCrossover> {
  points = samples.filter(sample => sample.gain == 1.0) + steps.filter_map(Step.at_unit_gain)
  found = points.sorted_by(point => point.frequency).map(GainCrossover.at)

  // A gain that tends to exactly 1 at low frequencies is rounded to each side of 1 at random. The
  // last of those crossovers stands for the others, unless a wobble in the phase gave one of them a
  // smaller margin.
  flat_end = samples.first_where(sample => not is_near_plus_one(sample)) else return found
  last = found.last_where(crossover => crossover.frequency < flat_end.frequency) else return found
  found.filter(crossover => not last.stands_for(crossover))
}

fn GainCrossover.stands_for(self, other: GainCrossover) -> Bool {
  other.frequency < @frequency
    and @phase_margin.abs() <= other.phase_margin.abs()
    and @delay_margin <= other.delay_margin
}

fn is_near_plus_one(sample: Sample) -> Bool {
  sample.gain.is_near(1.0, 1e-12) and sample.angle().abs() < 15.0
}

// Returns the phase crossovers that are on these samples or inside these steps, lowest first.
pub fn phase_crossovers(samples: [Sample], steps: [Step]) -> List<PhaseCrossover> {
  points = samples.filter(sample => sample.angle() == 180.0) + steps.filter_map(Step.at_half_turn)
  points.sorted_by(point => point.frequency).map(PhaseCrossover.at)
}
