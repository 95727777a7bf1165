// The frequencies at which a change of gain or phase would put the curve on -1.

import ./samples { Sample, gain_rounding, wrapped }
import ./steps { Step }

// A frequency at which the gain is 1.
pub data GainCrossover {
  frequency: F64,
  // The degrees of extra lag that would reach -1. It's negative if -1 is nearer by way of lead.
  phase_margin: F64,
  // The least extra delay that would reach -1.
  delay_margin: F64,
}

// A frequency at which the curve is on the negative real axis.
pub data PhaseCrossover {
  frequency: F64,
  // Multiplying the loop's gain by this would reach -1. It's below 1 if that takes less gain.
  gain_margin: F64,
}

internal fn GainCrossover.at(point: Sample) -> GainCrossover {
  // A delay only ever adds lag, so it may have to go the long way round.
  lag = (point.angle() + 180.0).floor_mod(360.0)
  GainCrossover {
    frequency: point.frequency,
    phase_margin: wrapped(lag),
    delay_margin: lag.to_radians() / point.frequency,
  }
}

internal fn PhaseCrossover.at(point: Sample) -> PhaseCrossover {
  PhaseCrossover { frequency: point.frequency, gain_margin: 1.0 / point.gain }
}

// Says that each sample with a gain of 1 is listed, and each step whose gain passes 1, and nothing
// else.
pub spec fn are_the_gain_crossovers(
  listed: [GainCrossover],
  samples: [Sample],
  steps: [Step],
) -> Bool {
  (every sample in samples {
    if sample.gain == 1.0 { accounts_for(listed, GainCrossover.at(sample), samples) }
  })
    and (every step in steps {
      if step.at_unit_gain() is some(point) {
        accounts_for(listed, GainCrossover.at(point), samples)
      }
    })
    and every found in listed {
      (any sample in samples {
        sample.gain == 1.0 and identical(found, GainCrossover.at(sample))
      })
        or any step in steps {
          step.at_unit_gain() is some(point) and identical(found, GainCrossover.at(point))
        }
    }
}

// A crossover may only be left out if it's in a flat start, and one that's listed has margins that
// are no larger.
spec fn accounts_for(listed: [GainCrossover], crossover: GainCrossover, samples: [Sample]) -> Bool {
  is_in_flat_start = samples.first_where(sample => not has_unit_gain(sample)) is some(end)
    and crossover.frequency < end.frequency
  any found in listed {
    identical(found, crossover)
      or (is_in_flat_start
        and found.phase_margin.abs() <= crossover.phase_margin.abs()
        and found.delay_margin <= crossover.delay_margin)
  }
}

// Returns the gain crossovers that are on these samples or inside these steps, lowest first.
pub fn gain_crossovers(samples: [Sample], steps: [Step]) -> List<GainCrossover> {
  claim are_the_gain_crossovers(result, samples, steps)

  points = samples.filter(sample => sample.gain == 1.0) + steps.filter_map(Step.at_unit_gain)
  spec unsorted = points
  found = points.sorted_by(point => point.frequency).map(GainCrossover.at)
  prove every point in unsorted {
    any crossover in found { identical(crossover, GainCrossover.at(point)) }
  }

  prove every crossover in found {
    any point in unsorted { identical(crossover, GainCrossover.at(point)) }
  }

  thin_flat_start(found, samples)
}

// A gain that tends to exactly 1 at low frequencies is rounded to each side of 1 at random. The
// last of those crossovers stands for the others, unless a wobble in the phase gave one of them a
// smaller margin.
fn thin_flat_start(found: [GainCrossover], samples: [Sample]) -> List<GainCrossover> {
  claim every crossover in found { accounts_for(result, crossover, samples) }
  claim every kept in result {
    any crossover in found { identical(kept, crossover) }
  }

  flat_end = samples.first_where(sample => not has_unit_gain(sample)) else return found
  last = found.last_where(crossover => crossover.frequency < flat_end.frequency) else return found
  found.filter(crossover => not last.stands_for(crossover))
}

fn GainCrossover.stands_for(self, other: GainCrossover) -> Bool {
  other.frequency < @frequency
    and @phase_margin.abs() <= other.phase_margin.abs()
    and @delay_margin <= other.delay_margin
}

fn has_unit_gain(sample: Sample) -> Bool { sample.gain.is_near(1.0, gain_rounding) }

// Says that each sample at -180° is listed, and each step whose phase passes it, and nothing else.
pub spec fn are_the_phase_crossovers(
  listed: [PhaseCrossover],
  samples: [Sample],
  steps: [Step],
) -> Bool {
  (every sample in samples {
    if sample.angle() == 180.0 {
      any found in listed { identical(found, PhaseCrossover.at(sample)) }
    }
  })
    and (every step in steps {
      if step.at_half_turn() is some(point) {
        any found in listed { identical(found, PhaseCrossover.at(point)) }
      }
    })
    and every found in listed {
      (any sample in samples {
        sample.angle() == 180.0 and identical(found, PhaseCrossover.at(sample))
      })
        or any step in steps {
          step.at_half_turn() is some(point) and identical(found, PhaseCrossover.at(point))
        }
    }
}

// Returns the phase crossovers that are on these samples or inside these steps, lowest first.
pub fn phase_crossovers(samples: [Sample], steps: [Step]) -> List<PhaseCrossover> {
  claim are_the_phase_crossovers(result, samples, steps)

  points = samples.filter(sample => sample.angle() == 180.0) + steps.filter_map(Step.at_half_turn)
  points.sorted_by(point => point.frequency).map(PhaseCrossover.at)
}
