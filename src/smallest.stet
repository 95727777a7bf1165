// Picks a stable loop's margins from its crossovers.

import ./crossovers { GainCrossover, PhaseCrossover }
import ./periods { Periods }

// How much the loop can change, one thing at a time, before it stops being stable.
pub data Tolerance {
  // The gain can be multiplied by anything strictly between these two.
  least_gain: F64,
  most_gain: F64,
  // Any delay that's shorter than this can be added. It may be infinite.
  most_delay: F64,
}

pub data Margins {
  // Each of these is the crossover with the smallest margin, or none if no such one was found.
  gain_up: PhaseCrossover?,    // More gain reaches this one first.
  gain_down: PhaseCrossover?,  // Less gain reaches this one first.
  phase: GainCrossover?,       // This has the smallest phase margin, whether by lag or by lead.
  delay: GainCrossover?,       // More delay reaches this one first.

  // The margins as plain numbers, cut back where a crossover could lie outside the samples or
  // between them.
  tolerance: Tolerance,

  // The whole periods of delay that fall short of `tolerance.most_delay`, or none if no period was
  // given.
  whole_periods: Periods? = none,
}

// Says that each margin is that of a crossover, and that no crossover has a smaller one.
pub spec fn are_smallest(
  margins: Margins,
  gains: [GainCrossover],
  phases: [PhaseCrossover],
) -> Bool {
  up = match margins.gain_up {
    some(chosen) => chosen.gain_margin >= 1.0
      and (any found in phases { identical(found, chosen) })
      and every found in phases { not (1.0 <= found.gain_margin < chosen.gain_margin) }
    none => every found in phases { not (found.gain_margin >= 1.0) }
  }

  down = match margins.gain_down {
    some(chosen) => chosen.gain_margin < 1.0
      and (any found in phases { identical(found, chosen) })
      and every found in phases { not (chosen.gain_margin < found.gain_margin < 1.0) }
    none => every found in phases { not (found.gain_margin < 1.0) }
  }

  phase = match margins.phase {
    some(chosen) => (any found in gains { identical(found, chosen) })
      and every found in gains { not (found.phase_margin.abs() < chosen.phase_margin.abs()) }
    none => gains.size == 0
  }

  delay = match margins.delay {
    some(chosen) => (any found in gains { identical(found, chosen) })
      and every found in gains { not (found.delay_margin < chosen.delay_margin) }
    none => gains.size == 0
  }

  up and down and phase and delay
}

// Says that no change that's called tolerable takes the curve past -1 at one of these crossovers.
pub spec fn stops_short(
  tolerance: Tolerance,
  gains: [GainCrossover],
  phases: [PhaseCrossover],
) -> Bool {
  (every found in phases {
    not (tolerance.least_gain < found.gain_margin < tolerance.most_gain)
  }) and every found in gains { not (found.delay_margin < tolerance.most_delay) }
}

// `seen` is the change for which the samples would have shown any crossover that mattered.
pub fn margins_of(gains: [GainCrossover], phases: [PhaseCrossover], seen: Tolerance) -> Margins {
  claim are_smallest(result, gains, phases)
  claim stops_short(result.tolerance, gains, phases)

  gain_up = phases.filter(found => found.gain_margin >= 1.0).min_by(found => found.gain_margin)
  gain_down = phases.filter(found => found.gain_margin < 1.0).max_by(found => found.gain_margin)
  phase = gains.min_by(found => found.phase_margin.abs())
  delay = gains.min_by(found => found.delay_margin)

  var tolerance = seen
  if gain_up is some(found) { tolerance.most_gain = min(seen.most_gain, found.gain_margin) }
  if gain_down is some(found) {
    tolerance.least_gain = max(seen.least_gain, found.gain_margin)
  }

  if delay is some(found) {
    tolerance.most_delay = min(seen.most_delay, found.delay_margin)
  }

  Margins { gain_up, gain_down, phase, delay, tolerance }
}

// Cuts a tolerance back so that it reaches none of these crossovers.
pub fn Tolerance.short_of(self, gains: [GainCrossover], phases: [PhaseCrossover]) -> Tolerance {
  margins_of(gains, phases, self).tolerance
}

// Adds the whole periods of delay that a loop can take, if it has a period.
pub fn Margins.with_periods(self, period: F64?) -> Margins {
  whole_periods = period.map(time => periods.short_of(@tolerance.most_delay, time))
  Margins { ..self, whole_periods }
}
