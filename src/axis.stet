// Lists where the curve meets the negative real axis.
//
// A sampled loop's curve may end on that axis, and pass through it into its own mirror image. This
// is its closing passage. The last sample and the last step are both part of it, so it's listed
// once, in place of what they would add.

import ./count { Crossing }
import ./crossovers { PhaseCrossover }
import ./ends { Start, has_settled_end, is_end_settled, reaches_the_end }
import ./limits { Limits }
import ./periods { is_at_the_end }
import ./promises { are_the_meetings }
import ./samples { Sample }
import ./steps { Passage, Step }

pub data Meetings {
  crossings: List<Crossing>,
  phase_crossovers: List<PhaseCrossover>,
  // The last step may pass -180° on its way to a closing passage. That isn't listed again, but it
  // does limit the tolerance.
  unlisted: List<PhaseCrossover>,
}

// `audible` has the samples that are above the noise, and `steps` the steps that can be followed.
pub fn meetings(start: Start, audible: [Sample], steps: [Step], closing: Passage?) -> Meetings {
  claim are_the_meetings(result.crossings, result.phase_crossovers, start, audible, steps, closing)

  end = closing else return Meetings {
    crossings: count.crossings(start, steps),
    phase_crossovers: start.phase_crossovers() + crossovers.phase_crossovers(audible, steps),
    unlisted: [],
  }

  // The last step isn't among the steps if it's doubted.
  has_last_step = steps.last()?.to.frequency == end.point.frequency
  inner_steps = if has_last_step { steps[..steps.size - 1] } else { steps }
  Meetings {
    crossings: count.crossings(start, inner_steps, end),
    phase_crossovers: start.phase_crossovers()
      + crossovers.phase_crossovers(audible[..audible.size - 1], inner_steps)
      + [PhaseCrossover.at(end.point)],
    unlisted: crossovers.phase_crossovers([], steps[inner_steps.size..]),
  }
}

// Returns where a sampled loop's curve meets its mirror image, if that's on the negative real axis.
pub fn closing_passage(samples: [Sample], limits: Limits, period: F64?) -> Passage? {
  claim (result is not none)
    == (reaches_the_end(samples, period)
      and is_end_settled(samples, limits, period)
      and not (samples[samples.size - 1].gain <= limits.noise_floor)
      and samples[samples.size - 1].angle().abs() > 90.0)
  claim if result is some(passage) { identical(passage.point, samples[samples.size - 1]) }

  last = samples[samples.size - 1]
  is_negative = not limits.is_quiet(last) and last.angle().abs() > 90.0
  if not (is_at_the_end(last, period)
      and is_negative
      and has_settled_end(samples, limits, period)) {
    return none
  }

  // Only error puts the last sample to one side of the axis, so the one before it gives the way.
  is_from_below = samples[samples.size - 2].angle() < 0.0
  Passage { point: last, direction: if is_from_below { :clockwise } else { :counterclockwise } }
}
