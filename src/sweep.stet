// Samples a response that's given as a function, closely wherever its curve calls for that.

import ./complex { Complex }
import ./halving { Trial, crossover_width }
import ./limits { Limits }
import ./periods { PeriodProblem, check_period, end_frequency, z_at }
import ./samples { Problem, Sample, check_frequency, sample_at }
import ./steps { Step }

// Samples that are sparser than this would be doubted for their spacing alone.
pub type Density = Int where it >= 10
pub type Count = Int where it >= 2

const default_per_decade = 200
const default_max_samples = 1_000_000

// The band to sample, which has to reach well past the loop's poles and zeros at both ends.
pub data Sweep {
  low: F64,
  high: F64,
  // The fewest samples to a decade. A feature that's much narrower than their spacing can be
  // missed, and so can a very weak ripple.
  per_decade: Density = default_per_decade,
  // A long delay spins the curve without end. The sweep stops once it has this many samples.
  max_samples: Count = default_max_samples,
}

// The same for a sampled loop, whose band ends at π / period.
pub data SampledSweep {
  low: F64,
  per_decade: Density = default_per_decade,
  max_samples: Count = default_max_samples,
}

// Says that a step turns by at most 5° and `max_turn` unless it's in the noise, and changes the
// gain by at most 1.1 times unless it's also at or below 1e-6. Failing that, it's too narrow to
// halve.
spec fn is_fine_enough(step: Step, sweep: Sweep, limits: Limits) -> Bool {
  Step { from, to } = step
  is_in_noise = from.gain <= limits.noise_floor and to.gain <= limits.noise_floor
  is_negligible = is_in_noise and from.gain <= 1e-6 and to.gain <= 1e-6
  turns_fast = step.most_turn() > 5.0 or step.most_turn() > limits.max_turn
  changes_fast = to.gain > from.gain * 1.1 or from.gain > to.gain * 1.1
  ((is_in_noise or not turns_fast) and (is_negligible or not changes_fast)) or any width: F64 {
    not (width > 1e-12) and identical(to.frequency, next_frequency(from.frequency, width, sweep))
  }
}

// Returns samples by rising frequency. They end at `sweep.high`, unless `max_samples` ran out.
pub fn sample<E>(
  response: fn(Complex) -> Complex fails E,
  sweep: Sweep,
  limits: Limits,
) -> List<Sample> fails Problem | E {
  claim if succeeds {
    2 <= result.size <= sweep.max_samples and result[0].frequency == sweep.low
  }

  claim if succeeds {
    result[result.size - 1].frequency == sweep.high or result.size == sweep.max_samples
  }

  claim if succeeds {
    every i in 1..result.size {
      is_fine_enough(Step { from: result[i - 1], to: result[i] }, sweep, limits)
    }
  }

  check_frequency(sweep.low)
  check_frequency(sweep.high)
  if sweep.low >= sweep.high { fail Problem.empty_band }

  most_width = 10.0.ln() / F64(sweep.per_decade)
  var last = sample_at(response, sweep.low), width = crossover_width
  var samples: List<Sample> = [last]
  var limiting_gain = 0.0
  while last.frequency < sweep.high and samples.size < sweep.max_samples {
    invariant 1 <= samples.size <= sweep.max_samples and identical(samples[samples.size - 1], last)
    invariant every i in 1..samples.size {
      is_fine_enough(Step { from: samples[i - 1], to: samples[i] }, sweep, limits)
    }

    next = sample_at(response, next_frequency(last.frequency, width, sweep))
    step = Step { from: last, to: next }
    if Trial { step, width, samples, limiting_gain, limits }.is_too_wide(response) {
      width /= 2.0
    } else {
      if step.at_half_turn() is some(point) and limiting_gain < point.gain < 1.0 {
        limiting_gain = point.gain
      }

      samples.push(next)
      last = next

      // A step is at most twice the one before it. On a fixed grid, a delay could turn the curve by
      // a whole lap at each step, and look as if it stood still.
      width = min(2.0 * width, most_width)
    }
  }

  samples
}

// Samples a response that's written in z, up to π / period unless `max_samples` runs out.
pub fn sample_in_z<E>(
  response: fn(Complex) -> Complex fails E,
  period: F64,
  sweep: SampledSweep,
  limits: Limits,
) -> List<Sample> fails Problem | PeriodProblem | E {
  claim if succeeds {
    2 <= result.size <= sweep.max_samples and result[0].frequency == sweep.low
  }

  claim if succeeds { end_frequency(period).is_finite() }
  claim if succeeds {
    result[result.size - 1].frequency == end_frequency(period) or result.size == sweep.max_samples
  }

  claim if succeeds {
    every i in 1..result.size {
      is_fine_enough(
        Step { from: result[i - 1], to: result[i] },
        Sweep {
          low: sweep.low,
          high: end_frequency(period),
          per_decade: sweep.per_decade,
          max_samples: sweep.max_samples,
        },
        limits,
      )
    }
  }

  SampledSweep { low, per_decade, max_samples } = sweep
  check_period(period)
  check_frequency(low)
  high = end_frequency(period)
  if low >= high { fail PeriodProblem.frequency_too_high(low) }

  sample(s => response(z_at(s.im, period)), Sweep { low, high, per_decade, max_samples }, limits)
}

fn next_frequency(from: F64, width: F64, sweep: Sweep) -> F64 {
  min(max(from * width.exp(), from.nextafter(sweep.high)), sweep.high)
}
