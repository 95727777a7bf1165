// Samples a response that's given as a function, closely wherever its curve calls for that.

import ./complex { Complex }
import ./doubts { has_fast_lead_in }
import ./limits { Limits }
import ./periods { PeriodProblem, check_period, end_frequency, z_at }
import ./samples { Problem, Sample, check_frequency, gain_rounding }
import ./steps { Step }

// Samples that are sparser than this would be doubted for their spacing alone.
pub type Density = Int where it >= 10
pub type Count = Int where it >= 2

const default_per_decade = 200
const default_max_samples = 1_000_000

// The band to sample, which has to reach well past the loop's poles and zeros at both ends.
pub data Sweep {
  low: F64,
  high: F64,
  // The fewest samples to a decade. A feature that's much narrower than their spacing can be
  // missed, and so can a very weak ripple.
  per_decade: Density = default_per_decade,
  // A long delay spins the curve without end. The sweep stops once it has this many samples.
  max_samples: Count = default_max_samples,
}

// The same for a sampled loop, whose band ends at π / period.
pub data SampledSweep {
  low: F64,
  per_decade: Density = default_per_decade,
  max_samples: Count = default_max_samples,
}

// A step is halved until it's this smooth.
const smooth_turn = 5.0
const smooth_gain_factor = 1.1

// These are widths of a step, as the logarithm of its spacing. The first pins a crossover down, and
// the second is where the halving gives up, as it must at a jump or on -1.
const crossover_width = 1e-6
const least_width = 1e-12

// A weak, late echo ripples the curve, and whole laps of that fit in a step that looks smooth. So a
// point inside the step has to be on its line, to within this share of the gain. The point divides
// it in the golden ratio, since no small number of laps then fits both parts.
const most_ripple = 0.002
const probe_fraction = 0.381966

// Following a ripple everywhere would use up the samples, so it's only looked for this near to a
// crossover. That's twice the reach of a 10% echo, and a stronger one can't pass for smooth.
const ripple_turn = 12.0
const ripple_gain_factor = 1.23

const rounding_factor = 1.0 + gain_rounding

// Says that a step turns by at most 5° and `max_turn` unless it's in the noise, and changes the
// gain by at most 1.1 times unless it's also at or below 1e-6. Failing that, it's too narrow to
// halve.
spec fn is_fine_enough(step: Step, sweep: Sweep, limits: Limits) -> Bool {
  Step { from, to } = step
  is_in_noise = from.gain <= limits.noise_floor and to.gain <= limits.noise_floor
  is_negligible = is_in_noise and from.gain <= 1e-6 and to.gain <= 1e-6
  turns_fast = step.most_turn() > 5.0 or step.most_turn() > limits.max_turn
  changes_fast = to.gain > from.gain * 1.1 or from.gain > to.gain * 1.1
  ((is_in_noise or not turns_fast) and (is_negligible or not changes_fast)) or any width: F64 {
    not (width > 1e-12) and identical(to.frequency, next_frequency(from.frequency, width, sweep))
  }
}

// Returns samples by rising frequency. They end at `sweep.high`, unless `max_samples` ran out.
pub fn sample<E>(
  response: fn(Complex) -> Complex fails E,
  sweep: Sweep,
  limits: Limits,
) -> List<Sample> fails Problem | E {
  claim if succeeds {
    2 <= result.size <= sweep.max_samples and result[0].frequency == sweep.low
  }

  claim if succeeds {
    result[result.size - 1].frequency == sweep.high or result.size == sweep.max_samples
  }

  claim if succeeds {
    every i in 1..result.size {
      is_fine_enough(Step { from: result[i - 1], to: result[i] }, sweep, limits)
    }
  }

  check_frequency(sweep.low)
  check_frequency(sweep.high)
  if sweep.low >= sweep.high { fail Problem.empty_band }

  most_width = 10.0.ln() / F64(sweep.per_decade)
  var last = sample_at(response, sweep.low), width = crossover_width
  var samples: List<Sample> = [last]
  var limiting_gain = 0.0  // This is the largest gain below 1 at a phase crossover so far.
  while last.frequency < sweep.high and samples.size < sweep.max_samples {
    invariant 1 <= samples.size <= sweep.max_samples and identical(samples[samples.size - 1], last)
    invariant every i in 1..samples.size {
      is_fine_enough(Step { from: samples[i - 1], to: samples[i] }, sweep, limits)
    }

    next = sample_at(response, next_frequency(last.frequency, width, sweep))
    step = Step { from: last, to: next }
    if width > least_width and is_too_wide(step, samples, width, limits) {
      width /= 2.0
    } else if width > crossover_width
        and would_ripple_matter(step, limiting_gain, limits)
        and has_ripple(response, step) {
      width /= 2.0
    } else {
      if step.at_half_turn() is some(point) and limiting_gain < point.gain < 1.0 {
        limiting_gain = point.gain
      }

      samples.push(next)
      last = next

      // A step is at most twice the one before it. On a fixed grid, a delay could turn the curve by
      // a whole lap at each step, and look as if it stood still.
      width = min(2.0 * width, most_width)
    }
  }

  samples
}

// Samples a response that's written in z, up to π / period unless `max_samples` runs out.
pub fn sample_in_z<E>(
  response: fn(Complex) -> Complex fails E,
  period: F64,
  sweep: SampledSweep,
  limits: Limits,
) -> List<Sample> fails Problem | PeriodProblem | E {
  claim if succeeds {
    2 <= result.size <= sweep.max_samples and result[0].frequency == sweep.low
  }

  claim if succeeds { end_frequency(period).is_finite() }
  claim if succeeds {
    result[result.size - 1].frequency == end_frequency(period) or result.size == sweep.max_samples
  }

  claim if succeeds {
    every i in 1..result.size {
      is_fine_enough(
        Step { from: result[i - 1], to: result[i] },
        Sweep {
          low: sweep.low,
          high: end_frequency(period),
          per_decade: sweep.per_decade,
          max_samples: sweep.max_samples,
        },
        limits,
      )
    }
  }

  SampledSweep { low, per_decade, max_samples } = sweep
  check_period(period)
  check_frequency(low)
  high = end_frequency(period)
  if low >= high { fail PeriodProblem.frequency_too_high(low) }

  sample(s => response(z_at(s.im, period)), Sweep { low, high, per_decade, max_samples }, limits)
}

fn next_frequency(from: F64, width: F64, sweep: Sweep) -> F64 {
  min(max(from * width.exp(), from.nextafter(sweep.high)), sweep.high)
}

fn sample_at<E>(response: fn(Complex) -> Complex fails E, frequency: F64) -> Sample
    fails Problem | E {
  found = Sample.from_complex(frequency, response(Complex.at_frequency(frequency)))
  found.check()
  found
}

// Judges a step that carries on from the samples so far.
fn is_too_wide(step: Step, samples: [Sample], width: F64, limits: Limits) -> Bool {
  if limits.is_quiet_step(step) {
    // A sharp resonance can rise far above a raised floor between two samples that are below it. So
    // the gain, which climbs toward one, is followed as far down as the default floor.
    return step.changes_gain_by(smooth_gain_factor) and not Limits {}.is_quiet_step(step)
  }

  if step.most_turn() > min(smooth_turn, limits.max_turn) { return true }
  if step.changes_gain_by(smooth_gain_factor) { return true }
  if width <= crossover_width { return false }

  // The phase is ignored in the noise, so the step that leaves it could hold whole laps of a delay.
  // The sweep starts small again there, unless the gain only left the floor by rounding.
  if limits.is_quiet(step.from) and step.changes_gain_by(rounding_factor) { return true }

  // A step that's wider than the last one may reach back to a sharp mode, and be doubted for it.
  previous = Step { from: samples[max(samples.size - 2, 0)], to: step.from }
  growth = width / previous.spacing().ln()
  if growth > 1.01 and has_fast_lead_in(step, samples, limits) { return true }

  // A curve that dips across a crossover and back inside one step was heading for it beforehand.
  heading = Step { from: step.from, to: previous.at(1.0 + growth) }
  has_crossover(step) or has_crossover(heading)
}

// Says whether a ripple in this step could make a gain crossover, or a phase crossover with more
// gain than `limiting_gain`.
fn would_ripple_matter(step: Step, limiting_gain: F64, limits: Limits) -> Bool {
  [step.from, step.to].any(end => {
    is_near_unit_gain = 1.0 / ripple_gain_factor < end.gain < ripple_gain_factor
    is_near_half_turn = end.angle().abs() > 180.0 - ripple_turn
    not limits.is_quiet(end)
      and (is_near_unit_gain
        or (is_near_half_turn and end.gain * ripple_gain_factor > limiting_gain))
  })
}

fn has_ripple<E>(response: fn(Complex) -> Complex fails E, step: Step) -> Bool fails Problem | E {
  expected = step.at(probe_fraction)
  miss = Step { from: expected, to: sample_at(response, expected.frequency) }
  miss.changes_gain_by(1.0 + most_ripple) or miss.turn().abs() > most_ripple.to_degrees()
}

// A step that's on a crossover to within rounding doesn't count, since halving it finds only noise.
fn has_crossover(step: Step) -> Bool {
  (step.at_unit_gain() is not none and step.changes_gain_by(rounding_factor))
    or (step.at_half_turn() is not none and step.turn().abs() > 1e-12)
}
