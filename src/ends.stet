// Completes the curve below the first sample and above the last, where the samples allow that.
// The samples have any delay in them.

import math { pi }
import ./crossovers { PhaseCrossover }
import ./doubts { Doubt }
import ./limits { Limits }
import ./periods { end_frequency, is_at_the_end }
import ./rules { is_on_minus_one }
import ./samples { Sample }
import ./smallest { Tolerance }
import ./steps { Step }

// How near to its asymptote the curve has to start, in degrees and in powers of the frequency. A
// sampled loop's curve has to end as near to the real axis.
const max_start_error = 15.0
const max_slope_error = 0.25

// A settled start with more gain than this may have had a gain above 1 at lower frequencies.
const near_unit_gain = 0.9

// A gain that's still rising at the last sample is taken to rise for this much longer.
const octaves_past_the_end = 3

// At low frequencies a loop with n integrators tends to K / s^n, for some real K.
pub data Start {
  // The curve's net number of clockwise passages through the negative real axis, on its way from
  // the first sample's mirror image to the first sample. On that way each integrator adds half a
  // clockwise turn. The number is odd if K is negative.
  passages: Int,
  // The gain as the frequency goes to 0.
  gain: F64,
}

// This stands in for a start that hasn't settled, and adds nothing to a report's lists.
pub const unknown_start = Start { passages: 0, gain: 0.0 }

// A curve that starts on the negative real axis has a phase crossover at frequency 0.
pub fn Start.phase_crossovers(self) -> List<PhaseCrossover> {
  if @passages == 0 or not (0.0 < @gain < F64.infinity()) { return [] }
  [PhaseCrossover { frequency: 0.0, gain_margin: 1.0 / @gain }]
}

// Returns those crossovers with the gain that's expected at frequency 0. Below the first sample,
// the gain is taken to change as much as it does over the first octave. That's about three times
// what a simple lag has left.
pub fn Start.expected_crossovers(self, samples: [Sample]) -> List<PhaseCrossover> {
  @phase_crossovers().map(found => {
    octave = first_octave(samples) else panic("a start that has a crossover has settled")
    change = octave[octave.size - 1].gain / octave[0].gain
    PhaseCrossover { ..found, gain_margin: found.gain_margin * change }
  })
}

// Returns how the curve starts, or none if the first octave doesn't look like K / s^integrators.
pub fn start(samples: [Sample], integrators: Int, limits: Limits) -> Start? {
  first = samples[0]
  if limits.is_quiet(first) {
    // Only zeros at the origin explain a curve that starts from nothing. Any other may have gone
    // round -1 before it fell into the noise.
    is_explained = integrators < 0 and samples.any(sample => not limits.is_quiet(sample))
    return if is_explained { Start { passages: 0, gain: 0.0 } } else { none }
  }

  octave = try first_octave(samples)

  // The phase can't tell n integrators from n + 2, but the slope can.
  if not slope(octave, sample => sample.gain).is_near(-F64(integrators), max_slope_error) {
    return none
  }

  if octave.any(to => Step { from: first, to }.turn().abs() > 2.0 * max_start_error) { return none }

  phase_of_k = first.angle() + 90.0 * F64(integrators)
  if not is_nearly_real(phase_of_k) or is_on_minus_one(first) { return none }

  passages = try (phase_of_k / 180.0).round().to_int()
  if integrators == 0 {
    // With K near -1, the curve can look settled while it has yet to pass -1.
    is_settled = is_nearly_real(first.seen_from_minus_one().degrees())
      and slope(octave, sample => sample.seen_from_minus_one().abs()).is_near(0.0, max_slope_error)
    return if is_settled { Start { passages, gain: first.gain } } else { none }
  }

  // A gain that's on the wrong side of 1 has a crossover below the first sample.
  if integrators > 0 and first.gain > 1.0 { return Start { passages, gain: F64.infinity() } }
  if integrators < 0 and first.gain < 1.0 { return Start { passages, gain: 0.0 } }
  none
}

fn first_octave(samples: [Sample]) -> [Sample]? {
  end = try samples.find_where(sample => sample.frequency >= 2.0 * samples[0].frequency)
  samples[..end + 1]
}

fn is_nearly_real(degrees: F64) -> Bool {
  degrees.is_near((degrees / 180.0).round() * 180.0, max_start_error)
}

// Returns the power of the frequency by which a size goes, from the first sample to the last.
fn slope(samples: [Sample], size: fn(Sample) -> F64) -> F64 {
  first = samples[0]
  last = samples[samples.size - 1]
  (size(last) / size(first)).ln() / (last.frequency / first.frequency).ln()
}

// This is the rule for the end, as NOTES.md gives it.
pub spec fn expected_past_the_end(samples: [Sample], limits: Limits) -> F64 {
  last = samples.last() else return F64.infinity()
  if last.gain <= limits.noise_floor { return limits.noise_floor }

  rise = last.gain / least_gain_back_to(last.frequency / 2.0, samples, limits)
  last.gain * rise.powi(3)
}

// This goes back as far as the last sample that's at or below the frequency.
spec fn least_gain_back_to(frequency: F64, samples: [Sample], limits: Limits) -> F64 {
  last = samples.last() else return F64.infinity()
  gain = max(last.gain, limits.noise_floor)
  if last.frequency <= frequency { return gain }
  min(gain, least_gain_back_to(frequency, samples[..samples.size - 1], limits))
}

// Returns the most gain that's expected above the last sample. That's the last gain, unless it rose
// in the last octave, and then the rise is taken to go on for a while.
pub fn gain_past_the_end(samples: [Sample], limits: Limits) -> F64 {
  claim identical(result, expected_past_the_end(samples, limits))

  last = samples[samples.size - 1]
  if limits.is_quiet(last) { return limits.noise_floor }

  var least = last.gain
  for at, sample in reverse samples {
    invariant identical(
      min(least, least_gain_back_to(last.frequency / 2.0, samples[..at], limits)),
      least_gain_back_to(last.frequency / 2.0, samples, limits),
    )

    least = min(least, max(sample.gain, limits.noise_floor))
    if sample.frequency <= last.frequency / 2.0 { break }
  }

  last.gain * (last.gain / least).powi(octaves_past_the_end)
}

// Says that these are a sampled loop's samples, and that they come within 0.01% of π / period.
pub spec fn reaches_the_end(samples: [Sample], period: F64?) -> Bool {
  period is some(time) and samples.last() is some(last) and last.frequency >= pi / time * 0.9999
}

// This is the rule for either kind of end, as NOTES.md gives it.
pub spec fn is_end_settled(samples: [Sample], limits: Limits, period: F64?) -> Bool {
  last = samples.last() else return false
  if not reaches_the_end(samples, period) {
    return not (expected_past_the_end(samples, limits) >= 1.0)
  }

  last.gain <= limits.noise_floor
    or (is_by_the_axis(last.angle()) and is_by_the_axis(last.seen_from_minus_one().degrees()))
}

spec fn is_by_the_axis(degrees: F64) -> Bool {
  (degrees - (degrees / 180.0).round() * 180.0).abs() <= 15.0
}

pub fn has_settled_end(samples: [Sample], limits: Limits, period: F64?) -> Bool {
  claim result == is_end_settled(samples, limits, period)

  last = samples[samples.size - 1]
  if not is_at_the_end(last, period) { return not (gain_past_the_end(samples, limits) >= 1.0) }

  limits.is_quiet(last)
    or (is_nearly_real(last.angle()) and is_nearly_real(last.seen_from_minus_one().degrees()))
}

// Returns a doubt for each end that hasn't settled. Its band has the frequencies that are missing.
pub fn doubts_on(samples: [Sample], has_start: Bool, limits: Limits, period: F64?) -> List<Doubt> {
  spec last_frequency = samples[samples.size - 1].frequency
  spec is_end_open = not is_end_settled(samples, limits, period)
  spec open_until = if reaches_the_end(samples, period) {
    last_frequency
  } else {
    end_frequency(period)
  }

  claim if not has_start {
    any doubt in result { doubt.reason is :unsettled_start }
  }

  claim if is_end_open {
    any doubt in result { doubt.reason is :unsettled_end }
  }

  claim every doubt in result {
    (not has_start and identical(doubt, Doubt {
      low: 0.0,
      high: samples[0].frequency,
      reason: :unsettled_start,
    }))
      or (is_end_open and identical(doubt, Doubt {
        low: last_frequency,
        high: open_until,
        reason: :unsettled_end,
      }))
  }

  var found = List<Doubt>()
  if not has_start {
    found.push(Doubt { low: 0.0, high: samples[0].frequency, reason: :unsettled_start })
  }

  if not has_settled_end(samples, limits, period) {
    last = samples[samples.size - 1]
    high = if is_at_the_end(last, period) { last.frequency } else { end_frequency(period) }
    found.push(Doubt { low: last.frequency, high, reason: :unsettled_end })
  }

  found
}

// Says that no tolerable gain takes a part of the curve that wasn't followed past a gain of 1, and
// that the delay is limited if there may be a gain crossover just below the first sample. A
// curve that has come to its end has nothing past it, but takes no delay if its gain there is 1 or
// more.
pub spec fn allows_for_the_unseen(
  tolerance: Tolerance,
  samples: [Sample],
  integrators: Int,
  limits: Limits,
  period: F64?,
) -> Bool {
  first = samples.first() else return false
  last = samples.last() else return false
  is_whole = reaches_the_end(samples, period)
  may_cross_below = integrators == 0 and 0.9 < first.gain <= 1.0
  not ((not is_whole and lifts_past_one(tolerance, expected_past_the_end(samples, limits)))
    or (is_whole and last.gain >= 1.0 and tolerance.most_delay > 0.0)
    or lifts_past_one(tolerance, limits.noise_floor)
    or (integrators < 0 and lifts_past_one(tolerance, first.gain))
    or (integrators > 0 and tolerance.least_gain < 1.0 / first.gain)
    or (may_cross_below and tolerance.most_delay > 165.0.to_radians() / first.frequency))
}

spec fn lifts_past_one(tolerance: Tolerance, gain: F64) -> Bool {
  gain > 0.0 and tolerance.most_gain > 1.0 / gain
}

// Returns how far the loop can change before a part of the curve that wasn't followed could reach
// -1. Those parts are the two ends and whatever is in the noise.
pub fn seen_tolerance(
  samples: [Sample],
  integrators: Int,
  limits: Limits,
  period: F64? = none,
) -> Tolerance {
  claim allows_for_the_unseen(result, samples, integrators, limits, period)

  first = samples[0]
  last = samples[samples.size - 1]
  is_whole = is_at_the_end(last, period)
  var unseen_gain: F64 = limits.noise_floor
  if not is_whole {
    unseen_gain = max(gain_past_the_end(samples, limits), unseen_gain)
  }

  if integrators < 0 { unseen_gain = max(unseen_gain, first.gain) }

  // A gain crossover below the first sample would be nearly half a turn from -1.
  may_cross_below = integrators == 0 and near_unit_gain < first.gain <= 1.0
  least_lag = (180.0 - max_start_error).to_radians()
  var most_delay = if may_cross_below { least_lag / first.frequency } else { F64.infinity() }

  // A period of delay swings the end by half a turn, which changes the count if it's outside -1.
  if is_whole and last.gain >= 1.0 { most_delay = min(most_delay, 0.0) }

  // A delay margin that overflows mustn't pass for no limit on the periods.
  if period is not none and not (2.0 * pi / first.frequency).is_finite() {
    most_delay = min(most_delay, F64.max_value())
  }

  Tolerance {
    least_gain: if integrators > 0 { 1.0 / first.gain } else { 0.0 },
    most_gain: 1.0 / unseen_gain.abs(),  // A noise floor may be -0.
    most_delay,
  }
}
