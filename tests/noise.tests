// Checks loops that are partly or wholly at or below the noise floor.
import margins { Complex, Doubt, Limits, Poles, Sample, Sweep, Verdict }
import math { pi }
import random
import ./helpers {
  draw, is_true_or_none, margins_in, no_poles, one_integrator, one_zero, rounded_doubts_in,
  table_of,
}
import ./loops { Loop, pair_polynomial, product, resonance }

fn unsettled_below(frequency: F64) -> Verdict {
  :undecided([Doubt { low: 0.0, high: frequency, reason: :unsettled_start }])
}

fn four_lags(s: Complex) -> Complex { 100 / (60 * s).polynomial([1.0, 4.0, 6.0, 4.0, 1.0]) }

test "a band that's all in the noise gets no verdict, and one that starts lower does" {
  late = Sweep { low: 2.0, high: 1000.0 }
  expect margins.of_function(s => four_lags(s), each(no_poles, one_zero), late).verdict
    == unsettled_below(2.0)
  expect margins.of_function(s => four_lags(s), no_poles, Sweep { ..late, low: 0.001 }).verdict
    == :unstable(2)
}

test "an unplugged probe's table of zeros gets no verdict" {
  rows = [1.0, 2.0, 4.0].map(frequency => Sample { frequency, gain: 0.0, phase: 0.0 })
  limits = Limits { noise_floor: each(1e-6, 0.0, -0.0) }
  expect margins.of_table(rows, no_poles, limits).verdict == unsettled_below(1.0)
}

test "a curve may rise out of the noise only if a zero at the origin is stated" {
  sweep = Sweep { low: 1e-8, high: 1e4 }
  expect margins.of_function(s => s / ((s + 1) * (s + 1)), one_zero, sweep).verdict is :stable(_)
  expect margins.of_function(s => s / ((s + 1) * (s + 1)), no_poles, sweep).verdict
    == unsettled_below(1e-8)
}

test "a loop that's really below the floor is judged with a lower one" {
  sweep = Sweep { low: 0.001, high: 1000.0 }
  lower = Limits { noise_floor: 1e-9 }
  expect margins.of_function(s => 1e-7 / (s + 1), no_poles, sweep).verdict == unsettled_below(0.001)
  expect margins.of_function(s => 1e-7 / (s + 1), no_poles, sweep, lower).verdict is :stable(_)
}

type ManyLags = Int where 3 <= it <= 6

test "lags get the true verdict or none, wherever their band starts and whatever the floor" (
  seed: Int,
  lags: ManyLags,
  states_a_zero: Bool,
) {
  var rng = random.new(seed)
  var denominator: List<F64> = [1.0]
  for _ in 0..lags {
    denominator = product(denominator, [draw(edit rng, 1.0, 10.0), 1.0])
  }

  poles = if states_a_zero { one_zero } else { no_poles }
  model = Loop.of([draw(edit rng, 1.0, 1000.0)], denominator, poles)
  limits = Limits { noise_floor: draw(edit rng, 1e-8, 0.5) }
  low = draw(edit rng, 1e-3, 1e3)
  swept = margins.of_function(s => model.at(s), poles, Sweep { low, high: 1e4 }, limits)
  expect is_true_or_none(swept.verdict, model.passes_routh(1.0))

  rows = table_of(0.001, 1e4, 50, s => model.at(s)).filter(row => row.frequency >= low)
  expect is_true_or_none(margins.of_table(rows, poles, limits).verdict, model.passes_routh(1.0))
}

test "a raised floor doesn't hide a function's resonance" {
  report = margins.of_function(
    s => 0.002 / (s * (s * s + 0.0002 * s + 1)),
    one_integrator,
    Sweep { low: 1e-5, high: 1000.0 },
    Limits { noise_floor: each(0.2, 0.3, 0.5) },
  )
  expect report.verdict == :unstable(2)
}

test "a raised floor still spares a sweep from following a delay's spin" {
  report = margins.of_function(
    s => 0.5 * (-s).exp() / s,
    one_integrator,
    Sweep { low: 0.001, high: 1e7 },
    Limits { noise_floor: 0.001 },
  )
  :stable(found) = report.verdict else panic("the loop is stable")
  expect found.tolerance.most_gain.is_near(pi, 1e-6)
  expect found.tolerance.most_delay.is_near(pi - 1.0, 1e-6)
}

// Two resonances fall in the step from 2.630 to 2.754, whose rows have gains of 0.32 and 0.18.
fn two_peaks_in_a_step() -> List<Sample> {
  table_of(1e-4, 100.0, 50, s => {
    0.2 / (s * (s + 1) * resonance(s, 2.68, 0.001) * resonance(s, 2.69, 0.001))
  })
}

const that_step = Doubt { low: 2.63, high: 2.754, reason: :sharp_peak }

test "a raised floor doesn't hide a table's peak between two rows that are above it" {
  limits = Limits { noise_floor: each(1e-6, 0.1, 0.2) }
  report = margins.of_table(two_peaks_in_a_step(), one_integrator, limits)
  expect rounded_doubts_in(report) == [that_step]
}

test "a raised floor doesn't hide that peak from a table with a delay" {
  limits = Limits { noise_floor: 0.1 }
  report = margins.of_delayed_table(two_peaks_in_a_step(), 0.5, one_integrator, limits)
  expect rounded_doubts_in(report) == [that_step]
}

test "no floor that's below one of its rows clears the doubt on two resonances in a step" (
  seed: Int,
) {
  var rng = random.new(seed)
  at = draw(edit rng, 1.0, 9.0)
  other = at * draw(edit rng, 1.0001, 1.005)
  gain = draw(edit rng, 1e-4, 0.1) * at.powi(4)
  rows = table_of(1e-6, 100.0, 20 + rng.below(60), s => {
    gain / (s * (s + 1) * resonance(s, at, 0.001) * resonance(s, other, 0.001))
  })

  :undecided(doubts) = margins.of_table(rows, one_integrator).verdict else return
  for peak in doubts.filter(doubt => doubt.reason is :sharp_peak and doubt.low < at < doubt.high) {
    most = rows.filter(row => peak.low <= row.frequency <= peak.high).map(row => row.gain).max()
      else panic("a band has rows")
    limits = Limits { noise_floor: min(most, 1.0) * draw(edit rng, 0.01, 0.999) }
    expect margins.of_table(rows, one_integrator, limits).verdict is :undecided(raised)
      and raised.any(doubt => doubt.low < at < doubt.high)
  }
}

test "a smooth function isn't blamed for a peak between two notches, whatever the floor" {
  report = margins.of_function(
    s => 0.2 * resonance(s, 3.0, 1e-4) * resonance(s, 3.06, 1e-4)
      / (s * (s + 1) * resonance(s, 2.995, 1e-4) * resonance(s, 3.065, 1e-4)),
    one_integrator,
    Sweep { low: 0.001, high: 100.0 },
    Limits { noise_floor: each(0.01, 1e-6) },
  )
  expect report.verdict is :stable(found) and found.tolerance.most_gain.round_to(2) == 7.21
}

test "no gain is promised that would lift the noise to 1" {
  rows = table_of(0.01, 1000.0, 50, s => 0.5 / (s + 1))
  found = margins_in(margins.of_table(rows, no_poles, Limits { noise_floor: 0.01 }))
  expect found.tolerance.most_gain == 100.0
  expect found.delay is none and found.tolerance.most_delay == F64.infinity()
}

test "a phase crossover that's hidden in the noise doesn't leave the gain unlimited" {
  // The zeros make a notch at 3, where the curve passes just to the left of the origin.
  rows = table_of(0.01, 1000.0, 2000, s => (s * s - 0.06 * s + 9) / ((s + 3) * (s + 3) * (s + 1)))
  true_limit = margins_in(margins.of_table(rows, no_poles)).gain_up?.gain_margin else 0.0
  found = margins_in(margins.of_table(rows, no_poles, Limits { noise_floor: 0.02 }))

  expect found.gain_up is none and found.tolerance.most_gain == 50.0 and true_limit > 50.0
}

test "a long delay is followed where the curve comes out of the noise" {
  // The peak's gain is 0.9. Each of these delays once turned it by a whole lap at every step.
  delay = each(8630.0, 17400.0)
  report = margins.of_function(
    s => 0.009 * s / (s * s + 0.01 * s + 1) * (-delay * s).exp(),
    one_zero,
    Sweep { low: 0.01, high: 100.0 },
    Limits { noise_floor: 0.5 },
  )
  expect margins_in(report).tolerance.most_gain.is_near(1.0 / 0.9, 0.005)
}

test "a sweep finds a sharp resonance that stands clear of the floor, however high that is" (
  seed: Int,
  has_integrator: Bool,
) {
  var rng = random.new(seed)
  at = draw(edit rng, 0.1, 10.0)
  damping = draw(edit rng, 1e-6, 1e-3)
  peak = draw(edit rng, 0.1, 10.0)

  // Below its corner, the lag is level at a gain above every floor.
  gain = 2.0 * damping * at * peak
  model = Loop.of(
    [gain],
    product([1.0, if has_integrator { 0.0 } else { gain / 2.0 }], pair_polynomial(at, damping)),
    Poles { unstable: 0, integrators: if has_integrator { 1 } else { 0 } },
  )

  sweep = Sweep { low: gain / 100.0, high: 1e3, per_decade: 10 + rng.below(200) }
  limits = Limits { noise_floor: draw(edit rng, 1e-3, 0.99) }
  verdict = margins.of_function(s => model.at(s), model.poles, sweep, limits).verdict

  // A peak that barely clears the floor may fit between two samples. Any other is interpolated
  // across a step of at most 5°, which can lower it by 1 - cos 2.5°, or nearly 0.1%.
  error = if 1.0 < peak / limits.noise_floor < 1.04 { 1.04 } else { 1.001 }
  if verdict is :stable(found) {
    expect model.passes_routh(found.tolerance.most_gain / error)
  } else {
    expect verdict == :unstable(2) and not model.passes_routh(1.0)
  }
}
