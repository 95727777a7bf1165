// Curves that pass a gain of 1 or -180°, and come back, between two samples.
import margins { Complex, Poles, Sweep }
import math { pi }
import random
import ./helpers { draw, margins_in, no_poles, one_integrator, one_zero, table_of, usual_band }
import ./loops { Design, Loop, Mode, pair_polynomial }

test "a phase that only just dips past -180° between two samples is found" {
  model = Design {
    open: [
      Mode { is_unstable: true, decay: 1, ringing: none },
      Mode { is_unstable: false, decay: 2, ringing: 9 },
      Mode { is_unstable: true, decay: 10, ringing: none },
    ],
    integrators: 1,
    closed: [Mode { is_unstable: false, decay: 9, ringing: 5 }],
  }.loop_of()

  sweep = Sweep { low: 1e-10, high: 1e5, per_decade: each(40, 2000) }
  limit = margins_in(margins.of_function(s => model.at(s), model.poles, sweep)).tolerance.least_gain
  expect model.passes_routh(limit * 1.000001) and not model.passes_routh(limit * 0.999999)
}

test "a gain that only just peaks above 1 between two samples is found" {
  // The peak is at a frequency of 3, and is a billionth above 1.
  report = margins.of_function(s => (1.0 + 1e-9) * s / (s * s + s + 9), one_zero, usual_band)
  expect report.gain_crossovers.size == 2
  expect margins_in(report).tolerance.most_delay.is_near(pi / 3.0, 1e-4)
}

test "a gain that passes 1 only between two rows doesn't leave the delay unlimited" {
  // The peak is at 1.03, and a delay of 0.461 is too much.
  rows = table_of(0.01, 100.0, 50, s => 0.103 * 8.7 / (s * s + 0.295 * s + 8.7))
  found = margins_in(margins.of_table(rows, no_poles))
  expect found.delay is none and 0.3 < found.tolerance.most_delay < 0.461
}

test "a phase that passes -180° only between two rows doesn't leave the gain unlimited" {
  // By Routh's test, the loop is unstable with 600 times its gain.
  rows = table_of(
    0.001,
    1000.0,
    10,
    s => 0.06 / s * (s / 17.55 + 1) * (s / 17.55 + 1) / ((s / 3 + 1) * (s / 3 + 1)),
  )
  found = margins_in(margins.of_table(rows, one_integrator))
  expect found.gain_up is none and 300.0 < found.tolerance.most_gain < 600.0
}

test "a dip in the gain between two rows cuts back the delay" {
  // The true limit is 0.376, which is less than the interpolated margin.
  rows = table_of(0.01, 1000.0, 30, s => 5 * (s * s + s + 4) / (s * s * (s + 1)))
  found = margins_in(margins.of_table(rows, Poles { unstable: 0, integrators: 2 }))
  expect found.delay is some(crossover) and crossover.delay_margin > 0.376
  expect found.tolerance.most_delay.round_to(3) == 0.336
}

test "a peak in the phase between two rows cuts back the gain" {
  // The true limit is 20.9, which is less than the interpolated margin.
  rows = table_of(0.01, 100.0, 20, s => {
    (s * s + 0.3 * s + 7) / ((s + 1.3) * (s + 1.3) * (s + 1.3) * (s * s + 0.3 * s + 8))
  })

  found = margins_in(margins.of_table(rows, no_poles))
  expect found.gain_up is some(crossover) and crossover.gain_margin > 20.9
  expect found.tolerance.most_gain.round_to(1) == 20.0
}

test "a table allows no more delay than a resonance that just passes a gain of 1 can take" (
  seed: Int,
) {
  var rng = random.new(seed)
  at = draw(edit rng, 0.1, 10.0)
  damping = draw(edit rng, 0.05, 0.5)
  peak = 1.0 + draw(edit rng, 1e-5, 0.05)
  rows = table_of(
    0.001,
    1000.0,
    50,
    s => peak * 2.0 * damping * s / at / s.polynomial(pair_polynomial(at, damping)),
  )
  :stable(found) = margins.of_table(rows, one_zero).verdict else panic("the loop is stable")

  // The gain is the peak's times the cosine of the phase.
  lag = (1.0 / peak).acos()
  offset = damping * lag.tan()
  limit = (pi - lag) / (at * (offset + offset.hypot(1.0)))
  expect 0.6 * limit < found.tolerance.most_delay < 1.05 * limit
}

test "a table allows no gain, up or down, at which a phase that just passes -180° is unstable" (
  seed: Int,
  is_gain_high: Bool,
) {
  var rng = random.new(seed)
  at = draw(edit rng, 0.1, 10.0)

  // The phase passes -180° if the zeros are more than 3 + √8 times as high as the poles.
  spread = 3.0 + 8.0.sqrt() + draw(edit rng, 1e-5, 0.05)
  gain = if is_gain_high { 100.0 * at } else { at }
  model = Loop.of(
    pair_polynomial(at * spread, 1.0).map(coefficient => gain * coefficient),
    pair_polynomial(at, 1.0) + [0.0],
    one_integrator,
  )

  :stable(found) = margins.of_table(table_of(0.001, 1e4, 20, s => model.at(s)), model.poles).verdict
    else panic("the loop is stable")

  // The phase is lowest midway between the poles and the zeros.
  unstable = 1.0 / model.at(Complex.at_frequency(at * spread.sqrt())).abs()
  expect not model.passes_routh(unstable)
  if is_gain_high {
    expect unstable < found.tolerance.least_gain < 2.0 * unstable
    expect model.passes_routh(1.05 * found.tolerance.least_gain)
  } else {
    expect unstable / 2.0 < found.tolerance.most_gain < unstable
    expect model.passes_routh(found.tolerance.most_gain / 1.05)
  }
}
