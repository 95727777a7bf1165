import margins { Limits, Poles, Sample }
import math { pi }
import ./helpers { is_within, margins_in, no_poles, one_integrator, one_zero, table_of }

test "three lags have the margins in the textbook" {
  rows = table_of(0.01, 100.0, 200, s => 4 / s.polynomial([1.0, 3.0, 3.0, 1.0]))
  found = margins_in(margins.of_table(rows, no_poles))
  crossover = (4.0.pow(2.0 / 3.0) - 1.0).sqrt()
  lag = pi - 3.0 * crossover.atan()
  expect is_within(1e-3, found.gain_up?.gain_margin, 2.0)
    and is_within(1e-3, found.gain_up?.frequency, 3.0.sqrt())
  expect is_within(1e-3, found.phase?.phase_margin, lag.to_degrees())
  expect is_within(1e-3, found.tolerance.most_delay, lag / crossover)
  expect found.gain_down is none and found.tolerance.least_gain == 0.0
}

test "a conditionally stable loop has a margin for less gain" {
  // By Routh's test, s³ + k(s + 1)² is stable for k above 1/2.
  rows = table_of(0.01, 1000.0, 50, s => 2 * (s + 1) * (s + 1) / (s * s * s))
  found = margins_in(margins.of_table(rows, Poles { unstable: 0, integrators: 3 }))
  expect is_within(1e-3, found.gain_down?.gain_margin, 0.25)
    and is_within(1e-3, found.tolerance.least_gain, 0.25)
  expect found.gain_up is none
}

test "a table that ends before the phase crossover doesn't promise unlimited gain" {
  // The true limit is a gain of 110.
  rows = table_of(0.01, 10.0, 50, s => 1 / (s * (s + 1) * (0.01 * s + 1)))
    .filter(row => row.frequency < 5.0)
  found = margins_in(margins.of_table(rows, one_integrator))
  expect found.gain_up is none and 20.0 < found.tolerance.most_gain < 30.0
  expect is_within(1e-3, found.tolerance.least_gain, 0.01)
}

test "no gain is promised that would lift the noise to 1" {
  rows = table_of(0.01, 1000.0, 50, s => 0.5 / (s + 1))
  found = margins_in(margins.of_table(rows, no_poles, Limits { noise_floor: 0.01 }))
  expect found.tolerance.most_gain == 100.0
  expect found.delay is none and found.tolerance.most_delay == F64.infinity()
}

test "a gain crossover just below the table doesn't leave the delay unlimited" {
  // The crossover is at 0.045, and its delay margin is 69.
  found = margins_in(margins.of_table(table_of(0.1, 100.0, 50, s => 1.001 / (s + 1)), no_poles))
  expect found.delay is none and 20.0 < found.tolerance.most_delay < 69.0
}

test "a table that starts at 0 dB keeps the crossover with the smallest margins" {
  rows = [
    (1.0, 0.0, -2.0),
    (1.5, 0.0, -4.0),
    (2.0, 0.0, -14.0),
    (2.02, 0.0, -5.0),
    (2.5, -2.0, -20.0),
    (3.0, -6.0, -40.0),
  ].map(((frequency, decibels, phase)) => Sample.from_decibels(frequency, decibels, phase))

  report = margins.of_table(rows, no_poles)
  expect report.gain_crossovers.map(found => found.frequency) == [2.0, 2.02]
  expect margins_in(report).phase?.phase_margin == 166.0
  expect is_within(1e-3, margins_in(report).tolerance.most_delay, 166.0.to_radians() / 2.0)
}

test "a zero at the origin doesn't promise a gain that would lift the first sample past 1" {
  rows = table_of(0.01, 1e4, 50, s => s / ((s + 1) * (s + 1)))
  found = margins_in(margins.of_table(rows, one_zero))
  expect found.gain_up is none and is_within(1e-3, found.tolerance.most_gain, 100.0)
}

test "a phase crossover that's hidden in the noise doesn't leave the gain unlimited" {
  // The zeros make a notch at 3, where the curve passes just to the left of the origin.
  rows = table_of(0.01, 1000.0, 2000, s => (s * s - 0.06 * s + 9) / ((s + 3) * (s + 3) * (s + 1)))
  true_limit = margins_in(margins.of_table(rows, no_poles)).gain_up?.gain_margin else 0.0
  found = margins_in(margins.of_table(rows, no_poles, Limits { noise_floor: 0.02 }))

  expect found.gain_up is none and found.tolerance.most_gain == 50.0 and true_limit > 50.0
}

test "a gain that passes 1 only between two rows doesn't leave the delay unlimited" {
  // The peak is at 1.03, and a delay of 0.461 is too much.
  rows = table_of(0.01, 100.0, 50, s => 0.103 * 8.7 / (s * s + 0.295 * s + 8.7))
  found = margins_in(margins.of_table(rows, no_poles))
  expect found.delay is none and 0.3 < found.tolerance.most_delay < 0.461
}

test "a phase that passes -180° only between two rows doesn't leave the gain unlimited" {
  // By Routh's test, the loop is unstable with 600 times its gain.
  rows = table_of(
    0.001,
    1000.0,
    10,
    s => 0.06 / s * (s / 17.55 + 1) * (s / 17.55 + 1) / ((s / 3 + 1) * (s / 3 + 1)),
  )
  found = margins_in(margins.of_table(rows, one_integrator))
  expect found.gain_up is none and 300.0 < found.tolerance.most_gain < 600.0
}

test "a dip in the gain between two rows cuts back the delay" {
  // The true limit is 0.376, which is less than the interpolated margin.
  rows = table_of(0.01, 1000.0, 30, s => 5 * (s * s + s + 4) / (s * s * (s + 1)))
  found = margins_in(margins.of_table(rows, Poles { unstable: 0, integrators: 2 }))
  expect found.delay is some(crossover) and crossover.delay_margin > 0.376
  expect found.tolerance.most_delay.round_to(3) == 0.336
}

test "a peak in the phase between two rows cuts back the gain" {
  // The true limit is 20.9, which is less than the interpolated margin.
  rows = table_of(0.01, 100.0, 20, s => {
    (s * s + 0.3 * s + 7) / ((s + 1.3) * (s + 1.3) * (s + 1.3) * (s * s + 0.3 * s + 8))
  })

  found = margins_in(margins.of_table(rows, no_poles))
  expect found.gain_up is some(crossover) and crossover.gain_margin > 20.9
  expect found.tolerance.most_gain.round_to(1) == 20.0
}
