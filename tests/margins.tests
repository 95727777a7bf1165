import margins { Poles }
import math { pi }
import ./helpers { is_within, margins_in, no_poles, one_integrator, one_zero, table_of }

test "three lags have the margins in the textbook" {
  rows = table_of(0.01, 100.0, 200, s => 4 / s.polynomial([1.0, 3.0, 3.0, 1.0]))
  found = margins_in(margins.of_table(rows, no_poles))
  crossover = (4.0.pow(2.0 / 3.0) - 1.0).sqrt()
  lag = pi - 3.0 * crossover.atan()
  expect is_within(1e-3, found.gain_up?.gain_margin, 2.0)
    and is_within(1e-3, found.gain_up?.frequency, 3.0.sqrt())
  expect is_within(1e-3, found.phase?.phase_margin, lag.to_degrees())
  expect is_within(1e-3, found.tolerance.most_delay, lag / crossover)
  expect found.gain_down is none and found.tolerance.least_gain == 0.0
}

test "a conditionally stable loop has a margin for less gain" {
  // By Routh's test, s³ + k(s + 1)² is stable for k above 1/2.
  rows = table_of(0.01, 1000.0, 50, s => 2 * (s + 1) * (s + 1) / (s * s * s))
  found = margins_in(margins.of_table(rows, Poles { unstable: 0, integrators: 3 }))
  expect is_within(1e-3, found.gain_down?.gain_margin, 0.25)
    and is_within(1e-3, found.tolerance.least_gain, 0.25)
  expect found.gain_up is none
}

test "a table that ends before the phase crossover doesn't promise unlimited gain" {
  // The true limit is a gain of 110.
  rows = table_of(0.01, 10.0, 50, s => 1 / (s * (s + 1) * (0.01 * s + 1)))
    .filter(row => row.frequency < 5.0)
  found = margins_in(margins.of_table(rows, one_integrator))
  expect found.gain_up is none and 20.0 < found.tolerance.most_gain < 30.0
  expect is_within(1e-3, found.tolerance.least_gain, 0.01)
}

test "a gain crossover just below the table doesn't leave the delay unlimited" {
  // The crossover is at 0.045, and its delay margin is 69.
  found = margins_in(margins.of_table(table_of(0.1, 100.0, 50, s => 1.001 / (s + 1)), no_poles))
  expect found.delay is none and 20.0 < found.tolerance.most_delay < 69.0
}

test "a zero at the origin doesn't promise a gain that would lift the first sample past 1" {
  rows = table_of(0.01, 1e4, 50, s => s / ((s + 1) * (s + 1)))
  found = margins_in(margins.of_table(rows, one_zero))
  expect found.gain_up is none and is_within(1e-3, found.tolerance.most_gain, 100.0)
}
