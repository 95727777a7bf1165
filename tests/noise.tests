// Checks loops that are partly or wholly at or below the noise floor.
import margins { Complex, Doubt, Limits, Poles, Sample, Sweep, Verdict }

const no_poles = Poles { unstable: 0 }
const one_zero = Poles { unstable: 0, integrators: -1 }

fn unsettled_below(frequency: F64) -> Verdict {
  :undecided([Doubt { low: 0.0, high: frequency, reason: :unsettled_start }])
}

fn four_lags(s: Complex) -> Complex { 100 / (60 * s).polynomial([1.0, 4.0, 6.0, 4.0, 1.0]) }

test "a band that's all in the noise gets no verdict, and one that starts lower does" {
  late = Sweep { low: 2.0, high: 1000.0 }
  expect margins.of_function(s => four_lags(s), each(no_poles, one_zero), late).verdict
    == unsettled_below(2.0)
  expect margins.of_function(s => four_lags(s), no_poles, Sweep { ..late, low: 0.001 }).verdict
    == :unstable(2)
}

test "an unplugged probe's table of zeros gets no verdict" {
  rows = [1.0, 2.0, 4.0].map(frequency => Sample { frequency, gain: 0.0, phase: 0.0 })
  expect margins.of_table(rows, no_poles).verdict == unsettled_below(1.0)
}

test "a curve may rise out of the noise only if a zero at the origin is stated" {
  sweep = Sweep { low: 1e-8, high: 1e4 }
  expect margins.of_function(s => s / ((s + 1) * (s + 1)), one_zero, sweep).verdict is :stable(_)
  expect margins.of_function(s => s / ((s + 1) * (s + 1)), no_poles, sweep).verdict
    == unsettled_below(1e-8)
}

test "a loop that's really below the floor is judged with a lower one" {
  sweep = Sweep { low: 0.001, high: 1000.0 }
  lower = Limits { noise_floor: 1e-9 }
  expect margins.of_function(s => 1e-7 / (s + 1), no_poles, sweep).verdict == unsettled_below(0.001)
  expect margins.of_function(s => 1e-7 / (s + 1), no_poles, sweep, lower).verdict is :stable(_)
}
