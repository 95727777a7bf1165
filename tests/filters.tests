// Filters whose gain is so flat at 1 that rounding puts it on each side of 1 at random.
import margins { Complex, Poles, Report, SampledSweep, Sweep }

const no_poles = Poles { unstable: 0 }

fn most_gain_in(report: Report) -> F64 {
  :stable(found) = report.verdict else panic("the loop is stable")
  found.tolerance.most_gain
}

test "a low-pass filter in z that's multiplied out gets its verdict, and at most one crossover" {
  report = margins.of_sampled_function(
    z => 0.00041659920440662024 * z.polynomial([1.0, 4.0, 6.0, 4.0, 1.0]) / z.polynomial([
      1.0, -3.180638548874719, 3.861194348994214, -2.112155355110969, 0.4382651422619799,
    ]),
    1.0,
    no_poles,
    SampledSweep { low: each(0.001, 0.0001, 0.000001) },
  )
  expect report.gain_crossovers.size <= 1
  expect most_gain_in(report).round_to(3) == 1.414
}

test "a steep low-pass filter in s gets at most one crossover" {
  report = margins.of_function(
    s => 1 / (
      (s * s + 0.3901806440322565 * s + 1) * (s * s + 1.1111404660392044 * s + 1)
        * (s * s + 1.6629392246050905 * s + 1) * (s * s + 1.9615705608064609 * s + 1)
    ),
    no_poles,
    Sweep { low: 0.001, high: 100.0 },
  )
  expect report.gain_crossovers.size <= 1
  expect most_gain_in(report).round_to(4) == 1.0001
}
