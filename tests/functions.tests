import margins { Complex, Limits, Report, Sweep, Turn }
import math { pi }
import ./helpers { NoData, doubts_in, is_within, margins_in, no_poles, one_integrator, usual_band }
import ./loops { three_lags }

test "an integrator with a delay has its exact margins, and every crossover" {
  report = margins.of_function(s => 0.5 * (-s).exp() / s, one_integrator, usual_band)
  found = margins_in(report)
  expect is_within(1e-9, found.gain_up?.gain_margin, pi)
  expect is_within(1e-9, found.phase?.phase_margin, 90.0 - 0.5.to_degrees())
  expect is_within(1e-9, found.delay?.delay_margin, pi - 1.0)
  expect report.phase_crossovers.size == 16
  for lap, crossover in report.phase_crossovers {
    expect is_within(1e-9, crossover.frequency, pi / 2.0 + 2.0 * pi * F64(lap))
  }
}

test "each lap of a delay outside -1 is two more unstable poles" {
  laps = each(1, 2, 10)
  report =
    margins.of_function(s => 2.0 * pi * F64(laps) * (-s).exp() / s, one_integrator, usual_band)
  expect report.verdict == :unstable(2 * laps) and report.crossings.size == 2 * laps
}

test "a long delay is followed where an even grid would skip whole laps" {
  // From a frequency of 135 up, a hundredth of a decade holds more than a lap.
  report = margins.of_function(s => 400 * (-2 * s).exp() / s, one_integrator, Sweep {
    low: 0.01,
    high: 500.0,
    per_decade: 100,
  })

  expect report.verdict == :unstable(256)
}

test "a gain that's a millionth from the limit is decided, and the limit itself isn't" {
  expect swept_three_lags(8.0 - 8e-6).verdict is :stable(_)
  expect swept_three_lags(8.0 + 8e-6).verdict is :unstable(2)
  [doubt] = doubts_in(swept_three_lags(8.0)) else panic("there's one doubt")
  expect doubt.reason == :near_minus_one
  expect doubt.low < 3.0.sqrt() < doubt.high and doubt.high - doubt.low < 1e-7
}

fn swept_three_lags(gain: F64) -> Report {
  margins.of_function(s => three_lags(gain, s), no_poles, usual_band)
}

test "a notch may pass through the origin" {
  report = margins.of_function(
    s => (s * s + 9) / s.polynomial([1.0, 7.0, 15.0, 9.0]),
    no_poles,
    usual_band,
  )
  expect report.verdict is :stable(_)
}

test "a sweep that runs out of samples names the band that's left" {
  report =
    margins.of_function(s => 0.5 / (s + 1), no_poles, Sweep { ..usual_band, max_samples: 500 })
  [doubt] = doubts_in(report) else panic("there's one doubt")
  expect doubt.reason == :out_of_samples and 0.1 < doubt.low < 1.0 and doubt.high == 100.0
  expect report.encirclements is none
}

test "bad bands and responses are refused, and a response's own failure is passed on" {
  expect margins.of_function(s => s, no_poles, Sweep {
    low: 2.0,
    high: each(1.0, 2.0),
  }) fails :empty_band

  expect margins.of_function(s => s, no_poles, Sweep {
    ..usual_band,
    low: each(0.0, F64.nan()),
  }) fails :bad_frequency(_)

  expect margins.of_function(s => s, no_poles, Sweep {
    ..usual_band,
    high: F64.infinity(),
  }) fails :bad_frequency(_)

  expect margins.of_function(s => s / (s - s), no_poles, usual_band) fails :bad_response(_)
  expect margins.of_function(
    s => if s.im < 1.0 { s } else { fail NoData {} },
    no_poles,
    usual_band,
  ) fails NoData {}
}

test "a sweep may span every frequency that a float can hold" {
  everything = Sweep { low: 5e-324, high: F64.max_value(), per_decade: 10 }
  expect margins.of_function(s => 2 / (s + 1), no_poles, everything).verdict is :stable(_)
}

test "a sweep that's cut short keeps its other doubts, and doesn't blame its end" {
  sweep = Sweep { ..usual_band, max_samples: 100 }
  expect doubts_in(margins.of_function(s => 1 / s, no_poles, sweep)).map(doubt => doubt.reason)
    == [:unsettled_start, :out_of_samples]
}

test "a smooth function gets a verdict however small max_turn is" {
  limits = Limits { max_turn: each(0.1, 1.0, 4.0) }
  report = margins.of_function(
    s => 0.5 * (-s).exp() / s,
    one_integrator,
    Sweep { ..usual_band, high: 10.0 },
    limits,
  )
  expect is_within(1e-9, margins_in(report).gain_up?.gain_margin, pi)
}

// The phase falls by 70° at a frequency of 0.003.
fn swept_jump(max_turn: Turn, sweep: Sweep) -> Report {
  margins.of_function(
    s => Complex.from_polar(0.1, if s.im < 0.003 { 0.0 } else { -70.0 }),
    no_poles,
    sweep,
    Limits { max_turn },
  )
}

test "a jump is judged by the caller's max_turn, and its band is tiny" {
  expect swept_jump(70.1, usual_band).verdict is :stable(_)
  [doubt] = doubts_in(swept_jump(69.9, usual_band)) else panic("there's one doubt")
  expect doubt.reason == :turns_too_far
  expect doubt.low < 0.003 <= doubt.high and doubt.high / doubt.low < 1.0 + 1.001e-12

  cut_short = doubts_in(swept_jump(69.9, Sweep { ..usual_band, max_samples: 500 }))
  expect cut_short.size == 2 and cut_short[0] == doubt and cut_short[1].reason == :out_of_samples
}

test "a negative gain that's still falling at the first sample doesn't allow too much gain" {
  // With k times the gain, the closed loop's pole is at 0.1k - 1.
  report = margins.of_function(s => -0.1 / (s + 1), no_poles, Sweep { ..usual_band, low: 0.25 })
  expect 9.0 < margins_in(report).tolerance.most_gain <= 10.0
}
