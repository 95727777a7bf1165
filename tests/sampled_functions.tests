// Functions of z, for loops that act once a period.
import margins { Complex, Crossing, Doubt, Limits, Poles, Report, SampledSweep }
import math { pi }
import ./helpers { NoData, doubts_in, margins_in, no_poles, one_integrator }

const band = SampledSweep { low: 0.0001 }

fn swept_in_z(poles: Poles, response: fn(Complex) -> Complex) -> Report {
  margins.of_sampled_function(response, 1.0, poles, band)
}

fn late_autoscaler(period: F64, sweep: SampledSweep = band) -> Report {
  margins.of_sampled_function(z => 0.2 / (z * z * (z - 1)), period, one_integrator, sweep)
}

test "frequencies and delays keep their units" {
  report = late_autoscaler(15.0)
  found = margins_in(report)
  expect report.phase_crossovers.map(at => (at.frequency.round_to(4), at.gain_margin.round_to(2)))
    == [(0.0419, 3.09), (0.2094, 10.0)]
  expect found.tolerance.most_gain.round_to(2) == 3.09
  expect found.tolerance.most_delay.round_to(1) == 80.1 and found.whole_periods == :at_most(5)
}

test "a delay that only just reaches -1 isn't offered" {
  period = each(1.0, 0.1, 15.0)
  found = margins_in(margins.of_sampled_function(z => 1 / (z - 1), period, one_integrator, band))
  expect (found.tolerance.most_delay / period).round_to(2) == 1.0
  expect found.whole_periods == :at_most(0)
}

test "a delay margin that's too long for a float isn't taken for no limit" {
  // This can take 2 periods, and the largest float is just over 1.
  sweep = SampledSweep { low: 1e-312 }
  report = margins.of_sampled_function(z => 0.5 / (z - 1), 1.7e308, one_integrator, sweep)
  expect margins_in(report).whole_periods == :at_most(1)
}

test "a bad period is refused, and so is a low end that isn't between 0 and π/T" {
  expect late_autoscaler(each(0.0, -1.0, F64.infinity(), F64.nan())) fails :bad_period(_)
  expect late_autoscaler(15.0, SampledSweep {
    low: each(0.21, pi / 15.0),
  }) fails :frequency_too_high(_)

  expect late_autoscaler(15.0, SampledSweep { low: each(0.0, F64.nan()) }) fails :bad_frequency(_)
}

test "too much gain makes an integrator cross once, at the end" {
  wild = swept_in_z(one_integrator, z => 2.5 / (z - 1))
  expect wild.verdict == :unstable(1)
  expect wild.crossings == [Crossing { frequency: pi, gain: 1.25, direction: :clockwise }]

  calm = swept_in_z(one_integrator, z => 1.9 / (z - 1))
  expect margins_in(calm).tolerance.most_gain.round_to(3) == 1.053
  expect calm.phase_crossovers.map(found => found.frequency) == [pi] and calm.crossings.is_empty()
}

test "a curve may cross both at its start and at its end" {
  report = swept_in_z(no_poles, z => -3 / (z * z))
  expect report.verdict == :unstable(2)
  expect report.crossings.map(at => (at.frequency, at.gain.round_to(9))) == [(0.0, 3.0), (pi, 3.0)]
  expect report.crossings.all(at => at.direction is :clockwise)
  expect report.phase_crossovers.map(at => (at.frequency, at.gain_margin.round_to(3)))
    == [(0.0, 0.333), (pi, 0.333)]
}

test "a curve that ends on -1 gets no verdict" {
  doubts = doubts_in(swept_in_z(one_integrator, z => 2 / (z - 1)))
  expect doubts.any(doubt => doubt.reason is :near_minus_one)
  expect doubts.all(doubt => doubt.high <= pi)
}

test "a crossing at the end holds an unstable pole, and leaves no delay" {
  report = swept_in_z(Poles { unstable: 1 }, z => -1 / (z + 1.5))
  found = margins_in(report)
  expect report.encirclements == -1
  expect report.crossings == [Crossing { frequency: pi, gain: 2.0, direction: :counterclockwise }]
  expect found.tolerance.least_gain == 0.5 and found.tolerance.most_gain.round_to(2) == 2.5
  expect report.gain_crossovers.map(at => (at.frequency.round_to(3), at.delay_margin.round_to(2)))
    == [(2.419, 2.3)]
  expect found.delay == report.gain_crossovers[0] and found.tolerance.most_delay == 0.0
  expect found.whole_periods == :at_most(0)
}

test "a gain may rise to the end" {
  found = margins_in(swept_in_z(no_poles, z => -0.3 / (z + 0.5)))
  expect found.tolerance.most_gain.round_to(2) == 5.0
  expect found.tolerance.most_delay == F64.infinity() and found.whole_periods == :unlimited
}

test "a curve may end at 0" {
  report = swept_in_z(one_integrator, z => 0.25 * (z + 1) / (z * (z - 1)))
  [crossover] = report.phase_crossovers else panic("there's one crossover")
  expect crossover.frequency.is_near(pi / 2.0, 1e-9)
  expect margins_in(report).tolerance.most_gain.round_to(2) == 4.0
  expect margins_in(report).whole_periods == :at_most(2)
}

test "a pole at -1 is refused, however π/T rounds" {
  period = each(1.0, 0.1, 0.007, 13.0, 15.0, 25.0)
  expect margins.of_sampled_function(
    z => 0.5 / (z + 1),
    period,
    no_poles,
    band,
  ) fails :bad_response(_)
}

test "a sweep that runs out of samples names the band up to π/T, however near it got" {
  var is_near_seen = false
  for max_samples in 880..1100 {
    sweep = SampledSweep { ..band, max_samples }
    report = margins.of_sampled_function(z => 2.5 / (z - 1), 1.0, one_integrator, sweep)
    if report.verdict == :unstable(1) { break }

    [doubt] = doubts_in(report) else panic("there's one doubt")
    expect doubt.reason == :out_of_samples and doubt.low < doubt.high and doubt.high == pi
    if doubt.low > 0.9999 * pi { is_near_seen = true }
  }

  expect is_near_seen
}

test "the start and the noise floor are judged as for any loop" {
  late =
    margins.of_sampled_function(z => 0.5 / (z - 1), 1.0, one_integrator, SampledSweep { low: 1.0 })
  expect doubts_in(late) == [Doubt { low: 0.0, high: 1.0, reason: :unsettled_start }]

  quiet =
    margins.of_sampled_function(z => 0.01 / z, 1.0, no_poles, band, Limits { noise_floor: 0.1 })
  expect doubts_in(quiet) == [Doubt { low: 0.0, high: band.low, reason: :unsettled_start }]
}

test "a response's own failure is passed on" {
  expect margins.of_sampled_function(
    z => if z.re > 0.0 { z } else { fail NoData {} },
    1.0,
    no_poles,
    band,
  ) fails NoData {}
}
