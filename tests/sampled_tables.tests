// Tables of loops that act once a period.
import margins { Complex, Crossing, Doubt, Limits, Report, Sample }
import math { pi }
import ./helpers { margins_in, no_poles, one_integrator, table_of }
import ./loops { summing }

fn summing_rows(gain: F64, low: F64 = pi / 1000.0, high: F64 = pi) -> List<Sample> {
  table_of(low, high, 50, s => summing(gain, s.exp()))
}

fn tabled(rows: [Sample]) -> Report { margins.of_sampled_table(rows, 1.0, one_integrator) }

test "a period has to be finite and above 0" {
  period = each(0.0, -0.0, -1.0, F64.infinity(), F64.nan())
  expect margins.of_sampled_table(summing_rows(0.5), period, one_integrator) fails :bad_period(_)
}

test "a row that's more than 0.01% above π/T is refused, wherever it is in the table" {
  extra = Sample { frequency: each(3.2, pi * 1.000101), gain: 1.25, phase: -180.0 }
  expect tabled(summing_rows(2.5) + [extra]) fails :frequency_too_high(_)
  expect tabled([extra] + summing_rows(2.5)) fails :frequency_too_high(_)
  expect margins.of_sampled_table(summing_rows(2.5), 2.0, one_integrator) fails :frequency_too_high(
    _
  )
}

test "a sampled loop's rows are checked like any others" {
  expect tabled([]) fails :too_few_samples
  expect tabled(
    summing_rows(0.5) + [Sample { frequency: F64.nan(), gain: 1.0, phase: 0.0 }]
  ) fails :bad_frequency(_)
  expect tabled(
    summing_rows(0.5) + [Sample { frequency: 1.0, gain: F64.nan(), phase: 0.0 }]
  ) fails :bad_response(_)
}

test "a table that stops short is only told to go on as far as π/T" {
  expect tabled(summing_rows(2.5, 0.002, 2.0)).verdict
    == :undecided([Doubt { low: 2.0, high: pi, reason: :unsettled_end }])
  expect margins.of_sampled_table(summing_rows(2.5, 0.002, 2.0), 0.5, one_integrator).verdict
    == :undecided([Doubt { low: 2.0, high: 2.0 * pi, reason: :unsettled_end }])
}

test "a table that stops short has the tolerance that it would have with no period" {
  rows = summing_rows(0.5, 0.002, 2.0)
  tolerance = margins_in(tabled(rows)).tolerance
  expect tolerance.most_gain.round_to(2) == 3.37
  expect tolerance == margins_in(margins.of_table(rows, one_integrator)).tolerance
}

test "a table tells its whole periods of delay only if it has a period" {
  rows = summing_rows(0.5, 0.002, 2.0)
  expect margins_in(tabled(rows)).whole_periods == :at_most(2)
  expect margins_in(margins.of_table(rows, one_integrator)).whole_periods is none
}

fn with_last(rows: [Sample], frequency: F64, phase: F64) -> List<Sample> {
  rows[..rows.size - 1] + [Sample { ..rows[rows.size - 1], frequency, phase }]
}

test "an end left of -1 is one crossing and one crossover, on whichever side error puts it" {
  frequency = each(3.1416, pi, pi * 0.9999, pi * 1.0001)
  phase = each(-180.0, 180.0, -178.0, -182.0, -179.99999999999997, 179.99999999999997)
  report = tabled(with_last(summing_rows(2.5), frequency, phase))
  expect report.verdict == :unstable(1)
  expect report.crossings == [Crossing { frequency, gain: 1.25, direction: :clockwise }]
  expect report.phase_crossovers.map(found => (found.frequency, found.gain_margin))
    == [(frequency, 0.8)]
}

test "a table that's more than 0.01% short of π/T hasn't reached the end" {
  low = pi * 0.999899
  expect tabled(with_last(summing_rows(2.5), low, -180.0)).verdict
    == :undecided([Doubt { low, high: pi, reason: :unsettled_end }])
}

test "an end that's off the axis as seen from -1 is doubted at just its own frequency" {
  report = tabled(with_last(summing_rows(2.5), 3.1416, -170.0))
  expect report.verdict == :undecided([Doubt { low: 3.1416, high: 3.1416, reason: :unsettled_end }])
  expect report.crossings.is_empty() and report.phase_crossovers.is_empty()
}

test "an end may be 15° off the axis as seen from the origin, and no more" {
  expect tabled(with_last(summing_rows(0.2), pi, each(-165.0, -195.0))).verdict is :stable(_)
  expect tabled(with_last(summing_rows(0.2), pi, each(-164.9, -195.1))).verdict
    == :undecided([Doubt { low: pi, high: pi, reason: :unsettled_end }])
}

test "an end in the noise has settled whatever its phase, and isn't a crossover" {
  rows = with_last(summing_rows(0.2), pi, each(-180.0, -90.0, 0.0))
  report = margins.of_sampled_table(rows, 1.0, one_integrator, Limits { noise_floor: 0.125 })
  expect report.phase_crossovers.is_empty() and margins_in(report).tolerance.most_gain == 8.0
}

test "a table that ends at 0 is doubted in its last step, and gets a verdict without that row" {
  rows = table_of(0.001, pi, 50, s => 0.25 * (s.exp() + 1) / (s.exp() * (s.exp() - 1)))
  before = rows[..rows.size - 1]
  expect tabled(rows).verdict is :undecided(doubts)
    and doubts.all(doubt => doubt.low == before[before.size - 1].frequency and doubt.high == pi)
  expect margins_in(tabled(before)).tolerance.most_gain.round_to(2) == 4.0
}

test "a last step that passes -180° early isn't listed, but limits the tolerance" {
  rows = summing_rows(0.2)
  report = tabled(rows[..rows.size - 1] + [Sample { frequency: pi, gain: 0.08, phase: -190.0 }])
  expect report.phase_crossovers.map(found => found.gain_margin) == [12.5]

  // The step starts at 0.10025 and -175.95°, so it passes -180° with a gain of 0.0939.
  expect margins_in(report).tolerance.most_gain.round_to(1) == 10.6
}

test "if the last step is doubted, the end and the step before are both still listed" {
  frequencies = List.filled_by(63, i => F64(i + 1) / 100.0) + [pi]
  report = tabled(frequencies.map(frequency => {
    z = Complex.at_frequency(frequency).exp()
    Sample.from_complex(frequency, summing(0.2, z) / (z * z))
  }))

  expect report.verdict == :undecided([Doubt { low: 0.63, high: pi, reason: :wide_gap }])
  expect report.phase_crossovers.map(at => (at.frequency.round_to(3), at.gain_margin.round_to(2)))
    == [(0.628, 3.09), (3.142, 10.0)]
}

test "nothing lies past the end, so a gain that rises to a positive end limits nothing" {
  rows = table_of(0.001, pi, 50, s => 0.4 + 0.3 * (s.exp() - 1) / s.exp())
  found = margins_in(margins.of_sampled_table(rows, 1.0, no_poles))
  expect found.gain_up is none and found.tolerance.most_gain == 1e6
}

test "a gain of 1 or more at the end leaves no delay, even with no crossover" {
  // With a period of delay, the closed loop's pole is at -gain.
  gain = each(0.5, 1.0, 2.0, -2.0)
  rows = table_of(0.001, pi, 50, s => s * 0.0 + gain)
  found = margins_in(margins.of_sampled_table(rows, 1.0, no_poles))
  expect found.tolerance.most_delay == if gain == 0.5 { F64.infinity() } else { 0.0 }
}
