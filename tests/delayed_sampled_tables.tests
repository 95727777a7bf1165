// Tables of loops that act once a period, which are given with a dead time.
import margins { Doubt, Report, Sample }
import math { pi }
import random
import ./helpers { draw, margins_in, no_poles, one_integrator, table_of }
import ./loops { summing }

// Returns an integrator's rows, at 100 to a decade, over the three decades below π / period.
fn three_decades(gain: F64, period: F64) -> List<Sample> {
  table_of(pi / period / 1000.0, pi / period, 100, s => summing(gain, (s * period).exp()))
}

fn late_integrator(period: F64, delay: F64, gain: F64 = 0.2) -> Report {
  margins.of_delayed_sampled_table(three_decades(gain, period), period, delay, one_integrator)
}

test "a loop is told the periods that it can take on top of its delay" {
  found = margins_in(late_integrator(15.0, 30.0))
  expect found.tolerance.most_gain.round_to(2) == 3.09 and found.whole_periods == :at_most(5)
  expect margins_in(late_integrator(15.0, 105.0)).whole_periods == :at_most(0)
  expect late_integrator(15.0, 120.0).verdict == :unstable(2)
}

test "a delay that was rounded counts as exactly its whole periods" {
  report = late_integrator(0.1, 0.3)
  found = margins_in(report)
  expect found.tolerance.most_gain.round_to(3) == 2.225 and found.whole_periods == :at_most(4)
  expect late_integrator(0.1, each(3.0 * 0.1, 0.30000009, 0.29999991)) == report
}

test "any other delay is refused" {
  expect late_integrator(15.0, 20.0) fails :not_whole_periods(_)
  expect late_integrator(0.1, 0.3001) fails :not_whole_periods(_)
  expect late_integrator(15.0, each(-15.0, F64.infinity(), F64.nan())) fails :bad_delay(_)
}

test "a delay of no periods is no delay" {
  expect late_integrator(15.0, each(0.0, -0.0, 1e-5))
    == margins.of_sampled_table(three_decades(0.2, 15.0), 15.0, one_integrator)
}

test "the period and the rows are still checked" {
  rows = three_decades(0.2, 1.0)
  expect margins.of_delayed_sampled_table(
    rows,
    each(0.0, F64.nan()),
    2.0,
    one_integrator,
  ) fails :bad_period(_)
  expect margins.of_delayed_sampled_table(rows, 2.0, 2.0, one_integrator) fails :frequency_too_high(
    _
  )
  expect margins.of_delayed_sampled_table([], 1.0, 2.0, one_integrator) fails :too_few_samples
}

test "the period is checked first, then the rows against it, then the delay, and then the table" {
  high = Sample { frequency: 4.0, gain: 1.0, phase: 0.0 }
  low = Sample { ..high, frequency: 1.0 }
  expect margins.of_delayed_sampled_table([], 0.0, -1.0, no_poles) fails :bad_period(_)
  expect margins.of_delayed_sampled_table([high], 1.0, 0.5, no_poles) fails :frequency_too_high(_)
  expect margins.of_delayed_sampled_table([low], 1.0, 0.5, no_poles) fails :not_whole_periods(_)
}

test "each period of delay takes the end to the other side of the origin" {
  // The gain is above 1 all the way, so each of the closed loop's poles is outside the unit circle.
  periods = each(0..=8)
  report = late_integrator(1.0, F64(periods), gain: 5.0)
  expect report.verdict == :unstable(periods + 1)
  expect report.crossings.count(found => found.frequency == pi) == 1 - periods % 2
}

test "a gain above 1 at the end is lost with one period of delay" {
  rows = table_of(0.001, pi, 57, s => s * 0.0 + 2.0)
  expect margins.of_delayed_sampled_table(rows, 1.0, 0.0, no_poles).verdict is :stable(_)
  expect margins.of_delayed_sampled_table(rows, 1.0, 1.0, no_poles).verdict == :unstable(1)
}

test "periods that add a whole lap between evenly spaced rows aren't taken for none" {
  // With this delay, every row is just where it was without it.
  rows =
    List.filled_by(200, i => Sample { frequency: pi * F64(i + 1) / 200.0, gain: 2.0, phase: 0.0 })
  expect margins.of_sampled_table(rows, 1.0, no_poles).verdict is :stable(_)
  expect margins.of_delayed_sampled_table(rows, 1.0, 400.0, no_poles).verdict is :undecided([doubt])
    and doubt.reason is :turns_too_far
    and doubt.low == rows[0].frequency
    and doubt.high == rows[199].frequency
}

// Returns evenly spaced rows, up to `high`, that all have this gain and no phase.
fn level(count: Int, high: F64, gain: F64) -> List<Sample> {
  List.filled_by(count, i => Sample { frequency: high * F64(i + 1) / F64(count), gain, phase: 0.0 })
}

test "a last row that's just short of π/T still settles, with a thousand periods of delay" {
  wild = margins.of_delayed_sampled_table(level(40_000, 0.99991 * pi, 1.5), 1.0, 1000.0, no_poles)
  expect wild.verdict == :unstable(1000)

  calm = margins.of_delayed_sampled_table(level(40_000, 0.99991 * pi, 0.5), 1.0, 1000.0, no_poles)
  expect margins_in(calm).tolerance.most_gain.round_to(6) == 2.0
}

test "the last step counts all of the lag up to π/T" {
  rows = level(400_000, 0.99991 * pi, 1.5)
  expect margins.of_delayed_sampled_table(rows, 1.0, 11_111.0, no_poles).verdict == :undecided([
    Doubt { low: rows[399_998].frequency, high: rows[399_999].frequency, reason: :turns_too_far },
  ])
}

test "the last row of a table that stops short of π/T lags by its own frequency" {
  rows = table_of(0.002, 2.0, 100, s => summing(0.2, s.exp()))
  report = margins.of_delayed_sampled_table(rows, 1.0, 2.0, one_integrator)
  found = margins_in(report)
  expect rows.size == 301
  expect report.phase_crossovers.map(at => at.frequency.round_to(3)) == [0.628]
  expect found.tolerance.most_gain.round_to(2) == 3.09 and found.whole_periods == :at_most(5)
}

test "rows that end at π/T get every pole of a very long delay" {
  expect margins.of_delayed_sampled_table(level(400_000, pi, 1.5), 1.0, 11_111.0, no_poles).verdict
    == :unstable(11_111)
}

test "a long delay gets the true verdict wherever the last row is, within 0.01% of π/T" (
  seed: Int,
) {
  var rng = random.new(seed)
  period = draw(edit rng, 0.001, 1000.0)
  periods = 600 + rng.below(600)
  high = pi / period * (1.0 + 0.99e-4 * (2.0 * rng.float() - 1.0))
  gain = [3.0, 0.3][rng.below(2)]
  rows = level(15 * periods, high, gain)
  report = margins.of_delayed_sampled_table(rows, period, F64(periods) * period, no_poles)

  // The closed loop's poles solve z^periods = -gain.
  if gain > 1.0 {
    expect report.verdict == :unstable(periods)
  } else {
    expect margins_in(report).tolerance.most_gain.is_near(1.0 / gain, 1e-9)
  }

  // An odd number of periods ends the curve at -180°, which is listed at the row's own frequency.
  last = rows[rows.size - 1].frequency
  expect report.phase_crossovers.count(found => found.frequency == last) == periods % 2
}
