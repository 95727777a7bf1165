// Tables that are given with a dead time.
import margins { Doubt, Limits, Poles, Report, Sample }
import math { pi }
import ./helpers { is_true_or_none, margins_in, no_poles, one_integrator, table_of }

fn integrator(gain: F64) -> List<Sample> { table_of(0.001, 10.0, 50, s => gain / s) }

// Returns `most_gain` and `most_delay`, to two places.
fn room_in(report: Report) -> (F64, F64) {
  tolerance = margins_in(report).tolerance
  (tolerance.most_gain.round_to(2), tolerance.most_delay.round_to(2))
}

test "a delay takes some of an integrator's margins" {
  report = margins.of_delayed_table(integrator(0.5), 1.0, one_integrator)
  expect report.gain_crossovers.map(
    found => (found.frequency.round_to(3), found.phase_margin.round_to(1))
  ) == [(0.5, 61.4)]
  expect report.phase_crossovers.map(found => found.frequency.round_to(2)) == [1.57, 7.85]
  expect room_in(report) == (3.14, 2.14)
  expect margins_in(report).whole_periods is none
}

test "a delay of 0 is no delay" {
  report = margins.of_delayed_table(integrator(0.5), each(0.0, -0.0), one_integrator)
  expect room_in(report) == (20.0, 3.14)
  expect report == margins.of_table(integrator(0.5), one_integrator)
}

test "a delay has to be finite and 0 or more" {
  delay = each(-0.1, -5e-324, F64.infinity(), -F64.infinity(), F64.nan())
  expect margins.of_delayed_table(integrator(0.5), delay, one_integrator) fails :bad_delay(_)
}

test "a bad delay is reported before a bad table" {
  expect margins.of_delayed_table([], -1.0, no_poles) fails :bad_delay(_)
}

test "a delayed table's rows are checked as they were given" {
  first = integrator(0.5)[0]
  expect margins.of_delayed_table([first], 1.0, one_integrator) fails :too_few_samples
  expect margins.of_delayed_table(
    integrator(0.5) + [Sample { ..first, phase: 270.0 }],
    1.0,
    one_integrator,
  ) fails :conflicting_samples(_)
}

test "a delay makes a faster integrator unstable" {
  report = margins.of_delayed_table(integrator(2.0), 1.0, one_integrator)
  expect report.verdict == :unstable(2)
  expect report.crossings.map(found => (found.frequency.round_to(2), found.gain.round_to(2)))
    == [(-1.57, 1.27), (1.57, 1.27)]
  expect report.crossings.all(found => found.direction is :clockwise)
}

test "three lags have the same margins however their rows are written" {
  wrapped = table_of(0.01, 10.0, 50, s => 1.5 / s.polynomial([1.0, 3.0, 3.0, 1.0]))
  laps = each(0.0, -2.0, 1.0)
  unwrapped = wrapped.map(row => Sample {
    ..row,
    phase: 360.0 * laps - 3.0 * row.frequency.atan().to_degrees(),
  })

  for rows in [wrapped, unwrapped, wrapped.reversed(), unwrapped.reversed()] {
    expect room_in(margins.of_delayed_table(rows, 1.0, no_poles)) == (1.66, 1.9)
  }
}

test "an unstable plant is held with a short delay, and lost with a long one" {
  rows = table_of(0.01, 20.0, 50, s => 2 / (s - 1))
  held = margins.of_delayed_table(rows, 0.3, Poles { unstable: 1 })
  tolerance = margins_in(held).tolerance
  expect held.encirclements == -1
  expect tolerance.least_gain.round_to(2) == 0.5 and tolerance.most_gain.round_to(2) == 2.31
  expect tolerance.most_delay.round_to(3) == 0.305
  expect margins.of_delayed_table(rows, 0.7, Poles { unstable: 1 }).verdict == :unstable(2)
}

test "-1 only matters where the delayed curve meets it" {
  // This curve runs along the axis, straight through -1.
  rows = table_of(0.01, 10.0, 50, s => 1 / (s * s))
  poles = Poles { unstable: 0, integrators: 2 }
  expect margins.of_table(rows, poles).verdict is :undecided(_)
  expect margins.of_delayed_table(rows, 0.5, poles).verdict == :unstable(2)

  on_the_edge = margins.of_delayed_table(integrator(1.0), 90.0.to_radians(), one_integrator)
  expect on_the_edge.verdict is :undecided([doubt])
    and doubt.reason is :near_minus_one
    and doubt.low < 1.0 < doubt.high
}

test "a delay that has already turned the first row leaves the start unsettled" {
  rows = table_of(0.1, 1.0, 1000, s => 0.2 / s)
  delay = each(20.0, 180.0, 360.0).to_radians() / 0.1
  expect margins.of_delayed_table(rows, delay, one_integrator).verdict
    == :undecided([Doubt { low: 0.0, high: 0.1, reason: :unsettled_start }])
}

// Returns a level table with close rows up to 100, and then one step to `high` that has this turn.
fn with_last_turn(degrees: F64, high: F64 = 125.0) -> List<Sample> {
  table_of(0.01, 100.0, 500, s => s * 0.0 + 0.1)
    + [Sample { frequency: high, gain: 0.1, phase: degrees }]
}

// Judges it with a delay that adds this lag to that step.
fn doubts_with(turn: F64, lag: F64, limits: Limits = Limits {}) -> List<Doubt> {
  report = margins.of_delayed_table(with_last_turn(turn), lag.to_radians() / 25.0, no_poles, limits)
  if report.verdict is :undecided(doubts) { doubts } else { [] }
}

const last_step = Doubt { low: 100.0, high: 125.0, reason: :turns_too_far }

test "a step's own turn and the delay's lag are limited together" {
  expect doubts_with(-20.0, 39.9).is_empty() and doubts_with(-20.0, 40.1) == [last_step]
  expect doubts_with(20.0, 79.9).is_empty() and doubts_with(20.0, 80.1) == [last_step]
  expect doubts_with(-20.0, 40.1, Limits { max_turn: 61.0 }).is_empty()
}

test "a whole lap of lag between two rows isn't taken for no turn" {
  expect doubts_with(0.0, each(310.0, 360.0, 400.0, 720.0)) == [last_step]
}

test "a delay doesn't cancel a turn that's too far in the rows themselves" {
  expect doubts_with(each(61.0, 100.0, -260.0), 100.0) == [last_step]
}

test "a lap in unwrapped phases is still named, and a wrap still isn't" {
  expect doubts_with(-370.0, 10.0) == [last_step]
  expect doubts_with(350.0, 10.0).is_empty()
}

test "a wide step gets a quarter of the limit, with the delay and without it" {
  (turn, lag, is_doubted) = each((0.0, 14.9, false), (0.0, 15.1, true), (15.1, 10.0, true))
  rows = with_last_turn(turn, high: 200.0)
  verdict = margins.of_delayed_table(rows, lag.to_radians() / 100.0, no_poles).verdict
  expect verdict is :stable(_) or is_doubted
  expect is_doubted
    == (verdict == :undecided([Doubt { low: 100.0, high: 200.0, reason: :wide_gap }]))
}

test "a delay may spin the curve freely in the noise, even if its lag overflows" {
  rows = integrator(0.5)
    + List.filled_by(1020, i => Sample { frequency: 20.0 * 2.0.powi(i), gain: 0.0, phase: 0.0 })

  report = margins.of_delayed_table(rows, 1.0, one_integrator, Limits { noise_floor: 0.1 })
  expect room_in(report) == (3.14, 2.14)
}

test "a delay that's far too long for the rows gives no verdict, and no NaN" {
  rows = integrator(1.0)
  report = margins.of_delayed_table(rows, each(1e18, 1e306, F64.max_value()), one_integrator)
  expect report.verdict is :undecided(doubts)
    and doubts[0] == Doubt { low: rows[0].frequency, high: 10.0, reason: :turns_too_far }
  expect report.gain_crossovers.map(found => found.delay_margin.is_finite()) == [true]
}

test "any delay at all is judged or refused" (delay: F64, gain: F64) {
  rows = integrator(1.0).map(row => Sample { ..row, gain: row.gain * gain })
  report = margins.of_delayed_table(rows, delay, one_integrator) catch _ { return }

  // The loop is stable just if gain × delay is below π / 2.
  expect delay >= 0.0 and is_true_or_none(report.verdict, gain * delay < pi / 2.0)
}
