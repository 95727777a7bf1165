// A dead time that's known, and is added to a table that was measured without it. All of its lag is
// worked out here.

import math { pi }
import ./ends { reaches_the_end }
import ./periods { end_frequency, is_at_the_end }
import ./samples { Sample, is_ascending }
import ./steps { Step }

// A delay, as it applies to the rows of one table.
pub data DeadTime { delay: F64, last_row: LastRow? = none }

// A row that counts as the end of a sampled loop's curve, though its frequency may be a little off.
pub data LastRow { frequency: F64, end: F64 }

pub fn DeadTime.new(delay: F64, rows: [Sample], period: F64?) -> DeadTime {
  proved require rows.size >= 2, is_ascending(rows)
  claim identical(result.delay, delay)
  claim every i, row in rows {
    is_the_end = delay != 0.0 and i == rows.size - 1 and reaches_the_end(rows, period)
    frequency = if is_the_end and period is some(time) { pi / time } else { row.frequency }
    identical(result.frequency_for(row), frequency)
  }

  last = rows[rows.size - 1]
  if delay == 0.0 or not is_at_the_end(last, period) { return DeadTime { delay } }
  DeadTime { delay, last_row: LastRow { frequency: last.frequency, end: end_frequency(period) } }
}

// Returns the frequency whose lag this row takes.
fn DeadTime.frequency_for(self, row: Sample) -> F64 {
  if @last_row is some(last) and row.frequency == last.frequency { last.end } else { row.frequency }
}

// Returns the degrees of lag that the delay adds over a span of frequencies.
fn DeadTime.lag_over(self, span: F64) -> F64 { (span * @delay).to_degrees() }

// Returns a row with the lag in it. Only the direction of its phase is meaningful, so the rows as
// they were given are still needed to tell how far the curve turns.
pub fn DeadTime.delayed_row(self, row: Sample) -> Sample {
  if @delay == 0.0 { return row }

  // A lag that overflows has no direction. The steps on each side turn too far to be followed.
  lag = @lag_over(@frequency_for(row))
  if not lag.is_finite() { return row }

  Sample { ..row, phase: row.angle() - lag }
}

pub fn DeadTime.delayed_step(self, step: Step) -> Step {
  Step { from: @delayed_row(step.from), to: @delayed_row(step.to) }
}

// Returns the degrees that a step turns around the origin once it's delayed. Unlike the turn of the
// delayed step, this keeps any whole laps that the delay adds.
pub fn DeadTime.delayed_turn(self, step: Step) -> F64 {
  if @delay == 0.0 { return step.turn() }
  step.turn() - @lag_over(@frequency_for(step.to) - @frequency_for(step.from))
}

// A delay may have been rounded, so it can be off a whole number of periods by this share of one.
const most_period_error = 1e-6

// Why a delay was refused. Each number is the delay.
pub type DelayProblem = bad_delay(F64) | not_whole_periods(F64)

pub DelayProblem is Shown {
  fn text(self) -> Text {
    match self {
      :bad_delay(delay) => "a delay has to be finite and 0 or more, and {delay} isn't"
      :not_whole_periods(delay) =>
        "a sampled loop's delay has to be a whole number of periods, and {delay} isn't"
    }
  }
}

pub spec fn is_delay(delay: F64) -> Bool { delay.is_finite() and delay >= 0.0 }

// Says that a delay is sound, and within a millionth of a period of a whole number of periods.
pub spec fn is_whole_periods(delay: F64, period: F64) -> Bool {
  is_delay(delay) and (delay / period - (delay / period).round()).abs() <= 1e-6
}

pub fn check_delay(delay: F64) fails DelayProblem {
  if not (delay.is_finite() and delay >= 0.0) { fail :bad_delay(delay) }
}

// Checks a sampled loop's delay, and returns the whole number of periods that it stands for, as a
// time.
pub fn to_whole_periods(delay: F64, period: F64) -> F64 fails DelayProblem {
  check_delay(delay)
  periods = delay / period
  if not periods.is_near(periods.round(), most_period_error) { fail :not_whole_periods(delay) }
  periods.round() * period
}
