// A dead time that's known, and is added to a table that was measured without it.

import math { pi }
import ./ends { reaches_the_end }
import ./periods { end_frequency, is_at_the_end }
import ./samples { Sample, is_ascending }

// A dead time, as it applies to the rows of one table.
pub data Delay { time: F64, last_row: LastRow? = none }

// A row that counts as the end of a sampled loop's curve, though its frequency may be a little off.
pub data LastRow { frequency: F64, end: F64 }

pub const no_delay = Delay { time: 0.0 }

// Applies a dead time to a sampled loop's rows.
pub fn Delay.for_sampled(time: F64, rows: [Sample], period: F64) -> Delay {
  proved require rows.size >= 2, is_ascending(rows)
  claim identical(result.time, time)
  claim every i, row in rows {
    is_the_end = time != 0.0 and i == rows.size - 1 and reaches_the_end(rows, period)
    identical(result.frequency_for(row), if is_the_end { pi / period } else { row.frequency })
  }

  last = rows[rows.size - 1]
  if time == 0.0 or not is_at_the_end(last, period) { return Delay { time } }
  Delay { time, last_row: LastRow { frequency: last.frequency, end: end_frequency(period) } }
}

// Returns the frequency whose lag this row takes.
pub fn Delay.frequency_for(self, row: Sample) -> F64 {
  if @last_row is some(last) and row.frequency == last.frequency { last.end } else { row.frequency }
}

// A delay may have been rounded, so it can be off a whole number of periods by this share of one.
const most_period_error = 1e-6

// Why a delay was refused. Each number is the delay.
pub type DelayProblem = bad_delay(F64) | not_whole_periods(F64)

pub DelayProblem is Shown {
  fn text(self) -> Text {
    match self {
      :bad_delay(delay) => "a delay has to be finite and 0 or more, and {delay} isn't"
      :not_whole_periods(delay) =>
        "a sampled loop's delay has to be a whole number of periods, and {delay} isn't"
    }
  }
}

pub spec fn is_delay(delay: F64) -> Bool { delay.is_finite() and delay >= 0.0 }

// Says that a delay is sound, and within a millionth of a period of a whole number of periods.
pub spec fn is_whole_periods(delay: F64, period: F64) -> Bool {
  is_delay(delay) and (delay / period - (delay / period).round()).abs() <= 1e-6
}

pub fn check_delay(delay: F64) fails DelayProblem {
  if not (delay.is_finite() and delay >= 0.0) { fail :bad_delay(delay) }
}

// Checks a sampled loop's delay, and returns the whole number of periods that it stands for, as a
// time.
pub fn to_whole_periods(delay: F64, period: F64) -> F64 fails DelayProblem {
  check_delay(delay)
  periods = delay / period
  if not periods.is_near(periods.round(), most_period_error) { fail :not_whole_periods(delay) }
  periods.round() * period
}
