// A dead time that's known, and is added to a table that was measured without it.

// A delay may have been rounded, so it can be off a whole number of periods by this share of one.
const most_period_error = 1e-6

// Why a delay was refused. Each number is the delay.
pub type DelayProblem = bad_delay(F64) | not_whole_periods(F64)

pub DelayProblem is Shown {
  fn text(self) -> Text {
    match self {
      :bad_delay(delay) => "a delay has to be finite and 0 or more, and {delay} isn't"
      :not_whole_periods(delay) =>
        "a sampled loop's delay has to be a whole number of periods, and {delay} isn't"
    }
  }
}

pub spec fn is_delay(delay: F64) -> Bool { delay.is_finite() and delay >= 0.0 }

// Says that a delay is sound, and within a millionth of a period of a whole number of periods.
pub spec fn is_whole_periods(delay: F64, period: F64) -> Bool {
  is_delay(delay) and (delay / period - (delay / period).round()).abs() <= 1e-6
}

pub fn check_delay(delay: F64) fails DelayProblem {
  if not (delay.is_finite() and delay >= 0.0) { fail :bad_delay(delay) }
}

// Checks a sampled loop's delay, and returns the whole number of periods that it stands for, as a
// time.
pub fn to_whole_periods(delay: F64, period: F64) -> F64 fails DelayProblem {
  check_delay(delay)
  periods = delay / period
  if not periods.is_near(periods.round(), most_period_error) { fail :not_whole_periods(delay) }
  periods.round() * period
}
