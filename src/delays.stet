// A dead time that's known, and is added to a table that was measured without it.

// Why a delay was refused. Each number is the delay.
pub type DelayProblem = | bad_delay(F64)

pub DelayProblem is Shown {
  fn text(self) -> Text {
    match self {
      :bad_delay(delay) => "a delay has to be finite and 0 or more, and {delay} isn't"
    }
  }
}

pub fn check_delay(delay: F64) fails DelayProblem {
  if not (delay.is_finite() and delay >= 0.0) { fail :bad_delay(delay) }
}
