// Loops that act once a period. Their curves end at π / period, and only repeat above that.

import math { pi }
import ./complex { Complex }
import ./samples { Sample }

// A row's frequency may have been rounded, so the end is anywhere within 0.01% of π / period.
const least_end_share = 0.9999
const most_end_share = 1.0001

// A delay has to fall short of its limit by more than this share, or it may only just reach -1.
const least_shortfall = 1e-6

// How many whole periods of extra delay a loop can take.
pub type Periods = at_most(Int) | unlimited

// Why the input for a sampled loop was refused, apart from the problems that any loop can have.
pub type PeriodProblem = bad_period(F64) | frequency_too_high(F64)

pub PeriodProblem is Shown {
  fn text(self) -> Text {
    match self {
      :bad_period(period) => "a period has to be finite and above 0, and {period} isn't"
      :frequency_too_high(at) => "frequency {at} is too high for a curve that ends at π / period, so check the period and the units"
    }
  }
}

// Returns the frequency at which the curve ends.
pub fn end_frequency(period: F64?) -> F64 {
  if period is some(time) { pi / time } else { F64.infinity() }
}

pub fn is_at_the_end(sample: Sample, period: F64?) -> Bool {
  period is not none and sample.frequency >= end_frequency(period) * least_end_share
}

// Returns z = e^(jωT). Rounding would leave it just off -1 at the end, and miss a pole there.
pub fn z_at(frequency: F64, period: F64) -> Complex {
  if frequency == end_frequency(period) { return Complex { re: -1.0, im: 0.0 } }
  Complex.at_frequency(frequency * period).exp()
}

pub fn check_period(period: F64) fails PeriodProblem {
  if not (period.is_finite() and period > 0.0) { fail :bad_period(period) }
}

// Says that the period is sound, and that no row is more than 0.01% above the end.
pub spec fn fits_period(rows: [Sample], period: F64) -> Bool {
  period.is_finite()
    and period > 0.0
    and every row in rows { not (row.frequency > pi / period * 1.0001) }
}

pub fn check_rows(rows: [Sample], period: F64) fails PeriodProblem {
  claim succeeds == fits_period(rows, period)

  check_period(period)
  highest = end_frequency(period) * most_end_share
  if rows.first_where(row => row.frequency > highest) is some(row) {
    fail :frequency_too_high(row.frequency)
  }
}

// Says that only an infinite delay has no limit, and that otherwise these are the most periods that
// fall short of it by more than a millionth, or else 0. Floats can't count to much more than 1e15.
pub spec fn are_the_most_short_of(periods: Periods, most_delay: F64, period: F64) -> Bool {
  :at_most(count) = periods else return most_delay == F64.infinity()
  limit = most_delay / period * (1.0 - 1e-6)
  most_delay != F64.infinity()
    and count >= 0
    and if 0.0 <= limit <= 1e15 {
      count <= 1_000_000_000_000_000
        and (count == 0 or F64(count) < limit)
        and limit <= F64(count) + 1.0
    }
}

// Returns the most whole periods that fall clearly short of a delay, or else 0.
pub fn short_of(most_delay: F64, period: F64) -> Periods {
  claim are_the_most_short_of(result, most_delay, period)

  if most_delay == F64.infinity() { return :unlimited }

  limit = most_delay / period * (1.0 - least_shortfall)
  count = limit.to_int_clamped(low: 0)
  :at_most(if count > 0 and F64(count) == limit { count - 1 } else { count })
}
