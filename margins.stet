// Finds the stability and the margins of a feedback loop from its frequency response.
//
// The response is that of the open loop L, in a loop with negative feedback, so that the closed
// loop is L / (1 + L).
//
// src/promises.stet spells out the calls' claims. Every call's report `is_safe`, which includes
// `refuses_far_turns`: if neighboring samples turn too far to follow, the verdict is undecided and
// names their band. A table's report `is_right`, which says that and more.

pub module

import ./src/complex
import ./src/count
import ./src/crossovers
import ./src/delays { is_delay, is_whole_periods }
import ./src/doubts
import ./src/given { Given }
import ./src/limits as limit_types
import ./src/periods { end_frequency, fits_period }
import ./src/promises { has_smallest_margins, is_as_tabled, is_backed, is_right, is_safe }
import ./src/report
import ./src/samples { in_order, is_table }
import ./src/smallest
import ./src/steps
import ./src/sweep as sweeps

pub type Complex = complex.Complex
pub type Sample = samples.Sample
pub type Sweep = sweeps.Sweep
pub type SampledSweep = sweeps.SampledSweep
pub type Density = sweeps.Density
pub type Count = sweeps.Count
pub type Poles = given.Poles
pub type Limits = limit_types.Limits
pub type Turn = limit_types.Turn
pub type SmallGain = limit_types.SmallGain
pub type Problem = samples.Problem
pub type PeriodProblem = periods.PeriodProblem
pub type DelayProblem = delays.DelayProblem

pub type Report = report.Report
pub type Verdict = report.Verdict
pub type Margins = smallest.Margins
pub type Tolerance = smallest.Tolerance
pub type Periods = periods.Periods
pub type Doubt = doubts.Doubt
pub type Reason = doubts.Reason
pub type Crossing = count.Crossing
pub type Direction = steps.Direction
pub type GainCrossover = crossovers.GainCrossover
pub type PhaseCrossover = crossovers.PhaseCrossover

// Judges a loop by a table of its response, whose rows may be in any order.
pub fn of_table(rows: [Sample], poles: Poles, limits: Limits = Limits {}) -> Report fails Problem {
  claim succeeds == is_table(rows)
  claim if succeeds { is_right(result, Given(in_order(rows), poles, limits)) }

  report.judge(Given(in_order(rows), poles, limits))
}

// Judges a loop by a table of its response and a dead time, `delay`, that isn't in the table. This
// is a call of its own so that callers of `of_table` have no `DelayProblem` to handle.
pub fn of_delayed_table(
  rows: [Sample],
  delay: F64,
  poles: Poles,
  limits: Limits = Limits {},
) -> Report fails Problem | DelayProblem {
  claim succeeds == (is_table(rows) and is_delay(delay))
  claim if succeeds {
    is_right(result, Given(in_order(rows), poles, limits, none, delay))
  }

  claim if succeeds and identical(delay, 0.0) { identical(result, of_table(rows, poles, limits)) }

  delays.check_delay(delay)
  report.judge(Given(in_order(rows), poles, limits, none, delay))
}

// Judges a loop by its transfer function, which is called with s = jω for each frequency ω that's
// needed. A failure of `response` is passed on.
pub fn of_function<E>(
  response: fn(Complex) -> Complex fails E,
  poles: Poles,
  sweep: Sweep,
  limits: Limits = Limits {},
) -> Report fails Problem | E {
  claim if succeeds { is_backed(result, poles) and has_smallest_margins(result) }
  claim if succeeds and sweeps.sample(response, sweep, limits) returns swept {
    is_safe(result, Given(in_order(swept), poles, limits))
      and is_as_tabled(result, of_table(swept, poles, limits), swept, sweep.high)
  }

  rows = sweeps.sample(response, sweep, limits)
  report.for_sweep(of_table(rows, poles, limits), rows, sweep.high)
}

// Judges a loop that acts once every `period` by a table of its response, whose rows may be in any
// order. They may go up to π / period, where the curve ends.
pub fn of_sampled_table(
  rows: [Sample],
  period: F64,
  poles: Poles,
  limits: Limits = Limits {},
) -> Report fails Problem | PeriodProblem {
  claim succeeds == (is_table(rows) and fits_period(rows, period))
  claim if succeeds {
    is_right(result, Given(in_order(rows), poles, limits, period))
  }

  periods.check_rows(rows, period)
  report.judge(Given(in_order(rows), poles, limits, period))
}

// Judges a loop that acts once every `period` by a table of its response and a dead time, `delay`,
// that isn't in the table. The delay is a time, and has to be a whole number of periods.
pub fn of_delayed_sampled_table(
  rows: [Sample],
  period: F64,
  delay: F64,
  poles: Poles,
  limits: Limits = Limits {},
) -> Report fails Problem | PeriodProblem | DelayProblem {
  // This is the delay that's judged.
  spec exact = (delay / period).round() * period

  claim succeeds
    == (is_table(rows) and fits_period(rows, period) and is_whole_periods(delay, period))
  claim if succeeds {
    is_right(result, Given(in_order(rows), poles, limits, period, exact))
  }

  claim if succeeds and identical(exact, 0.0) {
    identical(result, of_sampled_table(rows, period, poles, limits))
  }

  periods.check_rows(rows, period)
  whole_delay = delays.to_whole_periods(delay, period)
  report.judge(Given(in_order(rows), poles, limits, period, whole_delay))
}

// Judges a loop that acts once every `period` by its transfer function, which is called with z =
// e^(jωT) for each frequency ω that's needed. A failure of `response` is passed on.
pub fn of_sampled_function<E>(
  response: fn(Complex) -> Complex fails E,
  period: F64,
  poles: Poles,
  sweep: SampledSweep,
  limits: Limits = Limits {},
) -> Report fails Problem | PeriodProblem | E {
  spec high = end_frequency(period)

  claim if succeeds { is_backed(result, poles) and has_smallest_margins(result) }
  claim if succeeds and sweeps.sample_in_z(response, period, sweep, limits) returns swept {
    is_safe(result, Given(in_order(swept), poles, limits, period))
      and is_as_tabled(result, of_sampled_table(swept, period, poles, limits), swept, high)
  }

  rows = sweeps.sample_in_z(response, period, sweep, limits)
  report.for_sweep(of_sampled_table(rows, period, poles, limits), rows, end_frequency(period))
}
