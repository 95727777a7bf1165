// Finds the stability and the margins of a feedback loop from its frequency response.
//
// The response is that of the open loop L, in a loop with negative feedback, so that the closed
// loop is L / (1 + L).

pub module

import ./src/complex
import ./src/count
import ./src/crossovers
import ./src/delays { is_delay, is_whole_periods }
import ./src/doubts
import ./src/given { Given }
import ./src/limits as limit_types
import ./src/periods { end_frequency, fits_period }
import ./src/report {
  counts_whole_periods, doubts_a_quiet_start, has_smallest_margins, has_the_right_doubts, is_backed,
  lists_all_it_can, moves_no_gain_crossover, promises_only_the_seen, refuses_far_turns,
  rests_on_a_signal, stays_below_the_end,
}
import ./src/samples { in_order, is_table }
import ./src/smallest
import ./src/steps
import ./src/sweep as sweeps

pub type Complex = complex.Complex
pub type Sample = samples.Sample
pub type Sweep = sweeps.Sweep
pub type SampledSweep = sweeps.SampledSweep
pub type Density = sweeps.Density
pub type Count = sweeps.Count
pub type Poles = given.Poles
pub type Limits = limit_types.Limits
pub type Turn = limit_types.Turn
pub type SmallGain = limit_types.SmallGain
pub type Problem = samples.Problem
pub type PeriodProblem = periods.PeriodProblem
pub type DelayProblem = delays.DelayProblem

pub type Report = report.Report
pub type Verdict = report.Verdict
pub type Margins = smallest.Margins
pub type Tolerance = smallest.Tolerance
pub type Periods = periods.Periods
pub type Doubt = doubts.Doubt
pub type Reason = doubts.Reason
pub type Crossing = count.Crossing
pub type Direction = steps.Direction
pub type GainCrossover = crossovers.GainCrossover
pub type PhaseCrossover = crossovers.PhaseCrossover

// Judges a loop by a table of its response, whose rows may be in any order.
pub fn of_table(rows: [Sample], poles: Poles, limits: Limits = Limits {}) -> Report fails Problem {
  claim if succeeds { is_backed(result, poles) and has_smallest_margins(result) }
  claim succeeds == is_table(rows)
  claim if succeeds {
    refuses_far_turns(result.verdict, Given(in_order(rows), poles, limits))
  }

  claim if succeeds {
    has_the_right_doubts(result, Given(in_order(rows), poles, limits))
  }

  claim if succeeds {
    doubts_a_quiet_start(result.verdict, Given(in_order(rows), poles, limits))
  }

  claim if succeeds {
    rests_on_a_signal(result.verdict, Given(in_order(rows), poles, limits))
  }

  claim if succeeds {
    lists_all_it_can(result, Given(in_order(rows), poles, limits))
  }

  claim if succeeds {
    promises_only_the_seen(result.verdict, Given(in_order(rows), poles, limits))
  }

  report.judge(Given(in_order(rows), poles, limits))
}

// Judges a loop by a table of its response and a dead time, `delay`, that isn't in the table. This
// is a call of its own so that callers of `of_table` have no `DelayProblem` to handle.
pub fn of_delayed_table(
  rows: [Sample],
  delay: F64,
  poles: Poles,
  limits: Limits = Limits {},
) -> Report fails Problem | DelayProblem {
  claim if succeeds { is_backed(result, poles) and has_smallest_margins(result) }
  claim succeeds == (is_table(rows) and is_delay(delay))
  claim if succeeds {
    refuses_far_turns(result.verdict, Given(in_order(rows), poles, limits, none, delay))
  }

  claim if succeeds {
    has_the_right_doubts(result, Given(in_order(rows), poles, limits, none, delay))
  }

  claim if succeeds {
    doubts_a_quiet_start(result.verdict, Given(in_order(rows), poles, limits, none, delay))
  }

  claim if succeeds {
    rests_on_a_signal(result.verdict, Given(in_order(rows), poles, limits, none, delay))
  }

  claim if succeeds {
    lists_all_it_can(result, Given(in_order(rows), poles, limits, none, delay))
  }

  claim if succeeds {
    promises_only_the_seen(result.verdict, Given(in_order(rows), poles, limits, none, delay))
  }

  claim if succeeds { moves_no_gain_crossover(result, in_order(rows)) }
  claim if succeeds and identical(delay, 0.0) { identical(result, of_table(rows, poles, limits)) }

  delays.check_delay(delay)
  checked = Given(in_order(rows), poles, limits, none, delay)
  found = report.judge(checked)
  proof report.gain_crossovers_stay(found, checked)
  found
}

// Judges a loop by its transfer function, which is called with s = jω for each frequency ω that's
// needed. A failure of `response` is passed on.
pub fn of_function<E>(
  response: fn(Complex) -> Complex fails E,
  poles: Poles,
  sweep: Sweep,
  limits: Limits = Limits {},
) -> Report fails Problem | E {
  claim if succeeds { is_backed(result, poles) and has_smallest_margins(result) }
  claim if succeeds and sweeps.sample(response, sweep, limits) returns swept {
    refuses_far_turns(result.verdict, Given(in_order(swept), poles, limits))
      and rests_on_a_signal(result.verdict, Given(in_order(swept), poles, limits))
  }

  // A sweep that gets to the end of its band is judged just as a table of its samples is.
  claim if succeeds and sweeps.sample(response, sweep, limits) returns swept {
    if swept[swept.size - 1].frequency < sweep.high {
      result.verdict is :undecided(_)
    } else {
      identical(result, of_table(swept, poles, limits))
    }
  }

  rows = sweeps.sample(response, sweep, limits)
  found = of_table(rows, poles, limits)
  reached = rows[rows.size - 1].frequency
  if reached >= sweep.high { return found }

  cut = report.cut_short(found, reached, sweep.high)
  proof report.cutting_keeps_far_turns(found, cut, Given(in_order(rows), poles, limits))
  cut
}

// Judges a loop that acts once every `period` by a table of its response, whose rows may be in any
// order. They may go up to π / period, where the curve ends.
pub fn of_sampled_table(
  rows: [Sample],
  period: F64,
  poles: Poles,
  limits: Limits = Limits {},
) -> Report fails Problem | PeriodProblem {
  claim if succeeds { is_backed(result, poles) and has_smallest_margins(result) }
  claim succeeds == (is_table(rows) and fits_period(rows, period))
  claim if succeeds {
    refuses_far_turns(result.verdict, Given(in_order(rows), poles, limits, period))
  }

  claim if succeeds {
    has_the_right_doubts(result, Given(in_order(rows), poles, limits, period))
  }

  claim if succeeds {
    doubts_a_quiet_start(result.verdict, Given(in_order(rows), poles, limits, period))
  }

  claim if succeeds {
    rests_on_a_signal(result.verdict, Given(in_order(rows), poles, limits, period))
  }

  claim if succeeds {
    lists_all_it_can(result, Given(in_order(rows), poles, limits, period))
  }

  claim if succeeds {
    promises_only_the_seen(result.verdict, Given(in_order(rows), poles, limits, period))
  }

  claim if succeeds { counts_whole_periods(result.verdict, period) }
  claim if succeeds {
    stays_below_the_end(result.verdict, Given(in_order(rows), poles, limits, period))
  }

  periods.check_rows(rows, period)
  report.judge(Given(in_order(rows), poles, limits, period))
}

// Judges a loop that acts once every `period` by a table of its response and a dead time, `delay`,
// that isn't in the table. The delay is a time, and has to be a whole number of periods.
pub fn of_delayed_sampled_table(
  rows: [Sample],
  period: F64,
  delay: F64,
  poles: Poles,
  limits: Limits = Limits {},
) -> Report fails Problem | PeriodProblem | DelayProblem {
  // This is the delay that's judged.
  spec exact = (delay / period).round() * period
  claim if succeeds { is_backed(result, poles) and has_smallest_margins(result) }
  claim succeeds
    == (is_table(rows) and fits_period(rows, period) and is_whole_periods(delay, period))
  claim if succeeds {
    refuses_far_turns(result.verdict, Given(in_order(rows), poles, limits, period, exact))
  }

  claim if succeeds {
    has_the_right_doubts(result, Given(in_order(rows), poles, limits, period, exact))
  }

  claim if succeeds {
    doubts_a_quiet_start(result.verdict, Given(in_order(rows), poles, limits, period, exact))
  }

  claim if succeeds {
    rests_on_a_signal(result.verdict, Given(in_order(rows), poles, limits, period, exact))
  }

  claim if succeeds {
    lists_all_it_can(result, Given(in_order(rows), poles, limits, period, exact))
  }

  claim if succeeds {
    promises_only_the_seen(result.verdict, Given(in_order(rows), poles, limits, period, exact))
  }

  claim if succeeds { moves_no_gain_crossover(result, in_order(rows)) }
  claim if succeeds { counts_whole_periods(result.verdict, period) }
  claim if succeeds {
    stays_below_the_end(result.verdict, Given(in_order(rows), poles, limits, period, exact))
  }

  claim if succeeds and identical(exact, 0.0) {
    identical(result, of_sampled_table(rows, period, poles, limits))
  }

  periods.check_rows(rows, period)
  time = delays.to_whole_periods(delay, period)
  checked = Given(in_order(rows), poles, limits, period, time)
  found = report.judge(checked)
  proof report.gain_crossovers_stay(found, checked)
  found
}

// Judges a loop that acts once every `period` by its transfer function, which is called with z =
// e^(jωT) for each frequency ω that's needed. A failure of `response` is passed on.
pub fn of_sampled_function<E>(
  response: fn(Complex) -> Complex fails E,
  period: F64,
  poles: Poles,
  sweep: SampledSweep,
  limits: Limits = Limits {},
) -> Report fails Problem | PeriodProblem | E {
  claim if succeeds { is_backed(result, poles) and has_smallest_margins(result) }
  claim if succeeds and sweeps.sample_in_z(response, period, sweep, limits) returns swept {
    refuses_far_turns(result.verdict, Given(in_order(swept), poles, limits, period))
      and rests_on_a_signal(result.verdict, Given(in_order(swept), poles, limits, period))
  }

  claim if succeeds and sweeps.sample_in_z(response, period, sweep, limits) returns swept {
    if swept[swept.size - 1].frequency < end_frequency(period) {
      result.verdict is :undecided(_)
    } else {
      identical(result, of_sampled_table(swept, period, poles, limits))
    }
  }

  rows = sweeps.sample_in_z(response, period, sweep, limits)
  found = of_sampled_table(rows, period, poles, limits)
  reached = rows[rows.size - 1].frequency
  if reached >= end_frequency(period) { return found }

  // Neither number is a NaN, so the sweep did stop short. Saying so keeps the proof quick.
  prove reached.is_finite() and end_frequency(period).is_finite()
  cut = report.cut_short(found, reached, end_frequency(period))
  proof report.cutting_keeps_far_turns(found, cut, Given(in_order(rows), poles, limits, period))
  cut
}
