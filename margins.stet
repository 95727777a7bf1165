// Finds the stability and the margins of a feedback loop from its frequency response.
//
// The response is that of the open loop L, in a loop with negative feedback, so that the closed
// loop is L / (1 + L).

pub module

import ./src/complex
import ./src/count
import ./src/crossovers
import ./src/doubts
import ./src/report { has_smallest_margins, is_backed }
import ./src/samples
import ./src/smallest
import ./src/steps
import ./src/sweep as sweeps

pub type Complex = complex.Complex
pub type Sample = samples.Sample
pub type Sweep = sweeps.Sweep
pub type Density = sweeps.Density
pub type Count = sweeps.Count
pub type Poles = report.Poles
pub type Limits = doubts.Limits
pub type Turn = doubts.Turn
pub type SmallGain = doubts.SmallGain
pub type Problem = samples.Problem

pub type Report = report.Report
pub type Verdict = report.Verdict
pub type Margins = smallest.Margins
pub type Tolerance = smallest.Tolerance
pub type Doubt = doubts.Doubt
pub type Reason = doubts.Reason
pub type Crossing = count.Crossing
pub type Direction = steps.Direction
pub type GainCrossover = crossovers.GainCrossover
pub type PhaseCrossover = crossovers.PhaseCrossover

// Judges a loop by a table of its response, whose rows may be in any order.
pub fn of_table(rows: [Sample], poles: Poles, limits: Limits = Limits {}) -> Report fails Problem {
  claim if succeeds { is_backed(result, poles) and has_smallest_margins(result) }
  claim succeeds == samples.is_table(rows)

  report.judge(samples.in_order(rows), poles, limits)
}

// Judges a loop by its transfer function, which is called with s = jω for each frequency ω that's
// needed. A failure of `response` is passed on.
pub fn of_function<E>(
  response: fn(Complex) -> Complex fails E,
  poles: Poles,
  sweep: Sweep,
  limits: Limits = Limits {},
) -> Report fails Problem | E {
  claim if succeeds { is_backed(result, poles) and has_smallest_margins(result) }

  rows = sweeps.sample(response, sweep, limits)
  found = of_table(rows, poles, limits)
  reached = rows[rows.size - 1].frequency
  if reached < sweep.high { report.cut_short(found, reached, sweep.high) } else { found }
}
