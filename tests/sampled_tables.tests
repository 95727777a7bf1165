// Tables of loops that act once a period.
import margins { Doubt, Margins, Poles, Report, Sample }
import math { pi }
import ./loops { sampled_table_of }

const one_integrator = Poles { unstable: 0, integrators: 1 }

// This is stable for gains up to 2.
fn summing(gain: F64, low: F64 = pi / 1000.0, high: F64 = pi) -> List<Sample> {
  sampled_table_of(low, high, 50, z => gain / (z - 1))
}

fn judged(rows: [Sample]) -> Report { margins.of_sampled_table(rows, 1.0, one_integrator) }

fn margins_in(report: Report) -> Margins {
  :stable(found) = report.verdict else panic("the loop is stable")
  found
}

test "a period has to be finite and above 0" {
  period = each(0.0, -0.0, -1.0, F64.infinity(), F64.nan())
  expect margins.of_sampled_table(summing(0.5), period, one_integrator) fails :bad_period(_)
}

test "a row that's more than 0.01% above π/T is refused, wherever it is in the table" {
  extra = Sample { frequency: each(3.2, pi * 1.000101), gain: 1.25, phase: -180.0 }
  expect judged(summing(2.5) + [extra]) fails :frequency_too_high(_)
  expect judged([extra] + summing(2.5)) fails :frequency_too_high(_)
  expect margins.of_sampled_table(summing(2.5), 2.0, one_integrator) fails :frequency_too_high(_)
}

test "a sampled loop's rows are checked like any others" {
  expect judged([]) fails :too_few_samples
  expect judged(
    summing(0.5) + [Sample { frequency: F64.nan(), gain: 1.0, phase: 0.0 }]
  ) fails :bad_frequency(_)
  expect judged(
    summing(0.5) + [Sample { frequency: 1.0, gain: F64.nan(), phase: 0.0 }]
  ) fails :bad_response(_)
}

test "a table that stops short is only told to go on as far as π/T" {
  expect judged(summing(2.5, 0.002, 2.0)).verdict
    == :undecided([Doubt { low: 2.0, high: pi, reason: :unsettled_end }])
  expect margins.of_sampled_table(summing(2.5, 0.002, 2.0), 0.5, one_integrator).verdict
    == :undecided([Doubt { low: 2.0, high: 2.0 * pi, reason: :unsettled_end }])
}

test "a table that stops short has the tolerance that it would have with no period" {
  rows = summing(0.5, 0.002, 2.0)
  tolerance = margins_in(judged(rows)).tolerance
  expect tolerance.most_gain.round_to(2) == 3.37
  expect tolerance == margins_in(margins.of_table(rows, one_integrator)).tolerance
}
