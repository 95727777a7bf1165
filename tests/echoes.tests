// Functions with a weak, late echo, whose ripple is about as fine as a sweep's steps or finer.
import margins { Complex, Margins, Poles, Report, Sweep }

const one_integrator = Poles { unstable: 0, integrators: 1 }
const band = Sweep { low: 0.001, high: 10.0 }

fn echo(s: Complex, size: F64, delay: F64) -> Complex { 1 + size * (-delay * s).exp() }

fn two_lags(s: Complex) -> Complex { 1 / (s * (s + 1) * (s + 1)) }

fn margins_in(report: Report) -> Margins {
  :stable(found) = report.verdict else panic("the loop is stable")
  found
}

test "an echo's ripple sets the gain margin" {
  (size, limit, at) = each((0.05, 1.792, 0.956), (0.02, 1.92, 0.98))
  found =
    margins_in(margins.of_function(s => echo(s, size, 540.0) * two_lags(s), one_integrator, band))
  expect found.gain_up?.gain_margin.round_to(3) == limit
  expect found.gain_up?.frequency.round_to(3) == at
  expect found.tolerance.most_gain.is_near(limit, 0.01 * limit)
}

test "gain that only the loop without its echo could take makes it unstable" {
  report = margins.of_function(s => 1.9 * echo(s, 0.05, 540.0) * two_lags(s), one_integrator, band)
  expect report.verdict == :unstable(6)
}
