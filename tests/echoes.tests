// Functions with a weak, late echo, whose ripple is about as fine as a sweep's steps or finer.
import margins { Complex, Poles, SampledSweep, Sweep, Tolerance }
import math { pi, tau }
import random
import ./helpers { draw, margins_in, one_integrator }

const echo_band = Sweep { low: 0.001, high: 10.0 }

fn echo(s: Complex, size: F64, delay: F64) -> Complex { 1 + size * (-delay * s).exp() }

fn two_lags(s: Complex) -> Complex { 1 / (s * (s + 1) * (s + 1)) }

test "an echo's ripple sets the gain margin" {
  (size, limit, at) = each((0.05, 1.792, 0.956), (0.02, 1.92, 0.98))
  found = margins_in(
    margins.of_function(s => echo(s, size, 540.0) * two_lags(s), one_integrator, echo_band)
  )
  expect found.gain_up?.gain_margin.round_to(3) == limit
  expect found.gain_up?.frequency.round_to(3) == at
  expect found.tolerance.most_gain.is_near(limit, 0.01 * limit)
}

test "gain that only the loop without its echo could take makes it unstable" {
  report =
    margins.of_function(s => 1.9 * echo(s, 0.05, 540.0) * two_lags(s), one_integrator, echo_band)
  expect report.verdict == :unstable(6)
}

// Finds what a stable loop can take by walking evenly through a band, with 100 points to each lap
// of its echo.
fn walked(low: F64, high: F64, delay: F64, response: fn(Complex) -> Complex) -> Tolerance {
  var found = Tolerance { least_gain: 0.0, most_gain: F64.infinity(), most_delay: F64.infinity() }
  var frequency = low, last = response(Complex.at_frequency(low))
  while frequency < high {
    frequency += tau / delay / 100.0
    next = response(Complex.at_frequency(frequency))
    if next.re < 0.0 and (last.im < 0.0) != (next.im < 0.0) {
      factor = -1.0 / (last + (next - last) * (last.im / (last.im - next.im))).re
      if factor > 1.0 {
        found.most_gain = min(found.most_gain, factor)
      } else {
        found.least_gain = max(found.least_gain, factor)
      }
    }

    if (last.abs() < 1.0) != (next.abs() < 1.0) {
      point = last + (next - last) * ((1.0 - last.abs()) / (next.abs() - last.abs()))
      found.most_delay = min(found.most_delay, (pi + point.im.atan2(point.re)) / frequency)
    }

    last = next
  }

  found
}

// A margin has to be within 1% of the limit. The tolerance may stop up to a lap short of it, since
// it also allows for a lap that nearly crosses.
fn is_close(margin: F64?, offered: F64, limit: F64) -> Bool {
  margin is some(found) and found.is_near(limit, 0.01 * limit) and 0.85 * limit < offered <= found
}

test "a loop with any weak echo is offered the gain and the delay that it can take" (seed: Int) {
  var rng = random.new(seed)
  size = draw(edit rng, 0.02, 0.1) * if rng.below(2) == 0 { 1.0 } else { -1.0 }
  delay = 100.0 + 1200.0 * rng.float()
  gain = draw(edit rng, 0.5, 1.2)
  report =
    margins.of_function(s => gain * echo(s, size, delay) * two_lags(s), one_integrator, echo_band)
  found = margins_in(report)
  truth = walked(0.3, 1.2, delay, s => gain * echo(s, size, delay) * two_lags(s))
  expect is_close(found.gain_up?.gain_margin, found.tolerance.most_gain, truth.most_gain)
  expect is_close(found.delay?.delay_margin, found.tolerance.most_delay, truth.most_delay)
}

// This is stable for any gain that's more than half of its own.
fn held(s: Complex) -> Complex { (s + 1) * (s + 1) / (s * s * s) }

test "a loop with any weak echo is told how little gain it needs" (seed: Int) {
  var rng = random.new(seed)
  size = draw(edit rng, 0.02, 0.1)
  delay = 100.0 + 1200.0 * rng.float()
  poles = Poles { unstable: 0, integrators: 3 }
  report = margins.of_function(s => echo(s, size, delay) * held(s), poles, echo_band)
  truth = walked(0.8, 1.2, delay, s => echo(s, size, delay) * held(s))
  found = margins_in(report)
  cut = found.gain_down.map(crossover => 1.0 / crossover.gain_margin)
  expect is_close(cut, 1.0 / found.tolerance.least_gain, 1.0 / truth.least_gain)
}

fn late_sum(z: Complex, size: F64, periods: F64) -> Complex {
  0.5 / (z * (z - 1)) * (1 + Complex.from_polar(size, -periods * z.degrees()))
}

test "a sampled loop with any weak echo is offered the gain that it can take" (seed: Int) {
  var rng = random.new(seed)
  size = draw(edit rng, 0.02, 0.1)
  periods = F64(100 + rng.below(1201))
  sweep = SampledSweep { low: 0.001 }
  report = margins.of_sampled_function(z => late_sum(z, size, periods), 1.0, one_integrator, sweep)
  truth = walked(0.9, 1.2, periods, s => late_sum(s.exp(), size, periods))
  found = margins_in(report)
  expect is_close(found.gain_up?.gain_margin, found.tolerance.most_gain, truth.most_gain)
}

test "an echo of 0.5% is still followed" {
  delay = each(540.0, 1100.0, 5000.0)
  report = margins.of_function(s => echo(s, 0.005, delay) * two_lags(s), one_integrator, echo_band)
  truth = walked(0.95, 1.05, delay, s => echo(s, 0.005, delay) * two_lags(s))
  expect margins_in(report).gain_up?.gain_margin.is_near(truth.most_gain, 1e-4) == true
}

test "a ripple that can't set a margin doesn't use up the samples" {
  // The band holds 60,000 laps of the echo, and 48 of the loop's own delay.
  sweep = Sweep { low: 0.001, high: 300.0, max_samples: 30_000 }
  report =
    margins.of_function(s => echo(s, 0.02, 1300.0) * 0.5 * (-s).exp() / s, one_integrator, sweep)
  truth = walked(1.5, 1.7, 1300.0, s => echo(s, 0.02, 1300.0) * 0.5 * (-s).exp() / s)
  expect margins_in(report).tolerance.most_gain.is_near(truth.most_gain, 0.01 * truth.most_gain)
}
