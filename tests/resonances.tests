// Checks generated loops that do something important between two samples.
import margins { Complex, Limits, Poles, Sample, Sweep, Verdict }
import math { pi }
import random
import ./helpers { draw, is_true_or_none, no_poles, one_integrator, one_zero, table_of }
import ./loops { Loop, product }

// Returns the polynomial whose roots are a pair of poles or zeros. It's 1 at frequency 0.
fn pair_polynomial(frequency: F64, damping: F64) -> List<F64> {
  [1.0 / (frequency * frequency), 2.0 * damping / frequency, 1.0]
}

fn is_on_the_edge(verdict: Verdict) -> Bool {
  verdict is :undecided(doubts) and doubts.all(doubt => doubt.reason is :near_minus_one)
}

test "a table with a gap at its resonances gets the true verdict or none, until it's filled" (
  seed: Int,
) {
  var rng = random.new(seed)
  at = draw(edit rng, 1.0, 9.0)
  gap = draw(edit rng, 1.02, 1.9)
  var denominator: List<F64> = [draw(edit rng, 0.01, 1.0), 1.0]
  for _ in 0..2 {
    frequency = draw(edit rng, at / gap.pow(0.25), at * gap.pow(0.25))
    denominator = product(denominator, pair_polynomial(frequency, draw(edit rng, 0.001, 0.01)))
  }

  model = Loop.of([draw(edit rng, 1e-4, 1.0)], denominator, no_poles)
  outside = table_of(0.001, 1000.0, 200, s => model.at(s))
    .filter(row => not (at / gap.sqrt() < row.frequency < at * gap.sqrt()))
  is_stable = model.passes_routh(1.0)
  expect is_true_or_none(margins.of_table(outside, model.poles).verdict, is_stable)

  inside = List.filled_by(4000, i => {
    frequency = at * 1.0002.powi(i - 2000)
    Sample.from_complex(frequency, model.at(Complex.at_frequency(frequency)))
  })

  verdict = margins.of_table(outside + inside, model.poles).verdict
  expect is_true_or_none(verdict, is_stable)
  expect verdict is not :undecided(_) or is_on_the_edge(verdict)
}

test "a sweep finds a sharp resonance that stands clear of the floor, however high that is" (
  seed: Int,
  has_integrator: Bool,
) {
  var rng = random.new(seed)
  at = draw(edit rng, 0.1, 10.0)
  damping = draw(edit rng, 1e-6, 1e-3)
  peak = draw(edit rng, 0.1, 10.0)

  // Below its corner, the lag is level at a gain above every floor.
  gain = 2.0 * damping * at * peak
  model = Loop.of(
    [gain],
    product([1.0, if has_integrator { 0.0 } else { gain / 2.0 }], pair_polynomial(at, damping)),
    Poles { unstable: 0, integrators: if has_integrator { 1 } else { 0 } },
  )

  sweep = Sweep { low: gain / 100.0, high: 1e3, per_decade: 10 + rng.below(200) }
  limits = Limits { noise_floor: draw(edit rng, 1e-3, 0.99) }
  verdict = margins.of_function(s => model.at(s), model.poles, sweep, limits).verdict

  // A peak that barely clears the floor may fit between two samples. Any other is interpolated
  // across a step of at most 5°, which can lower it by 1 - cos 2.5°, or nearly 0.1%.
  error = if 1.0 < peak / limits.noise_floor < 1.04 { 1.04 } else { 1.001 }
  if verdict is :stable(found) {
    expect model.passes_routh(found.tolerance.most_gain / error)
  } else {
    expect verdict == :unstable(2) and not model.passes_routh(1.0)
  }
}

type Repeats = Int where 1 <= it <= 4

test "a function with an undamped pole gets no verdict, however often the pole is repeated" (
  seed: Int,
  repeats: Repeats,
) {
  var rng = random.new(seed)
  at = draw(edit rng, 0.1, 10.0)
  report = margins.of_function(
    s => {
      var response = 0.5 / (s + 1)
      for _ in 0..repeats { response = response / s.polynomial(pair_polynomial(at, 0.0)) }
      response
    },
    no_poles,
    Sweep { low: 1e-3, high: 1e3 },
  ) catch :bad_response(_) {
    return
  }  // A sample fell on the pole itself.

  expect report.verdict is :undecided(doubts) and doubts.any(doubt => doubt.low < at < doubt.high)
}

test "a table allows no more delay than a resonance that just passes a gain of 1 can take" (
  seed: Int,
) {
  var rng = random.new(seed)
  at = draw(edit rng, 0.1, 10.0)
  damping = draw(edit rng, 0.05, 0.5)
  peak = 1.0 + draw(edit rng, 1e-5, 0.05)
  rows = table_of(
    0.001,
    1000.0,
    50,
    s => peak * 2.0 * damping * s / at / s.polynomial(pair_polynomial(at, damping)),
  )
  :stable(found) = margins.of_table(rows, one_zero).verdict else panic("the loop is stable")

  // The gain is the peak's times the cosine of the phase.
  lag = (1.0 / peak).acos()
  offset = damping * lag.tan()
  limit = (pi - lag) / (at * (offset + offset.hypot(1.0)))
  expect 0.6 * limit < found.tolerance.most_delay < 1.05 * limit
}

test "a table allows no gain, up or down, at which a phase that just passes -180° is unstable" (
  seed: Int,
  is_gain_high: Bool,
) {
  var rng = random.new(seed)
  at = draw(edit rng, 0.1, 10.0)

  // The phase passes -180° if the zeros are more than 3 + √8 times as high as the poles.
  spread = 3.0 + 8.0.sqrt() + draw(edit rng, 1e-5, 0.05)
  gain = if is_gain_high { 100.0 * at } else { at }
  model = Loop.of(
    pair_polynomial(at * spread, 1.0).map(coefficient => gain * coefficient),
    pair_polynomial(at, 1.0) + [0.0],
    one_integrator,
  )

  :stable(found) = margins.of_table(table_of(0.001, 1e4, 20, s => model.at(s)), model.poles).verdict
    else panic("the loop is stable")

  // The phase is lowest midway between the poles and the zeros.
  unstable = 1.0 / model.at(Complex.at_frequency(at * spread.sqrt())).abs()
  expect not model.passes_routh(unstable)
  if is_gain_high {
    expect unstable < found.tolerance.least_gain < 2.0 * unstable
    expect model.passes_routh(1.05 * found.tolerance.least_gain)
  } else {
    expect unstable / 2.0 < found.tolerance.most_gain < unstable
    expect model.passes_routh(found.tolerance.most_gain / 1.05)
  }
}
