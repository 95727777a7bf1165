// Loops whose gain is flat at 1, so that rounding may put it on each side of 1 at random.
import margins { Limits, Poles, Report, Sample, SampledSweep, Sweep }
import math { pi }
import random
import ./helpers { draw, is_within, margins_in, no_poles, table_of, usual_band }
import ./loops { Loop, product }

fn most_gain_in(report: Report) -> F64 { margins_in(report).tolerance.most_gain }

test "a low-pass filter in z that's multiplied out gets its verdict, and at most one crossover" {
  report = margins.of_sampled_function(
    z => 0.00041659920440662024 * z.polynomial([1.0, 4.0, 6.0, 4.0, 1.0]) / z.polynomial([
      1.0, -3.180638548874719, 3.861194348994214, -2.112155355110969, 0.4382651422619799,
    ]),
    1.0,
    no_poles,
    SampledSweep { low: each(0.001, 0.0001, 0.000001) },
  )
  expect report.gain_crossovers.size <= 1
  expect most_gain_in(report).round_to(3) == 1.414
}

test "a steep low-pass filter in s gets at most one crossover" {
  report = margins.of_function(
    s => 1 / (
      (s * s + 0.3901806440322565 * s + 1) * (s * s + 1.1111404660392044 * s + 1)
        * (s * s + 1.6629392246050905 * s + 1) * (s * s + 1.9615705608064609 * s + 1)
    ),
    no_poles,
    Sweep { low: 0.001, high: 100.0 },
  )
  expect report.gain_crossovers.size <= 1
  expect most_gain_in(report).round_to(4) == 1.0001
}

// Returns the factors of a Butterworth filter's denominator, for a cutoff at 1.
fn butterworth(pairs: Int) -> List<List<F64>> {
  List.filled_by(pairs, i => [1.0, 2.0 * (pi * F64(2 * i + 1) / F64(4 * pairs)).sin(), 1.0])
}

// Any steeper, and the gain is within rounding of 1 at -180°.
type Pairs = Int where 1 <= it <= 5

test "any low-pass filter in s gets its verdict and at most one crossover, swept or tabled" (
  seed: Int,
  pairs: Pairs,
) {
  var rng = random.new(seed)
  var denominator: List<F64> = [1.0]
  for factor in butterworth(pairs) { denominator = product(denominator, factor) }

  model = Loop.of([1.0], denominator, no_poles)
  cutoff = draw(edit rng, 0.1, 10.0)
  sweep = Sweep { low: draw(edit rng, 1e-8, 1e-3), high: 1000.0, max_samples: 20_000 }
  swept = margins.of_function(s => model.at(s / cutoff), no_poles, sweep)
  expect swept.gain_crossovers.size <= 1 and model.passes_routh(most_gain_in(swept).pow(0.99))

  tabled = margins.of_table(table_of(1e-4, 1000.0, 100, s => model.at(s / cutoff)), no_poles)
  expect tabled.gain_crossovers.size <= 1
}

// Returns a Butterworth filter in z, by the bilinear transform and with both polynomials multiplied
// out. The cutoff is a share of the sampling rate.
fn in_z(pairs: Int, cutoff: F64) -> Loop {
  warp = (pi * cutoff).tan()
  var numerator: List<F64> = [1.0], denominator: List<F64> = [1.0]
  for factor in butterworth(pairs) {
    (middle, last) = (factor[1] * warp, warp * warp)
    numerator = product(numerator, [last, 2.0 * last, last])
    denominator = product(denominator, [1.0 + middle + last, 2.0 * last - 2.0, 1.0 - middle + last])
  }

  Loop.of(numerator, denominator, no_poles)
}

type FewPairs = Int where 1 <= it <= 3

test "any low-pass filter in z gets its verdict and at most one crossover" (
  seed: Int,
  pairs: FewPairs,
) {
  var rng = random.new(seed)
  model = in_z(pairs, draw(edit rng, 0.05, 0.4))
  sweep = SampledSweep { low: draw(edit rng, 1e-8, 1e-3), max_samples: 20_000 }
  report = margins.of_sampled_function(z => model.at(z), 1.0, no_poles, sweep)
  expect report.verdict is :stable(_) and report.gain_crossovers.size <= 1
}

test "a gain that's flat at 1 anywhere, or at the noise floor, doesn't use up the samples" (
  seed: Int,
  pairs: FewPairs,
) {
  var rng = random.new(seed)
  model = in_z(pairs, draw(edit rng, 0.05, 0.4))
  sweep = SampledSweep { low: 1e-3, max_samples: 20_000 }

  // This is a high-pass filter, so it's flat at the end.
  poles = Poles { unstable: 0, integrators: -2 * pairs }
  expect margins.of_sampled_function(z => model.at(-z), 1.0, poles, sweep).verdict is :stable(_)

  limits = Limits { noise_floor: 0.5 }
  on_floor = margins.of_sampled_function(z => 0.5 * model.at(z), 1.0, no_poles, sweep, limits)
  if on_floor.verdict is :undecided(doubts) {
    expect doubts.all(doubt => doubt.reason is :unsettled_start)
  }
}

test "a gain that starts at exactly 1 isn't a crossover at each sample" {
  lags =
    margins.of_function(s => 1 / ((s + 1) * (s + 1)), no_poles, Sweep { ..usual_band, low: 1e-10 })
  expect lags.gain_crossovers.size == 1 and margins_in(lags).tolerance.most_delay > 1e7

  butterworth = margins.of_function(s => 1 / s.polynomial([1.0, 2.0, 2.0, 1.0]), no_poles, Sweep {
    ..usual_band,
    low: 1e-5,
  })

  expect butterworth.gain_crossovers.size == 1
    and margins_in(butterworth).tolerance.most_delay > 500.0
}

test "a table that starts at 0 dB keeps the crossover with the smallest margins" {
  rows = [
    (1.0, 0.0, -2.0),
    (1.5, 0.0, -4.0),
    (2.0, 0.0, -14.0),
    (2.02, 0.0, -5.0),
    (2.5, -2.0, -20.0),
    (3.0, -6.0, -40.0),
  ].map(((frequency, decibels, phase)) => Sample.from_decibels(frequency, decibels, phase))

  report = margins.of_table(rows, no_poles)
  expect report.gain_crossovers.map(found => found.frequency) == [2.0, 2.02]
  expect margins_in(report).phase?.phase_margin == 166.0
  expect is_within(1e-3, margins_in(report).tolerance.most_delay, 166.0.to_radians() / 2.0)
}

// The gain is exactly 1 up to a frequency of 1, and the phase is always 0.
fn flat_start() -> List<Sample> {
  table_of(0.001, 10.0, 50, s => s * 0.0 + min(1.0, 1.0 / s.abs()))
}

test "a delay doesn't change which crossover stands for a flat start" {
  report = margins.of_delayed_table(flat_start(), each(0.0, 0.1, 1.0, 3.0), no_poles)
  expect report.gain_crossovers.map(found => found.frequency) == [1.0]
}

test "a flat start's earlier crossovers are listed if a delay gives them smaller margins" {
  // The last crossover has gone past -1, and the phase margin is nearest to 0 at π / 4.
  report = margins.of_delayed_table(flat_start(), 4.0, no_poles)
  expect report.gain_crossovers.min_by(found => found.phase_margin.abs())?.frequency.round_to(1)
    == 0.8
}
