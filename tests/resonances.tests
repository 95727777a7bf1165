// Loops with a resonance or an undamped pole that may fall between two samples.
import margins { Complex, Doubt, Sample, Sweep, Verdict }
import random
import ./helpers {
  doubts_in, draw, is_true_or_none, margins_in, no_poles, one_integrator, table_of, usual_band,
}
import ./loops { Design, Loop, Mode, pair_polynomial, product }

fn is_on_the_edge(verdict: Verdict) -> Bool {
  verdict is :undecided(doubts) and doubts.all(doubt => doubt.reason is :near_minus_one)
}

test "a table with a gap at its resonances gets the true verdict or none, until it's filled" (
  seed: Int,
) {
  var rng = random.new(seed)
  at = draw(edit rng, 1.0, 9.0)
  gap = draw(edit rng, 1.02, 1.9)
  var denominator: List<F64> = [draw(edit rng, 0.01, 1.0), 1.0]
  for _ in 0..2 {
    frequency = draw(edit rng, at / gap.pow(0.25), at * gap.pow(0.25))
    denominator = product(denominator, pair_polynomial(frequency, draw(edit rng, 0.001, 0.01)))
  }

  model = Loop.of([draw(edit rng, 1e-4, 1.0)], denominator, no_poles)
  outside = table_of(0.001, 1000.0, 200, s => model.at(s))
    .filter(row => not (at / gap.sqrt() < row.frequency < at * gap.sqrt()))
  is_stable = model.passes_routh(1.0)
  expect is_true_or_none(margins.of_table(outside, model.poles).verdict, is_stable)

  inside = List.filled_by(4000, i => {
    frequency = at * 1.0002.powi(i - 2000)
    Sample.from_complex(frequency, model.at(Complex.at_frequency(frequency)))
  })

  verdict = margins.of_table(outside + inside, model.poles).verdict
  expect is_true_or_none(verdict, is_stable)
  expect verdict is not :undecided(_) or is_on_the_edge(verdict)
}

type Repeats = Int where 1 <= it <= 4

test "a function with an undamped pole gets no verdict, however often the pole is repeated" (
  seed: Int,
  repeats: Repeats,
) {
  var rng = random.new(seed)
  at = draw(edit rng, 0.1, 10.0)
  report = margins.of_function(
    s => {
      var response = 0.5 / (s + 1)
      for _ in 0..repeats { response = response / s.polynomial(pair_polynomial(at, 0.0)) }
      response
    },
    no_poles,
    Sweep { low: 1e-3, high: 1e3 },
  ) catch :bad_response(_) {
    return
  }  // A sample fell on the pole itself.

  expect report.verdict is :undecided(doubts) and doubts.any(doubt => doubt.low < at < doubt.high)
}

test "a sharp resonance is found, and sets the delay margin" {
  report = margins.of_function(
    s => 0.1 / s + 0.01 * s / (s * s + 0.002 * s + 100),
    one_integrator,
    usual_band,
  )
  found = margins_in(report)
  expect report.gain_crossovers.size == 3
  expect found.phase?.frequency.round_to(3) == 0.1
  expect found.delay?.frequency.round_to(1) == 10.0 and found.tolerance.most_delay < 0.2
}

test "an undamped pole is named" {
  [doubt] = doubts_in(margins.of_function(s => 1 / ((s * s + 2) * (s + 1)), no_poles, usual_band))
    else panic("there's one doubt")
  expect doubt.reason == :turns_too_far and doubt.low < 2.0.sqrt() < doubt.high
}

test "a repeated undamped pole is named, though the phase is the same on both sides" {
  at = each(2.0, 3.0, 4.0)
  report = margins.of_function(
    s => 0.5 * at.powi(4) / (s * s + at * at) / (s * s + at * at) / (s + 1),
    no_poles,
    usual_band,
  )
  expect doubts_in(report).any(doubt => doubt.low < at < doubt.high)
}

fn ringing(s: Complex) -> Complex { 0.9 / ((s + 1) * s.polynomial([1.0, 0.03, 9.0])) }

test "a table that ends below a gain of 1, on the way up to a resonance, gets no verdict" {
  whole = table_of(0.01, 100.0, 1000, s => ringing(s))
  expect margins.of_table(whole, no_poles).verdict is :unstable(2)

  rows = whole.filter(row => row.frequency < 2.9)
  last = rows[rows.size - 1]
  expect last.gain < 0.5
  expect doubts_in(margins.of_table(rows, no_poles))
    == [Doubt { low: last.frequency, high: F64.infinity(), reason: :unsettled_end }]
}

test "a resonance between two samples is named, and measuring there decides it" {
  coarse = table_of(0.01, 100.0, 10, s => ringing(s))
  [doubt] = doubts_in(margins.of_table(coarse, no_poles)) else panic("there's one doubt")
  expect doubt.reason == :turns_too_far and 2.5 < doubt.low < 3.0 < doubt.high < 3.2

  extra = table_of(1.0, 10.0, 1000, s => ringing(s)).filter(row => 2.52 < row.frequency < 3.16)
  expect margins.of_table(coarse + extra, no_poles).verdict is :unstable(2)
}

test "two resonances inside one wide step don't give a wrong verdict" {
  model = Design {
    open: [
      Mode { is_unstable: true, decay: 2, ringing: 5 },
      Mode { is_unstable: true, decay: 1, ringing: 11 },
    ],
    integrators: 1,
    closed: [
      Mode { is_unstable: false, decay: 1, ringing: 7 },
      Mode { is_unstable: false, decay: 1, ringing: 12 },
    ],
  }.loop_of()

  expect margins.of_table(table_of(1e-5, 1e5, 2, s => model.at(s)), model.poles).verdict
    is :undecided(_)
  expect margins.of_table(table_of(1e-5, 1e5, 200, s => model.at(s)), model.poles).verdict
    is :stable(_)
}

// The closed loop's poles solve s² + 0.012s + 9 = ±0.4j, so two of them are unstable.
fn twins(s: Complex) -> Complex {
  pair = s * s + 0.012 * s + 9
  0.16 / (pair * pair)
}

test "two resonances between rows aren't taken for no turn at all" {
  outside = table_of(0.01, 100.0, 200, twins).filter(row => not (2.86 < row.frequency < 3.15))
  [doubt] = doubts_in(margins.of_table(outside, no_poles)) else panic("there's one doubt")
  expect 2.8 < doubt.low < 3.0 < doubt.high < 3.2

  inside = table_of(1.0, 10.0, 5000, twins).filter(row => 2.86 < row.frequency < 3.15)
  expect margins.of_table(outside + inside, no_poles).verdict is :unstable(2)
}
