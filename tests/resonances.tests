// Checks lightly damped loops, whose features are narrower than their samples, by Routh's test.
import margins { Complex, Poles, Sample, Sweep, Verdict }
import random { Rng }
import ./loops { Loop, product, table_of }

// Draws evenly on a logarithmic scale.
fn draw(edit rng: Rng, low: F64, high: F64) -> F64 { low * (high / low).pow(rng.float()) }

fn mode(frequency: F64, damping: F64) -> List<F64> {
  [1.0 / (frequency * frequency), 2.0 * damping / frequency, 1.0]
}

fn is_true_or_none(verdict: Verdict, is_stable: Bool) -> Bool {
  match verdict {
    :stable(_) => is_stable
    :unstable(_) => not is_stable
    :undecided(_) => true
  }
}

test "a table with a gap at its resonances gets the true verdict or none, until it's filled" (
  seed: Int,
) {
  var rng = random.new(seed)
  at = draw(edit rng, 1.0, 9.0)
  gap = draw(edit rng, 1.02, 1.9)
  var denominator: List<F64> = [draw(edit rng, 0.01, 1.0), 1.0]
  for _ in 0..2 {
    frequency = draw(edit rng, at / gap.pow(0.25), at * gap.pow(0.25))
    denominator = product(denominator, mode(frequency, draw(edit rng, 0.001, 0.01)))
  }

  model = Loop.of([draw(edit rng, 1e-4, 1.0)], denominator, Poles { unstable: 0 })
  outside = table_of(-3, 3, 200, s => model.at(s))
    .filter(row => not (at / gap.sqrt() < row.frequency < at * gap.sqrt()))
  is_stable = model.passes_routh(1.0)
  expect is_true_or_none(margins.of_table(outside, model.poles).verdict, is_stable)

  inside = List.filled_by(4000, i => {
    frequency = at * 1.0002.powi(i - 2000)
    Sample.from_complex(frequency, model.at(Complex.at_frequency(frequency)))
  })

  verdict = margins.of_table(outside + inside, model.poles).verdict
  expect is_true_or_none(verdict, is_stable)
  if verdict is :undecided(doubts) { expect doubts.all(doubt => doubt.reason is :near_minus_one) }
}

type Repeats = Int where 1 <= it <= 4

test "a function with an undamped pole gets no verdict, however often the pole is repeated" (
  seed: Int,
  repeats: Repeats,
) {
  var rng = random.new(seed)
  at = draw(edit rng, 0.1, 10.0)
  report = margins.of_function(
    s => {
      var response = 0.5 / (s + 1)
      for _ in 0..repeats { response = response / s.polynomial(mode(at, 0.0)) }
      response
    },
    Poles { unstable: 0 },
    Sweep { low: 1e-3, high: 1e3 },
  ) catch :bad_response(_) {
    return
  }  // A sample fell on the pole itself.

  expect report.verdict is :undecided(doubts) and doubts.any(doubt => doubt.low < at < doubt.high)
}
