// Checks drawn sampled loops against answers that don't come from their Nyquist plots.
import margins { Complex, Margins, Poles, Sample, SampledSweep, Verdict }
import math { pi }
import random { Rng }
import ./helpers { draw, one_integrator, table_of }
import ./loops { product }

// A polynomial in z, with the highest power first, and how many of its roots are outside the unit
// circle.
data Roots { polynomial: List<F64>, outside: Size }

fn draw_roots(edit rng: Rng, count: Int, may_be_outside: Bool) -> Roots {
  var roots = Roots { polynomial: [1.0], outside: 0 }
  while roots.polynomial.size <= count {
    is_outside = may_be_outside and rng.below(4) == 0
    radius = 1.0 + draw(edit rng, 0.05, 1.0) * if is_outside { 1.0 } else { -1.0 }
    factor: List<F64> = if roots.polynomial.size < count and rng.below(2) == 0 {
      [1.0, -2.0 * radius * (pi * rng.float()).cos(), radius * radius]
    } else {
      [1.0, if rng.below(2) == 0 { radius } else { -radius }]
    }

    roots.polynomial = product(roots.polynomial, factor)
    if is_outside { roots.outside += factor.size - 1 }
  }

  roots
}

// The integrators are kept out of `lags`, since multiplying them out would lose digits near z = 1.
data SampledLoop { numerator: List<F64>, lags: List<F64>, poles: Poles }

fn SampledLoop.at(self, z: Complex) -> Complex {
  var response = z.polynomial(@numerator) / z.polynomial(@lags)
  for _ in 0..@poles.integrators { response = response / (z - 1) }
  response
}

fn SampledLoop.denominator(self) -> List<F64> {
  var polynomial = @lags
  for _ in 0..@poles.integrators { polynomial = product(polynomial, [1.0, -1.0]) }
  polynomial
}

// Draws an open loop whose closed loop has these poles. If they're the roots of C, and its own are
// those of D, then L = (kC - D) / D. Unless k is 1, some of the input passes straight through.
fn draw_loop(edit rng: Rng, closed: Roots) -> SampledLoop {
  order = closed.polynomial.size - 1
  integrators = rng.below(min(order, 2) + 1)
  open = draw_roots(edit rng, order - integrators, true)
  model = SampledLoop {
    numerator: [],
    lags: open.polynomial,
    poles: Poles { unstable: open.outside, integrators },
  }

  scale = if rng.below(4) == 0 { draw(edit rng, 0.5, 2.0) } else { 1.0 }
  denominator = model.denominator()
  SampledLoop {
    ..model,
    numerator: List.filled_by(order + 1, i => scale * closed.polynomial[i] - denominator[i]),
  }
}

// Says whether the loop is stable with this factor of gain and these periods of delay, by the
// Schur-Cohn test.
fn SampledLoop.is_stable(self, factor: F64, delay: Int) -> Bool {
  var closed = @denominator() + List.filled(delay, 0.0)
  for i, coefficient in @numerator { closed[delay + i] += factor * coefficient }

  while closed.size > 1 {
    last = closed.size - 1
    reflection = closed[last] / closed[0]
    if not (reflection.abs() < 1.0) { return false }
    closed = List.filled_by(last, i => closed[i] - reflection * closed[last - i])
  }

  true
}

const low = 1e-6

fn SampledLoop.swept(self, period: F64) -> Verdict {
  margins.of_sampled_function(z => @at(z), period, @poles, SampledSweep {
    low: low / period,
  }).verdict
}

fn SampledLoop.tabled(self, per_decade: Int) -> Verdict {
  margins.of_sampled_table(table_of(low, pi, per_decade, s => @at(s.exp())), 1.0, @poles).verdict
}

type Order = Int where 1 <= it <= 4

// A drawn pole may be just 0.05 from the unit circle. Rows have to be closer than that, even at π,
// to show all that the curve does.
type HighDensity = Int where 150 <= it <= 300

test "a function gets the true number of unstable poles, and a table gets that or no verdict" (
  seed: Int,
  order: Order,
  density: HighDensity,
) {
  var rng = random.new(seed)
  closed = draw_roots(edit rng, order, true)
  model = draw_loop(edit rng, closed)
  expect model.is_stable(1.0, 0) == (closed.outside == 0)
  for i, verdict in [model.swept(draw(edit rng, 0.001, 1000.0)), model.tabled(density)] {
    match verdict {
      :stable(_) => expect closed.outside == 0
      :unstable(poles) => expect poles == closed.outside
      // A loop may happen to have a zero, or a crossover, below where its samples start.
      :undecided(doubts) => expect doubts.all(
        doubt => doubt.reason is :unsettled_start
          or (i == 1 and doubt.reason is not :unsettled_end | :impossible_count)
      )
    }
  }
}

// Only this many periods are tried, since each takes longer than the last.
const most_tried = 40

fn periods_in(found: Margins) -> Int {
  match found.whole_periods else panic("the loop has a period") {
    :at_most(periods) => min(periods, most_tried)
    :unlimited => most_tried
  }
}

test "a loop is stable with each tolerable gain, and unstable just past a margin" (
  seed: Int,
  order: Order,
) {
  var rng = random.new(seed)
  closed = draw_roots(edit rng, order, false)
  model = draw_loop(edit rng, closed)
  :stable(found) = model.swept(1.0) else return
  for share in [0.25, 0.5, 0.75, 0.999] {
    expect model.is_stable(found.tolerance.most_gain.pow(share), 0)

    // Less gain leaves two integrators' poles so near z = 1 that rounding decides Schur-Cohn's
    // test.
    expect model.is_stable(max(found.tolerance.least_gain, 1e-3).pow(share), 0)
  }

  if found.gain_up is some(limit) { expect not model.is_stable(limit.gain_margin.pow(1.001), 0) }
}

test "a loop is stable with each number of periods that it's told that it can take" (
  seed: Int,
  order: Order,
  density: HighDensity,
) {
  var rng = random.new(seed)
  closed = draw_roots(edit rng, order, false)
  drawn = draw_loop(edit rng, closed)

  // Loops with less gain are the ones that have room for a delay.
  factor = if rng.below(4) == 0 { 1.0 } else { draw(edit rng, 0.01, 1.0) }
  model = SampledLoop {
    ..drawn,
    numerator: drawn.numerator.map(coefficient => factor * coefficient),
  }

  if model.swept(draw(edit rng, 0.001, 1000.0)) is :stable(found) {
    for delay in 0..=periods_in(found) { expect model.is_stable(1.0, delay) }
  }

  :stable(found) = model.tabled(density) else return
  for delay in 0..=periods_in(found) {
    // A table's `most_delay` is interpolated, so it may be a little above a period that's too long.
    expect model.is_stable(1.0, delay)
      or (delay > 0 and found.tolerance.most_delay < 1.01 * F64(delay))
  }
}

type PeriodsLate = Int where 1 <= it <= 12

test "a delayed table gets the true verdict or none, and can take what it's told on top" (
  seed: Int,
  order: Order,
  density: HighDensity,
  delay: PeriodsLate,
) {
  var rng = random.new(seed)
  closed = draw_roots(edit rng, order, false)
  drawn = draw_loop(edit rng, closed)
  factor = draw(edit rng, 0.01, 1.0)
  model = SampledLoop {
    ..drawn,
    numerator: drawn.numerator.map(coefficient => factor * coefficient),
  }

  period = draw(edit rng, 0.001, 1000.0)
  rows = table_of(low, pi, density, s => model.at(s.exp()))
    .map(row => Sample { ..row, frequency: row.frequency / period })

  match margins.of_delayed_sampled_table(rows, period, F64(delay) * period, model.poles).verdict {
    :stable(found) => {
      for more in 0..=periods_in(found) {
        // As above, an interpolated `most_delay` may be 1% of the whole delay too long.
        spare = found.tolerance.most_delay / period - F64(more)
        expect model.is_stable(1.0, delay + more) or (more > 0 and spare < 0.01 * F64(delay + more))
      }

      // Its gains are as good as those of a table that was measured with the delay in the loop.
      late = SampledLoop { ..model, lags: model.lags + List.filled(delay, 0.0) }
      :stable(measured) = late.tabled(density) else panic("that table is stable too")
      expect (found.tolerance.most_gain / measured.tolerance.most_gain).is_near(1.0, 1e-9)
      expect found.tolerance.least_gain.is_near(measured.tolerance.least_gain, 1e-9)
    }
    :unstable(_) => expect not model.is_stable(1.0, delay)
    :undecided(doubts) => expect doubts.all(doubt => doubt.reason is not :impossible_count)
  }
}

test "an integrator is told every period that it can take" {
  // With n periods of delay, gain / (z - 1) is stable for gains below 2 sin(π / (4n + 2)).
  periods = each(1, 2, 7, 100)
  limit = 2.0 * (pi / F64(4 * periods + 2)).sin()
  for (share, most) in [(0.9999, periods), (1.0, periods - 1), (1.0001, periods - 1)] {
    model = SampledLoop { numerator: [0.0, share * limit], lags: [1.0], poles: one_integrator }

    expect model.swept(15.0) is :stable(found) and found.whole_periods == :at_most(most)
  }
}
