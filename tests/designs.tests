// Checks generated loops against answers that don't come from their Nyquist plots.
import margins { Complex, Doubt, Limits, Margins, Poles, Sample, SmallGain, Sweep, Verdict }
import random
import ./helpers { draw, no_poles, table_of }
import ./loops { Design, Loop, product }

const wide = Sweep { low: 1e-10, high: 1e5, per_decade: 40 }

fn first_gain(model: Loop) -> F64 { model.at(Complex.at_frequency(wide.low)).abs() }

// A design whose open and closed poles are the same has no response at all.
fn is_too_small(model: Loop) -> Bool { model.poles.integrators == 0 and first_gain(model) <= 1e-6 }

fn margins_of(model: Loop) -> Margins? {
  if is_too_small(model) { return none }
  :stable(found) = margins.of_function(s => model.at(s), model.poles, wide).verdict
    else panic("the loop is stable")
  found
}

test "a function gets a verdict, with the closed loop's true number of unstable poles" (
  design: Design,
) {
  model = design.loop_of()
  expect model.passes_routh(1.0) == (design.closed_unstable() == 0)
  verdict = margins.of_function(s => model.at(s), model.poles, wide).verdict
  if is_too_small(model) {
    expect verdict == :undecided([Doubt { low: 0.0, high: wide.low, reason: :unsettled_start }])
  } else if design.closed_unstable() == 0 {
    expect verdict is :stable(_)
  } else {
    expect verdict == :unstable(design.closed_unstable())
  }
}

test "Routh's test passes at each tolerable gain, and fails just past a margin" (design: Design) {
  model = design.stabilized().loop_of()
  found = margins_of(model) else return
  for share in [0.25, 0.5, 0.75, 0.9999] {
    expect model.passes_routh(found.tolerance.most_gain.pow(share))
    expect model.passes_routh(max(found.tolerance.least_gain, 1e-9).pow(share))
  }

  if found.gain_up is some(limit) { expect not model.passes_routh(limit.gain_margin.pow(1.0001)) }
  limit = found.gain_down else return

  // Two integrators can hold the curve on the axis to within rounding, without its crossing.
  if model.poles.integrators == 2 and limit.frequency < 1e-3 { return }

  expect not model.passes_routh(limit.gain_margin.pow(1.0001))
}

type Decades = Int where 2 <= it <= 5

test "Routh's test passes at each gain that a table calls tolerable, wherever it starts and ends" (
  design: Design,
  below: Decades,
  above: Decades,
) {
  model = design.stabilized().loop_of()
  rows = table_of(10.0.pow(F64(-below)), 10.0.pow(F64(above)), 200, s => model.at(s))
  match margins.of_table(rows, model.poles).verdict {
    :stable(found) => {
      tolerance = found.tolerance
      expect 0.0 <= tolerance.least_gain < 1.0 < tolerance.most_gain and tolerance.most_delay > 0.0
      for share in [0.25, 0.5, 0.75, 0.9] {
        expect model.passes_routh(tolerance.most_gain.pow(share))
        expect model.passes_routh(max(tolerance.least_gain, 1e-9).pow(share))
      }
    }
    :unstable(_) => panic("the loop is stable")
    :undecided(doubts) => expect doubts.all(doubt => doubt.reason != :impossible_count)
  }
}

fn verdict_with_delay(model: Loop, delay: F64, noise_floor: SmallGain = 0.5) -> Verdict {
  // The floor saves following the delay's endless spin near the origin.
  var limits = Limits { noise_floor }, sweep = wide
  if model.poles.integrators == 0 and first_gain(model) <= 0.5 {
    // The floor has to be below a level start, so the band ends sooner instead.
    limits.noise_floor = first_gain(model) / 2.0
    sweep.high = 1e3
  }

  margins.of_function(s => model.at(s) * (-delay * s).exp(), model.poles, sweep, limits).verdict
}

test "a loop is stable just short of its delay margin, and unstable just past it" (design: Design) {
  model = design.stabilized().loop_of()
  limit = margins_of(model)?.delay else return

  // A gain of exactly 1 at frequency 0 gives a crossover that's only there to within rounding.
  if model.numerator.last() == model.denominator.last() and limit.frequency < 1e-3 { return }

  // This is small, since another crossover's margin may be nearly the same. But it has to move the
  // curve far enough from -1 to get a verdict.
  delay = limit.delay_margin
  nudge = min(max(1e-5 * delay, 1e-6 / limit.frequency), 0.5 * delay)
  expect verdict_with_delay(model, delay - nudge) is :stable(_)
  expect verdict_with_delay(model, delay + nudge) is :unstable(2)
}

type PerDecade = Int where 3 <= it <= 100

test "a delayed table gets the verdict of a function with that delay in it, or none" (
  design: Design,
  density: PerDecade,
  seed: Int,
) {
  var rng = random.new(seed)
  model = (if rng.below(2) == 0 { design } else { design.stabilized() }).loop_of()
  delay = draw(edit rng, 0.001, 3.0)
  rows = table_of(1e-5, 1e5, density, s => model.at(s))
  limits = Limits { noise_floor: draw(edit rng, 0.01, 0.5) }

  // The function's floor has to leave some of a small curve above it.
  peak = rows.map(row => row.gain).max() else panic("there are rows")
  floor = 0.5 * min(peak, 1.0)
  match margins.of_delayed_table(rows, delay, model.poles, limits).verdict {
    :stable(found) => {
      expect verdict_with_delay(model, delay, floor) is :stable(_)

      // This stops short of `most_delay`, since that's interpolated.
      more = 0.8 * min(found.tolerance.most_delay, 3.0)
      expect verdict_with_delay(model, delay + more, floor) is :stable(_)
    }
    :unstable(closed) => expect verdict_with_delay(model, delay, floor) == :unstable(closed)
    :undecided(doubts) => expect doubts.all(doubt => doubt.reason != :impossible_count)
  }
}

test "a delay moves no gain crossover, and one of 0 changes nothing" (
  design: Design,
  density: PerDecade,
  seed: Int,
) {
  var rng = random.new(seed)
  model = design.loop_of()
  rows = table_of(1e-5, 1e5, density, s => model.at(s))
  limits = Limits { noise_floor: draw(edit rng, 0.01, 0.5) }
  plain = margins.of_table(rows, model.poles, limits)
  expect margins.of_delayed_table(rows, 0.0, model.poles, limits) == plain

  late = margins.of_delayed_table(rows, draw(edit rng, 0.001, 3.0), model.poles, limits)
  if plain.verdict is :undecided(_) { return }

  before = plain.gain_crossovers.map(found => found.frequency)
  after = late.gain_crossovers.map(found => found.frequency)
  expect after.all(frequency => before.has(frequency))
  expect after == before or late.verdict is :undecided(_)
}

test "noise in a measurement adds crossovers, and doesn't change the count" (seed: Int) {
  var rng = random.new(seed)
  rows = table_of(0.001, 100.0, 40, s => 0.1 * (10 * s + 1) / (s * s * (0.1 * s + 1)))
    .map(row => Sample {
      ..row,
      gain: row.gain * (0.97 + 0.06 * rng.float()),
      phase: row.phase + 6.0 * rng.float() - 3.0,
    })

  report = margins.of_table(rows, Poles { unstable: 0, integrators: 2 })
  expect report.verdict is :stable(found) and found.phase?.phase_margin.is_near(78.6, 3.5) == true
}

type FewLags = Int where 1 <= it <= 3

test "Routh's test passes at a negative loop's tolerable gains, however late its sweep starts" (
  seed: Int,
  lags: FewLags,
  is_held: Bool,
) {
  var rng = random.new(seed)
  var denominator: List<F64> = [1.0]
  for _ in 0..lags {
    denominator = product(denominator, [if is_held { 0.01 } else { 1.0 }, 1.0])
  }

  // One loop's gain falls from below 1. The other holds an unstable pole, and its gain rises.
  gain = 0.01 + 0.3 * rng.float()
  model = if is_held {
    Loop.of([2.0 + 10.0 * gain, 1.5], product(denominator, [1.0, -1.0]), Poles { unstable: 1 })
  } else {
    Loop.of([-gain], denominator, no_poles)
  }

  low = 0.001 * 300.0.pow(rng.float())
  match margins.of_function(s => model.at(s), model.poles, Sweep { low, high: 1e5 }).verdict {
    :stable(found) => {
      limit = if is_held { found.tolerance.least_gain } else { found.tolerance.most_gain }
      expect model.passes_routh(limit.pow(0.999999))
      expect not model.passes_routh(limit * if is_held { 0.8 } else { 1.2 })
    }
    :unstable(_) => panic("the loop is stable")
    :undecided(doubts) =>
      expect low > 0.01 and doubts.all(doubt => doubt.reason is :unsettled_start)
  }
}
