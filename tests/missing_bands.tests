// Tables that skip a band, in which the curve may make a whole lap.
import margins { Complex, Doubt, Limits, Sample, Verdict }
import math { pi }
import random { Rng }
import ./helpers { doubts_in, draw, margins_in, no_poles, one_zero, rounded_doubts_in, table_of }

// Returns a row at each thousandth up to 3, but none strictly between these two thousandths.
fn resonance_without(low: Int, high: Int) -> List<Sample> {
  var rows = List<Sample>()
  for i in 1..=3000 {
    s = Complex.at_frequency(F64(i) / 1000.0)
    response = 0.11 * s * (-47 * s).exp() / (s * s + 0.1 * s + 1)
    if not (low < i < high) { rows.push(Sample.from_complex(s.im, response)) }
  }

  rows
}

// Moves each phase by whole laps, so that it's the short way from the one before.
fn unwrapped(take rows: List<Sample>) -> List<Sample> {
  for i in 1..rows.size {
    rows[i].phase -= 360.0 * ((rows[i].phase - rows[i - 1].phase) / 360.0).round()
  }

  rows
}

fn too_far(low: F64, high: F64) -> Verdict {
  :undecided([Doubt { low, high, reason: :turns_too_far }])
}

test "a missing band that hides a lap around a resonance is named" {
  rows = resonance_without(950, 1050)
  expect margins.of_table(each(rows, unwrapped(rows)), one_zero).verdict == too_far(0.95, 1.05)
}

test "a missing band with slow sides isn't doubted" {
  expect margins.of_table(resonance_without(950, each(951, 960)), one_zero).verdict == :unstable(2)
}

test "a missing band that hides just one lap of a sampled loop is named" {
  whole = List.filled_by(1000, i => {
    s = Complex.at_frequency(pi * F64(i + 1) / 1000.0)
    Sample.from_complex(s.im, 0.5 * (-50 * s).exp())
  })

  found = margins_in(margins.of_sampled_table(whole, 1.0, no_poles))
  expect found.tolerance.most_gain.round_to(9) == 2.0

  report = margins.of_sampled_table(whole[..500] + whole[539..], 1.0, no_poles)
  expect rounded_doubts_in(report) == [Doubt { low: 1.571, high: 1.696, reason: :turns_too_far }]
}

test "a missing band is named wherever the curve spins through it, however many laps it hides" (
  seed: Int,
  is_unwrapped: Bool,
) {
  var rng = random.new(seed)
  delay = draw(edit rng, 80.0, 200.0)
  damping = draw(edit rng, 0.03, 0.3)
  gain = 2.0 * damping * draw(edit rng, 0.5, 2.0)
  low = draw(edit rng, 0.8, 1.2)
  high = low + draw(edit rng, 150.0, 1100.0).to_radians() / delay
  whole = List.filled_by(1500, i => {
    s = Complex.at_frequency(F64(i + 1) / 1000.0)
    Sample.from_complex(s.im, gain * s * (-delay * s).exp() / (s * s + 2.0 * damping * s + 1))
  })

  rows = whole.filter(row => not (low < row.frequency < high))
  report = margins.of_table(if is_unwrapped { unwrapped(rows) } else { rows }, one_zero)
  expect doubts_in(report).any(doubt => doubt.low <= low and high <= doubt.high)
}

// A step of a drawn table. Its ends are the logarithms of its frequencies.
data Leg { from: F64, to: F64, turn: F64, is_quiet: Bool }

fn turn_within(legs: [Leg], from: F64, to: F64) -> F64 {
  legs.filter(leg => not leg.is_quiet).sum(leg => {
    max(min(leg.to, to) - max(leg.from, from), 0.0) / (leg.to - leg.from) * leg.turn
  })
}

// Draws unevenly spaced rows, with unwrapped phases that mostly turn one way for a while. Some are
// below a floor of 0.01.
fn draw_rows(edit rng: Rng) -> List<Sample> {
  var rows: List<Sample> = [Sample { frequency: 1.0, gain: 0.011, phase: 720.0 }], way = 1.0
  for i in 0..60 {
    if rng.below(10) == 0 { way = -way }
    rows.push(Sample {
      frequency: rows[i].frequency * draw(edit rng, 0.002, 0.05).exp(),
      gain: if rng.below(3) == 0 { 0.009 } else { 0.011 },
      phase: rows[i].phase + way * (60.0 * rng.float() - 10.0),
    })
  }

  rows
}

test "a gentle step is doubted just if its sides turn the same way by more than 90° each" (
  seed: Int,
  is_wrapped: Bool,
  is_delayed: Bool,
) {
  var rng = random.new(seed)
  rows = draw_rows(edit rng)
  legs = List.filled_by(rows.size - 1, i => Leg {
    from: rows[i].frequency.ln(),
    to: rows[i + 1].frequency.ln(),
    turn: rows[i + 1].phase - rows[i].phase,
    is_quiet: rows[i].gain < 0.01 and rows[i + 1].gain < 0.01,
  })

  // This adds less than 9° to any step.
  delay = if is_delayed { 3.0 / rows[rows.size - 1].frequency } else { 0.0 }
  given = rows.map(row => if is_wrapped {
    Sample { ..row, phase: row.phase.floor_mod(360.0) }
  } else {
    row
  })

  report = margins.of_delayed_table(given, delay, one_zero, Limits { noise_floor: 0.01 })
  bands = doubts_in(report).filter(doubt => doubt.reason is :turns_too_far)
  for i, leg in legs {
    before = turn_within(legs, 2.0 * leg.from - leg.to, leg.from)
    after = turn_within(legs, leg.to, 2.0 * leg.to - leg.from)
    expect bands.any(band => band.low <= rows[i].frequency < band.high)
      == (not leg.is_quiet and (min(before, after) > 90.0 or max(before, after) < -90.0))
  }
}

test "a lap that falls between two far samples doesn't pass for no turn" {
  rows = table_of(0.001, 1000.0, 20, s => 100 / s.polynomial([1.0, 4.0, 6.0, 4.0, 1.0]))
  expect margins.of_table(rows, no_poles).verdict is :unstable(2)
  ends = rows.filter(row => not (0.02 < row.frequency < 50.0))
  expect margins.of_table(ends, no_poles).verdict is :undecided(_)
}
