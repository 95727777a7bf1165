// Tables that skip a band, in which the curve may make a whole lap.
import margins { Complex, Doubt, Poles, Sample, Verdict }

const one_zero = Poles { unstable: 0, integrators: -1 }

// Returns a row at each thousandth up to 3, but none strictly between these two thousandths.
fn resonance_without(low: Int, high: Int) -> List<Sample> {
  var rows = List<Sample>()
  for i in 1..=3000 {
    s = Complex.at_frequency(F64(i) / 1000.0)
    response = 0.11 * s * (-47 * s).exp() / (s * s + 0.1 * s + 1)
    if not (low < i < high) { rows.push(Sample.from_complex(s.im, response)) }
  }

  rows
}

// Moves each phase by whole laps, so that it's the short way from the one before.
fn unwrapped(take rows: List<Sample>) -> List<Sample> {
  for i in 1..rows.size {
    rows[i].phase -= 360.0 * ((rows[i].phase - rows[i - 1].phase) / 360.0).round()
  }

  rows
}

fn too_far(low: F64, high: F64) -> Verdict {
  :undecided([Doubt { low, high, reason: :turns_too_far }])
}

test "a missing band that hides a lap around a resonance is named" {
  rows = resonance_without(950, 1050)
  expect margins.of_table(each(rows, unwrapped(rows)), one_zero).verdict == too_far(0.95, 1.05)
}

test "a missing band with slow sides isn't doubted" {
  expect margins.of_table(resonance_without(950, each(951, 960)), one_zero).verdict == :unstable(2)
}
