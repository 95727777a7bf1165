// What the tests in this folder share, apart from the model loops in loops.tests.
import margins { Complex, Doubt, Margins, Poles, Report, Sample, Sweep, Verdict }
import random { Rng }

pub const no_poles = Poles { unstable: 0 }
pub const one_integrator = Poles { unstable: 0, integrators: 1 }
pub const one_zero = Poles { unstable: 0, integrators: -1 }

pub const usual_band = Sweep { low: 1e-3, high: 1e2 }

// A failure of a caller's own response.
pub data NoData {}

pub fn margins_in(report: Report) -> Margins {
  :stable(found) = report.verdict else panic("the loop is stable")
  found
}

pub fn doubts_in(report: Report) -> List<Doubt> {
  if report.verdict is :undecided(doubts) { doubts } else { [] }
}

// Returns the doubts with their bands rounded to three places.
pub fn rounded_doubts_in(report: Report) -> List<Doubt> {
  doubts_in(report)
    .map(doubt => Doubt { ..doubt, low: doubt.low.round_to(3), high: doubt.high.round_to(3) })
}

pub fn is_true_or_none(verdict: Verdict, is_stable: Bool) -> Bool {
  match verdict {
    :stable(_) => is_stable
    :unstable(_) => not is_stable
    :undecided(_) => true
  }
}

// Says that a figure was found, and is off by at most this share of the exact one.
pub fn is_within(share: F64, found: F64?, exact: F64) -> Bool {
  found is some(value) and value.is_near(exact, share * exact.abs())
}

// Draws evenly on a logarithmic scale.
pub fn draw(edit rng: Rng, low: F64, high: F64) -> F64 { low * (high / low).pow(rng.float()) }

// Samples a response evenly on a logarithmic scale, with both ends included. A response in z gets
// its z from `(s * period).exp()`.
pub fn table_of(
  low: F64,
  high: F64,
  per_decade: Int,
  response: fn(Complex) -> Complex,
) -> List<Sample> {
  decades = high.log10() - low.log10()
  steps = (decades * F64(per_decade)).round().to_int() else panic("it's finite")
  List.filled_by(steps + 1, i => {
    power = low.log10() + F64(i) * decades / F64(steps)
    frequency = if i == 0 { low } else if i == steps { high } else { 10.0.pow(power) }
    Sample.from_complex(frequency, response(Complex.at_frequency(frequency)))
  })
}
