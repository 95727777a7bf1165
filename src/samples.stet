// Samples of a frequency response, and the checks that they pass on the way in.

import ./complex { Complex }

// Rounding alone can change a gain by this share, as it does in a polynomial that's multiplied out.
pub const gain_rounding = 1e-10

// The open loop's response at one frequency.
pub data Sample {
  frequency: F64,  // This is in radians per unit of time, and delays come back in that unit.
  gain: F64,       // This is a plain ratio, and not decibels.
  phase: F64,      // This is in degrees, wrapped or unwrapped. A lag is negative.
}

pub fn Sample.from_complex(frequency: F64, response: Complex) -> Sample {
  Sample { frequency, gain: response.abs(), phase: response.degrees() }
}

pub fn Sample.from_decibels(frequency: F64, decibels: F64, phase: F64) -> Sample {
  Sample { frequency, gain: 10.0.pow(decibels / 20.0), phase }
}

// Returns the phase as an angle above -180 and up to 180.
internal fn Sample.angle(self) -> F64 { wrapped(@phase) }

// Returns the arrow from -1 to this point of the curve.
internal fn Sample.seen_from_minus_one(self) -> Complex { Complex.from_polar(@gain, @angle()) + 1 }

// Returns the same direction as an angle above -180 and up to 180.
pub fn wrapped(degrees: F64) -> F64 {
  if -180.0 < degrees <= 180.0 { return degrees }
  angle = degrees.floor_mod(360.0)
  if angle > 180.0 { angle - 360.0 } else { angle }
}

// Why some input was refused. Each number is the frequency at fault.
pub type Problem =
  | too_few_samples
  | bad_frequency(F64)
  | bad_response(F64)
  | conflicting_samples(F64)
  | empty_band

pub Problem is Shown {
  fn text(self) -> Text {
    match self {
      :too_few_samples => "it takes samples at two or more frequencies"
      :bad_frequency(at) => "a frequency has to be finite and above 0, and {at} isn't"
      :bad_response(at) => "the response at frequency {at} isn't finite, or has a negative gain"
      :conflicting_samples(at) => "there are two different samples at frequency {at}"
      :empty_band => "a sweep's low frequency has to be below its high one"
    }
  }
}

pub fn check_frequency(frequency: F64) fails Problem {
  if not (frequency.is_finite() and frequency > 0.0) { fail :bad_frequency(frequency) }
}

pub spec fn is_sound(sample: Sample) -> Bool {
  sample.frequency.is_finite()
    and sample.frequency > 0.0
    and sample.gain.is_finite()
    and sample.gain >= 0.0
    and sample.phase.is_finite()
}

internal fn Sample.check(self) fails Problem {
  claim succeeds == is_sound(self)

  check_frequency(@frequency)
  if not (@gain.is_finite() and @gain >= 0.0 and @phase.is_finite()) {
    fail :bad_response(@frequency)
  }
}

pub spec fn is_ascending(samples: [Sample]) -> Bool {
  every i in 1..samples.size { samples[i - 1].frequency < samples[i].frequency }
}

pub proof fn rises_throughout(samples: [Sample]) {
  require is_ascending(samples)
  claim every j in 0..samples.size {
    every i in 0..j { samples[i].frequency < samples[j].frequency }
  }
}

// Says that every row is sound, that there are two frequencies, and that no two rows disagree.
pub spec fn is_table(rows: [Sample]) -> Bool {
  (every row in rows { is_sound(row) })
    and (any one in rows {
      any other in rows { one.frequency != other.frequency }
    })
    and every one in rows {
      every other in rows { one.frequency != other.frequency or one == other }
    }
}

// Checks a table, and returns its rows by rising frequency, each of them once.
pub fn in_order(rows: [Sample]) -> List<Sample> fails Problem {
  claim succeeds == is_table(rows)
  claim if succeeds { result.size >= 2 and is_ascending(result) }
  claim if succeeds {
    every row in rows { result.has(row) }
  }

  claim if succeeds {
    every sample in result { rows.has(sample) and is_sound(sample) }
  }

  for sample in rows { sample.check() }

  var ordered = rows.sorted_by(sample => sample.frequency)
  prove every sample in ordered { is_sound(sample) }
  prove every j in 0..ordered.size {
    every i in 0..j { ordered[i].frequency <= ordered[j].frequency }
  }

  ordered.dedup()
  prove every sample in ordered { is_sound(sample) }
  prove every sample in ordered {
    any row in rows { identical(row, sample) }
  }

  prove every row in rows { ordered.has(row) }
  prove every i in 1..ordered.size { ordered[i - 1].frequency <= ordered[i].frequency }
  if ordered.size < 2 { fail :too_few_samples }
  for i in 1..ordered.size {
    frequency = ordered[i].frequency
    if not (ordered[i - 1].frequency < frequency) { fail :conflicting_samples(frequency) }
  }

  proof rises_throughout(ordered)
  prove every i, one in ordered {
    every j, other in ordered { one.frequency != other.frequency or i == j }
  }

  ordered
}

// Samples a response that's given as a function.
pub fn sample_at<E>(response: fn(Complex) -> Complex fails E, frequency: F64) -> Sample
    fails Problem | E {
  found = Sample.from_complex(frequency, response(Complex.at_frequency(frequency)))
  found.check()
  found
}
