const low = Sample { frequency: 1.0, gain: 2.0, phase: -10.0 }
const high = Sample { frequency: 2.0, gain: 1.0, phase: -20.0 }

fn refusal(rows: [Sample]) -> Problem? {
  _ = in_order(rows) catch problem { return problem }
  none
}

test "angles wrap to above -180 and up to 180" {
  expect wrapped(0.0) == 0.0
  expect wrapped(180.0) == 180.0
  expect wrapped(-180.0) == 180.0
  expect wrapped(-179.5) == -179.5
  expect wrapped(181.0) == -179.0
  expect wrapped(-540.0) == 180.0
  expect wrapped(-730.0) == -10.0
}

test "any finite angle wraps into range" (degrees: F64) {
  if degrees.is_finite() { expect -180.0 < wrapped(degrees) <= 180.0 }
}

test "a sample can be given in decibels or as a complex number" {
  expect Sample.from_decibels(1.0, -20.0, 5.0).gain.is_near(0.1, 1e-15)
  expect Sample.from_complex(1.0, Complex { re: 0.0, im: -3.0 })
    == Sample { frequency: 1.0, gain: 3.0, phase: -90.0 }
}

test "rows may come in any order, and may be repeated exactly" {
  expect in_order([high, low, high]) == [low, high]
}

test "rows that are as close as floats can be are both kept" {
  next = Sample { ..low, frequency: low.frequency.nextafter(2.0) }
  expect in_order([high, next, low]) == [low, next, high]
}

test "a table needs two frequencies" {
  expect in_order([]) fails :too_few_samples
  expect in_order([low, low]) fails :too_few_samples
}

test "rows that disagree are refused" {
  expect refusal([low, high, Sample { ..low, gain: 3.0 }]) == :conflicting_samples(1.0)
  expect refusal([low, high, Sample { ..high, phase: 340.0 }, high]) == :conflicting_samples(2.0)
}

test "bad numbers are refused" {
  bad = each(F64.nan(), F64.infinity(), -F64.infinity())
  expect in_order([low, Sample { ..high, frequency: bad }]) fails :bad_frequency(_)
  expect refusal([low, Sample { ..high, gain: bad }]) == :bad_response(2.0)
  expect refusal([low, Sample { ..high, phase: bad }]) == :bad_response(2.0)
  expect refusal([low, Sample { ..high, frequency: 0.0 }]) == :bad_frequency(0.0)
  expect refusal([low, Sample { ..high, gain: -6.0 }]) == :bad_response(2.0)
}

test "a problem names its frequency" {
  expect "{Problem.conflicting_samples(2.5)}" == "there are two different samples at frequency 2.5"
  expect "{Problem.bad_frequency(-2.5)}"
    == "a frequency has to be finite and above 0, and -2.5 isn't"
  expect "{Problem.bad_response(2.5)}"
    == "the response at frequency 2.5 isn't finite, or has a negative gain"
}
