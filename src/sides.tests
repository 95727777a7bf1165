import ./helpers { closely }

fn at_frequencies(rows: [(F64, F64)]) -> List<Sample> {
  rows.map(((frequency, decibels)) => Sample.from_decibels(frequency, decibels, 0.0))
}

fn is_about(bend: Bend, before: F64, after: F64) -> Bool {
  bend.before.is_near(before, 1e-9) and bend.after.is_near(after, 1e-9)
}

test "a bend is measured over the step's own width, however its neighbors are spaced" {
  samples =
    at_frequencies([(1.0, -12.0), (4.0, 0.0), (8.0, 1.0), (8.1, 5.0), (16.0, -3.0), (20.0, 9.0)])
  expect is_about(around(Step { from: samples[1], to: samples[2] }, samples, 0.0).gain(), 6.0, -4.0)
}

test "a bend goes no further than the samples" {
  samples = at_frequencies([(3.0, -2.0), (4.0, 0.0), (8.0, 1.0), (9.0, -4.0)])
  expect is_about(around(Step { from: samples[1], to: samples[2] }, samples, 0.0).gain(), 2.0, -5.0)
  expect around(Step { from: samples[0], to: samples[1] }, samples, 0.0).gain().before == 0.0
}

test "phases are unwrapped once they span more than 360°" {
  expect phases_of(closely([(0.1, 0.0), (0.1, -180.0), (0.1, 180.0), (0.1, 0.0)])) == :wrapped
  expect phases_of(closely([(0.1, 0.0), (0.1, -180.1), (0.1, 180.0), (0.1, 0.0)])) == :unwrapped
}

test "phases are unwrapped once one is more than 361° from 0" {
  sign = each(1.0, -1.0)
  expect phases_of(closely([(0.1, sign * 90.0), (0.1, sign * 361.0)])) == :wrapped
  expect phases_of(closely([(0.1, sign * 90.0), (0.1, sign * 361.1)])) == :unwrapped
}
