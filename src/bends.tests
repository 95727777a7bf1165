fn at_frequencies(rows: [(F64, F64)]) -> List<Sample> {
  rows.map(((frequency, decibels)) => Sample.from_decibels(frequency, decibels, 0.0))
}

fn is_about(bend: Bend, before: F64, after: F64) -> Bool {
  bend.before.is_near(before, 1e-9) and bend.after.is_near(after, 1e-9)
}

test "a bend is measured over the step's own width, however its neighbors are spaced" {
  samples =
    at_frequencies([(1.0, -12.0), (4.0, 0.0), (8.0, 1.0), (8.1, 5.0), (16.0, -3.0), (20.0, 9.0)])
  expect is_about(around(Step { from: samples[1], to: samples[2] }, samples, 0.0).gain(), 6.0, -4.0)
}

test "a bend goes no further than the samples" {
  samples = at_frequencies([(3.0, -2.0), (4.0, 0.0), (8.0, 1.0), (9.0, -4.0)])
  expect is_about(around(Step { from: samples[1], to: samples[2] }, samples, 0.0).gain(), 2.0, -5.0)
  expect around(Step { from: samples[0], to: samples[1] }, samples, 0.0).gain().before == 0.0
}

test "a peak or a dip is taken to bulge by a quarter of its height" {
  sign = each(1.0, -1.0)
  bend = Bend { before: sign * 1.0, after: sign * -3.0 }
  expect bend.may_graze(sign * -0.9, sign * -2.0) and bend.may_graze(sign * -2.0, sign * -0.9)
  expect not bend.may_graze(sign * -1.1, sign * -2.0)
}

test "a peak or a dip that has crossed at one end may graze, but not at both" {
  sign = each(1.0, -1.0)
  bend = Bend { before: sign * 1.0, after: sign * -3.0 }
  expect bend.may_graze(sign * 0.1, sign * -2.0) and not bend.may_graze(sign * 0.1, sign * 0.2)
}

test "a curve that doesn't turn back doesn't graze" {
  expect not Bend { before: each(0.0, -1.0), after: -3.0 }.may_graze(each(0.1, -0.1), -2.0)
}
