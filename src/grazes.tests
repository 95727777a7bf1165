test "a peak or a dip is taken to bulge by a quarter of its height" {
  sign = each(1.0, -1.0)
  bend = Bend { before: sign * 1.0, after: sign * -3.0 }
  expect may_graze(bend, sign * -0.9, sign * -2.0) and may_graze(bend, sign * -2.0, sign * -0.9)
  expect not may_graze(bend, sign * -1.1, sign * -2.0)
}

test "a peak or a dip that has crossed at one end may graze, but not at both" {
  sign = each(1.0, -1.0)
  bend = Bend { before: sign * 1.0, after: sign * -3.0 }
  expect may_graze(bend, sign * 0.1, sign * -2.0) and not may_graze(bend, sign * 0.1, sign * 0.2)
}

test "a curve that doesn't turn back doesn't graze" {
  expect not may_graze(Bend { before: each(0.0, -1.0), after: -3.0 }, each(0.1, -0.1), -2.0)
}
