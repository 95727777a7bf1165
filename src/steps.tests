import ./helpers { by_octaves, steps_of }

fn step(from: (F64, F64), to: (F64, F64)) -> Step { steps_of(by_octaves([from, to]))[0] }

test "a step turns the short way round" {
  expect step((1.0, -170.0), (1.0, 170.0)).turn() == -20.0
  expect step((1.0, -170.0), (1.0, -190.0)).turn() == -20.0
  expect step((1.0, -10.0), (1.0, 30.0)).turn() == 40.0
}

test "a small turn close to -1 is a large turn around it" {
  expect step((1.0, -179.0), (1.0, -181.0)).turn_around_minus_one().abs().is_near(179.0, 1e-9)
  expect step((1.0, 0.0), (1.0, -90.0)).turn_around_minus_one().is_near(-45.0, 1e-9)
}

test "a passage is interpolated as on a Bode plot" {
  passage = step((16.0, -170.0), (1.0, -210.0)).passage() else panic("it crosses")
  expect passage.direction == :clockwise
  expect passage.point.frequency.is_near(2.0.pow(0.25), 1e-12)
  expect passage.point.gain.is_near(8.0, 1e-12)
  expect step((2.0, -190.0), (2.0, -170.0)).passage()?.direction == :counterclockwise
}

test "the positive real axis isn't a passage" {
  expect step((2.0, 10.0), (2.0, -10.0)).passage() is none
}

type Offset = Int where -2 <= it <= 2

test "passages add up to the change of side, however often samples land on the axis" (
  first: Offset,
  rest: List<Offset>,
) {
  var offsets: List<Offset> = [first]
  offsets.extend(rest)
  steps = steps_of(by_octaves(offsets.first_items(100).map(offset => (2.0, F64(offset) - 180.0))))
  is_above = offsets.first_items(100).map(offset => if offset <= 0 { 1 } else { 0 })
  signs = steps.filter_map(Step.passage).map(passage => passage.direction.sign)
  expect signs.sum() == is_above[is_above.size - 1] - is_above[0]
}

test "a passage that's on a sample has exactly that sample's frequency" {
  // 25 * (28 / 25) is rounded to just above 28.
  from = Sample { frequency: 25.0, gain: 2.0, phase: -170.0 }
  to = Sample { frequency: 28.0, gain: 2.0, phase: -180.0 }
  expect Step { from, to }.passage()?.point.frequency == 28.0
}

test "a passage is at the same point whichever way it's walked" {
  passage = step((1.0, -210.0), (16.0, -170.0)).passage() else panic("it crosses")
  expect passage.point.frequency.is_near(2.0.pow(0.75), 1e-12)
  expect passage.point.gain.is_near(8.0, 1e-12)
}
