import ./helpers { by_octaves, steps_of }

const plain_start = Start { passages: 0, gain: 5.0 }

test "a crossing left of -1 counts once on each half of the curve" {
  found = crossings(plain_start, steps_of(by_octaves([(4.0, -170.0), (4.0, -190.0)])))
  expect found.map(crossing => (crossing.frequency.round_to(3), crossing.gain, crossing.direction))
    == [(-1.414, 4.0, Direction.clockwise), (1.414, 4.0, Direction.clockwise)]
  expect encirclements(found) == 2
}

test "a crossing between -1 and the origin doesn't count" {
  expect crossings(plain_start, steps_of(by_octaves([(0.5, -170.0), (0.5, -190.0)]))).is_empty()
  expect crossings(Start { passages: 1, gain: 0.5 }, []).is_empty()
}

test "crossings there and back cancel, and are all listed in order" {
  found =
    crossings(plain_start, steps_of(by_octaves([(4.0, -170.0), (4.0, -190.0), (4.0, -170.0)])))
  expect found.map(crossing => crossing.direction.sign) == [-1, 1, 1, -1]
  expect found.map(crossing => crossing.frequency).is_sorted()
  expect encirclements(found) == 0
}

test "the crossings at zero have no mirror image" {
  passages = each(-1..4)
  expect encirclements(crossings(Start { passages, gain: 2.0 }, [])) == passages
}
