import ./helpers { by_octaves }

fn start_of(integrators: Int, rows: [(F64, F64)]) -> Start? {
  start(by_octaves(rows), integrators, Limits {})
}

fn from_infinity(passages: Int) -> Start { Start { passages, gain: F64.infinity() } }

test "with no integrator, only a negative gain passes the axis" {
  expect start_of(0, [(3.0, -2.0), (3.0, -4.0)]) == Start { passages: 0, gain: 3.0 }
  expect start_of(0, [(3.0, 178.0), (3.0, 176.0)]) == Start { passages: 1, gain: 3.0 }
  expect start_of(0, [(3.0, -178.0), (3.0, -176.0)]) == Start { passages: -1, gain: 3.0 }
}

test "integrators sweep clockwise at infinite gain" {
  expect start_of(1, [(80.0, -92.0), (40.0, -94.0)]) == from_infinity(0)
  expect start_of(1, [(80.0, 88.0), (40.0, 86.0)]) == from_infinity(1)
  expect start_of(2, [(80.0, -178.0), (20.0, -176.0)]) == from_infinity(0)
  expect start_of(2, [(80.0, -182.0), (20.0, -184.0)]) == from_infinity(2)
  expect start_of(3, [(80.0, -268.0), (10.0, -266.0)]) == from_infinity(2)
}

test "a zero at the origin starts the curve from nothing" {
  expect start_of(-1, [(0.1, 88.0), (0.2, 86.0)])?.gain == 0.0
  expect start_of(each(-1, 0), [(0.0, 12.0), (1e-9, 140.0)])?.gain == 0.0
}

test "a wrong number of integrators is noticed" {
  wrong = each(Int.min_value(), -1, 0, 1, 3, 4, Int.max_value())
  expect start_of(wrong, [(80.0, -178.0), (20.0, -176.0)]) is none
}

test "a start that hasn't settled isn't completed" {
  expect start_of(0, [(3.0, -16.0), (3.0, -20.0)]) is none
  expect start_of(0, [(3.0, 0.0), (3.0, -31.0)]) is none
  expect start_of(0, [(0.99, 175.0), (0.98, 170.0)]) is none
  expect start_of(0, [(1.01, 180.0), (1.04, 180.0)]) is none
  expect start_of(0, [(3.0, 0.0)]) is none
}

test "a start past a gain crossover isn't completed" {
  expect start_of(1, [(0.8, -90.0), (0.4, -90.0)]) is none
  expect start_of(-1, [(2.0, 90.0), (4.0, 90.0)]) is none
}

test "a falling gain is expected to stay down, and a rising one to go on rising" {
  expect gain_past_the_end(by_octaves([(0.01, 0.0), (0.4, 0.0), (0.2, 0.0)]), Limits {}) == 0.2
  expect gain_past_the_end(by_octaves([(0.4, 0.0), (0.1, 0.0), (0.2, 0.0)]), Limits {}) == 1.6
  expect gain_past_the_end(by_octaves([(1e-9, 0.0), (1e-7, 0.0)]), Limits {}) == 1e-6
}
