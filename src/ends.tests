import ./helpers { by_octaves }

fn start_of(integrators: Int, rows: [(F64, F64)]) -> Start? {
  start(by_octaves(rows), integrators, Limits {})
}

fn from_infinity(passages: Int) -> Start { Start { passages, gain: F64.infinity() } }

test "with no integrator, only a negative gain passes the axis" {
  expect start_of(0, [(3.0, -2.0), (3.0, -4.0)]) == Start { passages: 0, gain: 3.0 }
  expect start_of(0, [(3.0, 178.0), (3.0, 176.0)]) == Start { passages: 1, gain: 3.0 }
  expect start_of(0, [(3.0, -178.0), (3.0, -176.0)]) == Start { passages: -1, gain: 3.0 }
}

test "integrators sweep clockwise at infinite gain" {
  expect start_of(1, [(80.0, -92.0), (40.0, -94.0)]) == from_infinity(0)
  expect start_of(1, [(80.0, 88.0), (40.0, 86.0)]) == from_infinity(1)
  expect start_of(2, [(80.0, -178.0), (20.0, -176.0)]) == from_infinity(0)
  expect start_of(2, [(80.0, -182.0), (20.0, -184.0)]) == from_infinity(2)
  expect start_of(3, [(80.0, -268.0), (10.0, -266.0)]) == from_infinity(2)
}

test "a zero at the origin starts the curve from nothing" {
  expect start_of(-1, [(0.1, 88.0), (0.2, 86.0)])?.gain == 0.0
  expect start_of(each(-1, -2), [(0.0, 12.0), (1e-9, 140.0), (1.1e-6, 0.0)])?.gain == 0.0
}

test "a start in the noise needs both a stated zero at the origin and a sample above the floor" {
  expect start_of(each(-1, 0), [(0.0, 12.0), (1e-9, 140.0)]) is none
  expect start_of(-1, [(0.5e-6, 90.0), (1e-6, 90.0)]) is none
  expect start_of(0, [(1e-6, 0.0), (1.1e-6, 0.0)]) is none
  expect start_of(0, [(1.1e-6, 0.0), (1e-6, 0.0)]) is not none
}

test "a wrong number of integrators is noticed" {
  wrong = each(Int.min_value(), -1, 0, 1, 3, 4, Int.max_value())
  expect start_of(wrong, [(80.0, -178.0), (20.0, -176.0)]) is none
}

test "a start that hasn't settled isn't completed" {
  expect start_of(0, [(3.0, -16.0), (3.0, -20.0)]) is none
  expect start_of(0, [(3.0, 0.0), (3.0, -31.0)]) is none
  expect start_of(0, [(0.99, 175.0), (0.98, 170.0)]) is none
  expect start_of(0, [(1.01, 180.0), (1.04, 180.0)]) is none
  expect start_of(0, [(3.0, 0.0)]) is none
}

test "a start past a gain crossover isn't completed" {
  expect start_of(1, [(0.8, -90.0), (0.4, -90.0)]) is none
  expect start_of(-1, [(2.0, 90.0), (4.0, 90.0)]) is none
  expect start_of(1, [(1.0, -90.0), (0.5, -90.0)]) is none
  expect start_of(-1, [(1.0, 90.0), (2.0, 90.0)]) is none
}

test "a start just short of a gain crossover is completed" {
  expect start_of(1, [(1.01, -90.0), (0.5, -90.0)]) is not none
  expect start_of(-1, [(0.99, 90.0), (2.0, 90.0)]) is not none
}

test "a start at the origin or at infinity has no phase crossover" {
  expect Start { passages: 1, gain: each(0.0, F64.infinity()) }.phase_crossovers().is_empty()
}

test "a falling gain is expected to stay down, and a rising one to go on rising" {
  expect gain_past_the_end(by_octaves([(0.01, 0.0), (0.4, 0.0), (0.2, 0.0)]), Limits {}) == 0.2
  expect gain_past_the_end(by_octaves([(0.4, 0.0), (0.1, 0.0), (0.2, 0.0)]), Limits {}) == 1.6
  expect gain_past_the_end(by_octaves([(1e-9, 0.0), (1e-7, 0.0)]), Limits {}) == 1e-6
}

test "a rise at the end is measured from the lowest point of the last octave" {
  samples = [(0.9, 0.01), (1.0, 0.1), (1.4, 0.4), (1.9, 0.3), (2.0, 0.2)].map(
    ((frequency, gain)) => Sample { frequency, gain, phase: 0.0 }
  )
  expect gain_past_the_end(samples, Limits {}) == 1.6
}

test "a rise out of the noise is measured from the floor" {
  expect gain_past_the_end(by_octaves([(0.0, 0.0), (0.2, 0.0)]), Limits { noise_floor: 0.1 }) == 1.6
}

test "a start may be 15° and 1.5 dB off, and turn by 30°" {
  expect start_of(0, [(3.0, each(-14.9, 14.9)), (3.0, 0.0)]) is not none
  expect start_of(0, [(3.0, each(-15.1, 15.1)), (3.0, 0.0)]) is none
  expect start_of(0, [(3.0, 0.0), (3.0, -30.0)]) is not none
  expect start_of(0, [(3.0, 0.0), (3.0, 30.1)]) is none
  expect start_of(0, [(1.0, 0.0), (each(0.85, 1.18), 0.0)]) is not none
  expect start_of(0, [(1.0, 0.0), (each(0.84, 1.19), 0.0)]) is none
}

test "a turn inside the first octave unsettles the start, even if it comes back" {
  samples = [(1.0, 0.0), (1.4, 31.0), (2.0, 0.0)].map(((frequency, phase)) => Sample {
    frequency,
    gain: 3.0,
    phase,
  })

  expect start(samples, 0, Limits {}) is none
}

test "a start isn't completed if it's on -1, or if an integrator starts in the noise" {
  expect start_of(0, [(1.0 + 1e-10, 180.0), (1.0 + 1e-10, 180.0)]) is none
  expect start_of(1, [(1e-7, -90.0), (0.5e-7, -90.0)]) is none
}

fn most_delay_from(gain: F64, integrators: Int) -> F64 {
  seen_tolerance(by_octaves([(gain, 0.0), (0.1, 0.0)]), integrators, Limits {}).most_delay
}

test "only a level start that's just below a gain of 1 limits the delay" {
  expect most_delay_from(each(0.91, 1.0), 0) == 165.0.to_radians()
  expect most_delay_from(each(0.9, 1.01), 0) == F64.infinity()
  expect most_delay_from(0.95, -1) == F64.infinity()
}

test "a curve that ends at 0 doesn't limit the gain, if there's no noise" {
  limits = Limits { noise_floor: each(0.0, -0.0) }
  expect seen_tolerance(by_octaves([(0.0, 0.0), (0.0, 0.0)]), 0, limits).most_gain == F64.infinity()
}
