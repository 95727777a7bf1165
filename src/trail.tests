import ./helpers { by_octaves, closely, given_of }
import ./limits { Limits }
import ./samples { Sample }

fn doubts_of(rows: [(F64, F64)], limits: Limits = Limits {}) -> List<Doubt> {
  follow(given_of(closely(rows), limits)).doubts
}

test "a turn of up to the limit is followed, and one past it names its band" {
  expect doubts_of([(0.1, 0.0), (0.1, -60.0), (0.1, -121.0), (0.1, -130.0)])
    == [Doubt { low: 11.0, high: 12.0, reason: :turns_too_far }]

  expect doubts_of([(0.1, 0.0), (0.1, 31.0)], Limits { max_turn: 30.0 })
    == [Doubt { low: 10.0, high: 11.0, reason: :turns_too_far }]
}

test "bands that meet are joined, and others aren't" {
  expect doubts_of([(0.1, 0.0), (0.1, 90.0), (0.1, 0.0), (0.1, 0.0), (0.1, 90.0), (2.0, 90.0)]) == [
    Doubt { low: 10.0, high: 12.0, reason: :turns_too_far },
    Doubt { low: 13.0, high: 14.0, reason: :turns_too_far },
    Doubt { low: 14.0, high: 15.0, reason: :gain_jumps },
  ]
}

test "a small step that could pass on either side of -1 isn't followed" {
  expect doubts_of([(1.1, -175.0), (0.9, -185.0)])
    == [Doubt { low: 10.0, high: 11.0, reason: :near_minus_one }]
}

test "a sample on -1 isn't followed" {
  expect doubts_of([(1.5, -180.0), (1.0 + 1e-12, -180.0)]).map(doubt => doubt.reason)
    == [:near_minus_one]
}

test "a wrap isn't a turn, but a lap in unwrapped phases is" {
  expect doubts_of([(0.1, -170.0), (0.1, 170.0)]).is_empty()
  expect doubts_of([(0.1, 0.0), (0.1, -50.0), (0.1, -400.0)])
    == [Doubt { low: 11.0, high: 12.0, reason: :turns_too_far }]
}

test "a wide gap isn't followed, even if its ends agree" {
  sample = Sample { frequency: 1.0, gain: each(0.0, 0.5), phase: 0.0 }
  expect follow(given_of([sample, Sample { ..sample, frequency: 2.0 }])).doubts.is_empty()
  expect follow(given_of([sample, Sample { ..sample, frequency: 2.1 }])).doubts
    == [Doubt { low: 1.0, high: 2.1, reason: :wide_gap }]
}

test "a wide step may only turn a little" {
  expect follow(given_of(by_octaves([(0.1, 0.0), (0.1, -15.0), (0.1, -31.0)]))).doubts
    == [Doubt { low: 2.0, high: 4.0, reason: :wide_gap }]
}

test "phases in the noise are neither doubted nor followed" {
  samples = closely([(0.02, 0.0), (0.01, -10.0), (0.001, 170.0), (0.0, -100.0)])
  trail = follow(given_of(samples, Limits { noise_floor: 0.01 }))
  expect trail.doubts.is_empty()
  expect trail.steps == [Step { from: samples[0], to: samples[1] }]
  expect follow(given_of(samples)).doubts
    == [Doubt { low: 11.0, high: 13.0, reason: :turns_too_far }]
}

test "a wide step may only turn a little around -1 too" {
  expect follow(given_of(by_octaves([(0.8, -170.0), (0.8, -176.0)]))).doubts
    == [Doubt { low: 1.0, high: 2.0, reason: :wide_gap }]
}

test "a sample is on -1 if it's within 1e-9 of it, at either end of a step" {
  expect doubts_of([(1.5, 180.0), (1.0 + 1.1e-9, 180.0), (1.5, 180.0)]).is_empty()
  expect doubts_of([(1.5, 180.0), (1.0 + 0.9e-9, 180.0), (1.5, 180.0)])
    == [Doubt { low: 10.0, high: 12.0, reason: :near_minus_one }]
}
