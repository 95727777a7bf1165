import ./helpers { closely, given_of }

// Judges a step that starts at a frequency of 1, a gain of 1/16 and a phase of 0.
fn reason_for(frequency: F64, gain: F64, phase: F64, limits: Limits = Limits {}) -> Reason? {
  from = Sample { frequency: 1.0, gain: 0.0625, phase: 0.0 }
  to = Sample { frequency, gain, phase }
  reason_to_doubt(Step { from, to }, given_of([from, to], limits))
}

test "a step is wide once it spans more than a factor of 1.3" {
  expect reason_for(1.3, 0.0625, -60.0) is none
  expect reason_for(1.301, 0.0625, -15.0) is none
  expect reason_for(1.301, 0.0625, -15.1) == :wide_gap
  expect reason_for(1.301, 0.0625, -5.1, Limits { max_turn: 20.0 }) == :wide_gap
}

test "the gain may change by 20 dB either way, and no more" {
  expect reason_for(1.1, each(0.00625, 0.625), 0.0) is none
  expect reason_for(1.1, each(0.0, 0.00624, 0.626), 0.0) == :gain_jumps
}

// Judges the step from a frequency of 1 to `spacing`, between two others that are as wide. The gain
// changes by these decibels in those two.
fn reason_between(before: F64, after: F64, spacing: F64, limits: Limits = Limits {}) -> Reason? {
  samples = List.filled_by(4, i => {
    Sample.from_decibels(spacing.powi(i - 1), [-before, 0.0, 0.0, after][i] - 40.0, 0.0)
  })

  reason_to_doubt(Step { from: samples[1], to: samples[2] }, given_of(samples, limits))
}

test "a peak or a dip may be 20 dB high, counting both sides" {
  sign = each(1.0, -1.0)
  expect reason_between(sign * 10.0, -sign * 9.9, 1.1) is none
  expect reason_between(sign * 10.0, -sign * 10.1, 1.1) == :sharp_peak
  expect reason_between(sign * 19.0, sign * 19.0, 1.1) is none
}

test "a peak needs 2 dB on each side, unless its step is wide" {
  sign = each(1.0, -1.0)
  expect reason_between(sign * 1.9, -sign * 19.0, 1.3) is none
  expect reason_between(sign * 19.0, -sign * 1.9, 1.3) is none
  expect reason_between(sign * 2.1, -sign * 19.0, 1.3) == :sharp_peak
  expect reason_between(sign * 19.0, -sign * 2.1, 1.3) == :sharp_peak
  expect reason_between(-sign * 1.0, -sign * 22.0, 1.301) == :sharp_peak
}

test "the part of a peak that's under a raised floor counts, unless the whole step is" {
  expect reason_between(15.0, -15.0, 1.1, Limits { noise_floor: 0.005 }) == :sharp_peak
  expect reason_between(10.0, -9.9, 1.1, Limits { noise_floor: 0.005 }) is none
  expect reason_between(15.0, -15.0, 1.1, Limits { noise_floor: 0.02 }) is none
}

test "the part of a peak that's under the default floor doesn't count, unless the floor is lower" {
  samples = closely([(1e-7, 0.0), (2e-6, 0.0), (2e-6, 0.0), (1e-7, 0.0)])
  step = Step { from: samples[1], to: samples[2] }
  expect reason_to_doubt(step, given_of(samples, Limits { noise_floor: each(1e-6, 1.5e-6) }))
    is none
  expect reason_to_doubt(step, given_of(samples, Limits { noise_floor: 1e-7 })) == :sharp_peak
}

test "the part of a dip that's in the noise doesn't count" {
  expect reason_between(-15.0, 15.0, 1.1, Limits { noise_floor: 0.02 }) is none

  samples = closely([(0.05, 0.0), (0.02, 0.0), (0.004, 0.0), (0.05, 0.0)])
  step = Step { from: samples[1], to: samples[2] }
  expect reason_to_doubt(step, given_of(samples)) == :sharp_peak
  expect reason_to_doubt(step, given_of(samples, Limits { noise_floor: 0.019 })) is none
}

// Judges a level step from a frequency of 1 to 1.21. On each side are two steps that are half as
// wide, and that turn by these degrees between them.
fn reason_beside(before: F64, after: F64) -> Reason? {
  rows = [(-2, -before), (-1, -before / 2.0), (0, 0.0), (2, 0.0), (3, after / 2.0), (4, after)]
  samples = rows.map(((power, phase)) => Sample { frequency: 1.1.powi(power), gain: 0.1, phase })
  step = Step { from: samples[2], to: samples[3] }
  reason_to_doubt(step, given_of(samples))
}

test "a step's sides may turn by 90° each, or by more if they go opposite ways" {
  sign = each(1.0, -1.0)
  expect reason_beside(sign * 90.001, sign * 90.001) == :turns_too_far
  expect reason_beside(sign * 90.0, sign * 120.0) is none
  expect reason_beside(sign * 120.0, sign * 90.0) is none
  expect reason_beside(sign * 120.0, -sign * 120.0) is none
}

test "a side's unwrapped phases count in full, and not the short way round" {
  expect reason_beside(-700.0, -100.0) == :turns_too_far
}
