const anything = Tolerance {
  least_gain: 0.0,
  most_gain: F64.infinity(),
  most_delay: F64.infinity(),
}

test "the gain margins are the nearest on each side of 1" {
  phases = [0.1, 9.0, 0.5, 3.0, 0.2, 4.0].map(gain_margin => PhaseCrossover {
    frequency: 1.0,
    gain_margin,
  })

  margins = margins_of([], phases, anything)
  expect margins.gain_down?.gain_margin == 0.5 and margins.gain_up?.gain_margin == 3.0
  expect margins.tolerance == Tolerance { ..anything, least_gain: 0.5, most_gain: 3.0 }
}

test "the phase margin and the delay margin may be at different crossovers" {
  slow = GainCrossover { frequency: 1.0, phase_margin: 30.0, delay_margin: 0.52 }
  fast = GainCrossover { frequency: 100.0, phase_margin: -90.0, delay_margin: 0.047 }
  margins = margins_of([slow, fast], [], anything)
  expect margins.phase == slow and margins.delay == fast
  expect margins.tolerance == Tolerance { ..anything, most_delay: 0.047 }
}

test "what's tolerable goes no further than the samples can see" {
  seen = Tolerance { least_gain: 0.5, most_gain: 2.0, most_delay: 3.0 }
  far = PhaseCrossover { frequency: 1.0, gain_margin: each(0.1, 10.0) }
  slow = GainCrossover { frequency: 0.1, phase_margin: 90.0, delay_margin: 15.7 }
  expect margins_of([slow], [far], seen).tolerance == seen
}
