import math { pi }
import ./helpers { by_octaves, steps_of }

test "a gain crossover has a phase margin and a delay margin" {
  samples = by_octaves([(2.0, -110.0), (0.5, -130.0)])
  [crossover] = gain_crossovers(samples, steps_of(samples)) else panic("there's one")
  expect crossover.frequency.is_near(2.0.sqrt(), 1e-12)
  expect crossover.phase_margin.is_near(60.0, 1e-12)
  expect crossover.delay_margin.is_near(pi / 3.0 / 2.0.sqrt(), 1e-12)
}

test "a delay goes the long way round when -1 is nearer by lead" {
  crossover = GainCrossover.at(Sample { frequency: 3.0, gain: 1.0, phase: 90.0 })
  expect crossover.phase_margin == -90.0
  expect crossover.delay_margin.is_near(pi / 2.0, 1e-12)
}

test "a sample with a gain of exactly 1 is one crossover, whether it crosses or touches" {
  samples = by_octaves([(each(0.5, 2.0), -90.0), (1.0, -90.0), (each(0.5, 2.0), -90.0)])
  expect gain_crossovers(samples, steps_of(samples)).map(found => found.frequency) == [2.0]
}

test "a sample at exactly -180° is one crossover, whether it crosses or touches" {
  samples = by_octaves([(0.5, each(-170.0, 170.0)), (0.25, -180.0), (0.1, each(-170.0, 170.0))])
  expect phase_crossovers(samples, steps_of(samples))
    == [PhaseCrossover { frequency: 2.0, gain_margin: 4.0 }]
}

test "every crossover is found, lowest first" {
  samples = by_octaves([(2.0, -170.0), (0.5, -190.0), (1.0, -180.0), (2.0, -170.0), (0.5, -190.0)])
  expected = [1.414, 4.0, 11.314].list()
  steps = steps_of(samples)
  expect gain_crossovers(samples, steps).map(found => found.frequency.round_to(3)) == expected
  expect phase_crossovers(samples, steps).map(found => found.frequency.round_to(3)) == expected
}

fn crossover_frequencies(rows: [(F64, F64)]) -> List<F64> {
  samples = by_octaves(rows)
  gain_crossovers(samples, steps_of(samples)).map(found => found.frequency)
}

test "a start is flat while it's within 1e-10 of a gain of 1, however far it lags" {
  expect crossover_frequencies([(1.0, 0.0), (1.0, each(-14.9, -15.1, -170.0)), (0.5, -175.0)])
    == [2.0]
  expect crossover_frequencies([(1.0, 0.0), (1.0 + 0.9e-10, -1.0), (1.0, -2.0), (0.5, -20.0)])
    == [4.0]
  expect crossover_frequencies([(1.0, 0.0), (1.0 + 1.1e-10, -1.0), (1.0, -2.0), (0.5, -20.0)])
    == [1.0, 4.0]
}

test "a crossover in a flat start is kept if either of its margins is smaller" {
  expect crossover_frequencies([(1.0, -9.0), (1.0, -2.0), (0.5, -20.0)]) == [1.0, 2.0]

  lagging = Sample { frequency: 1.0, gain: 1.0, phase: -9.0 }
  leading = Sample { frequency: 1.01, gain: 1.0, phase: 10.0 }
  expect gain_crossovers(
    [lagging, leading, Sample { frequency: 2.0, gain: 0.5, phase: 0.0 }],
    [],
  ).size == 2
}

test "a flat start is thinned if its phase is level or leads, too" {
  expect crossover_frequencies([(1.0, 2.0), (1.0, each(2.0, 4.0)), (0.5, 0.0)]) == [2.0]
}

test "a crossover on -1 has no margin" {
  expect GainCrossover.at(Sample { frequency: 3.0, gain: 1.0, phase: each(-180.0, 180.0) })
    == GainCrossover { frequency: 3.0, phase_margin: 0.0, delay_margin: 0.0 }
}
