import margins { Doubt, Limits, Poles, Sample }
import ./helpers { doubts_in, no_poles, one_integrator, table_of }
import ./loops { Design, three_lags }

test "too much gain makes three lags circle -1 twice" {
  calm = margins.of_table(table_of(0.01, 100.0, 50, s => three_lags(4.0, s)), no_poles)
  expect calm.verdict is :stable(_) and calm.encirclements == 0 and calm.crossings.is_empty()

  wild = margins.of_table(table_of(0.01, 100.0, 50, s => three_lags(16.0, s)), no_poles)
  expect wild.verdict is :unstable(2) and wild.encirclements == 2
  expect wild.crossings.map(crossing => crossing.frequency.round_to(2)) == [-1.73, 1.73]
}

test "an unstable plant needs a counterclockwise turn" {
  held = margins.of_table(table_of(0.01, 100.0, 20, s => 2 / (s - 1)), Poles { unstable: 1 })
  expect held.verdict is :stable(_) and held.encirclements == -1
  expect held.phase_crossovers.map(found => (found.frequency, found.gain_margin.round_to(3)))
    == [(0.0, 0.5)]

  weak = margins.of_table(table_of(0.01, 100.0, 20, s => 0.5 / (s - 1)), Poles { unstable: 1 })
  expect weak.verdict is :unstable(1) and weak.encirclements == 0
}

test "any number of integrators is counted, with a gain of either sign" {
  // The closed loop's poles are the roots of (s + pole)(s + 1)^(integrators - 1).
  integrators = each(1..=8)
  pole = each(0.5, -0.5)
  rows = table_of(0.001, 1000.0, 100, s => {
    var closed_over_open = (s + pole) / s
    for _ in 1..integrators { closed_over_open = closed_over_open * (s + 1) / s }
    closed_over_open - 1
  })

  report = margins.of_table(rows, Poles { unstable: 0, integrators })
  expect report.encirclements == if pole > 0.0 { 0 } else { 1 }
}

test "a count that the stated poles can't explain gives no verdict" {
  report = margins.of_table(table_of(0.01, 100.0, 20, s => 2 / (s - 1)), no_poles)
  expect doubts_in(report) == [Doubt { low: 0.01, high: 100.0, reason: :impossible_count }]
  expect report.encirclements is none
}

test "a table that stops short says which end to extend" {
  expect doubts_in(margins.of_table(table_of(1.0, 100.0, 50, s => three_lags(4.0, s)), no_poles))
    == [Doubt { low: 0.0, high: 1.0, reason: :unsettled_start }]
  expect doubts_in(margins.of_table(table_of(0.01, 1.0, 50, s => three_lags(16.0, s)), no_poles))
    == [Doubt { low: 1.0, high: F64.infinity(), reason: :unsettled_end }]
}

test "the steps' doubts come first, then the start's, and then the end's" {
  rows = [(1.0, -45.0), (1.1, -45.0), (1.2, -135.0)].map(((frequency, phase)) => Sample {
    frequency,
    gain: 4.0,
    phase,
  })

  expect doubts_in(margins.of_table(rows, no_poles)) == [
    Doubt { low: 1.1, high: 1.2, reason: :turns_too_far },
    Doubt { low: 0.0, high: 1.0, reason: :unsettled_start },
    Doubt { low: 1.2, high: F64.infinity(), reason: :unsettled_end },
  ]
}

test "a table is judged by the caller's max_turn" {
  // The phase falls by 70° between the frequencies 13 and 14.
  rows = List.filled_by(20, i => Sample {
    frequency: F64(i + 4),
    gain: 0.1,
    phase: if i < 10 { 0.0 } else { -70.0 },
  })

  expect margins.of_table(rows, no_poles, Limits { max_turn: 70.0 }).verdict is :stable(_)
  expect doubts_in(margins.of_table(rows, no_poles, Limits { max_turn: 69.9 }))
    == [Doubt { low: 13.0, high: 14.0, reason: :turns_too_far }]

  gentle = rows.map(row => Sample { ..row, phase: row.phase / 10.0 })
  expect margins.of_table(gentle, no_poles).verdict is :stable(_)
  expect doubts_in(margins.of_table(gentle, no_poles, Limits { max_turn: 6.9 }))
    == [Doubt { low: 13.0, high: 14.0, reason: :turns_too_far }]
}

type LowDensity = Int where 1 <= it <= 30

test "a table of any density gives the true verdict or none" (design: Design, density: LowDensity) {
  model = design.loop_of()
  report = margins.of_table(table_of(1e-5, 1e5, density, s => model.at(s)), model.poles)
  match report.verdict {
    :stable(_) => expect design.closed_unstable() == 0
    :unstable(closed) => expect closed == design.closed_unstable()
    :undecided(doubts) => expect doubts.all(doubt => doubt.reason != :impossible_count)
  }
}

test "any numbers at all are judged or refused" (rows: List<Sample>, poles: Poles) {
  report = margins.of_table(rows, poles) catch _ { return }
  expect rows.all(row => row.frequency > 0.0 and row.gain >= 0.0 and row.phase.is_finite())
  expect report.phase_crossovers.all(found => found.gain_margin > 0.0)
}

test "a lap in unwrapped phases is named, even if they span less than 360°" {
  // The gain shows nothing of this lap. By Routh's test, the closed loop has two unstable poles.
  rows = table_of(0.01, 100.0, 20, s => 9 / s * (s * s - 0.012 * s + 9) / (s * s + 0.012 * s + 9))
    .map(row => if row.frequency > 3.0 { Sample { ..row, phase: row.phase - 360.0 } } else { row })
  [doubt] = doubts_in(margins.of_table(rows, one_integrator)) else panic("there's one doubt")
  expect doubt.reason == :turns_too_far and 2.8 < doubt.low < 3.0 < doubt.high < 3.2
}

// Returns a level table with these phases before and after the step from 13 to 14.
fn with_jump(before: F64, after: F64) -> List<Sample> {
  List.filled_by(20, i => Sample {
    frequency: F64(i + 4),
    gain: 0.1,
    phase: if i < 10 { before } else { after },
  })
}

test "a far jump in the phases is named, unless it could be a wrap" {
  before = 180 * each(-3..=3) + each(-10, 0, 10)
  jump = each(61, 180, 299, 300, 350, 360, 361, 362, 720)
  after = before + each(-jump, jump)

  // Wrapped phases lie in one range of 360°, which holds 0 and may have been rounded outward.
  could_wrap = 300 <= jump <= 360 and before.abs() <= 361 and after.abs() <= 361
  expect doubts_in(margins.of_table(with_jump(F64(before), F64(after)), no_poles))
    == if could_wrap { [] } else { [Doubt { low: 13.0, high: 14.0, reason: :turns_too_far }] }
}
