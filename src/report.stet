// Applies the Nyquist criterion to samples.

import ./axis { Meetings }
import ./count { Crossing }
import ./crossovers { GainCrossover, PhaseCrossover }
import ./doubts { Doubt }
import ./ends { allows_for_the_unseen, unknown_start }
import ./faults { names_each_fault }
import ./given { Given }
import ./grazes
import ./promises { gain_crossovers_stay, is_as_tabled, is_right, is_safe }
import ./samples { Sample }
import ./smallest { Margins, Tolerance, margins_of }
import ./steps { Step }
import ./trail { Trail, follow }

pub type Verdict =
  | stable(Margins)
  | unstable(Int)  // This holds the number of unstable poles that the closed loop has.
  | undecided(List<Doubt>)

// If the verdict is undecided, the lists have just what was found where the curve was followed.
pub data Report {
  verdict: Verdict,
  // The net number of clockwise turns around -1, or none if the verdict is undecided.
  encirclements: Int?,
  crossings: List<Crossing>,
  gain_crossovers: List<GainCrossover>,
  phase_crossovers: List<PhaseCrossover>,
}

// Judges the loop that the rows make once the delay is added.
pub fn judge(given: Given) -> Report {
  claim is_right(result, given)

  // With no delay, a sweep's million rows aren't copied.
  if given.dead_time.delay == 0.0 { return judge_samples(given.rows, given) }
  judge_samples(given.rows.map(row => given.dead_time.delayed_row(row)), given)
}

fn judge_samples(samples: [Sample], given: Given) -> Report {
  proved require identical(samples, given.samples())
  claim is_right(result, given)

  Given { poles, limits, period, .. } = given
  Trail { steps, doubts: step_doubts } = follow(given)
  settled_start = ends.start(samples, poles.integrators, limits)
  start = settled_start else unknown_start
  audible = samples.filter(sample => not limits.is_quiet(sample))
  gain_crossovers = crossovers.gain_crossovers(audible, steps)
  Meetings { crossings, phase_crossovers, unlisted } =
    axis.meetings(start, audible, steps, axis.closing_passage(samples, limits, period))

  turns = count.encirclements(crossings)
  closed_poles = turns + poles.unstable
  doubts = step_doubts + ends.doubts_on(samples, settled_start is not none, limits, period)
  prove names_each_fault(doubts, given)
  verdict: Verdict = if not doubts.is_empty() {
    :undecided(doubts)
  } else if closed_poles < 0 {
    high = samples[samples.size - 1].frequency
    :undecided([Doubt { low: samples[0].frequency, high, reason: :impossible_count }])
  } else if closed_poles > 0 {
    :unstable(closed_poles)
  } else {
    room = room_left(samples, steps, start.expected_crossovers(samples) + unlisted, given)
    found = margins_of(gain_crossovers, phase_crossovers, room)
    prove allows_for_the_unseen(found.tolerance, samples, poles.integrators, limits, period)
    :stable(found.with_periods(period))
  }

  encirclements: Int? = if verdict is :undecided(_) { none } else { turns }
  report = Report { verdict, encirclements, crossings, gain_crossovers, phase_crossovers }
  proof gain_crossovers_stay(report, given)
  report
}

// Returns the tolerance that's left by what a report doesn't list: the curve beyond the samples and
// in the noise, the crossovers that may lie between two samples, and those that are `unlisted`.
// None of these is a margin, since a margin belongs to a listed crossover.
fn room_left(
  samples: [Sample],
  steps: [Step],
  unlisted: [PhaseCrossover],
  given: Given,
) -> Tolerance {
  claim allows_for_the_unseen(result, samples, given.poles.integrators, given.limits, given.period)

  Given { poles, limits, period, .. } = given
  grazed = grazes.find(steps, samples, limits.noise_floor)
  seen = ends.seen_tolerance(samples, poles.integrators, limits, period)
  seen.short_of(grazed.gains, grazed.phases + unlisted)
}

// Takes the report on a sweep's samples, and withdraws its verdict if they stop short of `high`.
pub fn for_sweep(take tabled: Report, swept: [Sample], high: F64) -> Report {
  claim is_as_tabled(result, tabled, swept, high)
  claim every given: Given {
    if is_safe(tabled, given) { is_safe(result, given) }
  }

  reached = swept[swept.size - 1].frequency
  if reached < high { cut_short(tabled, reached, high) } else { tabled }
}

// Withdraws any verdict, since a sweep stopped at `reached` and has yet to see the rest of its
// band.
fn cut_short(report: Report, reached: F64, high: F64) -> Report {
  claim result.verdict is :undecided(doubts) and doubts.size > 0 and result.encirclements is none
  claim result.verdict is :undecided(doubts) and any doubt in doubts {
    identical(doubt, Doubt { low: reached, high, reason: :out_of_samples })
  }

  claim keeps_step_doubts(report.verdict, result.verdict)

  var doubts = List<Doubt>()
  if report.verdict is :undecided(found) {
    // These two are about a curve that has come to its end.
    doubts = found.filter(doubt => doubt.reason is not :unsettled_end | :impossible_count)
  }

  doubts.push(Doubt { low: reached, high, reason: :out_of_samples })
  Report { ..report, verdict: :undecided(doubts), encirclements: none }
}

spec fn keeps_step_doubts(before: Verdict, after: Verdict) -> Bool {
  :undecided(kept) = after else return false
  :undecided(found) = before else return true
  every doubt in found {
    doubt.reason is :unsettled_end | :impossible_count
      or any same in kept { identical(same, doubt) }
  }
}
