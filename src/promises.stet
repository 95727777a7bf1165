// Specifies what the calls in margins.stet promise of a report. This is kept apart from the code
// that makes the report, so that one slip can't change both.

import ./axis
import ./count { Crossing, are_the_crossings, net_clockwise }
import ./crossovers { PhaseCrossover, are_the_gain_crossovers, are_the_phase_crossovers }
import ./doubts { Doubt }
import ./ends { Start, allows_for_the_unseen, is_end_settled, reaches_the_end }
import ./faults { clear_steps, is_deserved, names_each_far_turn, names_each_fault }
import ./given { Given, Poles }
import ./periods { are_the_most_short_of, end_frequency }
import ./report { Report, Verdict }
import ./samples { Sample }
import ./smallest { are_smallest, stops_short }
import ./steps { Passage, Step, steps_between }

// All six calls promise this. The first three parts are SPEC.md's rules.
pub spec fn is_safe(report: Report, given: Given) -> Bool {
  is_backed(report, given.poles)
    and has_smallest_margins(report)
    and refuses_far_turns(report.verdict, given)
    and rests_on_a_signal(report.verdict, given)
}

// Each call for a table promises this.
pub spec fn is_right(report: Report, given: Given) -> Bool {
  is_safe(report, given)
    and has_the_right_doubts(report, given)
    and doubts_a_quiet_start(report.verdict, given)
    and lists_all_it_can(report, given)
    and promises_only_the_seen(report.verdict, given)
    and counts_whole_periods(report.verdict, given.period)
    and stays_below_the_end(report.verdict, given)
    and moves_no_gain_crossover(report, given.rows)
}

// Each call for a function promises this. A sweep that gets to `high` is judged just as a table of
// its samples is, and one that doesn't gets no verdict.
pub spec fn is_as_tabled(report: Report, tabled: Report, swept: [Sample], high: F64) -> Bool {
  last = swept.last() else return false
  if last.frequency < high { report.verdict is :undecided(_) } else { identical(report, tabled) }
}

// Says that the count is backed by the crossings, and the verdict by the count.
pub spec fn is_backed(report: Report, poles: Poles) -> Bool {
  turns = net_clockwise(report.crossings)
  is_counted = report.encirclements is some(counted) and counted == turns
  match report.verdict {
    :stable(_) => is_counted and turns + poles.unstable == 0
    :unstable(closed) => is_counted and closed == turns + poles.unstable and closed > 0
    :undecided(doubts) => report.encirclements is none and doubts.size > 0
  }
}

// Says that a stable loop's margins are the smallest over the crossovers in its report.
pub spec fn has_smallest_margins(report: Report) -> Bool {
  :stable(margins) = report.verdict else return true
  are_smallest(margins, report.gain_crossovers, report.phase_crossovers)
    and stops_short(margins.tolerance, report.gain_crossovers, report.phase_crossovers)
}

// Says that there's no verdict if neighboring samples turn too far, and that their band is named.
pub spec fn refuses_far_turns(verdict: Verdict, given: Given) -> Bool {
  match verdict {
    :undecided(doubts) => names_each_far_turn(doubts, given)
    :stable(_) | :unstable(_) => names_each_far_turn([], given)
  }
}

// Says that there's no verdict unless some sample is above the noise.
pub spec fn rests_on_a_signal(verdict: Verdict, given: Given) -> Bool {
  verdict is :undecided(_) or any row in given.rows { row.gain > given.limits.noise_floor }
}

// Says that there's a doubt for each step that's at fault and each end that hasn't settled, and
// that every doubt is true of its whole band. So samples with no such fault get a verdict, if their
// count is possible.
pub spec fn has_the_right_doubts(report: Report, given: Given) -> Bool {
  Given { poles, limits, period, .. } = given
  samples = given.samples()
  low = samples.first()?.frequency else return false
  high = samples.last()?.frequency else return false
  doubts: [Doubt] = if report.verdict is :undecided(found) { found } else { [] }
  is_start_open = ends.start(samples, poles.integrators, limits) is none
  is_end_open = not is_end_settled(samples, limits, period)
  open_until = if reaches_the_end(samples, period) { high } else { end_frequency(period) }
  names_each_fault(doubts, given)
    and (if is_start_open {
      any doubt in doubts { doubt.reason is :unsettled_start }
    })
    and (if is_end_open {
      any doubt in doubts { doubt.reason is :unsettled_end }
    })
    and every doubt in doubts {
      match doubt.reason {
        :turns_too_far | :near_minus_one | :gain_jumps | :wide_gap | :sharp_peak =>
          is_deserved(doubt, given)
        :unsettled_start => is_start_open and doubt.low == 0.0 and doubt.high == low
        :unsettled_end => is_end_open and doubt.low == high and identical(doubt.high, open_until)
        :impossible_count => doubts.size == 1
          and names_each_fault([], given)
          and net_clockwise(report.crossings) + poles.unstable < 0
          and doubt.low == low
          and doubt.high == high
        :out_of_samples => false
      }
    }
}

// Says that a start in the noise is doubted, except where zeros at the origin are stated and the
// curve is seen to rise out of it.
pub spec fn doubts_a_quiet_start(verdict: Verdict, given: Given) -> Bool {
  Given { rows, limits, .. } = given
  first = rows.first() else return false
  if not (first.gain <= limits.noise_floor) { return true }

  rises = any row in rows { not (row.gain <= limits.noise_floor) }
  is_doubted = verdict is :undecided(doubts)
    and any doubt in doubts { doubt.reason is :unsettled_start }

  is_doubted == not (given.poles.integrators < 0 and rises)
}

// Says that the report lists what the curve does at its start, at each sample that's above the
// noise, and in each step that can be followed.
pub spec fn lists_all_it_can(report: Report, given: Given) -> Bool {
  Given { poles, limits, period, .. } = given
  samples = given.samples()
  start = ends.start(samples, poles.integrators, limits) else Start { passages: 0, gain: 0.0 }
  audible = samples.filter(sample => not (sample.gain <= limits.noise_floor))
  steps = clear_steps(given)
  closing = axis.closing_passage(samples, limits, period)
  are_the_gain_crossovers(report.gain_crossovers, audible, steps)
    and are_the_meetings(report.crossings, report.phase_crossovers, start, audible, steps, closing)
}

// Says that these are the crossings and the phase crossovers of the start, the samples and the
// steps. A closing passage stands for the last sample and the last step.
pub spec fn are_the_meetings(
  crossings: [Crossing],
  phases: [PhaseCrossover],
  start: Start,
  audible: [Sample],
  steps: [Step],
  closing: Passage?,
) -> Bool {
  at_zero = start.phase_crossovers()
  at_end: [PhaseCrossover] = if closing is some(end) { [PhaseCrossover.at(end.point)] } else { [] }
  inner_samples = if closing is none { audible } else { audible[..max(audible.size - 1, 0)] }
  inner_steps = if closing is some(end) and steps.last()?.to.frequency == end.point.frequency {
    steps[..steps.size - 1]
  } else {
    steps
  }

  inner_end = phases.size - at_end.size
  are_the_crossings(crossings, start, inner_steps, closing)
    and at_zero.size <= inner_end
    and identical(phases[..at_zero.size], at_zero)
    and are_the_phase_crossovers(phases[at_zero.size..inner_end], inner_samples, inner_steps)
    and identical(phases[inner_end..], at_end)
}

// Says that a stable loop's tolerance goes no further than the samples can show.
pub spec fn promises_only_the_seen(verdict: Verdict, given: Given) -> Bool {
  :stable(margins) = verdict else return true
  Given { poles, limits, period, .. } = given
  allows_for_the_unseen(margins.tolerance, given.samples(), poles.integrators, limits, period)
}

// Says that a stable loop is told its whole periods of delay just if it has a period, and that they
// follow from its tolerance.
pub spec fn counts_whole_periods(verdict: Verdict, period: F64?) -> Bool {
  :stable(margins) = verdict else return true
  time = period else return margins.whole_periods is none
  margins.whole_periods is some(found)
    and are_the_most_short_of(found, margins.tolerance.most_delay, time)
}

// Says that no band goes above the end of the curve, unless a sample does.
pub spec fn stays_below_the_end(verdict: Verdict, given: Given) -> Bool {
  :undecided(doubts) = verdict else return true
  every doubt in doubts {
    not (doubt.high > end_frequency(given.period))
      or any row in given.rows { row.frequency == doubt.high }
  }
}

// Says that each gain crossover is at a frequency where these rows, which have no delay in them,
// have a gain of 1 or pass it.
pub spec fn moves_no_gain_crossover(report: Report, rows: [Sample]) -> Bool {
  every found in report.gain_crossovers {
    (any row in rows {
      row.gain == 1.0 and identical(found.frequency, row.frequency)
    })
      or any step in steps_between(rows) {
        step.at_unit_gain() is some(point) and identical(found.frequency, point.frequency)
      }
  }
}

// Where a step's gain passes 1 depends only on its frequencies and gains, which a delay keeps.
pub proof fn gain_crossovers_stay(report: Report, given: Given) {
  require lists_all_it_can(report, given)
  claim moves_no_gain_crossover(report, given.rows)

  prove every step in steps_between(given.rows) {
    if given.dead_time.delayed_step(step).at_unit_gain() is some(delayed_point) {
      step.at_unit_gain() is some(point) and identical(delayed_point.frequency, point.frequency)
    }
  }

  prove every clear in clear_steps(given) {
    any step in steps_between(given.rows) { identical(clear, given.dead_time.delayed_step(step)) }
  }
}
