// Applies the Nyquist criterion to samples.

import ./count { Crossing }
import ./crossovers { GainCrossover, PhaseCrossover }
import ./doubts { Doubt }
import ./ends { Start, allows_for_the_unseen, reaches_the_end }
import ./faults { names_each_fault }
import ./given { Given }
import ./grazes
import ./periods { end_frequency, is_at_the_end }
import ./promises { gain_crossovers_stay, is_as_tabled, is_right, is_safe }
import ./samples { Sample }
import ./smallest { Margins, margins_of }
import ./trail { follow }

pub type Verdict =
  | stable(Margins)
  | unstable(Int)  // This holds the number of unstable poles that the closed loop has.
  | undecided(List<Doubt>)

// If the verdict is undecided, the lists have just what was found where the curve was followed.
pub data Report {
  verdict: Verdict,
  // The net number of clockwise turns around -1, or none if the verdict is undecided.
  encirclements: Int?,
  crossings: List<Crossing>,
  gain_crossovers: List<GainCrossover>,
  phase_crossovers: List<PhaseCrossover>,
}

// Judges the loop that the rows make once the delay is added.
pub fn judge(given: Given) -> Report {
  claim is_right(result, given)

  Given { rows, poles, limits, period, dead_time, .. } = given

  // With no delay, a sweep's million samples aren't copied.
  delayed_rows: List<Sample> = if dead_time.delay == 0.0 {
    []
  } else {
    rows.map(row => dead_time.delayed_row(row))
  }

  samples: [Sample] = if dead_time.delay == 0.0 { rows } else { delayed_rows }
  prove identical(samples, given.samples())

  low = samples[0].frequency
  high = samples[samples.size - 1].frequency
  followed = follow(given)
  found_start = ends.start(samples, poles.integrators, limits)
  start = found_start else Start { passages: 0, gain: 0.0 }  // This adds nothing to the lists.
  closing = ends.closing_passage(samples, limits, period)

  // The last step leads into a closing passage, so what it passes on the way isn't listed again.
  is_led_in = closing is not none and followed.steps.last()?.to.frequency == high
  inner_steps = followed.steps[..followed.steps.size - if is_led_in { 1 } else { 0 }]

  crossings = count.crossings(start, inner_steps, closing)
  turns = count.encirclements(crossings)
  closed_poles = turns + poles.unstable

  spec step_doubts = followed.doubts
  var doubts = followed.doubts
  if found_start is none {
    doubts.push(Doubt { low: 0.0, high: low, reason: :unsettled_start })
  }

  if not ends.has_settled_end(samples, limits, period) {
    is_whole = is_at_the_end(samples[samples.size - 1], period)
    prove is_whole == reaches_the_end(samples, period)
    open_until = if is_whole { high } else { end_frequency(period) }
    doubts.push(Doubt { low: high, high: open_until, reason: :unsettled_end })
  }

  if doubts.is_empty() and closed_poles < 0 {
    doubts.push(Doubt { low, high, reason: :impossible_count })
  }

  // The steps' doubts are all still there. Saying so keeps the proof quick.
  prove doubts.size >= step_doubts.size
  prove every i, doubt in step_doubts { identical(doubts[i], doubt) }
  prove names_each_fault(doubts, given)

  audible = samples.filter(sample => not limits.is_quiet(sample))
  gain_crossovers = crossovers.gain_crossovers(audible, followed.steps)
  at_end: List<PhaseCrossover> = if closing is some(end) {
    [PhaseCrossover.at(end.point)]
  } else {
    []
  }

  phase_crossovers = start.phase_crossovers()
    + crossovers.phase_crossovers(audible[..audible.size - at_end.size], inner_steps)
    + at_end

  encirclements: Int? = if doubts.is_empty() { turns } else { none }
  verdict: Verdict = if not doubts.is_empty() {
    :undecided(doubts)
  } else if closed_poles > 0 {
    :unstable(closed_poles)
  } else {
    seen = ends.seen_tolerance(samples, poles.integrators, limits, period)
    grazed = grazes.find(followed.steps, samples, limits.noise_floor)
    on_the_way_in = crossovers.phase_crossovers([], followed.steps[inner_steps.size..])
    unlisted = start.expected_crossovers(samples) + grazed.phases + on_the_way_in
    clear = margins_of(grazed.gains, unlisted, seen).tolerance
    found = margins_of(gain_crossovers, phase_crossovers, clear)
    prove allows_for_the_unseen(clear, samples, poles.integrators, limits, period)
    prove allows_for_the_unseen(found.tolerance, samples, poles.integrators, limits, period)
    whole_periods = period.map(time => periods.short_of(found.tolerance.most_delay, time))
    :stable(Margins { ..found, whole_periods })
  }

  report = Report { verdict, encirclements, crossings, gain_crossovers, phase_crossovers }
  proof gain_crossovers_stay(report, given)
  report
}

// Takes the report on a sweep's samples, and withdraws its verdict if they stop short of `high`.
pub fn for_sweep(take tabled: Report, swept: [Sample], high: F64) -> Report {
  claim is_as_tabled(result, tabled, swept, high)
  claim every given: Given {
    if is_safe(tabled, given) { is_safe(result, given) }
  }

  reached = swept[swept.size - 1].frequency
  if reached < high { cut_short(tabled, reached, high) } else { tabled }
}

// Withdraws any verdict, since a sweep stopped at `reached` and has yet to see the rest of its
// band.
fn cut_short(report: Report, reached: F64, high: F64) -> Report {
  claim result.verdict is :undecided(doubts) and doubts.size > 0 and result.encirclements is none
  claim result.verdict is :undecided(doubts) and any doubt in doubts {
    identical(doubt, Doubt { low: reached, high, reason: :out_of_samples })
  }

  claim keeps_step_doubts(report.verdict, result.verdict)

  var doubts = List<Doubt>()
  if report.verdict is :undecided(found) {
    // These two are about a curve that has come to its end.
    doubts = found.filter(doubt => doubt.reason is not :unsettled_end | :impossible_count)
  }

  doubts.push(Doubt { low: reached, high, reason: :out_of_samples })
  Report { ..report, verdict: :undecided(doubts), encirclements: none }
}

spec fn keeps_step_doubts(before: Verdict, after: Verdict) -> Bool {
  :undecided(kept) = after else return false
  :undecided(found) = before else return true
  every doubt in found {
    doubt.reason is :unsettled_end | :impossible_count
      or any same in kept { identical(same, doubt) }
  }
}
