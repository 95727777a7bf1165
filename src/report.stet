// Applies the Nyquist criterion to samples.

import ./count { Crossing, net_clockwise }
import ./crossovers { GainCrossover, PhaseCrossover }
import ./doubts { Doubt, Limits, follow, names_each_far_turn }
import ./ends { Start }
import ./samples { Sample, is_ascending }
import ./smallest { Margins, are_smallest, margins_of, stops_short }

// What the response can't show about the open loop.
pub data Poles {
  // How many poles have a positive real part. A complex pair is two.
  unstable: Size,
  // How many poles are at the origin, less any zeros there. They don't count as unstable.
  integrators: Int = 0,
}

pub type Verdict =
  | stable(Margins)
  | unstable(Int)  // This holds the number of unstable poles that the closed loop has.
  | undecided(List<Doubt>)

// If the verdict is undecided, the lists have just what was found where the curve was followed.
pub data Report {
  verdict: Verdict,
  // The net number of clockwise turns around -1, or none if the verdict is undecided.
  encirclements: Int?,
  crossings: List<Crossing>,
  gain_crossovers: List<GainCrossover>,
  phase_crossovers: List<PhaseCrossover>,
}

// Says that the count is backed by the crossings, and the verdict by the count.
pub spec fn is_backed(report: Report, poles: Poles) -> Bool {
  turns = net_clockwise(report.crossings)
  is_counted = report.encirclements is some(counted) and counted == turns
  match report.verdict {
    :stable(_) => is_counted and turns + poles.unstable == 0
    :unstable(closed) => is_counted and closed == turns + poles.unstable and closed > 0
    :undecided(doubts) => report.encirclements is none and doubts.size > 0
  }
}

// Says that a stable loop's margins are the smallest over the crossovers in its report.
pub spec fn has_smallest_margins(report: Report) -> Bool {
  :stable(margins) = report.verdict else return true
  are_smallest(margins, report.gain_crossovers, report.phase_crossovers)
    and stops_short(margins.tolerance, report.gain_crossovers, report.phase_crossovers)
}

// Says that there's no verdict if neighboring samples turn too far, and that their band is named.
pub spec fn refuses_far_turns(verdict: Verdict, samples: [Sample], limits: Limits) -> Bool {
  match verdict {
    :undecided(doubts) => names_each_far_turn(doubts, samples, limits)
    :stable(_) | :unstable(_) => names_each_far_turn([], samples, limits)
  }
}

pub fn judge(samples: [Sample], poles: Poles, limits: Limits) -> Report {
  proved require samples.size >= 2, is_ascending(samples)
  claim is_backed(result, poles), has_smallest_margins(result)
  claim refuses_far_turns(result.verdict, samples, limits)

  low = samples[0].frequency
  high = samples[samples.size - 1].frequency
  trail = follow(samples, limits)
  found_start = ends.start(samples, poles.integrators, limits)
  start = found_start else Start { passages: 0, gain: 0.0 }  // This adds nothing to the lists.
  end_gain = ends.gain_past_the_end(samples, limits)

  crossings = count.crossings(start, trail.steps)
  turns = count.encirclements(crossings)
  closed_poles = turns + poles.unstable

  var doubts = trail.doubts
  if found_start is none {
    doubts.push(Doubt { low: 0.0, high: low, reason: :unsettled_start })
  }

  if end_gain >= 1.0 {
    doubts.push(Doubt { low: high, high: F64.infinity(), reason: :unsettled_end })
  }

  if doubts.is_empty() and closed_poles < 0 {
    doubts.push(Doubt { low, high, reason: :impossible_count })
  }

  audible = samples.filter(sample => not limits.is_quiet(sample))
  gain_crossovers = crossovers.gain_crossovers(audible, trail.steps)
  phase_crossovers = start.phase_crossovers() + crossovers.phase_crossovers(audible, trail.steps)

  encirclements: Int? = if doubts.is_empty() { turns } else { none }
  verdict: Verdict = if not doubts.is_empty() {
    :undecided(doubts)
  } else if closed_poles > 0 {
    :unstable(closed_poles)
  } else {
    seen = ends.seen_tolerance(samples, poles.integrators, limits)
    :stable(margins_of(gain_crossovers, phase_crossovers, seen))
  }

  Report { verdict, encirclements, crossings, gain_crossovers, phase_crossovers }
}

// Withdraws any verdict, since a sweep stopped at `reached` and has yet to see the rest of its
// band.
pub fn cut_short(report: Report, reached: F64, high: F64) -> Report {
  claim result.verdict is :undecided(doubts) and doubts.size > 0 and result.encirclements is none

  var doubts = List<Doubt>()
  if report.verdict is :undecided(found) {
    // These two are about a curve that has come to its end.
    doubts = found.filter(doubt => doubt.reason is not :unsettled_end | :impossible_count)
  }

  doubts.push(Doubt { low: reached, high, reason: :out_of_samples })
  Report { ..report, verdict: :undecided(doubts), encirclements: none }
}
