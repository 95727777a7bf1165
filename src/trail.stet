// Follows the curve from step to step, and names the bands in which that can't be done.

import ./doubts { Doubt, add_band }
import ./faults {
  blames_a_step, clear_steps, has_fault, is_audible, is_deserved, is_faultless, names_each_far_turn,
  names_each_fault,
}
import ./given { Given }
import ./rules { reason_to_doubt }
import ./samples { rises_throughout }
import ./steps { Step, steps_between }

// The steps that can be followed, apart from those in the noise, and the bands that can't. The
// steps have the delay in them.
pub data Trail { steps: List<Step>, doubts: List<Doubt> }

pub fn follow(given: Given) -> Trail {
  claim names_each_far_turn(result.doubts, given)
  claim names_each_fault(result.doubts, given)
  claim every doubt in result.doubts { is_deserved(doubt, given) }
  claim every doubt in result.doubts { blames_a_step(doubt.reason) }
  claim identical(result.steps, clear_steps(given))

  Given { rows, limits, dead_time, .. } = given
  proof rises_throughout(rows)
  var steps = List<Step>(), doubts = List<Doubt>()
  for i in 1..rows.size {
    invariant every j in 1..i {
      is_faultless(Step { from: rows[j - 1], to: rows[j] }, given) or any doubt in doubts {
        doubt.low <= rows[j - 1].frequency and rows[j].frequency <= doubt.high
      }
    }

    invariant every doubt in doubts { blames_a_step(doubt.reason) }
    invariant every doubt in doubts { is_deserved(doubt, given) }
    invariant identical(
      steps,
      steps_between(rows)[..i - 1]
        .filter(step => is_audible(step, limits) and is_faultless(step, given))
        .map(step => dead_time.delayed_step(step)),
    )

    step = Step { from: rows[i - 1], to: rows[i] }
    if reason_to_doubt(step, given) is some(reason) {
      band = Doubt { low: step.from.frequency, high: step.to.frequency, reason }
      proof deserves_its_band(band, i, doubts, given)
      add_band(edit doubts, band)
    } else if not limits.is_quiet_step(step) {
      steps.push(dead_time.delayed_step(step))
    }
  }

  Trail { steps, doubts }
}

// A step at fault deserves a band of its own, and so does one that carries on an earlier band.
proof fn deserves_its_band(band: Doubt, i: Int, doubts: [Doubt], given: Given) {
  spec rows = given.rows

  require 1 <= i < rows.size
  require band.low == rows[i - 1].frequency and band.high == rows[i].frequency
  require has_fault(Step { from: rows[i - 1], to: rows[i] }, band.reason, given)
  require every doubt in doubts { is_deserved(doubt, given) }

  claim is_deserved(band, given)
  claim if doubts.last() is some(last) and last.reason == band.reason and last.high == band.low {
    is_deserved(Doubt { ..last, high: band.high }, given)
  }

  rises_throughout(rows)
}
