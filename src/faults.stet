// Specifies when a step is at fault, and which doubts that calls for. This is kept apart from
// rules.stet, and has its own numbers, so that one slip can't change both.

import ./doubts { Doubt, Reason }
import ./given { Given }
import ./limits { Limits }
import ./sides { turn_between }
import ./steps { Step, steps_between }

// Says that this reason is true of a step. The numbers are those of NOTES.md.
pub spec fn has_fault(step: Step, reason: Reason, given: Given) -> Bool {
  opaque
  Step { from, to } = step
  Given { rows, phases, limits, dead_time, .. } = given
  spacing = to.frequency / from.frequency
  if not is_audible(step, limits) { return reason is :wide_gap and spacing > 2.01 }

  delayed_step = dead_time.delayed_step(step)
  given_turn = step.turn().abs()
  delayed_turn = dead_time.delayed_turn(step).abs()
  turn_around_minus_one = delayed_step.turn_around_minus_one().abs()
  match reason {
    :turns_too_far => given_turn > limits.max_turn
      or delayed_turn > limits.max_turn
      or (phases is :unwrapped and (to.phase - from.phase).abs() > limits.max_turn)
      or {
        before = turn_between(from.frequency / spacing, from.frequency, rows, limits, phases)
        after = turn_between(to.frequency, to.frequency * spacing, rows, limits, phases)
        most = 90.0 + 1e-9
        (before > most and after > most) or (before < -most and after < -most)
      }
    :near_minus_one => turn_around_minus_one > limits.max_turn
      or delayed_step.from.seen_from_minus_one().abs() < 1e-9
      or delayed_step.to.seen_from_minus_one().abs() < 1e-9
    :gain_jumps => to.gain > from.gain * 10.0 or from.gain > to.gain * 10.0
    :wide_gap => spacing > 2.01
      or (spacing > 1.3
        and max(max(given_turn, delayed_turn), turn_around_minus_one) > 0.25 * limits.max_turn)
    :sharp_peak => {
      bend = sides.around(step, rows, limits.noise_floor).gain()
      uncut = sides.around(step, rows, 1e-6).gain()
      (bend.height().abs() > 20.0 and (spacing > 1.3 or bend.reverses_by(2.0)))
        or (limits.noise_floor > 1e-6
          and uncut.height() > 20.0
          and (spacing > 1.3 or uncut.reverses_by(2.0)))
    }
    :unsettled_start | :unsettled_end | :out_of_samples | :impossible_count => false
  }
}

pub spec fn is_faultless(step: Step, given: Given) -> Bool {
  not (has_fault(step, :turns_too_far, given)
    or has_fault(step, :near_minus_one, given)
    or has_fault(step, :gain_jumps, given)
    or has_fault(step, :wide_gap, given)
    or has_fault(step, :sharp_peak, given))
}

pub spec fn is_audible(step: Step, limits: Limits) -> Bool {
  not (step.from.gain <= limits.noise_floor and step.to.gain <= limits.noise_floor)
}

pub spec fn blames_a_step(reason: Reason) -> Bool {
  reason is :turns_too_far | :near_minus_one | :gain_jumps | :wide_gap | :sharp_peak
}

// Says that a step above the noise turns by more than `max_turn`, around the origin or around -1.
// It may be doubted for either `turns_too_far` or `near_minus_one`.
pub spec fn exceeds_max_turn(step: Step, given: Given) -> Bool {
  Given { limits, dead_time, .. } = given
  (step.from.gain > limits.noise_floor or step.to.gain > limits.noise_floor)
    and (step.turn().abs() > limits.max_turn
      or dead_time.delayed_turn(step).abs() > limits.max_turn
      or dead_time.delayed_step(step).turn_around_minus_one().abs() > limits.max_turn)
}

// Says that wherever neighboring samples turn too far, one of the doubts about steps has both in
// its band.
pub spec fn names_each_far_turn(doubts: [Doubt], given: Given) -> Bool {
  every i in 1..given.rows.size {
    if exceeds_max_turn(Step { from: given.rows[i - 1], to: given.rows[i] }, given) {
      any doubt in doubts {
        blames_a_step(doubt.reason)
          and doubt.low <= given.rows[i - 1].frequency
          and given.rows[i].frequency <= doubt.high
      }
    }
  }
}

// Says that each step that has a fault of any kind is inside one of the bands.
pub spec fn names_each_fault(doubts: [Doubt], given: Given) -> Bool {
  every i in 1..given.rows.size {
    is_faultless(Step { from: given.rows[i - 1], to: given.rows[i] }, given)
      or any doubt in doubts {
        doubt.low <= given.rows[i - 1].frequency and given.rows[i].frequency <= doubt.high
      }
  }
}

// Says that a band runs from one sample to a later one, and that its reason is true of every step
// on the way.
pub spec fn is_deserved(doubt: Doubt, given: Given) -> Bool {
  opaque
  doubt.low < doubt.high
    and (any row in given.rows { row.frequency == doubt.low })
    and (any row in given.rows { row.frequency == doubt.high })
    and every i in 1..given.rows.size {
      if doubt.low < given.rows[i].frequency <= doubt.high {
        has_fault(Step { from: given.rows[i - 1], to: given.rows[i] }, doubt.reason, given)
      }
    }
}

// Returns the steps between neighbors that have no fault and aren't in the noise, with the delay
// in them.
pub spec fn clear_steps(given: Given) -> [Step] {
  steps_between(given.rows)
    .filter(step => is_audible(step, given.limits) and is_faultless(step, given))
    .map(step => given.dead_time.delayed_step(step))
}
