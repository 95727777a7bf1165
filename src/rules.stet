// The rules for whether a step can be followed. faults.stet specifies them.

import ./doubts { Reason }
import ./faults { blames_a_step, exceeds_max_turn, has_fault, is_faultless }
import ./given { Given }
import ./limits { Limits, default_floor }
import ./samples { Sample }
import ./sides { Bend, turn_between }
import ./steps { Step }

// A whole extra turn between two samples can't be seen in their phases. These limits refuse the
// steps that have the most room to hide one.
const max_gain_factor = 10.0
const max_spacing = 2.01  // This is an octave, with room for frequencies that were rounded.

// Below about ten samples to a decade, two ordinary resonances fit in one step and leave only a
// little of their turn showing. So a step that's wider than this gets a share of the usual limit.
const close_spacing = 1.3
const wide_share = 0.25

// Two resonances in one step turn the curve by a whole lap, which only shows as a peak in the gain.
// Such a peak is over 30 dB high, counting both sides, and one resonance that can be followed makes
// at most 14 dB.
const max_peak_decibels = 20.0

// A change on just one side comes from a feature outside the step. But a step that's wide isn't let
// off for that, since the loop's own slope can cancel one side of its peak.
pub const peak_side_decibels = 2.0

// A curve that turns this fast on both sides of a step may well make a lap inside it. This is 90°,
// with room for rounding in the shares of the steps.
pub const max_side_turn = 90.0 + 1e-9

// Any nearer than this, rounding could decide which side of -1 a sample is on.
const min_distance = 1e-9

pub fn is_on_minus_one(sample: Sample) -> Bool { sample.seen_from_minus_one().abs() < min_distance }

// Returns why a step between two of the rows can't be followed, or none if it can.
pub fn reason_to_doubt(step: Step, given: Given) -> Reason? {
  claim if exceeds_max_turn(step, given) { result is not none }
  claim (result is none) == is_faultless(step, given)
  claim if result is some(reason) { blames_a_step(reason) and has_fault(step, reason, given) }

  Given { rows, phases, limits, dead_time, .. } = given
  if not limits.is_quiet_step(step) {
    // A delay's lag mustn't cancel a lead, which may be all that shows of a lap the other way.
    given_turn = step.turn().abs()
    delayed_turn = dead_time.delayed_turn(step).abs()
    if given_turn > limits.max_turn or delayed_turn > limits.max_turn { return :turns_too_far }
    if phases is :unwrapped and (step.to.phase - step.from.phase).abs() > limits.max_turn {
      return :turns_too_far
    }

    if has_fast_sides(step, given) { return :turns_too_far }

    delayed_step = dead_time.delayed_step(step)
    turn_around_minus_one = delayed_step.turn_around_minus_one().abs()
    if turn_around_minus_one > limits.max_turn { return :near_minus_one }
    if is_on_minus_one(delayed_step.from) or is_on_minus_one(delayed_step.to) {
      return :near_minus_one
    }

    if step.changes_gain_by(max_gain_factor) { return :gain_jumps }

    is_wide = step.spacing() > close_spacing
    is_bent =
      max(max(given_turn, delayed_turn), turn_around_minus_one) > wide_share * limits.max_turn
    if is_wide and is_bent { return :wide_gap }

    bend = sides.around(step, rows, limits.noise_floor).gain()
    if is_sharp(bend, is_wide) { return :sharp_peak }

    // A raised floor cuts off a peak's sides, which may be all that shows of it.
    if limits.noise_floor > default_floor {
      uncut = sides.around(step, rows, default_floor).gain()
      if uncut.height() > 0.0 and is_sharp(uncut, is_wide) { return :sharp_peak }
    }
  }

  if step.spacing() > max_spacing { :wide_gap } else { none }
}

// Says whether the curve turns fast and the same way on both sides of a step.
fn has_fast_sides(step: Step, given: Given) -> Bool {
  Given { rows, phases, limits, .. } = given
  before = turn_between(step.width_below(), step.from.frequency, rows, limits, phases)
  if not (before.abs() > max_side_turn) { return false }

  after = turn_between(step.to.frequency, step.width_above(), rows, limits, phases)
  after.abs() > max_side_turn and (after > 0.0) == (before > 0.0)
}

fn is_sharp(bend: Bend, is_wide: Bool) -> Bool {
  bend.height().abs() > max_peak_decibels and (is_wide or bend.reverses_by(peak_side_decibels))
}

// A step that's doubted for a peak at the default floor is still doubted at any higher floor that
// one of its rows is above.
pub proof fn raising_the_floor_keeps_a_peak(step: Step, usual: Given, raised: Given) {
  spec floor = raised.limits.noise_floor

  require identical(usual.rows, raised.rows) and identical(usual.dead_time, raised.dead_time)
  require identical(usual.limits, Limits { max_turn: raised.limits.max_turn })
  require floor >= usual.limits.noise_floor and (step.from.gain > floor or step.to.gain > floor)
  require reason_to_doubt(step, usual) is some(:sharp_peak)
  require sides.around(step, usual.rows, usual.limits.noise_floor).gain().height() > 0.0

  claim reason_to_doubt(step, raised) is not none
}
