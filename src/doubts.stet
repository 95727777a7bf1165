// Decides which steps can be followed, and names the bands that can't. A step or a sample that's
// passed with a `delay` is as it was given, and doesn't have that delay in it yet.

import ./delays { Delay, no_delay }
import ./limits { Limits, default_floor }
import ./samples { Sample, is_ascending, rises_throughout }
import ./sides { Bend, Phases, phases_of, turn_between }
import ./steps { Step, steps_between }

// A whole extra turn between two samples can't be seen in their phases. These limits refuse the
// steps that have the most room to hide one.
const max_gain_factor = 10.0
const max_spacing = 2.01  // This is an octave, with room for frequencies that were rounded.

// Below about ten samples to a decade, two ordinary resonances fit in one step and leave only a
// little of their turn showing. So a step that's wider than this gets a share of the usual limit.
const close_spacing = 1.3
const wide_share = 0.25

// Two resonances in one step turn the curve by a whole lap, which only shows as a peak in the gain.
// Such a peak is over 30 dB high, counting both sides, and one resonance that can be followed makes
// at most 14 dB.
const max_peak_decibels = 20.0

// A change on just one side comes from a feature outside the step. But a step that's wide isn't let
// off for that, since the loop's own slope can cancel one side of its peak.
pub const peak_side_decibels = 2.0

// A curve that turns this fast on both sides of a step may well make a lap inside it. This is 90°,
// with room for rounding in the shares of the steps.
pub const max_side_turn = 90.0 + 1e-9

// Any nearer than this, rounding could decide which side of -1 a sample is on.
const min_distance = 1e-9

pub table Reason   | description: Str {
  turns_too_far    | "neighboring samples turn too far to follow"
  near_minus_one   | "the curve passes too near to -1 to tell on which side"
  gain_jumps       | "the gain changes by more than 20 dB between neighboring samples"
  wide_gap         | "neighboring samples are too far apart in frequency"
  sharp_peak       | "the gain peaks or dips too sharply between neighboring samples"
  unsettled_start  | "the samples start too high or not above the noise floor, or don't match the stated integrators"
  unsettled_end    | "the curve hasn't settled at the highest sample"
  out_of_samples   | "the sweep used up its max_samples before it got here"
  impossible_count | "the curve shows more unstable poles than were stated"
}

// A band of frequencies that stands in the way of a verdict.
pub data Doubt { low: F64, high: F64, reason: Reason }

pub fn is_on_minus_one(sample: Sample) -> Bool { sample.seen_from_minus_one().abs() < min_distance }

// Says whether the curve turns fast and the same way on both sides of a step.
fn has_fast_sides(step: Step, samples: [Sample], limits: Limits, phases: Phases) -> Bool {
  before = turn_between(step.width_below(), step.from.frequency, samples, limits, phases)
  if not (before.abs() > max_side_turn) { return false }

  after = turn_between(step.to.frequency, step.width_above(), samples, limits, phases)
  after.abs() > max_side_turn and (after > 0.0) == (before > 0.0)
}

fn is_sharp(bend: Bend, is_wide: Bool) -> Bool {
  bend.height().abs() > max_peak_decibels and (is_wide or bend.reverses_by(peak_side_decibels))
}

// Returns why a step between two of these samples can't be followed, or none if it can.
pub fn reason_to_doubt(
  step: Step,
  samples: [Sample],
  limits: Limits,
  phases: Phases,
  delay: Delay = no_delay,
) -> Reason? {
  proved require phases == phases_of(samples)
  claim if turns_too_far(step, limits, delay) { result is not none }
  claim (result is none) == is_faultless(step, samples, limits, delay)
  claim if result is some(reason) {
    blames_a_step(reason) and has_fault(step, reason, samples, limits, delay)
  }

  if not limits.is_quiet_step(step) {
    // A delay's lag mustn't cancel a lead, which may be all that shows of a lap the other way.
    given_turn = step.turn().abs()
    turn = step.turn_with(delay).abs()
    if given_turn > limits.max_turn or turn > limits.max_turn { return :turns_too_far }
    if phases is :unwrapped and (step.to.phase - step.from.phase).abs() > limits.max_turn {
      return :turns_too_far
    }

    if has_fast_sides(step, samples, limits, phases) { return :turns_too_far }

    late = step.delayed(delay)
    turn_around_minus_one = late.turn_around_minus_one().abs()
    if turn_around_minus_one > limits.max_turn { return :near_minus_one }
    if is_on_minus_one(late.from) or is_on_minus_one(late.to) { return :near_minus_one }
    if step.changes_gain_by(max_gain_factor) { return :gain_jumps }

    is_wide = step.spacing() > close_spacing
    most_turn = max(max(given_turn, turn), turn_around_minus_one)
    if is_wide and most_turn > wide_share * limits.max_turn { return :wide_gap }

    bend = sides.around(step, samples, limits.noise_floor).gain()
    if is_sharp(bend, is_wide) { return :sharp_peak }

    // A raised floor cuts off a peak's sides, which may be all that shows of it.
    if limits.noise_floor > default_floor {
      uncut = sides.around(step, samples, default_floor).gain()
      if uncut.height() > 0.0 and is_sharp(uncut, is_wide) { return :sharp_peak }
    }
  }

  if step.spacing() > max_spacing { :wide_gap } else { none }
}

pub spec fn turns_too_far(step: Step, limits: Limits, delay: Delay) -> Bool {
  (step.from.gain > limits.noise_floor or step.to.gain > limits.noise_floor)
    and (step.turn().abs() > limits.max_turn
      or step.turn_with(delay).abs() > limits.max_turn
      or step.delayed(delay).turn_around_minus_one().abs() > limits.max_turn)
}

spec fn blames_a_step(reason: Reason) -> Bool {
  reason is :turns_too_far | :near_minus_one | :gain_jumps | :wide_gap | :sharp_peak
}

// Says that this reason is true of a step. The numbers are those of NOTES.md, and are written out
// so that a change to one of the constants above doesn't change the rule too.
pub spec fn has_fault(
  step: Step,
  reason: Reason,
  samples: [Sample],
  limits: Limits,
  delay: Delay,
) -> Bool {
  Step { from, to } = step
  spacing = to.frequency / from.frequency
  if not is_audible(step, limits) { return reason is :wide_gap and spacing > 2.01 }

  late = step.delayed(delay)
  given_turn = step.turn().abs()
  turn = step.turn_with(delay).abs()
  turn_around_minus_one = late.turn_around_minus_one().abs()
  match reason {
    :turns_too_far => given_turn > limits.max_turn
      or turn > limits.max_turn
      or (phases_of(samples) is :unwrapped and (to.phase - from.phase).abs() > limits.max_turn)
      or {
        phases = phases_of(samples)
        before = turn_between(from.frequency / spacing, from.frequency, samples, limits, phases)
        after = turn_between(to.frequency, to.frequency * spacing, samples, limits, phases)
        most = 90.0 + 1e-9
        (before > most and after > most) or (before < -most and after < -most)
      }
    :near_minus_one => turn_around_minus_one > limits.max_turn
      or late.from.seen_from_minus_one().abs() < 1e-9
      or late.to.seen_from_minus_one().abs() < 1e-9
    :gain_jumps => to.gain > from.gain * 10.0 or from.gain > to.gain * 10.0
    :wide_gap => spacing > 2.01
      or (spacing > 1.3
        and max(max(given_turn, turn), turn_around_minus_one) > 0.25 * limits.max_turn)
    :sharp_peak => {
      bend = sides.around(step, samples, limits.noise_floor).gain()
      uncut = sides.around(step, samples, 1e-6).gain()
      (bend.height().abs() > 20.0 and (spacing > 1.3 or bend.reverses_by(2.0)))
        or (limits.noise_floor > 1e-6
          and uncut.height() > 20.0
          and (spacing > 1.3 or uncut.reverses_by(2.0)))
    }
    :unsettled_start | :unsettled_end | :out_of_samples | :impossible_count => false
  }
}

pub spec fn is_faultless(step: Step, samples: [Sample], limits: Limits, delay: Delay) -> Bool {
  not (has_fault(step, :turns_too_far, samples, limits, delay)
    or has_fault(step, :near_minus_one, samples, limits, delay)
    or has_fault(step, :gain_jumps, samples, limits, delay)
    or has_fault(step, :wide_gap, samples, limits, delay)
    or has_fault(step, :sharp_peak, samples, limits, delay))
}

spec fn is_audible(step: Step, limits: Limits) -> Bool {
  not (step.from.gain <= limits.noise_floor and step.to.gain <= limits.noise_floor)
}

// A step that's doubted for a peak at the default floor is still doubted at any higher floor that
// one of its samples is above.
pub proof fn raising_the_floor_keeps_a_peak(
  step: Step,
  samples: [Sample],
  limits: Limits,
  delay: Delay,
) {
  spec usual = Limits { max_turn: limits.max_turn }
  spec phases = phases_of(samples)

  require limits.noise_floor >= usual.noise_floor
  require step.from.gain > limits.noise_floor or step.to.gain > limits.noise_floor
  require reason_to_doubt(step, samples, usual, phases, delay) is some(:sharp_peak)
  require sides.around(step, samples, usual.noise_floor).gain().height() > 0.0

  claim reason_to_doubt(step, samples, limits, phases, delay) is not none
}

// Says that a band runs from one sample to a later one, and that its reason is true of every step
// on the way.
pub spec fn is_deserved(doubt: Doubt, samples: [Sample], limits: Limits, delay: Delay) -> Bool {
  opaque
  doubt.low < doubt.high
    and (any sample in samples { sample.frequency == doubt.low })
    and (any sample in samples { sample.frequency == doubt.high })
    and every i in 1..samples.size {
      if doubt.low < samples[i].frequency <= doubt.high {
        has_fault(
          Step { from: samples[i - 1], to: samples[i] },
          doubt.reason,
          samples,
          limits,
          delay,
        )
      }
    }
}

// Says that each step that has a fault of any kind is inside one of the bands.
pub spec fn names_each_fault(
  doubts: [Doubt],
  samples: [Sample],
  limits: Limits,
  delay: Delay,
) -> Bool {
  every i in 1..samples.size {
    is_faultless(Step { from: samples[i - 1], to: samples[i] }, samples, limits, delay)
      or any doubt in doubts {
        doubt.low <= samples[i - 1].frequency and samples[i].frequency <= doubt.high
      }
  }
}

// Returns the steps between neighbors that have no fault and aren't in the noise, with the delay
// in them.
pub spec fn clear_steps(samples: [Sample], limits: Limits, delay: Delay) -> [Step] {
  steps_between(samples)
    .filter(step => is_audible(step, limits) and is_faultless(step, samples, limits, delay))
    .map(step => step.delayed(delay))
}

// Says that wherever neighboring samples turn too far, one of the doubts has both in its band.
pub spec fn names_each_far_turn(
  doubts: [Doubt],
  samples: [Sample],
  limits: Limits,
  delay: Delay,
) -> Bool {
  every i in 1..samples.size {
    if turns_too_far(Step { from: samples[i - 1], to: samples[i] }, limits, delay) {
      any doubt in doubts {
        doubt.low <= samples[i - 1].frequency and samples[i].frequency <= doubt.high
      }
    }
  }
}

// The steps that can be followed, apart from those in the noise, and the bands that can't. The
// steps have the delay in them.
pub data Trail { steps: List<Step>, doubts: List<Doubt> }

pub fn follow(samples: [Sample], limits: Limits, delay: Delay = no_delay) -> Trail {
  proved require samples.size >= 2, is_ascending(samples)
  claim names_each_far_turn(result.doubts, samples, limits, delay)
  claim names_each_fault(result.doubts, samples, limits, delay)
  claim every doubt in result.doubts { is_deserved(doubt, samples, limits, delay) }
  claim every doubt in result.doubts { blames_a_step(doubt.reason) }
  claim identical(result.steps, clear_steps(samples, limits, delay))

  proof rises_throughout(samples)
  phases = phases_of(samples)
  var steps = List<Step>(), doubts = List<Doubt>()
  for i in 1..samples.size {
    invariant every j in 1..i {
      is_faultless(Step { from: samples[j - 1], to: samples[j] }, samples, limits, delay)
        or any doubt in doubts {
          doubt.low <= samples[j - 1].frequency and samples[j].frequency <= doubt.high
        }
    }

    invariant every doubt in doubts { blames_a_step(doubt.reason) }
    invariant every doubt in doubts { is_deserved(doubt, samples, limits, delay) }
    invariant identical(
      steps,
      steps_between(samples)[..i - 1]
        .filter(step => is_audible(step, limits) and is_faultless(step, samples, limits, delay))
        .map(step => step.delayed(delay)),
    )

    step = Step { from: samples[i - 1], to: samples[i] }
    if reason_to_doubt(step, samples, limits, phases, delay) is some(reason) {
      band = Doubt { low: step.from.frequency, high: step.to.frequency, reason }
      proof deserves_its_band(band, i, doubts, samples, limits, delay)
      add_band(edit doubts, band)
    } else if not limits.is_quiet_step(step) {
      steps.push(step.delayed(delay))
    }
  }

  Trail { steps, doubts }
}

// Adds a band, or widens the last one if the new one carries on from it for the same reason.
fn add_band(edit doubts: List<Doubt>, band: Doubt) {
  proved require band.low < band.high, every doubt in doubts { doubt.low < doubt.high }
  claim every doubt in doubts { doubt.low < doubt.high }
  claim doubts.size >= max(old doubts.size, 1)
  claim doubts[doubts.size - 1].low <= band.low and doubts[doubts.size - 1].high == band.high
  claim every i, before in old doubts {
    doubts[i].low == before.low and doubts[i].high >= before.high
  }

  if edit doubts.last() is some(last) and last.reason == band.reason and last.high == band.low {
    last.high = band.high
  } else {
    doubts.push(band)
  }
}

// A step at fault deserves a band of its own, and so does one that carries on an earlier band.
proof fn deserves_its_band(
  band: Doubt,
  i: Int,
  doubts: [Doubt],
  samples: [Sample],
  limits: Limits,
  delay: Delay,
) {
  require is_ascending(samples), 1 <= i < samples.size <= Size.max_items()
  require band.low == samples[i - 1].frequency and band.high == samples[i].frequency
  require has_fault(
    Step { from: samples[i - 1], to: samples[i] },
    band.reason,
    samples,
    limits,
    delay,
  )
  require every doubt in doubts { is_deserved(doubt, samples, limits, delay) }
  claim is_deserved(band, samples, limits, delay)
  claim if doubts.last() is some(last) and last.reason == band.reason and last.high == band.low {
    is_deserved(Doubt { ..last, high: band.high }, samples, limits, delay)
  }

  rises_throughout(samples)
  prove every j in 1..samples.size { (band.low < samples[j].frequency <= band.high) == (j == i) }
}
