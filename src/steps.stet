// The curve between two neighboring samples. It's taken to be a straight line on a Bode plot, and
// to turn the short way round.

import ./samples { Sample, wrapped }

pub data Step { from: Sample, to: Sample }

pub spec fn steps_between(samples: [Sample]) -> [Step] {
  claim result.size == max(samples.size - 1, 0)
  claim every i, step in result {
    identical(step, Step { from: samples[i], to: samples[i + 1] })
  }

  last = samples.size - 1
  if last < 1 { return [] }
  steps_between(samples[..last]) + [Step { from: samples[last - 1], to: samples[last] }]
}

// Returns the degrees that the curve turns around the origin. Clockwise is negative.
pub fn Step.turn(self) -> F64 { wrapped(@to.angle() - @from.angle()) }

// Returns the degrees that the curve turns around -1. Clockwise is negative.
pub fn Step.turn_around_minus_one(self) -> F64 {
  wrapped(@to.seen_from_minus_one().degrees() - @from.seen_from_minus_one().degrees())
}

// Returns the size of the larger of the two turns.
pub fn Step.most_turn(self) -> F64 { max(@turn().abs(), @turn_around_minus_one().abs()) }

pub fn Step.spacing(self) -> F64 { @to.frequency / @from.frequency }

// These two are the frequencies that are the step's own width away from it, on a logarithmic scale.
pub fn Step.width_below(self) -> F64 { @from.frequency / @spacing() }

pub fn Step.width_above(self) -> F64 { @to.frequency * @spacing() }

// Says whether the gain rises or falls by more than this factor.
pub fn Step.changes_gain_by(self, factor: F64) -> Bool {
  @to.gain > @from.gain * factor or @from.gain > @to.gain * factor
}

pub fn Step.stays_at_or_below(self, gain: F64) -> Bool { @from.gain <= gain and @to.gain <= gain }

// Returns the point at this fraction of the way along. Both gains have to be above 0.
pub fn Step.at(self, fraction: F64) -> Sample {
  Sample {
    frequency: between(@from.frequency, @to.frequency, fraction),
    gain: between(@from.gain, @to.gain, fraction),
    phase: @from.angle() + fraction * @turn(),
  }
}

// Interpolates on a logarithmic scale. It starts from the nearer end, so that rounding can't carry
// it past that end.
fn between(from: F64, to: F64, fraction: F64) -> F64 {
  ratio = to / from
  if fraction <= 0.5 { from * ratio.pow(fraction) } else { to * ratio.pow(fraction - 1.0) }
}

// Returns the point strictly inside this step at which the gain is 1.
pub fn Step.at_unit_gain(self) -> Sample? {
  claim (result is not none)
    == ((@from.gain < 1.0 or @to.gain < 1.0) and (@from.gain > 1.0 or @to.gain > 1.0))

  if not (@from.gain < 1.0 < @to.gain or @to.gain < 1.0 < @from.gain) { return none }
  @at(@from.gain.ln() / (@from.gain.ln() - @to.gain.ln()))
}

// The way that the curve goes round -1, when it crosses the real axis to the left of it.
pub table Direction | sign: Int {
  clockwise         | 1
  counterclockwise  | -1
}

pub data Passage { point: Sample, direction: Direction }

// Returns 1 if a step passes the negative real axis clockwise, -1 if counterclockwise, and
// otherwise 0. Only there does the angle jump by more than half a turn.
pub spec fn clockwise_passages(step: Step) -> Int {
  from = step.from.angle()
  to = step.to.angle()
  if (to - from).abs() <= 180.0 { 0 } else if from < to { 1 } else { -1 }
}

// Returns where the curve passes from one side of the negative real axis to the other. A sample
// that's exactly on the axis counts as above it, so a passage through one belongs to just one step.
pub fn Step.passage(self) -> Passage? {
  claim (result?.direction.sign else 0) == clockwise_passages(self)

  from = @from.angle()
  to = @to.angle()
  if (to - from).abs() <= 180.0 { return none }

  before = 180.0 - from.abs()
  after = 180.0 - to.abs()
  Passage {
    point: @at(before / (before + after)),
    direction: if from < to { :clockwise } else { :counterclockwise },
  }
}

// Returns the point strictly inside this step at which the phase is -180°.
pub fn Step.at_half_turn(self) -> Sample? {
  claim (result is not none)
    == (clockwise_passages(self) != 0 and @from.angle() != 180.0 and @to.angle() != 180.0)

  if @from.angle() == 180.0 or @to.angle() == 180.0 { return none }
  @passage()?.point
}
