// Counts the curve's turns around -1, by where it crosses the real axis to the left of that point.

import ./ends { Start }
import ./steps { Direction, Passage, Step, clockwise_passages }

// A crossing of the real axis to the left of -1.
pub data Crossing {
  // This is negative on the curve's mirror image, and 0 on the part that joins the two halves. A
  // sampled loop's halves also join at the last frequency.
  frequency: F64,
  // The distance from the origin. It's infinite on the arc that integrators make.
  gain: F64,
  direction: Direction,
}

// Says that each passage to the left of -1 is listed on both halves of the curve, and that the only
// other crossings are those of the start, and one for a closing passage that's left of -1.
pub spec fn are_the_crossings(
  listed: [Crossing],
  start: Start,
  steps: [Step],
  closing: Passage?,
) -> Bool {
  at_zero = if start.gain <= 1.0 { 0 } else { start.passages }
  at_end = if closing is some(last) and last.point.gain > 1.0 { last.direction.sign } else { 0 }
  listed.size
      == 2 * steps.count(step => clockwise_crossings(step) != 0)
        + max(at_zero, -at_zero)
        + max(at_end, -at_end)
    and net_clockwise(listed) == 2 * steps.sum(step => clockwise_crossings(step)) + at_zero + at_end
    and (if closing is some(Passage { point, direction }) and point.gain > 1.0 {
      is_listed(listed, Crossing { frequency: point.frequency, gain: point.gain, direction })
    })
    and every step in steps {
      if step.passage() is some(Passage { point, direction }) and point.gain > 1.0 {
        is_listed(listed, Crossing { frequency: point.frequency, gain: point.gain, direction })
          and is_listed(listed, Crossing {
            frequency: -point.frequency,
            gain: point.gain,
            direction,
          })
      }
    }
}

spec fn clockwise_crossings(step: Step) -> Int {
  if step.passage() is some(passage) and passage.point.gain > 1.0 {
    clockwise_passages(step)
  } else {
    0
  }
}

spec fn is_listed(listed: [Crossing], crossing: Crossing) -> Bool {
  any found in listed { identical(found, crossing) }
}

// Returns the crossings of the whole curve, from the most negative frequency to the most positive.
pub fn crossings(start: Start, steps: [Step], closing: Passage? = none) -> List<Crossing> {
  claim are_the_crossings(result, start, steps, closing)

  var positive = List<Crossing>()
  for at, step in steps {
    invariant positive.size == steps[..at].count(step => clockwise_crossings(step) != 0)
    invariant net_clockwise(positive) == steps[..at].sum(step => clockwise_crossings(step))
    invariant every done in steps[..at] {
      if done.passage() is some(Passage { point, direction }) and point.gain > 1.0 {
        is_listed(positive, Crossing { frequency: point.frequency, gain: point.gain, direction })
      }
    }

    if step.passage() is some(passage) and passage.point.gain > 1.0 {
      point = passage.point
      positive.push(Crossing {
        frequency: point.frequency,
        gain: point.gain,
        direction: passage.direction,
      })
    }
  }

  // The mirror image is flipped and also runs backward, so it goes round the same way.
  negative =
    positive.reversed().map(crossing => Crossing { ..crossing, frequency: -crossing.frequency })
  prove net_clockwise(negative) == net_clockwise(positive)
  prove every crossing in positive {
    is_listed(negative, Crossing { ..crossing, frequency: -crossing.frequency })
  }

  open = negative + crossings_at_zero(start) + positive
  prove are_the_crossings(open, start, steps, none)
  open + crossings_at_end(closing)
}

fn crossings_at_end(closing: Passage?) -> List<Crossing> {
  Passage { point, direction } = closing else return []
  if not (point.gain > 1.0) { return [] }
  [Crossing { frequency: point.frequency, gain: point.gain, direction }]
}

fn crossings_at_zero(start: Start) -> List<Crossing> {
  if start.gain <= 1.0 { return [] }
  direction: Direction = if start.passages > 0 { :clockwise } else { :counterclockwise }
  List.filled(start.passages.abs(), Crossing { frequency: 0.0, gain: start.gain, direction })
}

// Returns the net number of clockwise turns.
pub fn encirclements(crossings: [Crossing]) -> Int {
  claim result == net_clockwise(crossings)

  var turns = 0
  for crossing in crossings { turns += crossing.direction.sign }

  turns
}

pub spec fn net_clockwise(crossings: [Crossing]) -> Int {
  crossings.count(crossing => crossing.direction is :clockwise)
    - crossings.count(crossing => crossing.direction is :counterclockwise)
}
