// Counts the curve's turns around -1, by where it crosses the real axis to the left of that point.

import ./ends { Start }
import ./steps { Direction, Step }

// A crossing of the real axis to the left of -1.
pub data Crossing {
  // This is negative on the curve's mirror image, and 0 on the part that joins the two halves.
  frequency: F64,
  // The distance from the origin. It's infinite on the arc that integrators make.
  gain: F64,
  direction: Direction,
}

// Returns the crossings of the whole curve, from the most negative frequency to the most positive.
pub fn crossings(start: Start, steps: [Step]) -> List<Crossing> {
  var positive = List<Crossing>()
  for step in steps {
    if step.passage() is some(passage) and passage.point.gain > 1.0 {
      point = passage.point
      positive.push(Crossing {
        frequency: point.frequency,
        gain: point.gain,
        direction: passage.direction,
      })
    }
  }

  // The mirror image is flipped and also runs backward, so it goes round the same way.
  negative =
    positive.reversed().map(crossing => Crossing { ..crossing, frequency: -crossing.frequency })
  negative + crossings_at_zero(start) + positive
}

fn crossings_at_zero(start: Start) -> List<Crossing> {
  if start.gain <= 1.0 { return [] }
  direction: Direction = if start.passages > 0 { :clockwise } else { :counterclockwise }
  List.filled(start.passages.abs(), Crossing { frequency: 0.0, gain: start.gain, direction })
}

// Returns the net number of clockwise turns.
pub fn encirclements(crossings: [Crossing]) -> Int {
  claim result == net_clockwise(crossings)

  var turns = 0
  for crossing in crossings { turns += crossing.direction.sign }

  turns
}

pub spec fn net_clockwise(crossings: [Crossing]) -> Int {
  crossings.count(crossing => crossing.direction is :clockwise)
    - crossings.count(crossing => crossing.direction is :counterclockwise)
}
