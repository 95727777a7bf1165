// Checks tables that wander over a Bode plot, and often land exactly on a gain of 1 or on -180°.
import margins { Limits, Poles, Sample }
import random

// The gain is 2 to the power of `level`, and the phase is in degrees.
data Point { level: Int, phase: Int }

fn Point.gain(self) -> F64 { 2.0.powi(@level) }

fn Point.is_on_axis(self) -> Bool { @phase.floor_mod(360) == 180 }

fn Point.lap(self) -> Int { (@phase + 180).floor_div(360) }

fn Point.arrow_from_minus_one(self) -> (F64, F64) {
  radians = F64(@phase).to_radians()
  (1.0 + @gain() * radians.cos(), @gain() * radians.sin())
}

// Returns the degrees clockwise around -1. Unlike the package, this wraps no angles.
fn swing(from: Point, to: Point) -> F64 {
  (a, b) = from.arrow_from_minus_one()
  (c, d) = to.arrow_from_minus_one()
  (b * c - a * d).atan2(a * c + b * d).to_degrees()
}

// A walk starts on the real axis, keeps clear of -1, has no sharp peak, and ends near the origin.
fn walk(seed: Int) -> List<Point> {
  var rng = random.new(seed)
  var at = Point { level: 2 * rng.below(2) - 1, phase: 180 * rng.below(2) }
  var points = List.filled(5, at)
  for _ in 0..150 {
    next = Point { level: at.level + rng.below(5) - 2, phase: at.phase + 20 * (rng.below(9) - 4) }
    is_minus_one = next.level == 0 and next.is_on_axis()
    if next.level.abs() > 3 or is_minus_one or swing(at, next).abs() > 89.0 { continue }

    // Each level is 6 dB, so four of them are too many for the two sides of the last step.
    rise = points[points.size - 2].level - points[points.size - 3].level
    if (rise + at.level - next.level).abs() == 4 { continue }

    points.push(next)
    at = next
  }

  // The way in is along the positive real axis.
  while at.phase.floor_mod(360) != 0 or at.level > -12 {
    if at.level == 0 or at.phase.floor_mod(360) == 0 { at.level -= 1 } else { at.phase += 20 }
    points.push(at)
  }

  points
}

fn rows_of(points: [Point], is_wrapped: Bool) -> List<Sample> {
  List.filled_by(points.size, i => Sample {
    frequency: 1.2.powi(i),
    gain: points[i].gain(),
    phase: F64(if is_wrapped { points[i].phase.floor_mod(360) } else { points[i].phase }),
  })
}

test "the count is the curve's total swing around -1" (seed: Int, is_wrapped: Bool) {
  points = walk(seed)
  var degrees = 0.0
  for i in 1..points.size { degrees += swing(points[i - 1], points[i]) }

  // The mirror image swings as far again.
  turns = (2.0 * degrees / 360.0).round().to_int() else panic("it's finite")
  report = margins.of_table(
    rows_of(points, is_wrapped),
    Poles { unstable: 100 },
    Limits { max_turn: 90.0 },
  )
  expect report.encirclements == turns and report.verdict == :unstable(100 + turns)
}

test "each crossover is listed once, lowest first" (seed: Int, is_wrapped: Bool) {
  points = walk(seed)
  var gains = points.count(point => point.level == 0), phases = points.count(Point.is_on_axis)
  if points[0].is_on_axis() { phases += 1 }  // This one is at frequency 0.
  for i in 1..points.size {
    from = points[i - 1]
    to = points[i]
    if from.level * to.level < 0 { gains += 1 }
    if from.lap() != to.lap() and not from.is_on_axis() and not to.is_on_axis() { phases += 1 }
  }

  rows = rows_of(points, is_wrapped).reversed()
  report = margins.of_table(rows, Poles { unstable: 100 }, Limits { max_turn: 90.0 })
  expect report.gain_crossovers.size == gains and report.phase_crossovers.size == phases
  expect report.gain_crossovers.map(found => found.frequency).is_sorted()
  expect report.phase_crossovers.map(found => found.frequency).is_sorted()
  expect report.crossings.map(found => found.frequency).is_sorted()
}
