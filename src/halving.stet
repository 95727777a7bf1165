// The reasons for which a sweep halves a step and tries again.

import ./complex { Complex }
import ./limits { Limits, default_floor }
import ./rules { max_side_turn, peak_side_decibels }
import ./samples { Problem, Sample, gain_rounding, sample_at }
import ./sides
import ./steps { Step }

// A step is halved until it's this smooth.
const smooth_turn = 5.0
const smooth_gain_factor = 1.1

// These are widths of a step. The first pins a crossover down, and the second is where the halving
// gives up, as it must at a jump or on -1.
pub const crossover_width = 1e-6
const least_width = 1e-12

// Steps of one width come out slightly different, since their frequencies are rounded. So a step
// only counts as wider than the last if it's this many times as wide.
const clear_growth = 1.01

// Rounding alone can change the gain by this factor, and the phase by these degrees.
const rounding_factor = 1.0 + gain_rounding
const rounding_turn = 1e-12

// A weak, late echo ripples the curve, and whole laps of that fit in a step that looks smooth. So a
// point inside the step has to be on its line, to within this share of the gain. The point divides
// it in the golden ratio, since no small number of laps then fits both parts.
const most_ripple = 0.002
const probe_fraction = 0.381966

// Following a ripple everywhere would use up the samples, so it's only looked for this near to a
// crossover. That's twice the reach of a 10% echo, and a stronger one can't pass for smooth.
const ripple_turn = 12.0
const ripple_gain_factor = 1.23

// A step that a sweep may take next.
pub data Trial {
  step: Step,
  width: F64,          // This is the logarithm of the spacing that was asked for.
  samples: [Sample],   // These are the samples so far. The step starts at the last of them.
  limiting_gain: F64,  // This is the largest gain below 1 at a phase crossover so far.
  limits: Limits,
}

pub fn Trial.is_too_wide<E>(self, response: fn(Complex) -> Complex fails E) -> Bool
    fails Problem | E {
  if not (@width > least_width) { return false }
  if @limits.is_quiet_step(@step) { return @may_hide_a_resonance() }
  if @is_rough() { return true }

  // The other reasons can hold however narrow the step gets, so they give up sooner.
  if @width <= crossover_width { return false }

  previous = Step { from: @samples[max(@samples.size - 2, 0)], to: @step.from }
  growth = @width / previous.spacing().ln()
  @leaves_the_noise()
    or (growth > clear_growth and @has_fast_lead_in())
    or has_crossover(@step)
    or heads_for_a_crossover(previous, growth)
    or (@would_ripple_matter() and has_ripple(response, @step))
}

// A sharp resonance can rise far above a raised floor between two samples that are below it. So the
// gain, which climbs toward one, is followed as far down as the default floor.
fn Trial.may_hide_a_resonance(self) -> Bool {
  @step.changes_gain_by(smooth_gain_factor) and not @step.stays_at_or_below(default_floor)
}

fn Trial.is_rough(self) -> Bool {
  @step.most_turn() > min(smooth_turn, @limits.max_turn)
    or @step.changes_gain_by(smooth_gain_factor)
}

// The phase is ignored in the noise, so the step that leaves it could hold whole laps of a delay.
// The sweep starts small again there, unless the gain only left the floor by rounding.
fn Trial.leaves_the_noise(self) -> Bool {
  @limits.is_quiet(@step.from) and @step.changes_gain_by(rounding_factor)
}

// Says whether the curve changes so fast just before the step that the step may be doubted for its
// sides, however smooth it is itself. One that's wider than the last can reach back to a sharp
// mode.
fn Trial.has_fast_lead_in(self) -> Bool {
  // A function's phases are those of complex numbers, so they're always wrapped.
  turn = sides.turn_between(@step.width_below(), @step.from.frequency, @samples, @limits, :wrapped)
  turn.abs() > max_side_turn or [@limits.noise_floor, default_floor].any(floor => {
    sides.around(@step, @samples, floor).gain().before.abs() > peak_side_decibels
  })
}

// A step that's on a crossover to within rounding doesn't count, since halving it finds only noise.
fn has_crossover(step: Step) -> Bool {
  (step.at_unit_gain() is not none and step.changes_gain_by(rounding_factor))
    or (step.at_half_turn() is not none and step.turn().abs() > rounding_turn)
}

// A curve that dips across a crossover and back inside one step was heading for it beforehand. So
// this carries the previous step straight on, for `growth` times its own width.
fn heads_for_a_crossover(previous: Step, growth: F64) -> Bool {
  has_crossover(Step { from: previous.to, to: previous.at(1.0 + growth) })
}

// Says whether a ripple in the step could make a gain crossover, or a phase crossover with more
// gain than `limiting_gain`.
fn Trial.would_ripple_matter(self) -> Bool {
  [@step.from, @step.to].any(end => {
    is_near_unit_gain = 1.0 / ripple_gain_factor < end.gain < ripple_gain_factor
    is_near_half_turn = end.angle().abs() > 180.0 - ripple_turn
    not @limits.is_quiet(end)
      and (is_near_unit_gain
        or (is_near_half_turn and end.gain * ripple_gain_factor > @limiting_gain))
  })
}

fn has_ripple<E>(response: fn(Complex) -> Complex fails E, step: Step) -> Bool fails Problem | E {
  expected = step.at(probe_fraction)
  miss = Step { from: expected, to: sample_at(response, expected.frequency) }
  miss.changes_gain_by(1.0 + most_ripple) or miss.turn().abs() > most_ripple.to_degrees()
}
