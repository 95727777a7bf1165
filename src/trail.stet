// Follows the curve from step to step, and names the bands in which that can't be done.

import ./delays { Delay, no_delay }
import ./doubts { Doubt, add_band }
import ./faults {
  blames_a_step, clear_steps, has_fault, is_audible, is_deserved, is_faultless, names_each_far_turn,
  names_each_fault,
}
import ./limits { Limits }
import ./rules { reason_to_doubt }
import ./samples { Sample, is_ascending, rises_throughout }
import ./sides { phases_of }
import ./steps { Step, steps_between }

// The steps that can be followed, apart from those in the noise, and the bands that can't. The
// steps have the delay in them.
pub data Trail { steps: List<Step>, doubts: List<Doubt> }

pub fn follow(samples: [Sample], limits: Limits, delay: Delay = no_delay) -> Trail {
  proved require samples.size >= 2, is_ascending(samples)
  claim names_each_far_turn(result.doubts, samples, limits, delay)
  claim names_each_fault(result.doubts, samples, limits, delay)
  claim every doubt in result.doubts { is_deserved(doubt, samples, limits, delay) }
  claim every doubt in result.doubts { blames_a_step(doubt.reason) }
  claim identical(result.steps, clear_steps(samples, limits, delay))

  proof rises_throughout(samples)
  phases = phases_of(samples)
  var steps = List<Step>(), doubts = List<Doubt>()
  for i in 1..samples.size {
    invariant every j in 1..i {
      is_faultless(Step { from: samples[j - 1], to: samples[j] }, samples, limits, delay)
        or any doubt in doubts {
          doubt.low <= samples[j - 1].frequency and samples[j].frequency <= doubt.high
        }
    }

    invariant every doubt in doubts { blames_a_step(doubt.reason) }
    invariant every doubt in doubts { is_deserved(doubt, samples, limits, delay) }
    invariant identical(
      steps,
      steps_between(samples)[..i - 1]
        .filter(step => is_audible(step, limits) and is_faultless(step, samples, limits, delay))
        .map(step => step.delayed(delay)),
    )

    step = Step { from: samples[i - 1], to: samples[i] }
    if reason_to_doubt(step, samples, limits, phases, delay) is some(reason) {
      band = Doubt { low: step.from.frequency, high: step.to.frequency, reason }
      proof deserves_its_band(band, i, doubts, samples, limits, delay)
      add_band(edit doubts, band)
    } else if not limits.is_quiet_step(step) {
      steps.push(step.delayed(delay))
    }
  }

  Trail { steps, doubts }
}

// A step at fault deserves a band of its own, and so does one that carries on an earlier band.
proof fn deserves_its_band(
  band: Doubt,
  i: Int,
  doubts: [Doubt],
  samples: [Sample],
  limits: Limits,
  delay: Delay,
) {
  require is_ascending(samples), 1 <= i < samples.size <= Size.max_items()
  require band.low == samples[i - 1].frequency and band.high == samples[i].frequency
  require has_fault(
    Step { from: samples[i - 1], to: samples[i] },
    band.reason,
    samples,
    limits,
    delay,
  )
  require every doubt in doubts { is_deserved(doubt, samples, limits, delay) }
  claim is_deserved(band, samples, limits, delay)
  claim if doubts.last() is some(last) and last.reason == band.reason and last.high == band.low {
    is_deserved(Doubt { ..last, high: band.high }, samples, limits, delay)
  }

  rises_throughout(samples)
  prove every j in 1..samples.size { (band.low < samples[j].frequency <= band.high) == (j == i) }
}
