// Judges two autoscalers from models, and a heater from measurements.
import margins { Poles, Report, Sample, SampledSweep, Sweep }

// The autoscaler adds capacity at a rate that's proportional to the shortfall. It sees the load
// through a 60 s average, and a new server takes 45 s to start.
fn autoscaler(gain: F64) -> Report {
  margins.of_function(
    s => gain / s / (60 * s + 1) * (-45 * s).exp(),
    Poles { unstable: 0, integrators: 1 },
    Sweep { low: 1e-5, high: 1.0 },
  )
}

// This one acts once every 15 s, on a load that was measured two periods ago.
fn periodic_autoscaler(gain: F64) -> Report {
  margins.of_sampled_function(
    z => gain / (z * z * (z - 1)),
    period: 15.0,
    poles: Poles { unstable: 0, integrators: 1 },
    sweep: SampledSweep { low: 0.0001 },
  )
}

// Each row is a frequency in rad/s, a gain in dB and a phase in degrees.
const heater_rows = [
  (0.010, 6.0, -1.7),
  (0.020, 6.0, -3.4),
  (0.040, 6.0, -6.9),
  (0.080, 6.0, -13.7),
  (0.160, 5.7, -27.3),
  (0.230, 5.4, -38.9),
  (0.320, 4.8, -53.2),
  (0.400, 4.1, -65.4),
  (0.500, 3.1, -79.7),
  (0.630, 1.7, -96.6),
  (0.800, -0.4, -116.0),
  (1.000, -3.0, -135.0),
  (1.250, -6.2, -154.0),
  (1.600, -10.5, -174.0),
  (2.000, -14.9, -190.3),
  (2.500, -19.8, -204.6),
  (3.200, -25.5, -217.9),
]

fn samples_of(rows: [(F64, F64, F64)]) -> List<Sample> {
  rows.map(((frequency, decibels, phase)) => Sample.from_decibels(frequency, decibels, phase))
}

fn heater(rows: [(F64, F64, F64)]) -> Report {
  margins.of_table(samples_of(rows), Poles { unstable: 0 })
}

// The same heater, controlled over a network that adds 0.1 s.
fn remote_heater() -> Report {
  margins.of_delayed_table(samples_of(heater_rows), delay: 0.1, poles: Poles { unstable: 0 })
}

fn show(title: Str, report: Report) {
  match report.verdict {
    :stable(found) => {
      Console.print("{title}: stable")
      Console.print("  gain may rise {found.tolerance.most_gain.to_fixed(2)} times")
      Console.print("  delay may rise by {found.tolerance.most_delay.to_fixed(2)} s")
      match found.whole_periods {
        some(:at_most(count)) =>
          Console.print("  it may act {count.with_noun("period", "periods")} later")
        some(:unlimited) => Console.print("  it may act any number of periods later")
        none => {}
      }

      if found.phase is some(crossover) {
        Console.print(
          "  phase margin {crossover.phase_margin.to_fixed(1)}° at {crossover.frequency.to_fixed(4)} rad/s"
        )
      }
    }
    :unstable(poles) => {
      Console.print("{title}: unstable, with {poles.with_noun("growing pole", "growing poles")}")
      for crossing in report.crossings {
        Console.print(
          "  {crossing.direction.name} crossing at {crossing.frequency.to_fixed(4)} rad/s"
        )
      }
    }
    :undecided(doubts) => {
      Console.print("{title}: undecided")
      for doubt in doubts {
        Console.print("  from {doubt.low} to {doubt.high} rad/s, {doubt.reason.description}")
      }
    }
  }
}

fn main() {
  show("Patient autoscaler", autoscaler(0.008))
  show("Eager autoscaler", autoscaler(0.04))
  show("Periodic autoscaler", periodic_autoscaler(0.2))
  show("Heater", heater(heater_rows))
  show("Remote heater", remote_heater())
  show("Heater with rows missing", heater(heater_rows.filter(row => not (0.7 < row.0 < 1.5))))
}
