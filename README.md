# margins
A Stet package that says whether a feedback loop is stable, and how much extra gain or delay it can
take. Give it the open loop's frequency response, as a function or a table, and its number of
unstable poles. It counts the curve's turns around -1, and gives no verdict if the samples are too
sparse to follow.

Add it with `stet add PATH/TO/THIS/FOLDER control/margins`.

```stet
import control/margins { Poles, Sweep }

fn main() {
  // An integrator that acts one second late.
  report = margins.of_function(
    s => 0.5 / s * (-s).exp(),
    Poles { unstable: 0, integrators: 1 },
    Sweep { low: 0.001, high: 100.0 },
  )

  match report.verdict {
    :stable(found) => {
      Console.print("gain may rise {found.tolerance.most_gain.to_fixed(2)} times")  // 3.14
      Console.print("delay may rise by {found.tolerance.most_delay.to_fixed(2)} s")  // 2.14
    }
    :unstable(poles) => Console.print("unstable, with {poles} growing poles")
    :undecided(doubts) => for doubt in doubts {
      Console.print("from {doubt.low} to {doubt.high}, {doubt.reason.description}")
    }
  }
}
```

For measurements, call `margins.of_table(samples, poles)`. Make each row with
`Sample { frequency, gain, phase }`, `Sample.from_decibels` or `Sample.from_complex`.
demo/main.stet is a program that uses both calls.

## What goes in
- **The response** is the open loop's, L, with negative feedback, so the closed loop is L / (1 + L).
  A function gets s = jω as a `Complex`, which has arithmetic, `exp` and `polynomial`.
- **Frequencies** are in radians per unit of time, so multiply hertz by 2π. Delays come back in
  that unit of time. Phases are in degrees, wrapped or unwrapped.
- **`Poles`** has the open loop's poles in the right half plane, and its integrators. A zero at the
  origin is -1 integrators.
- **The band** should reach a decade or two past every pole, zero and crossover.
- **`Limits`** is an optional last argument. `max_turn` is 60°. A gain at or below `noise_floor`,
  which is 1e-6, is taken to be nothing. Raise it if your measurements end in noise.
- **`Sweep`** also has `per_decade` (200), and `max_samples` (a million, which takes under a second
  and about 140 MB). A sweep adds samples wherever the curve turns fast or nears a crossover.

Both calls fail with a `Problem` for a number that isn't finite, a frequency that isn't above 0, a
negative gain, fewer than two frequencies, or two rows that disagree about one.

## What comes out
| In a `Report` | What it holds |
|-|-|
| `verdict` | `:stable(margins)`, `:unstable(closed-loop poles)` or `:undecided(doubts)` |
| `encirclements` | The net clockwise turns around -1, or none if undecided |
| `crossings` | Each crossing of the real axis left of -1, with its direction. Negative frequencies are listed too |
| `gain_crossovers` | Each frequency with a gain of 1, and its phase and delay margins |
| `phase_crossovers` | Each frequency with a phase of -180°, and its gain margin as a factor |

A stable loop's `gain_up`, `gain_down`, `phase` and `delay` are the crossovers with the smallest
margins, or none if there's no such crossover in the band. **Design by `tolerance`,** which has
`least_gain`, `most_gain` and `most_delay`. It also allows for where the samples end, so a table that
stops early doesn't promise unlimited gain. Each figure is for changing that one thing.

A doubt has a band, `low` to `high`, and a reason:

| Reason | What to do |
|-|-|
| `turns_too_far`, `gain_jumps`, `wide_gap` | Measure more closely in that band. If a function gets this, it has a jump or an undamped pole there |
| `near_minus_one` | The same. If the band is already tiny, the loop is on the edge of stability |
| `unsettled_start` | Start lower, or correct `integrators` |
| `unsettled_end` | Go on to higher frequencies |
| `impossible_count` | Correct `unstable`, which is too low |
| `out_of_samples` | Lower `high`, or raise `max_samples` or `noise_floor` |

## What samples can't show
A resonance that fits between two samples and leaves no trace in them is missed, and so is anything
new outside the band. Either can make a verdict wrong, as can a wrong number of unstable poles.

A table's margins are interpolated, and may be a little high or low: by about 0.1% for three equal
lags at 50 rows a decade. A peak that passes a gain of 1 only between two rows isn't a crossover that's
found, and its delay margin may be much smaller than the one reported.

## What's proved
For any table, and for the functions that the demo passes:
- The encirclement count is the listed clockwise crossings less the counterclockwise ones.
- A loop is called stable only if that count and its unstable poles add up to 0, and unstable only if
  they add up to more. An undecided loop has no count, and at least one doubt.
- Each margin belongs to a listed crossover, and no listed crossover has a smaller one. No listed
  crossover's margin is inside the tolerance.

And for samples:
- Once they're in order, if two neighbors turn by more than `max_turn` and aren't both in the noise,
  the verdict is undecided and one of its bands covers both. Working out the angle is only tested.
- A table with a number that isn't finite, a negative gain or a frequency that isn't above 0 is
  refused.

## What's only tested
Finding the crossings and crossovers, each crossover's margins, completing the curve's ends, the
sweep, and that good input gets a verdict at all. So the truth of a verdict is tested and not proved.
The tests use textbook loops with exact margins, and generated loops whose closed-loop poles are
known, with Routh's test to check their gain margins.
