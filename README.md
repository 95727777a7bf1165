# margins
A Stet package that says whether a feedback loop is stable, and how much extra gain or delay it can
take. Give it the open loop's frequency response, as a function or a table, and its number of
unstable poles. It counts the curve's turns around -1, and gives no verdict if the samples are too
sparse to follow.

Add it with `stet add PATH/TO/THIS/FOLDER control/margins`.

```stet
import control/margins { Poles, Sweep }

fn main() {
  // An integrator that acts one second late.
  report = margins.of_function(
    s => 0.5 / s * (-s).exp(),
    Poles { unstable: 0, integrators: 1 },
    Sweep { low: 0.001, high: 100.0 },
  )

  match report.verdict {
    :stable(found) => {
      Console.print("gain may rise {found.tolerance.most_gain.to_fixed(2)} times")  // 3.14
      Console.print("delay may rise by {found.tolerance.most_delay.to_fixed(2)} s")  // 2.14
    }
    :unstable(poles) => Console.print("unstable, with {poles} growing poles")
    :undecided(doubts) => for doubt in doubts {
      Console.print("from {doubt.low} to {doubt.high}, {doubt.reason.description}")
    }
  }
}
```

For measurements, call `margins.of_table(samples, poles)`. Make each row with
`Sample { frequency, gain, phase }`, `Sample.from_decibels` or `Sample.from_complex`.
demo/main.stet is a program that uses both calls.

## What goes in
- **The response** is the open loop's, L, with negative feedback, so the closed loop is L / (1 + L).
  A function gets s = jω as a `Complex`, which has arithmetic, `exp` and `polynomial`.
- **Frequencies** are in radians per unit of time, so multiply hertz by 2π. Delays come back in
  that unit of time. Phases are in degrees, wrapped or unwrapped.
- **`Poles`** has the open loop's poles in the right half plane, and its integrators. A zero at the
  origin is -1 integrators.
- **The band** should reach a decade or two past every pole, zero and crossover.
- **`Limits`** is an optional last argument. `max_turn` is 60°. A gain at or below `noise_floor`,
  which is 1e-6, is taken to be nothing. Raise it if your measurements end in noise, but keep it
  below the first sample's gain, unless there are zeros at the origin. Below a raised floor, a sweep
  ignores the phase, but still follows the gain down to 1e-6. That can still hide some resonances, as
  "What samples can't show" says.
- **`Sweep`** also has `per_decade` (200), and `max_samples` (a million, which takes a second or two
  and about 140 MB). A sweep adds samples wherever the curve turns fast or nears a crossover.

Both calls fail with a `Problem` for a number that isn't finite, a frequency that isn't above 0, a
negative gain, fewer than two frequencies, or two rows that disagree about one.

## What comes out
| In a `Report` | What it holds |
|-|-|
| `verdict` | `:stable(margins)`, `:unstable(closed-loop poles)` or `:undecided(doubts)` |
| `encirclements` | The net clockwise turns around -1, or none if undecided |
| `crossings` | Each crossing of the real axis left of -1, with its direction. Negative frequencies are listed too |
| `gain_crossovers` | Each frequency with a gain of 1, and its phase and delay margins |
| `phase_crossovers` | Each frequency with a phase of -180°, and its gain margin as a factor |

A stable loop's `gain_up`, `gain_down`, `phase` and `delay` are the crossovers with the smallest
margins, or none if there's no such crossover in the band. **Design by `tolerance`,** which has
`least_gain`, `most_gain` and `most_delay`. Each figure is for changing that one thing. It also allows
for where the samples end, so a table that stops early doesn't promise unlimited gain. And it allows
for a curve that may pass a gain of 1 or -180° and come back between two rows, so closer rows at a
peak can raise it.

A doubt has a band, `low` to `high`, and a reason:

| Reason | What to do |
|-|-|
| `turns_too_far`, `gain_jumps`, `sharp_peak`, `wide_gap` | Measure more closely in that band. If a function gets this, it has a jump or an undamped pole there |
| `near_minus_one` | The same. If the band is already tiny, the loop is on the edge of stability |
| `unsettled_start` | Start lower, or correct `integrators`. It takes an octave of samples to tell. A first gain at or below `noise_floor` gets this too, unless you state zeros at the origin and some sample is above the floor. If your loop is really that small, lower `noise_floor` |
| `unsettled_end` | Go on to higher frequencies |
| `impossible_count` | Correct `unstable`, which is too low |
| `out_of_samples` | Lower `high`, or raise `max_samples`. Failing that, raise `noise_floor` a little, which helps if the phase spins, but not if the gain ripples above 1e-6 |

## What samples can't show
Each of these can make a verdict wrong, with no warning:
- **A resonance that fits between two samples** and leaves little trace in them. A pole and a zero that
  are much closer together than the samples do that: 1% apart in a table of 50 rows a decade, or 0.02%
  apart in a default sweep. Sample closely wherever you expect a mode.
- **A resonance between two samples that are both in the noise.** A table's rows there need only be
  within an octave. A sweep looks closer only if their gains differ by more than 1.1 times and one is
  above 1e-6. So a raised floor can hide a pole and a zero that are 0.2% apart, which the default floor
  would show. A peak that clears the floor by under about 4% can be missed too, and `most_gain` is then
  that much too high.
- **Anything new outside the band.** If you state zeros at the origin and the curve rises out of the
  noise, it's taken to have been in the noise at all lower frequencies.
- **A jump in phase that looks like a wrap.** Whether phases are wrapped is guessed. A table that stays
  between -360° and 0° and jumps from -5° to -355° is read as turning by 10°, unless its gain has a
  sharp peak there.
- **A wrong number of unstable poles.**

A table's margins and tolerance are interpolated, and may be high or low: by about 0.1% for three
equal lags at 50 rows a decade, but by 15% at a resonance whose rows turn by 60°. A smaller `max_turn`
asks for closer rows there. A crossover that's passed only between two rows isn't listed, so only
`tolerance` allows for it.

## What's proved
Of `of_table`, for any rows and limits. A *step* is the curve between two neighboring samples.
- **Input.** A table is refused just if it has a bad number, fewer than two frequencies, or two rows
  that disagree. Otherwise every row is judged, and none is made up.
- **The count** is the listed clockwise crossings less the counterclockwise ones. A loop is called
  stable only if that count and its unstable poles add up to 0, and unstable only if they add up to
  more. An undecided loop has no count, and at least one doubt.
- **Sparse samples.** If two neighbors turn by more than your `max_turn` and aren't both in the noise,
  the verdict is undecided and one of its bands covers both. The same goes for each of the other
  limits on a step in NOTES.md.
- **The noise.** There's no verdict if every row is in the noise. A first row in the noise gets
  `unsettled_start`, except just where zeros at the origin are stated and some row is above the floor.
- **The end.** There's no verdict if the last gain is 1 or more, or is above the noise and would be
  after three more octaves of its rise.
- **No needless doubts.** A band that blames steps runs from one sample to another, and its reason is
  true of every step in it. A table gets a verdict if no step is at fault, both ends are found to
  have settled, and the count is possible.
- **The lists** have each crossing and crossover that's found in a step that can be followed, and each
  crossover on a sample above the noise. The only others are those at frequency 0. A gain crossover
  may be left out only where the gain starts flat at 1, and then one that's listed has margins that
  are no larger.
- **Each margin** belongs to a listed crossover, and no listed crossover has a smaller one.
- **The tolerance** has no listed crossover's margin inside it. It allows no gain that would lift the
  noise floor, the gain expected past the end, or the first sample after a zero at the origin past 1,
  or drop an integrator's first sample below 1. A level start with a gain above 0.9 and up to 1 limits
  the delay to 165° at the first sample.

Of `of_function`, but only for the functions that the demo passes:
- The rules on the count, the margins and `max_turn` hold for the sweep's samples, and there's no
  verdict if they're all in the noise. If the sweep reaches `high`, the report is that of `of_table`
  for those samples, so all of the above holds. If it doesn't, there's no verdict.
- A sweep starts at `low`, and stops only at `high` or at `max_samples`. No step turns by more than 5°
  or `max_turn` unless it's in the noise. None changes the gain by more than 1.1 times unless it's in
  the noise and at or below 1e-6. A step that's only about 1e-12 of its frequency wide may do either.

These are about calls that return. That none panics or runs forever is only tested. The ranges of
`max_turn`, `noise_floor`, `per_decade` and `max_samples` are in their types, and are checked at run
time where your program doesn't prove them.

## What's only tested
The proofs take the geometry as the code works it out, so **the truth of a verdict, and of a margin's
figure, is tested and not proved.** That covers:
- Angles, the distance from -1, the height of a peak, and telling whether phases are unwrapped or a start is flat.
- Where in a step a crossing or a crossover falls, and so on which side of -1, and each crossover's
  margins. Also that the lists are in order, with each crossover once.
- Whether a start above the noise has settled, and the crossings and the crossover at frequency 0.
- That a sweep's samples are the function's values, that it keeps to `per_decade`, and that it finds
  crossovers and follows a delay's laps. Also which bands and functions are refused.
- That the tolerance allows for a crossover that's passed only between two rows, and for a negative
  gain that's still changing at the first sample.
- That the tolerance isn't needlessly small, and that bands which meet are joined.

The tests use textbook loops with exact margins, and generated loops whose closed-loop poles are
known, with Routh's test to check their gain margins. Tables that wander at random check the count
against the curve's total swing around -1. Other generated loops hide two resonances in a gap, only
just pass a crossover, start in the noise, or have a sharp resonance under a raised floor.
