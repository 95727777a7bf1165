# margins
A Stet package that says whether a feedback loop is stable, and how much extra gain or delay it can
take. Give it the open loop's frequency response, as a function or a table, and its number of
unstable poles. It counts the curve's turns around -1, and gives no verdict if the samples are too
sparse to follow.

Add it with `stet add PATH/TO/THIS/FOLDER control/margins`.

```stet
import control/margins { Poles, Sweep }

fn main() {
  // An integrator that acts one second late.
  report = margins.of_function(
    s => 0.5 / s * (-s).exp(),
    Poles { unstable: 0, integrators: 1 },
    Sweep { low: 0.001, high: 100.0 },
  )

  match report.verdict {
    :stable(found) => {
      Console.print("gain may rise {found.tolerance.most_gain.to_fixed(2)} times")  // 3.14
      Console.print("delay may rise by {found.tolerance.most_delay.to_fixed(2)} s")  // 2.14
    }
    :unstable(poles) => Console.print("unstable, with {poles} growing poles")
    :undecided(doubts) => for doubt in doubts {
      Console.print("from {doubt.low} to {doubt.high}, {doubt.reason.description}")
    }
  }
}
```

For measurements, call `margins.of_table(samples, poles)`. Make each row with
`Sample { frequency, gain, phase }`, `Sample.from_decibels` or `Sample.from_complex`.
demo/main.stet is a program that uses both calls. For a response in z, see "Sampled loops". To add a
delay to a table, see "A known dead time".

## What goes in
- **The response** is the open loop's, L, with negative feedback, so the closed loop is L / (1 + L).
  A function gets s = jω as a `Complex`, which has arithmetic, `exp` and `polynomial`.
- **Frequencies** are in radians per unit of time, so multiply hertz by 2π. Delays come back in
  that unit of time. Phases are in degrees, wrapped or unwrapped.
- **`Poles`** has the open loop's poles in the right half plane, and its integrators. A zero at the
  origin is -1 integrators.
- **The band** should reach a decade or two past every pole, zero and crossover, but never past
  π/T if the loop has a period T.
- **`Limits`** is an optional last argument. `max_turn` is 60°. A gain at or below `noise_floor`,
  which is 1e-6, is taken to be nothing. Raise it if your measurements end in noise, but keep it
  below the first sample's gain, unless there are zeros at the origin. Below a raised floor, a sweep
  ignores the phase, but still follows the gain down to 1e-6. That can still hide some resonances, as
  "What samples can't show" says.
- **`Sweep`** also has `per_decade` (200), and `max_samples` (a million, which takes a second or two
  and about 140 MB). A sweep adds samples wherever the curve turns fast or nears a crossover, and follows
  the ripple of a weak, late echo where that could set a margin.

Both calls fail with a `Problem` for a number that isn't finite, a frequency that isn't above 0, a
negative gain, fewer than two frequencies, or two rows that disagree about one.

## What comes out
| In a `Report` | What it holds |
|-|-|
| `verdict` | `:stable(margins)`, `:unstable(closed-loop poles)` or `:undecided(doubts)` |
| `encirclements` | The net clockwise turns around -1, or none if undecided |
| `crossings` | Each crossing of the real axis left of -1, with its direction. Negative frequencies are listed too |
| `gain_crossovers` | Each frequency with a gain of 1, and its phase and delay margins |
| `phase_crossovers` | Each frequency with a phase of -180°, and its gain margin as a factor |

A stable loop's `gain_up`, `gain_down`, `phase` and `delay` are the crossovers with the smallest
margins, or none if there's no such crossover in the band. **Design by `tolerance`,** which has
`least_gain`, `most_gain` and `most_delay`. Each figure is for changing that one thing. It also allows
for where the samples end, so a table that stops early doesn't promise unlimited gain. And it allows
for a curve that may pass a gain of 1 or -180° and come back between two rows, so closer rows at a
peak can raise it.

**A difference in gain of up to 1e-10 counts as rounding.** So a low-pass filter whose gain starts flat
at 1 gets at most one gain crossover from it, which limits `most_delay` like any other. A gain that's
flat at 1 further up, as a band-pass filter's is, may list more. A function that rounds by more than
1e-10 can list many, or get `out_of_samples`. A steep filter in z with a very low cutoff does that if
it's multiplied out, so write it as factors.

A doubt has a band, `low` to `high`, and a reason:

| Reason | What to do |
|-|-|
| `turns_too_far`, `gain_jumps`, `sharp_peak`, `wide_gap` | Measure more closely in that band. If a function gets this, it has a jump or an undamped pole there |
| `near_minus_one` | The same. If the band is already tiny, the loop is on the edge of stability |
| `unsettled_start` | Start lower, or correct `integrators`. It takes an octave of samples to tell. A first gain at or below `noise_floor` gets this too, unless you state zeros at the origin and some sample is above the floor. If your loop is really that small, lower `noise_floor` |
| `unsettled_end` | Go on to higher frequencies, and with a period only as far as π/T. If the band is just one frequency, you're there already, but the response isn't real, as it has to be there. Check the period, and measure that row again. If it's right, the curve may end on -1 |
| `impossible_count` | Correct `unstable`, which is too low |
| `out_of_samples` | Raise `max_samples`, or lower `high` if there's no period. Failing that, raise `noise_floor` a little, which helps if the phase spins, but not if the gain ripples above 1e-6. A late echo can cause this, if the curve stays near -180° or a gain of 1 over a wide band |

## Sampled loops
A loop that acts once every period T has its response in z. Its curve ends at π/T, and only repeats
above that. Give the period too, and you're also told how many whole periods late it may act.

```stet
import control/margins { Poles, SampledSweep }

fn main() {
  // An autoscaler that acts every 15 seconds, on a load that's two periods old.
  report = margins.of_sampled_function(
    z => 0.2 / (z * z * (z - 1)),
    period: 15.0,
    poles: Poles { unstable: 0, integrators: 1 },
    sweep: SampledSweep { low: 0.0001 },
  )

  if report.verdict is :stable(found) and found.whole_periods is some(periods) {
    Console.print("gain may rise {found.tolerance.most_gain.to_fixed(2)} times")  // 3.09
    match periods {
      :at_most(count) => Console.print("it may act {count} periods later")  // 5
      :unlimited => Console.print("it may act any number of periods later")
    }
  } else {
    Console.print("it isn't known to be stable")
  }
}
```

For measurements, call `margins.of_sampled_table(samples, period, poles)`. The rest of this page
applies to both calls, and frequencies and delays keep their units. These things differ:
- **`Poles`** has the poles outside the unit circle, and the poles at z = 1 less any zeros there.
- **A function** gets z = e^(jωT), which is exactly -1 at π/T. A `SampledSweep` is a `Sweep` with no
  `high`. Write integrators as factors of `(z - 1)`, since multiplying them out loses digits.
- **A table** reaches the end if its last row is within 0.01% of π/T. One that stops short is judged
  as if it had no period, so its gain has to have fallen below 1.
- **The end** has settled, whatever its gain, if it's in the noise, or within 15° of the real axis as
  seen from both the origin and -1. If it's also negative and above the noise, it's a phase crossover,
  and left of -1 a crossing too. Each is listed once, at the last frequency, so a last row at -182° is
  one crossing, like one at -178°.
- **A table that ends at a gain of 0** is doubted in its last step, like any other jump in the gain.
  Leave that row out, or measure more closely until the rows are in the noise.
- **`whole_periods`** is the most periods that fall short of `most_delay` by more than a millionth of
  it, or else 0. If the gain at the end is 1 or more, one more period makes the loop unstable, so both
  are 0, whatever the crossovers' margins are. It's none only for a loop that has no period.
- **A `PeriodProblem`** is the failure for a period that isn't finite and above 0, a `low` at or above
  π/T, or a row that's more than 0.01% above π/T. A pole at z = -1 is a `Problem`, like any response
  that isn't finite.

## A known dead time
If a loop will run with a delay that it didn't have when you measured it, give that delay with the
table. The report is about the loop with the delay in it, so `most_delay` and `whole_periods` are what
it can take on top of that.

```stet
import control/margins { Complex, Poles, Sample }

fn main() {
  // These stand in for bench measurements of three lags, at 50 rows a decade from 0.01 to 10 rad/s.
  rows = List.filled_by(151, i => {
    frequency = 0.01 * 10.0.pow(F64(i) / 50.0)
    lag = Complex.at_frequency(frequency) + 1
    Sample.from_complex(frequency, 1.5 / (lag * lag * lag))
  })

  // The network adds one second.
  report = margins.of_delayed_table(rows, delay: 1.0, poles: Poles { unstable: 0 })

  if report.verdict is :stable(found) {
    Console.print("gain may rise {found.tolerance.most_gain.to_fixed(2)} times")  // 1.66
    Console.print("delay may rise by {found.tolerance.most_delay.to_fixed(2)} s")  // 1.90
  } else {
    Console.print("it isn't known to be stable")
  }
}
```

With a period, call `margins.of_delayed_sampled_table(samples, period, delay, poles)`. Both calls take
`Limits` last. For a function, write the delay into it.
- **The delay** is in the table's unit of time, and isn't a count of periods. A delay of 0 gives the same
  report as `of_table` or `of_sampled_table`.
- **Each row** keeps its frequency and gain, and lags by a further frequency × delay radians. Leave
  your phases as they are, wrapped or unwrapped.
- **Rows have to be close enough for the delay too.** Its lag between two rows counts toward `max_turn`
  in full, even if it's a whole lap. That lag is largest at high frequencies. If it gets
  `turns_too_far` where the gain is already small, you can also leave those rows out, or raise
  `noise_floor`. Rows that turn too far by themselves are still doubted, even if the delay undoes it.
- **The band** has to start well below 1 / delay, or you get `unsettled_start`.
- **A `DelayProblem`** is the failure for a delay that's negative or isn't finite. With a period, it's
  also the failure for one that isn't within a millionth of a period of a whole number of periods. One
  that is counts as exactly that many.
- **The last row** of a table that reaches π/T takes the lag at π/T, and the last step counts all of it.
  A row that's 0.01% short adds 0.018° to that step for each period, so with thousands of periods it may
  get `turns_too_far`. Measure that row nearer to π/T.

## What samples can't show
Each of these can make a verdict wrong, with no warning:
- **A resonance that fits between two samples** and leaves little trace in them. A pole and a zero that
  are much closer together than the samples do that: 2% apart in a table of 50 rows a decade, or 0.02%
  apart in a default sweep. A repetitive controller has such a pair at every harmonic. Sample closely
  wherever you expect a mode.
- **A lap in a missing band.** A step gets `turns_too_far` if the curve turns the same way by more than
  90° on both sides of it, each side being as wide as the step on a log scale. A gap with slower sides
  can still hide a lap.
- **A resonance between two samples that are both in the noise.** A table's rows there need only be
  within an octave. A sweep looks closer only if their gains differ by more than 1.1 times and one is
  above 1e-6. So a raised floor can hide a pole and a zero that are 0.2% apart, which the default floor
  would show. A peak that clears the floor by under about 4% can be missed too, and `most_gain` is then
  that much too high.
- **Some ripple in a function,** such as a weak echo's. A default sweep follows echoes of 0.5% or more,
  and its `most_gain` is then at most 1% too high. It can still miss these:
  - A weaker ripple. That costs a few times its size in `most_gain`, or more if the phase is nearly level
    at -180°.
  - A ripple that's too fine, with frequency × delay above about a million.
  - A ripple between samples that are in the noise. It may clear a raised floor by up to twice its size,
    and `most_gain` is then that much too high.
  - A ripple's phase crossovers that have clearly less gain than an earlier one below 1. They may go
    unlisted, but can't set a margin.
- **Poles and zeros near z = -1, in a sampled table's last step.** Rows on a log scale are furthest
  apart there, and no later row shows a peak. The curve can pass -180° early and come back, which has
  made `most_gain` twice too high at 50 rows a decade, and a verdict wrong even at 100. Keep the rows' ωT
  closer together than any pole or zero is to the unit circle.
- **Anything new outside the band.** If you state zeros at the origin and the curve rises out of the
  noise, it's taken to have been in the noise at all lower frequencies.
- **A jump in phase that looks like a wrap.** Whether phases are wrapped is guessed. A table that stays
  between -360° and 0° and jumps from -5° to -355° is read as turning by 10°, unless its gain has a
  sharp peak there.
- **A wrong number of unstable poles.**

A table's margins and tolerance are interpolated, and may be high or low: by about 0.1% for three
equal lags at 50 rows a decade, but by 25% at a resonance that has only a few rows. A smaller `max_turn`
asks for closer rows there. A crossover that's passed only between two rows isn't listed, so only
`tolerance` allows for it. `whole_periods` is only as accurate as `most_delay`, so don't count on a
table's last period if it only just fits.

## What's proved
These proofs are about your samples, and not about what your loop does between them. A *step* is a
pair of neighboring samples. Its turn is measured from one to the other the short way round, so **a
whole lap between two samples can count as no turn,** unless your phases are taken as unwrapped.

**For any table and limits,** given to `of_table` or `of_sampled_table`:
- **Input.** A table is refused just if it has a bad number, fewer than two frequencies, or two rows
  that disagree, or else a bad period or a row more than 0.01% above π/T. Otherwise every row is
  judged, and none is made up.
- **The count** is the listed clockwise crossings less the counterclockwise ones. A loop is called
  stable only if that count and its unstable poles add up to 0, and unstable only if they add up to
  more. An undecided loop has no count, and at least one doubt.
- **Sparse samples.** If two neighbors turn by more than your `max_turn` and aren't both in the noise,
  the verdict is undecided and one of its bands covers both. The same goes for each of the other
  limits on a step in NOTES.md.
- **The noise.** There's no verdict if every row is in the noise. A first row in the noise gets
  `unsettled_start`, except just where zeros at the origin are stated and some row is above the floor.
  A step that's doubted for a peak at the default floor is still doubted at any higher floor that one of
  its rows is above.
- **The end.** There's no verdict if the last gain is 1 or more, or is above the noise and would be
  after three more octaves of its rise. A sampled table that reaches π/T instead gets `unsettled_end`
  just if its last row is above the noise and more than 15° off the real axis, from the origin or -1.
  No band goes above both π/T and the last row.
- **No needless doubts.** A band that blames steps runs from one sample to another, and its reason is
  true of every step in it. A table gets a verdict if no step is at fault, both ends are found to
  have settled, and the count is possible.
- **The lists** have each crossing and crossover that's found in a step, unless that step is doubted or
  in the noise, and each crossover on a sample above the noise. They differ from that in just three ways:
  - There may be more at frequency 0.
  - A sampled loop's end that's settled, negative and above the noise is listed once as a phase
    crossover, and once as a crossing if its gain is above 1. These replace any in the last step.
  - Where the gain starts flat at 1, a gain crossover may be left out, if one that's listed has margins
    that are no larger.
- **Each margin** belongs to a listed crossover, and no listed crossover has a smaller one.
- **The tolerance** has no listed gain margin between `least_gain` and `most_gain`, and no listed delay
  margin below `most_delay`. It also allows for what the samples don't reach:
  - `most_gain` doesn't lift the noise floor above 1. Unless the table reaches π/T, the same goes for
    the gain that's expected past the last row.
  - With zeros at the origin, `most_gain` doesn't lift the first sample above 1. With integrators,
    `least_gain` doesn't drop it below 1. With neither, if its gain is above 0.9 and up to 1,
    `most_delay` lags it by at most 165°.
  - A table that reaches π/T with a gain of 1 or more is allowed no delay.
- **Whole periods.** A stable loop with a period is told that there's no limit just if `most_delay` is
  infinite. Otherwise it's told the most periods that fall short of that by more than a millionth, or
  0. That's proved up to 1e15 periods.

**For any table, limits and delay,** given to `of_delayed_table` or `of_delayed_sampled_table`:
- All of the above holds of the rows with the delay in them, which keep their frequencies and gains. A
  step's turn around the origin is limited both as it was given and with the delay's lag, and its sides'
  turns only as they were given.
- The only other refusals are of a delay that's negative or isn't finite, or that with a period isn't
  within a millionth of a period of a whole number of periods. Otherwise just that many are judged.
- The frequency that's picked for a row's lag is π/T for the last row of a table that reaches it, and
  the row's own for any other. Working out the lag from it is only tested.
- Each gain crossover that's listed is at a frequency where the rows as you gave them have a gain of 1
  or pass it. So a delay never moves one, though it can leave one unlisted by putting its step in doubt.
- A delay of 0, or with a period one that counts as 0, gives the same report as the call with no delay.

**For the demo's functions alone, and not for yours,** given to `of_function` or `of_sampled_function`.
With a period, `high` is π/T, and the table is a sampled one.
- The rules on the count, the margins and `max_turn` hold for the sweep's samples, and there's no
  verdict if they're all in the noise. If the sweep reaches `high`, the report is that of `of_table`
  for those samples, so all of the above holds. If it doesn't, there's no verdict.
- A sweep starts at `low`, and stops only at `high` or at `max_samples`. No step turns by more than 5°
  or `max_turn` unless it's in the noise. None changes the gain by more than 1.1 times unless it's in
  the noise and at or below 1e-6. The sweep's narrowest steps may do either. That those are only about
  1e-12 of their frequency wide is only tested.

These are about calls that return. That none panics or runs forever is only tested. The ranges of
`max_turn`, `noise_floor`, `per_decade` and `max_samples` are in their types, and are checked at run
time where your program doesn't prove them.

## What's only tested
The proofs take the geometry as the code works it out, so **the truth of a verdict, and of a margin's
figure, is tested and not proved.** That covers:
- Angles, the distance from -1, the height of a peak, how far a step's sides turn, and telling whether
  phases are unwrapped or a start is flat.
- How much lag a delay adds to a row and to a step, and so that a whole lap of it isn't missed.
- Where in a step a crossing or a crossover falls, and so on which side of -1, and each crossover's
  margins. Also that the lists are in order, with each crossover once.
- Whether a start above the noise has settled, and the crossings and the crossover at frequency 0.
- Which way the crossing at a sampled loop's end goes, and that the loop really is stable with each
  number of periods that it's offered.
- That a sweep's samples are the function's values, at the right s or z, that it keeps to
  `per_decade`, and that it finds crossovers and follows a delay's laps and an echo's ripple. Also that
  a smooth function's steps aren't doubted, and which bands and functions are refused.
- That the tolerance allows for a crossover that's passed only between two rows or on the way into
  a sampled loop's end, and for a negative gain that's still changing at the first sample.
- That the tolerance includes the loop's present gain and isn't needlessly small, and that bands which
  meet are joined.

The tests use textbook loops with exact margins, and generated loops whose closed-loop poles are
known, with Routh's test to check their gain margins. Tables that wander at random check the count
against the curve's total swing around -1. Other generated loops hide two resonances in a gap, only
just pass a crossover, start in the noise, or have a sharp resonance under a raised floor. Generated
sampled loops have known closed-loop poles too, and the Schur-Cohn test checks their tolerable gains
and their first 40 periods of delay. Their tables have 150 rows a decade or more. Generated tables with
a dead time are checked against a function that has it written in, or by the Schur-Cohn test if they
have a period. Generated echoes are checked against an even walk along the curve, and the turns on each
side of a step against a plain sum. Generated Butterworth filters check the rule for rounding.
