# margins
Any loop that corrects itself, from a thermostat to an autoscaler, can start to oscillate when its gain
or its delay grows. This Stet package tells you whether your loop is stable, and how much more gain or
delay it can take.

You give it the loop's frequency response, as a function or as a table of measurements. It follows that
curve and counts its turns around -1, which is Nyquist's test. If the samples are too sparse to follow,
it gives no verdict and tells you where to look more closely.

Add it to your project with `stet add PATH/TO/THIS/FOLDER control/margins`.

## Judge a function
```stet
import control/margins { Poles, Sweep }

fn main() {
  // An integrator that acts one second late.
  report = margins.of_function(
    s => 0.5 / s * (-s).exp(),
    Poles { unstable: 0, integrators: 1 },
    Sweep { low: 0.001, high: 100.0 },
  )

  match report.verdict {
    :stable(found) => {
      Console.print("gain may rise {found.tolerance.most_gain.to_fixed(2)} times")
      Console.print("delay may rise by {found.tolerance.most_delay.to_fixed(2)} s")
    }
    :unstable(poles) => Console.print("unstable, with {poles} growing poles")
    :undecided(doubts) => for doubt in doubts {
      Console.print("from {doubt.low} to {doubt.high}, {doubt.reason.description}")
    }
  }
}
```
It prints:
```text
gain may rise 3.14 times
delay may rise by 2.14 s
```

The call takes three things:
- **The response** is that of the open loop, L. The feedback is negative, so the closed loop is
  L / (1 + L). Your function gets s = jω as a `Complex`, which has arithmetic, `exp` and `polynomial`.
- **`Poles`** says how many of the open loop's poles are in the right half plane, and how many
  integrators it has. A zero at the origin counts as -1 integrators.
- **`Sweep`** is the band to look at. It should reach a decade or two past every pole, zero and
  crossover. A *crossover* is a frequency at which the gain is 1 or the phase is -180°.

Frequencies are in radians per unit of time, so multiply hertz by 2π. Delays come back in that unit of
time.

## Judge a table of measurements
```stet
import control/margins { Poles, Sample }

// Each row is a frequency in rad/s, a gain in dB and a phase in degrees.
const heater = [
  (0.01, 6.0, -1.7), (0.02, 6.0, -3.4), (0.04, 6.0, -6.9), (0.08, 6.0, -13.7),
  (0.16, 5.7, -27.3), (0.23, 5.4, -38.9), (0.32, 4.8, -53.2), (0.4, 4.1, -65.4),
  (0.5, 3.1, -79.7), (0.63, 1.7, -96.6), (0.8, -0.4, -116.0), (1.0, -3.0, -135.0),
  (1.25, -6.2, -154.0), (1.6, -10.5, -174.0), (2.0, -14.9, -190.3), (2.5, -19.8, -204.6),
]

fn show(rows: [Sample]) {
  match margins.of_table(rows, Poles { unstable: 0 }).verdict {
    :stable(found) => Console.print("gain may rise {found.tolerance.most_gain.to_fixed(2)} times")
    :unstable(poles) => Console.print("unstable, with {poles} growing poles")
    :undecided(doubts) => for doubt in doubts {
      Console.print("from {doubt.low} to {doubt.high}, {doubt.reason.description}")
    }
  }
}

fn main() {
  rows = heater.map(((frequency, decibels, phase)) => Sample.from_decibels(frequency, decibels, phase))
  show(rows)

  // Here three of the measurements were skipped.
  show(rows.filter(row => not (0.7 < row.frequency < 1.5)))
}
```
It prints:
```text
gain may rise 4.04 times
from 0.63 to 1.6, neighboring samples turn too far to follow
```

You can also make a row with `Sample.from_complex`, or with `Sample { frequency, gain, phase }`, whose
gain is a plain ratio. Phases are in degrees, and may be wrapped or unwrapped. A table should cover as
wide a band as a sweep would. demo/main.stet is a longer program that uses both calls.

## Act on the answer
**If the loop is stable, design by its `tolerance`.** You can multiply the gain by anything between
`least_gain` and `most_gain`, or add any delay that's shorter than `most_delay`. Each figure is for
changing that one thing alone. The tolerance allows for where the samples end, so a table that stops
early doesn't promise unlimited gain. It also allows for a curve that may pass a crossover and come back
between two rows, so measuring more closely at a peak can raise it.

**If it's unstable,** you're told how many poles of the closed loop grow. Change the design, and judge it
again.

**If it's undecided,** don't take it to be either. Each doubt has a band, from `low` to `high`, and a
reason:

| Reason | What to do |
|-|-|
| `turns_too_far`, `gain_jumps`, `sharp_peak`, `wide_gap` | Measure more closely in that band. If a function gets this, it has a jump or an undamped pole there. |
| `near_minus_one` | Measure more closely there too. If the band is already tiny, the loop is on the edge of stability. |
| `unsettled_start` | Start lower, or correct `integrators`. It takes an octave of samples to tell. If your loop's first gain really is 1e-6 or less, lower `noise_floor`. |
| `unsettled_end` | Go on to higher frequencies, until the gain has fallen below 1. For a loop with a period, see "Sampled loops". |
| `impossible_count` | Correct `unstable`, which is too low. |
| `out_of_samples` | Raise `max_samples`, or lower `high` if there's no period. Failing that, raise `noise_floor` a little, which helps if the phase spins, but not if the gain ripples above 1e-6. A late echo can cause this, if the curve stays near -180° or a gain of 1 over a wide band. |

A call fails with a `Problem` if a number isn't finite, a frequency isn't above 0 or a gain is negative.
It also fails if there are fewer than two frequencies, or two rows disagree about one.

Before you rely on a verdict, read "What samples can't show".

## Sampled loops
A loop that acts once every period T has its response in z. Its curve ends at π/T, and only repeats
above that. If you give the period too, you're also told how many whole periods late the loop may act.

```stet
import control/margins { Poles, SampledSweep }

fn main() {
  // An autoscaler that acts every 15 seconds, on a load that's two periods old.
  report = margins.of_sampled_function(
    z => 0.2 / (z * z * (z - 1)),
    period: 15.0,
    poles: Poles { unstable: 0, integrators: 1 },
    sweep: SampledSweep { low: 0.0001 },
  )

  if report.verdict is :stable(found) and found.whole_periods is some(periods) {
    Console.print("gain may rise {found.tolerance.most_gain.to_fixed(2)} times")
    match periods {
      :at_most(count) => Console.print("it may act {count} periods later")
      :unlimited => Console.print("it may act any number of periods later")
    }
  } else {
    Console.print("it isn't known to be stable")
  }
}
```
It prints:
```text
gain may rise 3.09 times
it may act 5 periods later
```

Here `Poles` counts the poles outside the unit circle, and the poles at z = 1 less any zeros there. Your
function gets z = e^(jωT), and is swept up to π/T, where z is exactly -1. Write integrators as factors of
`(z - 1)`, since multiplying them out loses digits. Frequencies and delays keep their units.

For measurements, call `margins.of_sampled_table(rows, period, poles)`. A table reaches the end of the
curve if its last row is within 0.01% of π/T. One that stops short is judged as if it had no period, but
you're only told to go on as far as π/T. If `unsettled_end` names just one frequency, you're there
already, but the response isn't real, as it has to be there. Check the period, and measure that row
again. If it's right, the curve may end on -1. A table that ends at a gain of 0 is doubted in its last
step, so leave that row out, or measure more closely until the gain is at or below `noise_floor`.

Both calls fail with a `PeriodProblem` if the period isn't finite and above 0, if `low` isn't below π/T,
or if a row is more than 0.01% above π/T. A pole at z = -1 is a `Problem`, since the response isn't finite
there.

## A known dead time
If a loop will run with a delay that it didn't have when you measured it, give that delay with the
table. The report is about the loop with the delay in it, so it says what the loop can take on top of
that. For a function, just write the delay into it.

```stet
import control/margins { Complex, Poles, Sample }

fn main() {
  // These stand in for bench measurements of three lags, at 50 rows a decade from 0.01 to 10 rad/s.
  rows = List.filled_by(151, i => {
    frequency = 0.01 * 10.0.pow(F64(i) / 50.0)
    lag = Complex.at_frequency(frequency) + 1
    Sample.from_complex(frequency, 1.5 / (lag * lag * lag))
  })

  // The network adds one second.
  report = margins.of_delayed_table(rows, delay: 1.0, poles: Poles { unstable: 0 })

  if report.verdict is :stable(found) {
    Console.print("gain may rise {found.tolerance.most_gain.to_fixed(2)} times")
    Console.print("delay may rise by {found.tolerance.most_delay.to_fixed(2)} s")
  } else {
    Console.print("it isn't known to be stable")
  }
}
```
It prints:
```text
gain may rise 1.66 times
delay may rise by 1.90 s
```

Leave your phases as they are. Each row keeps its frequency and gain, and lags by a further frequency ×
delay radians. So the band has to start well below 1 / delay, and the rows have to be close enough to
follow that lag, which is largest at high frequencies. If you get `turns_too_far` where the gain is
already small, you can also leave those rows out, or raise `noise_floor`.

With a period, call `margins.of_delayed_sampled_table(rows, period, delay, poles)`. The delay is still a
time. It has to be within a millionth of a period of a whole number of periods, and counts as exactly
that many. With thousands of periods, measure the last row very near to π/T, since a row that's 0.01%
short adds 0.018° to the last step for each period.

Both calls fail with a `DelayProblem` if the delay is negative, isn't finite, or doesn't fit the period.

## What samples can't show
A *step* is a pair of neighboring samples, and a sample is *in the noise* if its gain is at or below
`noise_floor`. Each of these can make a verdict wrong, with no warning:
- **A resonance can fit between two samples** and leave little trace in them. A pole and a zero do that
  if they're much closer together than the samples: 2% apart in a table of 50 rows a decade, or 0.02%
  apart in a default sweep. A repetitive controller has such a pair at every harmonic. Sample closely
  wherever you expect a mode.
- **A missing band can hide a lap.** A step is doubted if the curve turns the same way by more than 90°
  on both sides of it, but a gap with slower sides isn't.
- **A resonance can hide between two samples that are both in the noise.** A table's rows there need
  only be within an octave. A sweep looks closer only if their gains differ by more than 1.1 times and
  one is above 1e-6. So a raised floor can hide a pole and a zero that are 0.2% apart, which the default
  floor would show. A peak that clears the floor by under about 4% can be missed too, and `most_gain` is
  then that much too high.
- **A sweep can miss some ripple,** such as a weak echo's. By default it follows echoes of 0.5% or more,
  and its `most_gain` is then at most 1% too high.
  - A weaker ripple costs a few times its size in `most_gain`, or more if the phase is nearly level at
    -180°.
  - A ripple is too fine to follow if frequency × delay is above about a million.
  - A ripple between samples that are in the noise may clear a raised floor by up to twice its size, and
    `most_gain` is then that much too high.
  - A ripple's phase crossovers may go unlisted if they have clearly less gain than an earlier one below
    1, but those can't set a margin.
- **A sampled table's last step can hide poles and zeros near z = -1.** Rows on a log scale are furthest
  apart there, and no later row shows a peak. The curve can pass -180° early and come back. That has made
  `most_gain` almost 6 times too high at 10 rows a decade, twice too high at 50, and a verdict wrong even
  at 100. Keep the rows' ωT closer together than any pole or zero is to the unit circle.
- **Nothing outside the band is seen.** If you state zeros at the origin and the curve rises out of the
  noise, it's taken to have been in the noise at all lower frequencies.
- **A jump in phase can look like a wrap,** since the package has to guess whether phases are wrapped. A
  table that stays between -360° and 0° and jumps from -5° to -355° is read as turning by 10°, unless its
  gain has a sharp peak there.
- **Your number of unstable poles may be wrong.**

A table's margins and tolerance are interpolated, so they may be high or low. They're off by about 0.1%
for three equal lags at 50 rows a decade, but by 25% at a resonance that has only a few rows. A smaller
`max_turn` asks for closer rows there. A crossover that's passed only between two rows isn't listed, so
only `tolerance` allows for it. `whole_periods` is only as accurate as `most_delay`, so don't count on a
table's last period if it only just fits.

## Finer points
**A `Report` has more than its verdict.**

| Field | What it holds |
|-|-|
| `encirclements` | The net clockwise turns around -1, or none if the verdict is undecided. |
| `crossings` | Each crossing of the real axis left of -1, with its direction. Negative frequencies are listed too. |
| `gain_crossovers` | Each frequency with a gain of 1, and its phase and delay margins. |
| `phase_crossovers` | Each frequency with a phase of -180°, and its gain margin as a factor. |

A stable verdict also has `gain_up`, `gain_down`, `phase` and `delay`. Each is the crossover with the
smallest margin of its kind, or none if the band has no such crossover. Its `whole_periods` is none only
if the loop has no period.

**Every call takes `Limits` as an optional last argument.** `max_turn` is the most that a step may turn,
as seen from the origin or from -1, and is 60° by default. A gain at or below `noise_floor`, which is
1e-6 by default, is taken to be nothing. Raise it if your measurements end in noise, but keep it below
the first sample's gain, unless there are zeros at the origin. Below a raised floor, a sweep ignores the
phase, but still follows the gain down to 1e-6.

**A sweep adds samples** wherever the curve turns fast or nears a crossover. It takes at least
`per_decade` to a decade, which is 200 by default. It stops at `max_samples`, whose default of a million
takes a second or two and about 140 MB.

**A difference in gain of up to 1e-10 counts as rounding.** So a low-pass filter whose gain starts flat
at 1 gets at most one gain crossover from it, which limits `most_delay` like any other. A gain that's
flat at 1 further up, as a band-pass filter's is, may list more. A function that rounds by more than
1e-10 can list many, or get `out_of_samples`. A steep filter in z with a very low cutoff does that if
it's multiplied out, so write it as factors.

NOTES.md has the exact rules for steps, ends, lists, the tolerance and sweeps.

## What's proved
The proofs are about your samples, and not about what your loop does between them. A step's turn is
measured the short way round, so **a whole lap between two samples can count as no turn,** unless your
phases are taken as unwrapped.

**These hold for any table,** with any limits, period and delay:
- A table is refused just for the reasons that this page gives. Otherwise every row is judged, and none
  is made up.
- The count is the listed clockwise crossings less the counterclockwise ones. A loop is called stable
  only if that count and its unstable poles add up to 0, and unstable only if they add up to more.
- If a step above the noise turns by more than your `max_turn`, or any step breaks one of the limits in
  NOTES.md, the verdict is undecided and one of its bands covers that step.
- There's no verdict if every row is in the noise. The end, and a start in the noise, are doubted just
  when NOTES.md says so. Raising the floor doesn't clear a peak that's doubted at the default floor,
  while one of its rows is above it.
- No doubt is needless. If a band blames steps, its reason is true of every step in it. No band goes above
  both π/T and the last row. A table gets a verdict if no step is at fault, both ends are found to have
  settled, and the count is possible.
- The lists have just the crossings and crossovers that are found where the curve can be followed, or on
  a row above the noise. The exceptions are those in NOTES.md, for frequency 0, a flat start and a
  sampled loop's end.
- Each margin belongs to a listed crossover, and no listed crossover has a smaller one. The tolerance
  goes past none of them, and keeps to NOTES.md's limits for what the samples don't reach.
  `whole_periods` follows from `most_delay` by the rule there, up to 1e15 periods.
- With a delay, all of this holds of the rows with its lag in them, and each row takes the lag of the
  right frequency. A delay never moves a gain crossover, though it can leave one unlisted by putting its
  step in doubt. A delay of 0 gives the same report as none.

**These are proved for the demo's functions alone, and not for yours:**
- A sweep starts at `low`, and stops only at the end of its band or at `max_samples`. If it reaches the
  end, its report is that of a table of its samples, so all of the above holds. If it doesn't, there's no
  verdict, and any step above the noise that turns by more than `max_turn` is still named.
- Its steps turn and change the gain as little as NOTES.md says, apart from its narrowest ones.

The ranges of `max_turn`, `noise_floor`, `per_decade` and `max_samples` are in their types, and are
checked at run time where your program doesn't prove them.

## What's only tested
The proofs take the geometry as the code works it out, so **the truth of a verdict, and of a margin's
figure, is tested and not proved.** These are only tested:
- No call panics or runs forever. The proofs are only about calls that return.
- The angles, the distance from -1, the height of a peak and the turns on each side of a step are right,
  and so is the guess at whether phases are unwrapped or a start is flat.
- A delay adds the right lag to a row and to a step, so that a whole lap of it isn't missed.
- Each crossing and crossover is at the right place in its step, and so on the right side of -1, and has
  the right margins. The lists are in order, with each crossover once, and bands that meet are joined.
- A start above the noise is rightly called settled, with the right crossings and crossover at frequency
  0. The crossing at a sampled loop's end goes the right way.
- The tolerance includes the loop's present gain, and isn't needlessly small. It allows for a crossover
  that's passed only between two rows or on the way into a sampled loop's end, and for a negative gain
  that's still changing at the first sample. A loop really is stable with each number of periods that
  it's offered.
- A sweep's samples are the function's values, it keeps to `per_decade`, and its narrowest steps are only
  about 1e-12 of their frequency wide. It finds crossovers, and follows a delay's laps and an echo's
  ripple. A smooth function's steps aren't doubted, and bad bands and functions are refused.

The tests use textbook loops with exact margins, and generated loops whose closed-loop poles are known.
Routh's test checks their gain margins, and for sampled loops the Schur-Cohn test checks the gains and the
first 40 periods of delay, with tables of 150 rows a decade or more. Other generated loops wander at
random, hide resonances, only just pass a crossover, start in the noise, or have a dead time, an echo or a
flat gain.
