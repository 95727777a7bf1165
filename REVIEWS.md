# Reviews

## 2027-01-09, at 5b22c0d
Two bugs were found, both in sweeps of functions. Limits are the default ones unless they're given.

### Bugs
**1. A function with a weak, late echo is told that it can take gain that makes it unstable.**

```stet
margins.of_function(
  s => (1 + 0.05 * (-540 * s).exp()) / (s * (s + 1) * (s + 1)),
  Poles { unstable: 0, integrators: 1 },
  Sweep { low: 0.001, high: 10.0 },
)
```

- **Right:** `most_gain` is 1.792. A separate walk along the curve, at 300 points to each lap of the
  echo, gives that, and so does the program with `per_decade: 2000`.
- **Got:** stable, with a `most_gain` of 2.138 and no warning. Multiply the function by 1.9, and the
  program itself says that it's unstable with 6 poles. That's against rule 5 of NOTES.md.
- It isn't one unlucky delay. With echoes of 2%, 5% or 10%, delays from 20 to 1290, and a gain of 0.5 or
  1, 189 of 768 loops were over 1% too high, from a delay of 270 up. No verdict was seen to be wrong.
- The comment on `per_decade` warns of features that are much narrower than the spacing, but this ripple
  is as wide as the spacing, and twice that at 270. README.md warns only of resonances, and gives an
  inaccuracy only for tables.

**2. A low-pass filter in z with a gain of 1 gets no verdict, and 273,923 gain crossovers.** This is a
fourth-order Butterworth filter that cuts off at a twentieth of the sampling rate, with its
coefficients in the form that a design tool gives.

```stet
margins.of_sampled_function(
  z => 0.00041659920440662024 * z.polynomial([1.0, 4.0, 6.0, 4.0, 1.0])
    / z.polynomial([1.0, -3.180638548874719, 3.861194348994214, -2.112155355110969, 0.4382651422619799]),
  period: 1.0,
  poles: Poles { unstable: 0 },
  sweep: SampledSweep { low: 0.0001 },
)
```

- **Right:** stable, with a `most_gain` of 1.414, by Routh's test on the closed loop. The curve is smooth.
  NOTES.md says that a gain that starts at exactly 1 "may get one crossover from rounding". The program
  gives that answer with `low: 0.001`, or with the filter written as factors.
- **Got:** undecided, with `out_of_samples` from 0.0015 to π, and 273,923 gain crossovers. Raising
  `noise_floor` doesn't help. Ten million samples do.
- Of 45 such sweeps of orders 3, 4 and 6, 11 got no verdict. Another 9 were stable, but listed from
  5,974 to 219,890 gain crossovers.

### For the owner to decide
README.md or NOTES.md names each of these gaps, and each gave a wrong answer with no warning. Below,
M(ω, ζ) is s² + 2ζωs + ω². Tables are on a log scale from 0.01 to 100, unless it says otherwise.
- **Should a missing band be doubted when the rows beside it turn fast?** Take 0.11 s e^(-47s) / M(1, 0.05),
  with wrapped phases, -1 integrators, and a row every 0.001 up to 3. It's rightly unstable with 2 poles.
  Drop the rows between 0.95 and 1.05, and it's called stable, since a whole lap looks like no turn. This
  is the case that SPEC.md is about, and README.md's example of a wrap doesn't bring it to mind.
- **A hidden pole and zero can be twice as far apart as README.md's 1%.** A table of
  2 M(3.27, 0.001) / (s (s + 1) M(3.2, 0.001)) at 50 rows a decade is called stable, with a `most_gain`
  of 5000. It's unstable with 2 poles.
- **A sweep hides them as README.md says.** The same loop is wrongly called stable with 3.0006 and 3 at
  ζ = 1e-6, and with 3.2064 and 3.2 at ζ = 1e-5 under a floor of 0.5.
- **A table's `most_delay` can be further out than README.md's 15%.** For 0.968 / ((s + 1) M(1.1, 0.2)) at
  20 rows a decade it's 0.193, and the truth is 0.156, so it's 24% too high.
- **A sampled table's last step can cost more than README.md's factor of two, if rows are sparser.** For
  0.37 (z + 0.97) / (z (z + 0.82)), at 10 rows a decade from π/1000 to π, `most_gain` is 16.2. The truth
  is 2.79. You've settled this rule, so only the figure is new.
- **A last row that's 0.009% short of π/T puts a long delay's count off by one.** A gain of 1.5, in 400,000
  evenly spaced rows, with 11,111 periods of delay, gets 11,110 poles and not 11,111.
- **Nothing outside the samples is checked.** 2e6 / ((s + 1) M(1000, 0.0005)) swept to 100 is called
  stable, and so is 0.5 / (s - 1) with no unstable pole stated. No program could tell these.

### What else was tried
- 324,000 drawn loops went through all kinds of call, with delays, unstable poles, -2 to 3 integrators
  and several limits. Their verdicts and tolerances were checked by Routh's test, or by the argument
  principle. Five verdicts were wrong: four tables with a `max_turn` of 90° and at most 20 rows a decade,
  and a sweep that started above one of its poles. Twenty tables had a tolerance that was over 20% too
  high, all but one at 20 rows a decade or fewer. Three more sweeps that started above a pole had
  tolerances that were over 0.2% out.
- 150,000 short tables of extreme numbers gave no panic, no NaN, and no tolerance that left out a gain of 1.
- 1,500 delayed tables kept their verdicts and tolerances when unwrapped, wrapped from 0° to 360°,
  shuffled with repeats, or given with the delay written in.
- Shuffled tables of a million rows took about a second at most, even with a tie on every row.
- Moving averages, which have zeros on the unit circle, got the right verdicts. README.md's three
  examples ran as shown from a fresh project.

## 2027-01-09, a second review, at 93658b0
The code is the same as for the review above, so its bugs are still open. Two more were found, both in
sweeps, and neither gives a wrong verdict. M(ω, ζ) is still s² + 2ζωs + ω².

### Bugs
**1. A smooth function with two lightly damped modes gets no verdict, and is blamed for a band that has
no peak in it.**

```stet
fn mode(s: Complex, w: F64) -> Complex { s * s + 0.001 * w * s + w * w }

margins.of_function(
  s => 0.2 * mode(s, 3.0) * mode(s, 3.22) / (s * (s + 1) * mode(s, 3.05) * mode(s, 3.19)),
  Poles { unstable: 0, integrators: 1 },
  Sweep { low: 0.001, high: 1000.0 },
)
```

- **Right:** stable, with a `most_gain` of 5.22, by Routh's test. The program gives that too with
  `per_decade: 400`.
- **Got:** undecided, with `sharp_peak` from 3.118 to 3.154, and the same with a `low` of 0.002 or 0.01.
  README.md says that a function that gets this "has a jump or an undamped pole there". This one has
  neither, and has no pole or zero in that band at all.
- It's rare, and likelier with more modes. It hit 8 of 25,000 loops with two modes like these, and 11 of
  4,000 with 2 to 20 modes between 2 and 10. Three modes at ζ = 0.002 can do it too.

**2. A steep low-pass filter with a gain of 1 lists dozens of gain crossovers that it doesn't have.** This
is an eighth-order Butterworth filter. Unlike bug 2 of the review above, it's in s and is written as factors.

```stet
margins.of_function(
  s => 1 / ((s * s + 0.3901806440322565 * s + 1) * (s * s + 1.1111404660392044 * s + 1)
    * (s * s + 1.6629392246050905 * s + 1) * (s * s + 1.9615705608064609 * s + 1)),
  Poles { unstable: 0 },
  Sweep { low: 0.001, high: 100.0 },
)
```

- **Right:** at most one gain crossover. The gain is 1 / √(1 + ω¹⁶), which is below 1 at every frequency
  above 0, and NOTES.md allows for one from rounding.
- **Got:** 42, from 0.051 to 0.107. The last has the smallest margins, so NOTES.md's exception for
  earlier ones doesn't apply. The verdict is right.
- Orders 2 to 6 got at most one, and orders 7 to 10 got from 14 to 117.

### For the owner to decide
README.md or NOTES.md names each of these gaps. In each, an unstable loop was called stable with no warning.
- **Should a raised floor hide a peak whose rows are above it?** Take a table of
  0.2 / (s (s + 1) M(2.68, 0.001) M(2.69, 0.001)), at 50 rows a decade from 0.0001 to 100. It's unstable
  with 2 poles, and its gains there run 0.036, 0.32, 0.18, 0.018. The default floor gets `sharp_peak`,
  but with a floor of 0.1 it's stable, with a `most_gain` of 10. That follows from "Gains in the noise
  count as the floor" in NOTES.md. README.md's warning about the floor is only for two rows that are both
  in the noise, and these two are both above it.
- **Should README.md warn of repetitive controllers?** They put a pole close to a zero at every harmonic,
  so an ordinary design falls into the gap for hidden pairs, and its user may not think of them as modes.
  0.5 (1 - 0.99 z⁻⁵⁰) / (z (z - 0.5) (1 - 0.995 z⁻⁵⁰)), with a period of 1 and swept from 1e-6, is called
  stable with a `most_gain` of 2.0. It's unstable with 2 poles, which `per_decade: 2000` finds.
- **A sampled table's last step can make a verdict wrong at 50 or 100 rows a decade,** where README.md
  says 25. With a period of 1 and rows from π/1000 to π, 0.02 (z + 1.01) / ((z - 1) (z + 0.95)³) at 50 is
  called stable, with a `most_gain` of 137 and 288 whole periods. It's unstable with 2 poles. The same
  loop with 0.98 in place of 0.95 is wrongly called stable at 100. You've settled this rule, so only the
  figure is new. README.md's advice on spacing gave no wrong verdict in 20,000 tables that followed it.

### What else was tried
- 36,000 tables like real measurements: evenly spaced, unevenly spaced, rounded to 0.1 dB and 1°, merged
  from two runs, with 1% noise, or ending in noise under a raised floor. No verdict was wrong by Routh's
  test. Two had a `most_gain` over 20% too high, both from a noisy crossover just above the floor.
- 5,000 sweeps in s and in z. In each that got a verdict, every crossover's frequency and margins matched
  the exact roots to 0.01%, and none was missing or extra.
- 800 Smith predictors with a wrong model agreed with sweeps that were 50 times as dense, apart from five
  that ran out of samples. 4,000 loops with up to 39 exact notches all got a verdict.
- A fresh project that adds the package passes `stet test`, `stet prove` and `stet release`, with closures
  of its own. A limit that's out of range at run time stops the caller, which is README.md's check.
