# Reviews

## 2027-01-09, at 5b22c0d
Two bugs were found, both in sweeps of functions. Limits are the default ones unless they're given.

### Bugs
**1. A function with a weak, late echo is told that it can take gain that makes it unstable.**

```stet
margins.of_function(
  s => (1 + 0.05 * (-540 * s).exp()) / (s * (s + 1) * (s + 1)),
  Poles { unstable: 0, integrators: 1 },
  Sweep { low: 0.001, high: 10.0 },
)
```

- **Right:** `most_gain` is 1.792. A separate walk along the curve, at 300 points to each lap of the
  echo, gives that, and so does the program with `per_decade: 2000`.
- **Got:** stable, with a `most_gain` of 2.138 and no warning. Multiply the function by 1.9, and the
  program itself says that it's unstable with 6 poles. That's against rule 5 of NOTES.md.
- It isn't one unlucky delay. With echoes of 2%, 5% or 10%, delays from 20 to 1290, and a gain of 0.5 or
  1, 189 of 768 loops were over 1% too high, from a delay of 270 up. No verdict was seen to be wrong.
- The comment on `per_decade` warns of features that are much narrower than the spacing, but this ripple
  is as wide as the spacing, and twice that at 270. README.md warns only of resonances, and gives an
  inaccuracy only for tables.

**2. A low-pass filter in z with a gain of 1 gets no verdict, and 273,923 gain crossovers.** This is a
fourth-order Butterworth filter that cuts off at a twentieth of the sampling rate, with its
coefficients in the form that a design tool gives.

```stet
margins.of_sampled_function(
  z => 0.00041659920440662024 * z.polynomial([1.0, 4.0, 6.0, 4.0, 1.0])
    / z.polynomial([1.0, -3.180638548874719, 3.861194348994214, -2.112155355110969, 0.4382651422619799]),
  period: 1.0,
  poles: Poles { unstable: 0 },
  sweep: SampledSweep { low: 0.0001 },
)
```

- **Right:** stable, with a `most_gain` of 1.414, by Routh's test on the closed loop. The curve is smooth.
  NOTES.md says that a gain that starts at exactly 1 "may get one crossover from rounding". The program
  gives that answer with `low: 0.001`, or with the filter written as factors.
- **Got:** undecided, with `out_of_samples` from 0.0015 to π, and 273,923 gain crossovers. Raising
  `noise_floor` doesn't help. Ten million samples do.
- Of 45 such sweeps of orders 3, 4 and 6, 11 got no verdict. Another 9 were stable, but listed from
  5,974 to 219,890 gain crossovers.

### For the owner to decide
README.md or NOTES.md names each of these gaps, and each gave a wrong answer with no warning. Below,
M(ω, ζ) is s² + 2ζωs + ω². Tables are on a log scale from 0.01 to 100, unless it says otherwise.
- **Should a missing band be doubted when the rows beside it turn fast?** Take 0.11 s e^(-47s) / M(1, 0.05),
  with wrapped phases, -1 integrators, and a row every 0.001 up to 3. It's rightly unstable with 2 poles.
  Drop the rows between 0.95 and 1.05, and it's called stable, since a whole lap looks like no turn. This
  is the case that SPEC.md is about, and README.md's example of a wrap doesn't bring it to mind.
- **A hidden pole and zero can be twice as far apart as README.md's 1%.** A table of
  2 M(3.27, 0.001) / (s (s + 1) M(3.2, 0.001)) at 50 rows a decade is called stable, with a `most_gain`
  of 5000. It's unstable with 2 poles.
- **A sweep hides them as README.md says.** The same loop is wrongly called stable with 3.0006 and 3 at
  ζ = 1e-6, and with 3.2064 and 3.2 at ζ = 1e-5 under a floor of 0.5.
- **A table's `most_delay` can be further out than README.md's 15%.** For 0.968 / ((s + 1) M(1.1, 0.2)) at
  20 rows a decade it's 0.193, and the truth is 0.156, so it's 24% too high.
- **A sampled table's last step can cost more than README.md's factor of two, if rows are sparser.** For
  0.37 (z + 0.97) / (z (z + 0.82)), at 10 rows a decade from π/1000 to π, `most_gain` is 16.2. The truth
  is 2.79. You've settled this rule, so only the figure is new.
- **A last row that's 0.009% short of π/T puts a long delay's count off by one.** A gain of 1.5, in 400,000
  evenly spaced rows, with 11,111 periods of delay, gets 11,110 poles and not 11,111.
- **Nothing outside the samples is checked.** 2e6 / ((s + 1) M(1000, 0.0005)) swept to 100 is called
  stable, and so is 0.5 / (s - 1) with no unstable pole stated. No program could tell these.

### What else was tried
- 324,000 drawn loops went through all kinds of call, with delays, unstable poles, -2 to 3 integrators
  and several limits. Their verdicts and tolerances were checked by Routh's test, or by the argument
  principle. Five verdicts were wrong: four tables with a `max_turn` of 90° and at most 20 rows a decade,
  and a sweep that started above one of its poles. Twenty tables had a tolerance that was over 20% too
  high, all but one at 20 rows a decade or fewer. Three more sweeps that started above a pole had
  tolerances that were over 0.2% out.
- 150,000 short tables of extreme numbers gave no panic, no NaN, and no tolerance that left out a gain of 1.
- 1,500 delayed tables kept their verdicts and tolerances when unwrapped, wrapped from 0° to 360°,
  shuffled with repeats, or given with the delay written in.
- Shuffled tables of a million rows took about a second at most, even with a tie on every row.
- Moving averages, which have zeros on the unit circle, got the right verdicts. README.md's three
  examples ran as shown from a fresh project.
