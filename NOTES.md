# Notes

## Open questions about the spec
None.

## What must always hold
These hold with or without a period, and of the loop with its delay in it.
1. A loop that's unstable is never called stable, nor the other way round, if its samples show all
   that its curve does.
2. If neighboring samples turn too far to follow, there's no verdict, and I'm told which band.
3. The encirclement count is a whole number, and the signed crossings that I'm shown add up to it.
4. A reported margin is the smallest over all the crossovers that were found.
5. Gain or delay that I'm told is tolerable doesn't make my loop unstable, to within the accuracy of
   the samples and the limits that README.md gives. For n whole periods, that's each number from 0 to n.
6. Bad numbers are refused, and never turn into a verdict.
7. I never get a verdict from samples that are all in the noise.
8. Raising the noise floor never makes a sweep follow the gain less closely than the default floor
   allows. Nor does it clear a step that's doubted for a peak at the default floor, while one of that
   step's rows is above it.
9. No advice sends me above π/T, where a sampled loop's curve ends.
10. A delay that I give with a table never moves a gain crossover to another frequency, and a delay of 0
    gives the same report as none.

## Other rules
### Rows
- Rows may come in any order, and an exact repeat is ignored.
- Between samples, the curve is a straight line on a Bode plot.
- Phases that span more than 360°, or go past ±361°, are taken as unwrapped, so a jump of 350° in them
  is too far.

### The limits on a step
These come on top of `max_turn`, and apply to a sampled table's last step too. In the noise, only the
octave applies.
- Neighbors may differ by at most 20 dB and an octave, which may be a factor of 2.01. If they're more
  than a factor of 1.3 apart, they may only turn by a quarter of `max_turn`.
- A step turns too far if the curve turns the same way by more than 90° just before it and just after
  it. Each side is as wide as the step on a log scale, or stops where the table does. Its turn is the sum
  over its steps, with a share of any that it only partly covers, and may be 1e-9° over from rounding.
  Unwrapped phases count in full, and steps in the noise add no turn.
- A step is a sharp peak or dip if the gain's changes just before it and just after it, each over the
  step's own width, differ by more than 20 dB. Unless the step spans more than a factor of 1.3, they
  also have to go opposite ways, by more than 2 dB each. Gains in the noise count as the floor. Under a
  raised floor, a step is also a sharp peak if it's one at the default floor, but not so for a dip.
- A sample within 1e-9 of -1 gives no verdict.

### The ends
Outside the band, the curve is completed from each end. There's no verdict unless both have settled.
- The start has settled if its phase is within 15° of K / s^n, for a real K and the stated integrators,
  and over the first octave its slope is within 1.5 dB of that and it turns by at most 30°. With no
  integrator, the same 15° and 1.5 dB apply as seen from -1. With integrators its gain has to be above 1,
  and with zeros at the origin below 1.
- A start that's in the noise has settled just if zeros at the origin are stated and some sample is above
  the floor.
- The end has settled if it's in the noise, or if its gain is below 1 and would still be after three more
  octaves of whatever rise the last octave had.
- An end that reaches π/T has instead settled, whatever its gain, if it's in the noise, or within 15° of
  the real axis as seen from both the origin and -1.

### The lists
- A sample exactly at a gain of 1 or a phase of -180° is a crossover, even if the curve only touches.
- A phase margin is negative if -1 is nearer by lead, and the smallest is the one nearest to 0.
- A loop with a negative gain at frequency 0 has a phase crossover there, with the first sample's gain.
- Crossings on the integrators' arc are listed at frequency 0, with an infinite gain.
- A settled end at π/T that's negative and above the noise is a phase crossover, and left of -1 it's a
  crossing too. Each is listed once, at the last frequency, and not again at its negative. If the last
  step passes -180° on its way there, that's the same crossover. It isn't listed again, but it does
  limit the tolerance. So a last row at -182° is one crossing, like one at -178°.
- A start is flat while its gain is within 1e-10 of 1, whatever its phase. The crossover that it may get
  from rounding is its last. Earlier ones are listed only if one of their margins is smaller.
- Undecided bands that meet are joined if they have the same reason.

### The tolerance's limits for what the samples don't reach
- No tolerable gain lifts the noise floor above 1. Unless the samples reach π/T, the same goes for the
  gain that's expected past the end.
- With integrators or zeros at the origin, no tolerable gain takes the first sample across 1. With
  neither, a first gain above 0.9 and up to 1 limits the delay to 165° at that frequency.
- If the samples reach π/T with a gain of 1 or more, `most_delay` and `whole_periods` are 0, whatever the
  crossovers' margins are, since one more period makes the loop unstable.

### The rest of the tolerance
- A peak or a dip in the gain or the phase is taken to bulge past its step's ends by a quarter of its
  changes on the two sides together. If it may then pass a gain of 1 or -180°, both ends of the step
  limit the tolerance as crossovers would. They aren't listed, and don't change the margins. No such
  crossover is allowed for in a sampled loop's last step.
- A negative gain at frequency 0 is taken to change as much again, below the first sample, as it does
  over the first octave.
- `whole_periods` is the most periods that fall short of `most_delay` by more than a millionth of it, or
  else 0. There's no limit just if `most_delay` is infinite. A number that's too large for an Int is
  given as the largest Int.
- If a sampled loop's samples start below about 3.5e-308, a delay margin may be too long for a float.
  `most_delay` is then at most the largest float, and never infinite.

### Sweeps
- A sweep's steps turn by at most 5°, or `max_turn` if that's less, except in the noise and at a jump.
  They change the gain by at most 1.1 times, except at a jump, or where both ends are in the noise and
  also at or below 1e-6. Its samples are then judged by the caller's floor.
- Its steps only widen as far as keeps a smooth function from being doubted for what's on each side of
  one.
- Near a crossover, it also tries a point inside each step, and halves the step if that's more than 0.2%
  off its line. Near means above the noise, and either within 1.23 times of a gain of 1, or within 12° of
  -180° with a gain that could set a margin. Steps of a millionth of their frequency aren't tried.
- It doesn't halve a step for a gain crossover, or for leaving the noise, if its gain changes by no more
  than 1e-10 of itself.
- A sweep that runs out of samples in its first octave may report `unsettled_start` too.

### Tables with a delay
- A row takes the lag at its own frequency. But the last row of a table that reaches π/T takes the lag at
  π/T, and the last step counts all of that lag.
- Whether phases are unwrapped, and how far a step's sides turn, are told from the rows as they're given.
  Turns around -1 are only those of the loop with the delay in it.
- A step's turn around the origin is that of the given rows plus all of the delay's lag, so a whole lap
  isn't taken for no turn. If the given rows turn by more than that, the limits apply to their turn.
  So a lag never clears the doubt on rows that lead by too much, since that lead may really be a lag.
- No delay is too long to be judged. A row whose lag is too large for a float keeps its phase, and its
  steps turn too far unless they're in the noise. But a delay whose number of periods is too large for a
  float is refused.
