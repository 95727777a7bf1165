# Notes

## Open questions about the spec
- **How far is "too far"?** The spec gives no number. It's 60° between neighbors, seen from the
  origin or from -1, and a caller can change it.
- **What does the curve do outside the sampled band?** A count needs the whole curve, and samples
  can't give it. The package completes the curve from each end, and is undecided if an end doesn't
  look finished.
- **Poles at the origin.** The spec only has the user give the unstable poles. An integrator changes
  the count too, so the user also says how many there are, and that's checked against the samples.

## What must always hold
1. A loop that's unstable is never called stable, nor the other way round, if its samples show all
   that its curve does.
2. If neighboring samples turn too far to follow, there's no verdict, and I'm told which band.
3. The encirclement count is a whole number, and the signed crossings that I'm shown add up to it.
4. A reported margin is the smallest over all the crossovers that were found.
5. Gain or delay that I'm told is tolerable doesn't make my loop unstable.
6. Bad numbers are refused, and never turn into a verdict.
