# Notes

## Open questions about the spec
- **Does a severity that equals the failure threshold fail?** Here it does, as a sample "meets" a threshold by equaling it.
- **What is "its uncertainty"?** Here it's a relative standard error and a 95% interval.
- **When has severity "stopped rising"?** Here it's when a whole batch ties below the failure threshold. A severity that creeps toward a ceiling is followed until floats can't tell its values apart.
- **May inputs depend on each other?** Here they're independent. The severity function can mix them.

## Rules that must always hold
1. Every sample in a level meets that level's threshold.
2. Thresholds strictly rise, and never pass my failure threshold.
3. My estimate is the product of the fractions that were counted at each level, and a tie with a threshold counts.
4. If severity stops rising, I'm told that it stalled, and at which level. I never get a stall passed off as the odds of failure.
5. The failing cases that I'm shown really fail, and are a fair pick of those that were found.
6. The estimate is about as close to the truth as its uncertainty says.
7. The tail curve never calls a worse outcome more likely, and it agrees with the estimate.

## Other rules
- A level's threshold is the mildest severity in its batch, or the failure threshold if the whole batch fails. The first level is the plain random batch, with a probability of 1.
- The kept share of a batch is rounded to the nearest count, with a half going up, and is at least 1.
- If keeping the worst fraction and its ties would keep the whole batch, only the samples above its mildest severity are kept.
- Every sample that fails is kept, and the last level is refilled like any other, so it's a whole batch of failures.
- Typical cases that tie in severity are spaced by the rank of their first input.
- A severity or a failure threshold may be infinite.
- A distribution's deviation, scale, shape or width has to be above 0. For a constant, use a discrete input with one value.
- Inputs may share a name. A marker's index tells them apart.
