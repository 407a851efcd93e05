# Notes

## Open questions about the spec
- **Is a batch that ties a stall, if it's also less likely than `give_up_below`?** Here it is, since "a stall is always `:stalled`". The alternative is to count it as giving up, which would make it `:too_rare` or `:unsure`.

## Rules that must always hold
1. Every sample in a level meets that level's threshold.
2. Thresholds strictly rise, and never pass my failure threshold.
3. My estimate is the product of the fractions that were counted at each level, and a tie with a threshold counts.
4. If severity stops rising, I'm told that it stalled, and at which level. I never get a stall passed off as the odds of failure.
5. The failing cases that I'm shown really fail, and are a fair pick of those that were found.
6. The estimate is about as close to the truth as its uncertainty says, so long as severity points toward each way to fail. It's climbed only where it points, so any other way can be missed, even with a tight interval.
7. The tail curve never calls a worse outcome more likely, and it agrees with the estimate.
8. An input that failure holds to one narrow range doesn't spoil my estimate, wherever it is in the list and wherever the range lies.
9. When I'm told `:reached`, the top of my interval is at most 1,000 times its bottom, which is above 0. The same goes for `:too_rare`, unless the top of some level's interval is below 1e-12.
10. I'm told `:unsure` only in place of a `:reached` or a `:too_rare` that would break rule 9. It changes neither when the climb ends nor any figure, and these rules hold of its report too.

## Other rules
- A severity that equals the failure threshold fails.
- Uncertainty is a relative standard error and a 95% interval.
- A stall is a whole batch tying below the failure threshold. A severity that creeps toward a ceiling is followed until floats can't tell its values apart.
- Inputs are independent. The severity function can mix them.
- Every level keeps its severities, and `keep_fraction` may be anything above 0 and below 1, though one near 1 can fill memory.
- A level's threshold is the mildest severity in its batch, or the failure threshold if the whole batch fails. The first level is the plain random batch, with a probability of 1.
- The kept share of a batch is rounded to the nearest count, with a half going up, and is at least 1.
- If keeping the worst fraction and its ties would keep the whole batch, only the samples above its mildest severity are kept.
- Every sample that fails is kept, and the last level is refilled like any other, so it's a whole batch of failures.
- Typical cases that tie in severity are spaced by the rank of their first input.
- A severity or a failure threshold may be infinite.
- A distribution's deviation, scale, shape or width has to be above 0. For a constant, use a discrete input with one value.
- Markers are ranked by how unlikely each input's range is, so a narrow band counts even at the input's usual value.
- Inputs may share a name. A marker's index tells them apart.
