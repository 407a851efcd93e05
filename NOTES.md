# Notes

## Open questions about the spec
None.

## Rules that must always hold
1. Every sample in a level meets that level's threshold.
2. Thresholds strictly rise, and never pass my failure threshold.
3. My estimate is the product of the fractions that were counted at each level, and a tie with a threshold counts.
4. If severity stops rising, I'm told that it stalled, and at which level. I never get a stall passed off as the odds of failure.
5. The failing cases that I'm shown really fail, and are a fair pick of those that were found.
6. The estimate is about as close to the truth as its uncertainty says, so long as severity points toward each way to fail. It's climbed only where it points, so any other way can be missed, even with a tight interval.
7. The tail curve never calls a worse outcome more likely, and it agrees with the estimate.
8. An input that failure holds to one narrow range doesn't spoil my estimate, wherever it is in the list and wherever the range lies.
9. When I'm told `:reached`, the top of my interval is at most 1,000 times its bottom, which is above 0. The same goes for `:too_rare`, unless the top of some level's interval is below 1e-12.
10. I'm told `:unsure` only in place of a `:reached` or a `:too_rare` that would break rule 9 or rule 18. It changes neither when the climb ends nor any figure in its report, and these rules hold of that report too.
11. The markers don't rank an input that my function ignores above one that failure holds to a few unlikely ranges, unless the last batch comes from only a handful of the first batch's samples. The markers are given even then, and the README warns of it.

With several ways to fail, those rules hold of each way's outcome and report, and so do these:

12. No way is dropped unnoticed. Each is settled and counted in the overall probability, or else it's open and its ceiling is added to the top of the overall interval.
13. No failure counts twice. The overall probability never exceeds 1, or the sum of the settled ways' estimates.
14. The overall interval is honest, as in rule 6. A failure that a settled way's climb found counts in full, even if another way's climb missed it or the ways set each other off. If it can't, rule 18 keeps the design from being reached. The README says what can still be missed. The top of the overall interval is never below the bottom of a settled way's.
15. Each typical case really fails in just the ways that it says, and they're a fair pick of the settled ways' failures, however few I ask for. A report gives the same cases each time. A settled way's share times the overall probability is near the chance of that way, however small the share is.
16. A way's units change no probability, interval or share.
17. The design is `:reached` just when some way is settled, the ceilings add up to at most a tenth of the overall probability, and the overall interval meets rule 9. Otherwise it's `:too_rare` if every way is, `:stalled` if some way is, and else `:unsure`.
18. A way is contradicted when another way's failures show, beyond chance, that it fails more often than its interval or its ceiling allows. So is a way whose climb missed some of another's failures, if those can't be counted in full. It's then never settled or too rare, and its ceiling is 1, so its design is never reached. Chance alone contradicts a way in at most one run in a hundred, in all.

With a limit on calls, for one way or several:

19. My function is never called more often than the limit, which is for the whole estimate.
20. A limit that an estimate doesn't need changes none of its results, for any seed.
21. Otherwise a climb goes on for as long as the whole of its next level fits in the calls that are left. Then I'm told `:out_of_calls`, however wide or narrow the interval is, and these rules hold of its report too.

## Other rules
- A severity that equals the failure threshold fails.
- Uncertainty is a relative standard error and a 95% interval.
- A stall is a whole batch tying below the failure threshold, however rare that level is. A severity that creeps toward a ceiling is followed until floats can't tell its values apart.
- Inputs are independent. The severity function can mix them.
- Every level keeps its severities, and `keep_fraction` may be anything above 0 and below 1, though one near 1 can fill memory.
- A level's threshold is the mildest severity in its batch, or the failure threshold if the whole batch fails. The first level is the plain random batch, with a probability of 1.
- The kept share of a batch is rounded to the nearest count, with a half going up, and is at least 1.
- If keeping the worst fraction and its ties would keep the whole batch, only the samples above its mildest severity are kept.
- Every sample that fails is kept, and the last level is refilled like any other, so it's a whole batch of failures.
- Typical cases that tie in severity are spaced by the rank of their first input.
- A severity or a failure threshold may be infinite.
- A distribution's deviation, scale, shape or width has to be above 0. For a constant, use a discrete input with one value.
- Markers are ranked by how unlikely each input's range or few ranges are, so a narrow band counts even at the input's usual value, and so do rare discrete values.
- Inputs may share a name. A marker's index tells them apart.
- A stall or giving up takes no more calls, so I'm told of it even if none are left.
- The ways are climbed in my order, with one stream of random numbers, so until the calls run out, each gets what it would from estimating them one after another.
- A way's last batch is run again before the next way starts. Once a way is out of calls, less than a batch is left, so no later way starts.
- A NaN for any way fails the estimate, whichever way is being climbed. If there are several, I'm told of the first.
- The sum of the ceilings may be above 1.
- Any way whose last batch was run again can contradict another, even if it's contradicted itself. An unsure climb's last batch isn't run again, so it can't.
- A way's own failures outside the other way count toward contradicting it, so it can be contradicted by a way that's no likelier than itself.
- The one run in a hundred is for the whole design, so with more ways it takes more evidence to contradict one.
- Where ways set each other off, the failures aren't recounted. Each way that's shown to have missed some is contradicted, so the design may have no overall odds.
- A climb that misses a route to failure for any other reason, such as a steep severity, is contradicted in the same way, since the two can't be told apart.
