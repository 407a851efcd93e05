# Notes

## Open questions about the spec
None.

## Rules that must always hold
These hold of every climb's outcome and report, whether it's for one severity or for one way of a design:

1. Every sample in a level meets that level's threshold. Thresholds strictly rise, and never pass my failure threshold.
2. My estimate is the product of the fractions that were counted at each level, and a tie with a threshold counts.
3. If severity stops rising, I'm told that it stalled, and at which level. I never get a stall passed off as the odds of failure.
4. The failing cases that I'm shown really fail, and are a fair pick of those that were found.
5. The estimate is about as close to the truth as its uncertainty says, so long as severity points toward each way to fail. Any other way can be missed, even with a tight interval. An input that failure holds to one narrow range doesn't spoil it, wherever that input is in the list and wherever the range lies.
6. The tail curve never calls a worse outcome more likely, and it agrees with the estimate.
7. I'm told `:reached` or `:too_rare` only if the top of my interval is at most 1,000 times its bottom, which is above 0. For `:too_rare`, it's also enough that the top of some level's interval is below 1e-12. I'm told `:unsure` only in place of one of those that would break this rule or rule 11, and I get the same report.
8. The markers don't rank an input that my function ignores above one that failure holds to a few unlikely ranges, unless the last batch comes from only a handful of the first batch's samples.

These hold of a design with several ways to fail:

9. No way is dropped unnoticed. Each is settled and counted in the overall probability, or else it's open and its ceiling is added to the top of the overall interval.
10. No failure counts twice. The overall probability never exceeds 1, or the sum of the settled ways' estimates. The top of its interval is never below the bottom of a settled way's.
11. The overall interval is honest, as in rule 5. A failure that a settled way's climb found counts in full, even if another way's climb missed it, or else the way that missed it is contradicted. A way is also contradicted when another's failures show, beyond chance, that it fails more often than its interval or its ceiling allows. A contradicted way is never settled or too rare, and its ceiling is 1, so its design is never reached. Chance alone contradicts some way of a design in at most one run in a hundred. README.md says what can still be missed.
12. A design's typical cases are as in rule 4, however few I ask for. Each fails in just the ways that it says, and a report gives the same ones each time. A settled way's share times the overall probability is near the chance of that way, however small the share is.
13. A way's units change no probability, interval or share.
14. The design is `:reached` just when some way is settled, the ceilings add up to at most a tenth of the overall probability, and the overall interval is as narrow as rule 7 asks. Otherwise it's `:too_rare` if every way is, `:stalled` if some way is, and else `:unsure`.

This holds of a limit on calls, for one way or several:

15. My function is never called more often than the limit, which is for the whole estimate. A limit that the estimate doesn't need changes none of its results, for any seed. Otherwise a climb goes on for as long as the whole of its next level fits, and then I'm told `:out_of_calls`, however wide or narrow the interval is.

## Other rules
- A severity or a failure threshold may be infinite.
- A distribution's deviation, scale, shape or width has to be above 0. For a constant, use a discrete input with one value.
- Inputs may share a name. A marker's index tells them apart.
- The first level is the plain random batch. A level's threshold is the mildest severity in its batch, or the failure threshold if the whole batch fails.
- The kept share of a batch is rounded to the nearest count, with a half going up.
- A whole batch that ties below the failure threshold is a stall, even at a level that's rare enough to give up at. A severity that creeps toward a ceiling is followed until floats can't tell its values apart.
- A stall or giving up takes no more calls, so I'm told of it even if none are left.
- Typical cases that tie in severity are spaced by the rank of their first input.
- Markers are ranked by how unlikely each input's range or few ranges are, so a narrow band counts even at the input's usual value, and so do rare discrete values.
- The ways are climbed in my order, with one stream of random numbers, so until the calls run out, each gets what it would from estimating them one after another.
- A way's last batch is run again before the next way starts. Once a way is out of calls, less than a batch is left, so no later way starts.
- If several ways' severities are NaN at once, I'm told of the first.
- The sum of the ceilings may be above 1.
- Any way whose last batch was run again can contradict another, even if it's contradicted itself.
- A way's own failures outside the other way count toward contradicting it, so it can be contradicted by a way that's no likelier than itself.
