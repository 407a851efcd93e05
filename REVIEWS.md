# Reviews

## 2027-01-09, of d6a5991
The settings are the defaults and the seed is 1, unless others are given. Here a, b and c are standard normal inputs, and "a hundred runs" means seeds 1 to 100.

### Bugs
**1. The markers blame an input that the function ignores, when failure needs one of two ranges of another.** A machine resonates at two speeds.
```stet
fn gain(ratio: F64) -> F64 { 1.0 / (1.0 - ratio * ratio).hypot(0.002 * ratio) }

inputs = [Input.normal("speed", 50.0, 5.0), Input.normal("paint", 0.0, 1.0)]
rare.estimate(inputs, x => max(gain(x[0] / 45.0), gain(x[0] / 55.0)), 499.9, edit rng)
```
- The right answer is that speed is the first marker, and a strong one. It alone decides failure, and is within about 0.001 of 45 or 55 in every failing case. SPEC.md promises "the inputs that mark the failures", and NOTES.md says that they're ranked by how unlikely each input's range is.
- The outcome is `:reached`, at 1.73e-4 with a tight interval. The first marker is paint, with a strength of 0.13, so README.md's example would print "Mostly due to: paint". Speed has 0.11, and `Marker` says that a strength near 0 means that the input doesn't matter. Paint is first in 60 of a hundred runs.
- A larger batch doesn't help. For -||speed - 50| - 5|, failing at -0.00001, a batch of a million gives speed 0.008 and paint 0.010.
- It happens with a discrete input too. Give mode the values 1 to 5, with weights 0.16, 0.001, 0.678, 0.001 and 0.16, and add a and an ignored b. The severity is a, plus 10 in modes 2 and 4, failing at 10. Every failure is in one of those rare modes, yet mode is the first marker in none of a hundred runs, and is last, behind b, in 67.
- README.md warns that two bands in one input slow the climb. It says nothing of the markers, and all of these runs are `:reached`.

**2. Very safe ways take far more memory than README.md says (minor).** It says that at the default size, 20 ways take 150 MB and 100 take 1.5 GB. With ways that are a and b by turns, each failing at 50, 20 took 1.4 GB and 100 took 7 GB. Failing at 4.75, 20 took 123 MB. A real design's ways are often very safe, so the figures should cover them or say that they don't.

### For the owner to decide
Each is a gap that README.md or NOTES.md names, and that could hurt a user.
1. **A plain sum of two loads can be `:reached` and 600 times too low.** Take a plus `Input.lognormal("gust", -7.0, 1.8)`, failing at 6. The truth is 6.1e-7 by integration, and the gust alone passes 6 with a chance of 5.2e-7. Seed 52 says 1.02e-9, with an interval of 6.95e-10 to 1.49e-9, and blames a. Of a hundred runs, 80 are unsure and 20 are reached, and 15 of those 20 intervals miss the truth. README.md warns of a way that "looks mild until it's very close". But this severity rises smoothly with both inputs, and is one margin, so a user is unlikely to see it in that warning or in rule 6. Should a heavy-tailed input be handled, or be warned of by name?
2. **A way that has reached failure is left out of the overall odds if its last batch can't be run again.** With just one way, a failing at 4.75, any limit from 64,943 to 74,942 gives `:unsure` with no overall odds or cases, though its report has 9.08e-7 and there's no overlap to count. With a and b both failing at 4.75 and a limit of 145,000, the overall probability is 9.43e-7, about half the truth. The outcome is `:unsure` and the interval holds the truth, so nothing is hidden. This is NOTES.md's second open question.
3. **A very safe way that's listed first hides a likely one.** With b failing at 50, then a failing at 3, and a limit of a million, every call goes on taking b to 1e-110. The way that fails once in 740 never starts, and the outcome is `:unsure`. This is NOTES.md's first open question.
4. **A very safe way's climb can lose the whole estimate to another way's NaN.** On README.md's beam, take load - strength failing at 0, -stiffness failing at 10,000, and -sqrt(stiffness / 10) failing at -18.5. The second climb takes the stiffness below 0, some 17 deviations out, and the estimate fails with `WayIsNan` for the third way after 609,730 calls. The first way's result goes with it. Raising `give_up_below` would stop the climb sooner, but README.md only suggests that to save calls.

### What else was tried, with no bug found
- **The limit on calls:** 3,000 random designs of one to four ways, with ties, plateaus, infinities and batches from 2 to 300, each under seven limits. No limit was passed, one that wasn't needed changed nothing, and each climb stopped at the first level that didn't fit. Their intervals, shares and cases were consistent.
- **Known answers,** over 40 or 100 seeds each: resonances, bands down to 1e-9 wide and out to five deviations, ten bands at once, a hundred inputs, products, ratios, dice, counts of failed parts, and nested, identical and near-certain ways. Bands between inputs were right or unsure.
- **Edges:** far tails of the distributions, hopeless climbs, repeated discrete values, no inputs and a batch of 2.
- **Importers:** README.md's examples, and functions that log, fail, read the clock, loop, recurse or nest an estimate. Each passed `stet prove` within a minute, and ran.
