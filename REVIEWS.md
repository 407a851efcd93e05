# Reviews

## 2027-01-09, of d6a5991
The settings are the defaults and the seed is 1, unless others are given. Here a, b and c are standard normal inputs, and "a hundred runs" means seeds 1 to 100.

### Bugs
**1. The markers blame an input that the function ignores, when failure needs one of two ranges of another.** A machine resonates at two speeds.
```stet
fn gain(ratio: F64) -> F64 { 1.0 / (1.0 - ratio * ratio).hypot(0.002 * ratio) }

inputs = [Input.normal("speed", 50.0, 5.0), Input.normal("paint", 0.0, 1.0)]
rare.estimate(inputs, x => max(gain(x[0] / 45.0), gain(x[0] / 55.0)), 499.9, edit rng)
```
- The right answer is that speed is the first marker, and a strong one. It alone decides failure, and is within about 0.001 of 45 or 55 in every failing case. SPEC.md promises "the inputs that mark the failures", and NOTES.md says that they're ranked by how unlikely each input's range is.
- The outcome is `:reached`, at 1.73e-4 with a tight interval. The first marker is paint, with a strength of 0.13, so README.md's example would print "Mostly due to: paint". Speed has 0.11, and `Marker` says that a strength near 0 means that the input doesn't matter. Paint is first in 60 of a hundred runs.
- A larger batch doesn't help. For -||speed - 50| - 5|, failing at -0.00001, a batch of a million gives speed 0.008 and paint 0.010.
- It happens with a discrete input too. Give mode the values 1 to 5, with weights 0.16, 0.001, 0.678, 0.001 and 0.16, and add a and an ignored b. The severity is a, plus 10 in modes 2 and 4, failing at 10. Every failure is in one of those rare modes, yet mode is the first marker in none of a hundred runs, and is last, behind b, in 67.
- README.md warns that two bands in one input slow the climb. It says nothing of the markers, and all of these runs are `:reached`.

**2. Very safe ways take far more memory than README.md says (minor).** It says that at the default size, 20 ways take 150 MB and 100 take 1.5 GB. With ways that are a and b by turns, each failing at 50, 20 took 1.4 GB and 100 took 7 GB. Failing at 4.75, 20 took 123 MB. A real design's ways are often very safe, so the figures should cover them or say that they don't.

### For the owner to decide
Each is a gap that README.md or NOTES.md names, and that could hurt a user.
1. **A plain sum of two loads can be `:reached` and 600 times too low.** Take a plus `Input.lognormal("gust", -7.0, 1.8)`, failing at 6. The truth is 6.1e-7 by integration, and the gust alone passes 6 with a chance of 5.2e-7. Seed 52 says 1.02e-9, with an interval of 6.95e-10 to 1.49e-9, and blames a. Of a hundred runs, 80 are unsure and 20 are reached, and 15 of those 20 intervals miss the truth. README.md warns of a way that "looks mild until it's very close". But this severity rises smoothly with both inputs, and is one margin, so a user is unlikely to see it in that warning or in rule 6. Should a heavy-tailed input be handled, or be warned of by name?
2. **A way that has reached failure is left out of the overall odds if its last batch can't be run again.** With just one way, a failing at 4.75, any limit from 64,943 to 74,942 gives `:unsure` with no overall odds or cases, though its report has 9.08e-7 and there's no overlap to count. With a and b both failing at 4.75 and a limit of 145,000, the overall probability is 9.43e-7, about half the truth. The outcome is `:unsure` and the interval holds the truth, so nothing is hidden. This is NOTES.md's second open question.
3. **A very safe way that's listed first hides a likely one.** With b failing at 50, then a failing at 3, and a limit of a million, every call goes on taking b to 1e-110. The way that fails once in 740 never starts, and the outcome is `:unsure`. This is NOTES.md's first open question.
4. **A very safe way's climb can lose the whole estimate to another way's NaN.** On README.md's beam, take load - strength failing at 0, -stiffness failing at 10,000, and -sqrt(stiffness / 10) failing at -18.5. The second climb takes the stiffness below 0, some 17 deviations out, and the estimate fails with `WayIsNan` for the third way after 609,730 calls. The first way's result goes with it. Raising `give_up_below` would stop the climb sooner, but README.md only suggests that to save calls.

### What else was tried, with no bug found
- **The limit on calls:** 3,000 random designs of one to four ways, with ties, plateaus, infinities and batches from 2 to 300, each under seven limits. No limit was passed, one that wasn't needed changed nothing, and each climb stopped at the first level that didn't fit. Their intervals, shares and cases were consistent.
- **Known answers,** over 40 or 100 seeds each: resonances, bands down to 1e-9 wide and out to five deviations, ten bands at once, a hundred inputs, products, ratios, dice, counts of failed parts, and nested, identical and near-certain ways. Bands between inputs were right or unsure.
- **Edges:** far tails of the distributions, hopeless climbs, repeated discrete values, no inputs and a batch of 2.
- **Importers:** README.md's examples, and functions that log, fail, read the clock, loop, recurse or nest an estimate. Each passed `stet prove` within a minute, and ran.

## 2027-01-09, of d78a615
This is a second review of the same code, and looks where the first didn't. The settings, inputs and seeds are as above.

### Bugs
**1. If one failure sets off another, the overall odds are a fraction of the truth, and far below one way's own estimate.** A bolt snaps if its strength is 52.5 or less, and the beam is then a tenth as stiff, so it sags too. Each margin is a way of its own, as README.md advises.
```stet
fn model(x: [F64]) -> List<F64> {
  stiffness = if x[0] <= 52.5 { 500.0 } else { 5000.0 }
  [-x[0], x[1] / stiffness]
}

inputs = [Input.normal("bolt", 100.0, 10.0), Input.normal("load", 40.0, 4.0)]
ways = [Way { name: "snaps", fails_at: -52.5 }, Way { name: "sags", fails_at: 0.0128 }]
rare.estimate_ways(inputs, model, ways, edit rng)
```
- The right answer is 1.018e-6. The bolt snaps with a chance of 1.017e-6, and a sound beam sags with a chance of 1e-9. Adding a way can't make a design safer, and README.md only allows that the overall odds may, "by chance", come "a little below one way's own estimate".
- The outcome is `:reached`, at 5.74e-7, with an interval of 4.33e-7 to 7.61e-7. The same report gives "snaps" alone 1.15e-6, with an interval of 8.65e-7 to 1.52e-6. So it says that any failure is surely rarer than one kind of failure. With "sags" left out, the overall odds are 1.15e-6.
- Of a hundred runs, 94 are reached, at about half the truth, and none of their intervals holds it. With batches of 100,000, seed 1 says 4.94e-7, with a top of 5.34e-7.
- It grows with the number of ways that are set off. Take a, failing at 4.75, and three more ways, each a standard normal input of its own plus 20 if a is 4.75 or more, failing at 6. The truth is 1.02e-6, and seed 1 is reached at 2.68e-7. With nine such ways, it's reached at 9.83e-8, ten times too low.
- It needs no jump. With a stiffness of 5000 / (1 + exp((55 - bolt) / 2)), 35 of a hundred runs are reached. In 28 of them, the whole overall interval is below that of "snaps".
- README.md warns that a way which looks mild until it's close can be missed, and that explains why "sags" alone gets 1.07e-9. But these failures weren't missed. "Snaps" points straight at them, and its climb found them and got their chance right. The overall odds are even right if "sags" is left open, by giving up below 2e-8.

**2. A design's one typical case is usually of its least likely way, if that way is listed in the middle (minor).** Take three ways: a, b and c, failing at 4.75, 5.05 and 4.75. Their shares are 0.45, 0.10 and 0.45.
- The right answer is that `typical_cases(1)`, which README.md's example prints, fails in the second way about one time in ten. Rule 14 says that the cases are a fair pick, and the method's comment says that each way appears about as often as its share says.
- It fails in the second way alone in 81 of a hundred runs, including seed 1. If that way is listed first, it's picked in none.
- Two cases can both be of the rarest ways. With five ways, each an input of its own, failing at 3, 3.2, 2.78, 3.2 and 3, the shares are 0.2, 0.1, 0.4, 0.1 and 0.2. In all of a hundred runs, `typical_cases(2)` shows just the two with 0.1.

### For the owner to decide
1. **A way's own figure can be ruled out by the report that it's in, with no warning.** This is the gap in rule 6. In bug 1, "sags" is `:reached` at 1.07e-9, yet it has a share of 1 in failures that are hundreds of times as likely. Giving up below 2e-8, it has a ceiling of 1.4e-8, though it fails in the bolt's cases, whose chance is 1.15e-6. Should a way be called unsure when another way's failures contradict it?
2. **A tiny share is usually a half or less of the truth, if the way implies others.** With two ways that are both a, failing at 2 and 5.5, the second's share is 8.3e-7, and the median of a hundred runs is half of that. With ways at 1, 1.5, 2 and 5.5, the last gets a quarter. No accuracy is promised for so small a share, but a user with graded damage states might multiply it by the overall odds. The way's own `odds()` are the ones to use.

### What else was tried, with no bug found
- **Settings:** `keep_fraction` from 0.001 to 0.97, and batches of 150 to 600, on a sum and on a band with a tail. Counting only the reached runs, at least nine intervals in ten held the truth.
- **Known answers,** over 20 to 60 seeds each: tails down to 1e-88, fifteen bands at once, a band at seven deviations, a band that gates a tail, any of 200, all of 20, sums of uniforms near their top, rounded severities, 30 coins, a million discrete values, a Weibull's lower tail and custom quantiles.
- **`odds_of`** at up to ten severities, over 200 seeds each, for climbs that reached failure, stalled, ran out of calls or had ties. It was centered on the truth, and its intervals were honest.
- **Markers** among many ignored inputs. One came first only for a very narrow band between inputs, which README.md names as a limit: 9 of 60 reached runs for |a - b| <= 1e-6.
- **An importer** with `must only panic explicitly`, a generic wrapper and a custom input, which runs estimates in several tasks at once. It passed `stet prove` and `stet release`, and equal seeds gave equal odds.
