// Shows that wandering past the next bar makes a batch that's fit to be the next level.
//
// An importer proves the climb's loop again for its own severity function. These lemmas and the
// opaque spec functions do the work where no such function is involved, which keeps that quick.

part of levels

pub proof fn some_sample_clears(ladder: Ladder, batch: [Sample], bar: Bar, keep_count: Int) {
  require ladder.is_topped_by(batch), ladder.is_next_bar(bar, keep_count)

  claim batch.any(sample => bar.is_cleared_by(sample.severity))
}

pub proof fn refill_is_higher(
  ladder: Ladder,
  before: [Sample],
  after: [Sample],
  bar: Bar,
  keep_count: Int,
) {
  require not ladder.has_reached_failure(), ladder.is_next_bar(bar, keep_count)
  require ladder.is_topped_by(before), batches.keeps_the_seeds(before, after, bar)

  claim every sample in after { sample.severity > ladder.top().threshold }
  claim any sample in after { ladder.top().severities.has(sample.severity) }
}

pub proof fn seeds_are_counted(
  lower: Ladder,
  higher: Ladder,
  before: [Sample],
  after: [Sample],
  bar: Bar,
  keep_count: Int,
) {
  require lower.is_topped_by(before), lower.is_next_bar(bar, keep_count)
  require higher.is_topped_by(after), batches.keeps_the_seeds(before, after, bar)
  require identical(higher.fails_at, lower.fails_at)

  claim counts_the_kept(lower.top(), higher.top(), keep_count, lower.fails_at)

  unfold batches.keeps_the_seeds(before, after, bar)
}
