test "the mean is rounded half up" {
  expect mean([90, 90, 90, 91]) == 90
  expect mean([90, 90, 91, 91]) == 91
  expect mean([88, 89]) == 89
  expect mean([0, 0, 1]) == 0 and mean([0, 1, 1]) == 1
  expect mean([100, 100, 100, 100]) == 100
}

test "a spread that equals the tolerance passes, and one more doesn't" {
  expect not needs_retest([84, 96, 90, 90])
  expect needs_retest([84, 97, 90, 89])
}

test "the same spread is judged by the number of replicates" {
  expect needs_retest([85, 95])
  expect not needs_retest([85, 95, 90])
}

test "the table is read at the rounded mean" {
  expect not needs_retest([84, 96, 90, 91])  // 90.25% allows 12.
  expect needs_retest([84, 96, 91, 91])      // 90.5% is 91%, which allows 11.
}

test "a dead lot and a perfect one need no retest" {
  expect not needs_retest([0, 0, 0, 0]) and not needs_retest([0, 0, 0, 5])
  expect not needs_retest([100, 100]) and not needs_retest([100, 100, 100, 98])
}

// Miles (1963): the studentized range at 2.5%, times the binomial's standard deviation at half a
// point below the mean, rounded up from 0.8.
test "every row follows Miles's formula" {
  for (replicates, range) in [(2, 3.17), (3, 3.68), (4, 3.98)] {
    for viability in 2..=99 {
      percent = F64(viability) - 0.5
      deviation = (percent * (100.0 - percent) / 100.0).sqrt()
      expect F64(tolerance(replicates, viability)) == (range * deviation + 0.2).floor()
    }
  }
}

// The formula has no answer for 0%, and gives 2, 2 and 3 for 1% and 100%. README.md warns of this.
test "the means 0, 1 and 100 share the last row" {
  viability = each(0, 1, 100)
  expect [tolerance(2, viability), tolerance(3, viability), tolerance(4, viability)] == [4, 4, 5]
}

test "the widest spreads that have a mean of 1% are accepted" {
  seedlings: Seedlings = each([0, 2], [0, 0, 4], [0, 0, 0, 5])
  expect mean(seedlings) == 1 and not needs_retest(seedlings)
}
