// What a final count says: the viability, and whether the replicates agree closely enough.

pub const seeds_per_replicate = 100

// A replicate has a hundred seeds, so its number of seedlings is also its percentage.
pub type Percent = Int where 0 <= it <= 100
pub type Replicates = Int where 2 <= it <= 4, "there are tolerance tables for 2, 3 or 4 replicates"

// The seedlings in each of a tray's replicates.
pub type Seedlings = List<Percent> where 2 <= it.size <= 4

pub fn mean(seedlings: Seedlings) -> Percent {
  // The exact mean is at most a half below the result, and less than a half above it.
  claim (2 * result - 1) * seedlings.size <= 2 * seedlings.sum()
  claim 2 * seedlings.sum() < (2 * result + 1) * seedlings.size

  // Rounding never flatters a lot beyond its best replicate, or puts it below its worst.
  claim seedlings.any(count => count >= result) and seedlings.any(count => count <= result)

  (2 * seedlings.sum() + seedlings.size) / (2 * seedlings.size)
}

// Returns the difference between the highest and the lowest replicate.
pub fn spread(seedlings: Seedlings) -> Percent {
  highest = seedlings.max() else panic("a tray has replicates")
  lowest = seedlings.min() else panic("a tray has replicates")
  highest - lowest
}

// Returns the largest spread that's allowed.
pub fn tolerance(replicates: Replicates, viability: Percent) -> Int {
  // The tables mirror around 50.5%, so 2% shares a row with 99%, and 50% with 51%. That row is the
  // last, and also serves for 0%, 1% and 100%.
  row = max(viability, 101 - viability)
  match replicates {
    2 => tolerance_of_two(row)
    3 => tolerance_of_three(row)
    else => tolerance_of_four(row)
  }
}

pub fn needs_retest(seedlings: Seedlings) -> Bool {
  claim result == any high in seedlings {
    any low in seedlings { high - low > tolerance(seedlings.size, mean(seedlings)) }
  }

  // Whatever the tables say, close replicates never cost a retest, and wild ones never pass.
  claim if result {
    any high in seedlings {
      any low in seedlings { high - low > 4 }
    }
  }

  claim result or every high in seedlings {
    every low in seedlings { high - low <= 20 }
  }

  // A dead lot and a perfect one never cost a retest, though the tables have no row of their own.
  claim if mean(seedlings) is 0 | 100 { not result }

  spread(seedlings) > tolerance(seedlings.size, mean(seedlings))
}

// README.md says where these tables come from.
table tolerance_of_two(viability: Int) -> Int {
  51..=54 => 16
  55..=68 => 15
  69..=75 => 14
  76..=79 => 13
  80..=83 => 12
  84..=87 => 11
  88..=89 => 10
  90..=92 => 9
  93..=94 => 8
  95      => 7
  96..=97 => 6
  98      => 5
  else    => 4
}

table tolerance_of_three(viability: Int) -> Int {
  51..=63 => 18
  64..=70 => 17
  71..=76 => 16
  77..=80 => 15
  81..=83 => 14
  84..=86 => 13
  87..=88 => 12
  89..=90 => 11
  91..=92 => 10
  93..=94 => 9
  95      => 8
  96      => 7
  97      => 6
  98      => 5
  else    => 4
}

table tolerance_of_four(viability: Int) -> Int {
  51..=55 => 20
  56..=66 => 19
  67..=72 => 18
  73..=77 => 17
  78..=80 => 16
  81..=83 => 15
  84..=86 => 14
  87..=88 => 13
  89..=90 => 12
  91..=92 => 11
  93..=94 => 10
  95      => 9
  96      => 8
  97      => 7
  98      => 6
  else    => 5
}
