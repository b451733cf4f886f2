import ./book { Shelf }
import ./lot { Count, Minimum }
import ./viability { Percent }

fn day(number: Int) -> Moment { Moment.epoch() + 24h * number }

test "each test has a row, and only an accepted one gives a viability" {
  var book = Book.new()
  for name in ["oat", "rye"] {
    book.add(name, Method { temperature: 20, replicates: 2, count_days: [4, 7] })
  }

  shelves = ["A1", "A2", "A3"].map(name => Shelf { name, temperature: 20, tray: none })

  for (test_number, placed, counted, seedlings) in [(1, 0, 7, [70, 90]), (2, 7, 16, [80, 83])] {
    tray = Tray { lot: "oat", test_number }
    book.assign_shelves(shelves)
    book.record_placing(tray, day(placed))
    book.record_count(tray, Count { at: day(counted), seedlings: [seedlings[0], seedlings[1]] })
  }

  book.record_removal("A3")
  rye = Tray { lot: "rye", test_number: 1 }
  book.record_placing(rye, day(1) + 90m)
  book.record_count(rye, Count { at: day(6), seedlings: [55, 57] })
  expect of(book).lines() == [
    "LOT  TEST  SHELF  SEEDLINGS  VIABILITY  STATUS",
    "oat  1     A1     70 90                 retest booked: spread 20 exceeds 12 for a mean of 80%",
    "oat  2            80 83      82%        accepted: spread 3 is within 12 for a mean of 82% (counted late, on day 9)",
    "rye  1     A2     55 57                 growing, next count at 1970-01-09 01:30 UTC",
  ]
}

// With few values, counts are often equal, and some are far enough apart for a retest.
table Level | seedlings: Int {
  low       | 60
  middle    | 79
  high      | 80
}

type EarlyCounts = List<[Level; 3]> where it.size <= 4

fn counted(at: Moment, levels: [Level; 3]) -> Count {
  Count { at, seedlings: levels.map(level => Percent(level.seedlings)) }
}

test "a test has the marks that it's earned, in order, and nothing else in its row changes" (
  early: EarlyCounts,
  last: [Level; 3],
  is_late: Bool,
  was_hot: Bool,
  minimum: Minimum?,
) {
  var book = Book.new()
  book.add("oat", Method { temperature: 20, replicates: 3, count_days: [1, 2, 3, 4, 7], minimum })
  tray = Tray { lot: "oat", test_number: 1 }
  shelf = Shelf { name: "A1", temperature: 20, tray: none }
  book.assign_shelves([shelf])
  book.record_placing(tray, day(0))
  var plain = copy book
  plain.record_count(tray, counted(day(7), last))

  var fell = ""
  for index, levels in early {
    book.record_count(tray, counted(day(index + 1), levels))
    for replicate in 0..3 {
      if last[replicate].seedlings < levels[replicate].seedlings {
        fell =
          " (count fell from {levels[0].seedlings} {levels[1].seedlings} {levels[2].seedlings})"
      }
    }
  }

  if was_hot {
    book.record_temperatures([Shelf { ..shelf, temperature: 45 }])
  }

  expect not of(book).contains("fell")
  book.record_count(tray, counted(day(if is_late { 9 } else { 7 }), last))

  var rows = of(plain).lines().map(row => "{row}")
  if is_late { rows[1] += " (counted late, on day 9)" }
  if was_hot { rows[1] += " (chamber was at 45 °C)" }
  rows[1] += fell
  expect of(book) == rows.join("\n") + "\n"
}

test "a void test keeps its count and its marks, and only a marked result can be voided" (
  early: [Level; 3]?,
  last: [Level; 3]?,
  is_late: Bool,
  was_hot: Bool,
  minimum: Minimum?,
) {
  var book = Book.new()
  book.add("oat", Method { temperature: 20, replicates: 3, count_days: [4, 7], minimum })
  tray = Tray { lot: "oat", test_number: 1 }
  shelf = Shelf { name: "A1", temperature: 20, tray: none }
  book.assign_shelves([shelf])
  book.record_placing(tray, day(0))
  if early is some(levels) { book.record_count(tray, counted(day(4), levels)) }
  if was_hot {
    book.record_temperatures([Shelf { ..shelf, temperature: 45 }])
  }

  if last is some(levels) {
    book.record_count(tray, counted(if is_late { day(8) } else { day(8) - 1ms }, levels))
  }

  row = of(book).lines()[1]
  marks = if row.cut_text(" (").1 is some(rest) { " ({rest}" } else { "" }
  if row.contains("retest booked") {
    expect book.void(tray, "mould") fails :earlier
  } else if row.contains("accepted") and marks == "" {
    expect book.void(tray, "mould") fails :stands
  } else {
    book.void(tray, "mould")
    book.record_temperatures([Shelf { ..shelf, temperature: 99 }])
    latest = (last else early).map(levels => list_counts(counted(day(0), levels).seedlings) + " ")
    expect of(book).lines()[1].words().list().join(" ")
      == "oat 1 A1 {latest else ""}void: mould{marks}"
  }
}
