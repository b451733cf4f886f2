import ./book { Shelf }
import ./lot { Count }

fn day(number: Int) -> Moment { Moment.epoch() + 24h * number }

test "each test has a row, and only an accepted one gives a viability" {
  var book = Book.new()
  for name in ["oat", "rye"] {
    book.add(name, Method { temperature: 20, replicates: 2, count_days: [4, 7] })
  }

  shelves = ["A1", "A2", "A3"].map(name => Shelf { name, temperature: 20, tray: none })

  for (test_number, placed, counted, seedlings) in [(1, 0, 7, [70, 90]), (2, 7, 16, [80, 83])] {
    tray = Tray { lot: "oat", test_number }
    book.assign_shelves(shelves)
    book.record_placing(tray, day(placed))
    book.record_count(tray, Count { at: day(counted), seedlings: [seedlings[0], seedlings[1]] })
  }

  book.record_removal("A3")
  rye = Tray { lot: "rye", test_number: 1 }
  book.record_placing(rye, day(1) + 90m)
  book.record_count(rye, Count { at: day(6), seedlings: [55, 57] })
  expect of(book).lines() == [
    "LOT  TEST  SHELF  SEEDLINGS  VIABILITY  STATUS",
    "oat  1     A1     70 90                 retest booked: spread 20 exceeds 12 for a mean of 80%",
    "oat  2            80 83      82%        accepted: spread 3 is within 12 for a mean of 82% (counted late, on day 9)",
    "rye  1     A2     55 57                 growing, next count at 1970-01-09 01:30 UTC",
  ]
}
