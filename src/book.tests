const method = Method { temperature: 20, replicates: 2, count_days: [7] }

fn empty_shelf(name: Str, temperature: Int = 20) -> Shelf {
  Shelf { name, temperature, tray: none }
}

fn first_tray(name: LotName) -> Tray { Tray { lot: name, test_number: 1 } }

fn book_of(names: [LotName]) -> Book {
  var book = Book.new()
  for name in names { book.add(name, method) }
  book
}

fn Book.layout(self) -> Text {
  @shelves.map((name, tray) => "{name}={tray.label()}").join(" ")
}

test "a lot can't be entered twice" {
  var book = book_of(["oat"])
  expect book.add("oat", method) fails LotExists { name: "oat" }
}

test "the oldest lots get the shelves, and the rest wait" {
  var book = book_of(["rye", "oat", "pea"])
  book.assign_shelves([empty_shelf("A1"), empty_shelf("A2")])
  expect book.layout() == "A1=rye/1 A2=oat/1"

  // The robot still sees those two as empty, since nothing has been placed.
  book.assign_shelves([empty_shelf("A1"), empty_shelf("A2"), empty_shelf("A3"), empty_shelf("A4")])
  expect book.layout() == "A1=rye/1 A2=oat/1 A3=pea/1"
}

test "a shelf has to be empty and at the method's temperature" {
  var book = book_of(["oat"])
  book.add("maize", Method { ..method, temperature: 25 })
  book.assign_shelves([Shelf { ..empty_shelf("A1"), tray: "stray" }, empty_shelf("B1", 25)])
  expect book.layout() == "B1=maize/1"
}

test "a shelf that's listed twice gets one tray" {
  var book = book_of(["oat", "rye"])
  book.assign_shelves([empty_shelf("A1"), empty_shelf("A1")])
  expect book.layout() == "A1=oat/1"
}

test "a shelf that's listed both as empty and with a tray gets none" {
  var book = book_of(["oat"]), seen: List<Shelf> = [empty_shelf("A1")]
  seen.insert(each(0, 1), Shelf { ..empty_shelf("A1"), tray: "stray" })
  book.assign_shelves(seen + [empty_shelf("A2")])
  expect book.layout() == "A2=oat/1"
}

test "a retest waits for its original to be removed, and then goes before a newer lot" {
  var book = book_of(["oat", "rye"])
  book.assign_shelves([empty_shelf("A1")])
  book.record_placing(first_tray("oat"), Moment.epoch())
  book.record_count(first_tray("oat"), Count { at: Moment.epoch() + 168h, seedlings: [60, 90] })
  book.assign_shelves([empty_shelf("A1")])
  expect book.layout() == "A1=oat/1" and book.has_final_count(first_tray("oat"))

  book.record_removal("A1")
  book.assign_shelves([empty_shelf("A1")])
  expect book.layout() == "A1=oat/2"
}

test "a waiting tray loses its shelf to another tray or another temperature" {
  book = book_of(["oat"])
  tray = first_tray("oat")
  expect book.has_lost_shelf(tray, Shelf { ..empty_shelf("A1"), tray: "stray" })
  expect book.has_lost_shelf(tray, empty_shelf("A1", 25))
  expect not book.has_lost_shelf(tray, Shelf { ..empty_shelf("A1"), tray: "oat/1" })
  expect not book.has_lost_shelf(tray, empty_shelf("A1"))
}

test "a tray that has been placed keeps its shelf, whatever the robot sees" {
  var book = book_of(["oat"])
  book.assign_shelves([empty_shelf("A1")])
  book.record_placing(first_tray("oat"), Moment.epoch())
  if each(false, true) {
    final_count = Count { at: Moment.epoch() + 168h, seedlings: [each(60, 90), 90] }
    book.record_count(first_tray("oat"), final_count)
  }

  book.free_lost_shelves([
    Shelf { name: "A1", temperature: each(20, 25), tray: each(none, "stray") },
  ])
  expect book.layout() == "A1=oat/1"
}

test "a waiting tray keeps a shelf that suits it, or that the robot stops listing" {
  var book = book_of(["oat", "rye", "pea"])
  book.assign_shelves([empty_shelf("A1"), empty_shelf("A2"), empty_shelf("A3")])
  book.free_lost_shelves([empty_shelf("A2"), empty_shelf("A3", 25)])
  expect book.layout() == "A1=oat/1 A2=rye/1"
}
