const method = Method { temperature: 20, replicates: 2, count_days: [7] }

fn empty_shelf(name: Str, temperature: Int = 20) -> Shelf {
  Shelf { name, temperature, tray: none }
}

fn first_tray(name: LotName) -> Tray { Tray { lot: name, test_number: 1 } }

fn book_of(names: [LotName]) -> Book {
  var book = Book.new()
  for name in names { book.add(name, method) }
  book
}

fn Book.layout(self) -> Text {
  @shelves.map((name, tray) => "{name}={tray.label()}").join(" ")
}

test "a lot can't be entered twice" {
  var book = book_of(["oat"])
  expect book.add("oat", method) fails LotExists { name: "oat" }
}

test "the oldest lots get the shelves, and the rest wait" {
  var book = book_of(["rye", "oat", "pea"])
  book.assign_shelves([empty_shelf("A1"), empty_shelf("A2")])
  expect book.layout() == "A1=rye/1 A2=oat/1"

  // The robot still sees those two as empty, since nothing has been placed.
  book.assign_shelves([empty_shelf("A1"), empty_shelf("A2"), empty_shelf("A3"), empty_shelf("A4")])
  expect book.layout() == "A1=rye/1 A2=oat/1 A3=pea/1"
}

test "a shelf has to be empty and at the method's temperature" {
  var book = book_of(["oat"])
  book.add("maize", Method { ..method, temperature: 25 })
  book.assign_shelves([Shelf { ..empty_shelf("A1"), tray: "stray" }, empty_shelf("B1", 25)])
  expect book.layout() == "B1=maize/1"
}

test "a shelf that's listed twice gets one tray" {
  var book = book_of(["oat", "rye"])
  book.assign_shelves([empty_shelf("A1"), empty_shelf("A1")])
  expect book.layout() == "A1=oat/1"
}

test "a shelf that's listed both as empty and with a tray gets none" {
  var book = book_of(["oat"]), seen: List<Shelf> = [empty_shelf("A1")]
  seen.insert(each(0, 1), Shelf { ..empty_shelf("A1"), tray: "stray" })
  book.assign_shelves(seen + [empty_shelf("A2")])
  expect book.layout() == "A2=oat/1"
}

test "a retest waits for its original to be removed, and then goes before a newer lot" {
  var book = book_of(["oat", "rye"])
  book.assign_shelves([empty_shelf("A1")])
  book.record_placing(first_tray("oat"), Moment.epoch())
  book.record_count(first_tray("oat"), Count { at: Moment.epoch() + 168h, seedlings: [60, 90] })
  book.assign_shelves([empty_shelf("A1")])
  expect book.layout() == "A1=oat/1" and book.has_final_count(first_tray("oat"))

  book.record_removal("A1")
  book.assign_shelves([empty_shelf("A1")])
  expect book.layout() == "A1=oat/2"
}

test "a waiting tray loses its shelf to another tray or another temperature" {
  book = book_of(["oat"])
  tray = first_tray("oat")
  expect book.has_lost_shelf(tray, Shelf { ..empty_shelf("A1"), tray: "stray" })
  expect book.has_lost_shelf(tray, empty_shelf("A1", 25))
  expect not book.has_lost_shelf(tray, Shelf { ..empty_shelf("A1"), tray: "oat/1" })
  expect not book.has_lost_shelf(tray, empty_shelf("A1"))
}

test "a tray that has been placed keeps its shelf, whatever the robot sees" {
  var book = book_of(["oat"])
  book.assign_shelves([empty_shelf("A1")])
  book.record_placing(first_tray("oat"), Moment.epoch())
  if each(false, true) {
    final_count = Count { at: Moment.epoch() + 168h, seedlings: [each(60, 90), 90] }
    book.record_count(first_tray("oat"), final_count)
  }

  shelf = Shelf { name: each("A1", "A2"), temperature: each(20, 25), tray: each(none, "stray") }
  book.free_lost_shelves([shelf], held: [])
  expect book.layout() == "A1=oat/1"
}

test "a waiting tray keeps a shelf that suits it, or an unlisted one that it may be on" {
  var book = book_of(["oat", "rye", "pea", "bean"])
  book.assign_shelves(["A1", "A2", "A3", "A4"].map(name => empty_shelf(name)))
  book.free_lost_shelves([empty_shelf("A2"), empty_shelf("A3", 25)], held: ["oat/1"])
  expect book.layout() == "A1=oat/1 A2=rye/1"
}

// The robot only knows a tray by its label.
test "no two trays have the same label" {
  var labels = Set<Text>()
  for lot in ["a", "A", "a ", "a1", "a/", "a/1", "a/1/"] {
    for test_number in [1, 2, 11, 12] { labels.add(Tray { lot, test_number }.label()) }
  }

  expect labels.size == 7 * 4
}

test "a label names its tray, whatever the lot is called" (tray: Tray) {
  expect Tray.from_label(tray.label()) == if tray.test_number >= 0 { some(tray) } else { none }
}

test "only a lot's latest test can be voided, once, and not if it stands" {
  var book = book_of(["oat", "rye"])
  book.assign_shelves([empty_shelf("A1"), empty_shelf("A2")])
  for (name, lowest) in [("oat", 60), ("rye", 90)] {
    book.record_placing(first_tray(name), Moment.epoch())
    book.record_count(first_tray(name), Count {
      at: Moment.epoch() + 168h,
      seedlings: [lowest, 90],
    })
  }

  retest = Tray { lot: "oat", test_number: 2 }
  expect book.void(first_tray("pea"), "dropped") fails :unknown
  expect book.void(Tray { lot: "oat", test_number: each(0, 3) }, "dropped") fails :unknown
  expect book.void(first_tray("oat"), "dropped") fails :earlier
  expect book.void(first_tray("rye"), "dropped") fails :stands
  book.void(retest, "dropped")
  expect book.void(retest, "dropped again") fails :already_void
}

// With few shelves, generated steps often meet on the same one.
type Slot = Int where 0 <= it <= 2
type Sight = cool | warm | own_tray | stray | unlisted | unlisted_with_own_tray

type Step =
  | add(is_warm: Bool)
  | look([Sight; 3])
  | advance(Slot, is_retested: Bool)  // The tray there is placed, counted or removed.
  | void(Slot)  // The test at that place in the list, even if it has no shelf.
  | rebook(Slot, is_warm: Bool)

// The model follows the rules for shelves in README.md and NOTES.md, and has a plain list of every
// test in the order of the lots.
type Stage = waiting | growing | counted | void
data ModelTest { tray: Tray, temperature: Int, stage: Stage = :waiting, slot: Slot? = none }

fn model_look(edit tests: List<ModelTest>, sights: [Sight; 3]) {
  for edit one in tests {
    if one.stage is :waiting and one.slot is some(slot) {
      if sights[slot] is :stray | :cool | :warm | :unlisted and not suits(sights[slot], one) {
        one.slot = none
      }
    }
  }

  for at in 0..tests.size {
    for slot in 0..3 {
      is_spare = suits(sights[slot], tests[at]) and tests.all(other => other.slot != slot)
      if is_spare and tests[at].stage is :waiting and tests[at].slot is none {
        tests[at].slot = slot
      }
    }
  }
}

fn suits(sight: Sight, one: ModelTest) -> Bool {
  sight == if one.temperature == 25 { Sight.warm } else { Sight.cool }
}

fn listing(tests: [ModelTest], sights: [Sight; 3]) -> List<Shelf> {
  var seen = List<Shelf>()
  for slot, sight in sights {
    own = tests.first_where(one => one.slot == slot).map(one => one.tray.label()) else "stray"
    match sight {
      :cool => seen.push(empty_shelf("{slot}"))
      :warm => seen.push(empty_shelf("{slot}", 25))
      :own_tray => seen.push(Shelf { ..empty_shelf("{slot}"), tray: own })
      :stray => seen.push(Shelf { ..empty_shelf("{slot}"), tray: "stray" })
      :unlisted | :unlisted_with_own_tray => {}
    }
  }

  seen
}

fn held_trays(tests: [ModelTest], sights: [Sight; 3]) -> List<Text> {
  tests
    .filter(one => one.slot is some(slot) and sights[slot] is :own_tray | :unlisted_with_own_tray)
    .map(one => one.tray.label())
}

test "the shelves are shared out as in a plain model" (steps: List<Step>) {
  var book = Book.new(), tests = List<ModelTest>()
  for number, step in steps {
    match step {
      :add(is_warm) => {
        temperature = if is_warm { 25 } else { 20 }
        book.add("lot{number}", Method { ..method, temperature })
        tests.push(ModelTest { tray: first_tray("lot{number}"), temperature })
      }
      :look(sights) => {
        book.update_shelves(listing(tests, sights), held_trays(tests, sights))
        model_look(edit tests, sights)
      }
      :advance(slot, is_retested) => if tests.find_where(one => one.slot == slot) is some(at) {
        ModelTest { tray, temperature, stage, .. } = tests[at]
        match stage {
          :waiting => {
            book.record_placing(tray, Moment.epoch())
            tests[at].stage = :growing
          }
          :growing => {
            lowest = if is_retested { 60 } else { 90 }
            book.record_count(tray, Count { at: Moment.epoch() + 168h, seedlings: [lowest, 90] })
            tests[at].stage = :counted
            retest = Tray { ..tray, test_number: tray.test_number + 1 }
            if is_retested {
              tests.insert(at + 1, ModelTest { tray: retest, temperature })
            }
          }
          :counted | :void => {
            book.record_removal("{slot}")
            tests[at].slot = none
          }
        }
      }
      :void(at) => if at < tests.size and tests[at].stage is :waiting | :growing {
        book.void(tests[at].tray, "dropped")
        tests[at].stage = :void
      }
      :rebook(at, is_warm) => if at < tests.size {
        tray = tests[at].tray
        next = Tray { ..tray, test_number: tray.test_number + 1 }
        if tests[at].stage is :void and tests.all(one => one.tray != next) {
          temperature = if is_warm { 25 } else { 20 }
          book.rebook(tray.lot, Method { ..method, temperature })
          tests.insert(at + 1, ModelTest { tray: next, temperature })
        }
      }
    }

    for one in tests {
      expect book.shelf_of(one.tray) == one.slot.map(slot => "{slot}")
      expect book.is_waiting(one.tray) == (one.stage == :waiting)
      expect book.has_final_count(one.tray) == (one.stage == :counted)
      expect book.is_growing(one.tray) == (one.stage == :growing)
    }

    expect book.is_done() == tests.all(one => one.stage is :counted | :void and one.slot is none)
  }
}
