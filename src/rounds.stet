// Tends the chambers in rounds: check their temperatures, count what's due, remove what's finished
// or void, and place what's waiting.
//
// Each step is saved as it's done. One that goes wrong leaves the book as it was, so the next round
// tries it again.
import printf
import system
import tasks
import ./book { Book, Shelf, Sighting, Tray }
import ./book_file
import ./chambers { Trouble }
import ./pairing { Pairing }
import ./report
import ./robot { Robot }

// Rounds come every minute or so, so a problem that lasts is only logged when it begins.
type Warnings { last_round: Set<Text> = Set(), this_round: Set<Text> = Set() }

fn Warnings.add(edit self, message: Str) {
  is_new = not @last_round.has(message) and not @this_round.has(message)
  if is_new { Log.line("germinate: {system.unquoted_line(message)}") }
  @this_round.add(message)
}

// What's in the chambers: the shelves that the robot lists, and the label of each tray that it has.
data Survey { shelves: List<Shelf>, held: List<Text> }

// Only one of these may run on a lab at a time. Other commands only book tests and void them, so
// what a round has read about a tray stays true until that round changes it, unless it's voided.
pub fn run(pairing: Pairing, pause: Duration, until_done: Bool) {
  claim never uses files except [files.read, book_file.change, Robot]
  claim never uses book_file.load except [Pairing.load_book]
  claim never uses book_file.change except [Pairing.change_book]

  var warnings = Warnings {}
  loop {
    is_last = run_round(pairing, until_done, edit warnings)
    if is_last or tasks.sleep(pause) is not :woke { return }
    warnings = Warnings { last_round: warnings.this_round }
  }
}

// Returns whether the run should end. Each step claims what it does with the book that it's given,
// and the claims here are about what passes from one step to the next.
fn run_round(pairing: Pairing, until_done: Bool, edit warnings: Warnings) -> Bool {
  // No tray is counted until the chambers have been checked.
  claim before chambers.count { list_shelves returned _ }

  // Every step goes by the saved book.
  claim before list_shelves(book: given) { was_last_loaded(given) }
  claim before count_due_trays(book: given) { was_last_loaded(given) }
  claim before remove_stray_void_trays(book: given) { was_last_assigned(given) }
  claim before place_waiting_trays(book: given) { was_last_assigned(given) }

  // Shelves are given and taken away by what the robot has just said.
  claim before Book.assign_shelves(_, given) {
    last chambers.shelves returned list and given == list.shelves
  }

  claim before Book.free_lost_shelves(_, given, labels) {
    last chambers.shelves returned list
      and last chambers.held_trays returned held
      and given == list.shelves
      and labels == held
  }

  // Tests are marked by that list too.
  claim before Book.record_temperatures(_, given) {
    last chambers.shelves returned list and given == list.shelves
  }

  // No tray is sent to a shelf on which that list had another, whoever it belongs to.
  claim before chambers.place(_, tray, name, _) {
    last chambers.shelves returned list and every shelf in list.shelves {
      shelf.name != name or shelf.tray is none or shelf.tray == tray.label()
    }
  }

  // That list had the shelf, unless the robot already has the tray and is only being asked again.
  claim before chambers.place(_, tray, name, _) {
    last chambers.shelves returned list
      and last chambers.held_trays returned held
      and (held.has(tray.label()) or any shelf in list.shelves { shelf.name == name })
  }

  loaded = pairing.load_book()
  check_temperatures(pairing, loaded, edit warnings)
  count_due_trays(pairing, loaded, edit warnings)
  remove_ended_trays(pairing, edit warnings)

  survey = survey_chambers(pairing, edit warnings)
  if survey is some(seen) {
    assigned = assign_shelves(pairing, seen.shelves, seen.held)
    remove_stray_void_trays(pairing, assigned, seen.held, edit warnings)
    warn_of_missing_chambers(assigned, seen.shelves, edit warnings)
    place_waiting_trays(pairing, assigned, seen.shelves, edit warnings)
  }

  until_done and is_done(pairing.load_book(), survey)
}

spec fn was_last_loaded(given: Book) -> Bool {
  last book_file.load returned book and identical(given, book)
}

spec fn was_last_assigned(given: Book) -> Bool {
  last assign_shelves returned book and identical(given, book)
}

fn check_temperatures(pairing: Pairing, book: Book, edit warnings: Warnings) {
  _ = list_shelves(pairing, book, edit warnings)
}

// Every list is checked for temperatures, whatever it's wanted for.
fn list_shelves(pairing: Pairing, book: Book, edit warnings: Warnings) -> List<Shelf>? {
  claim before Book.record_temperatures(_, given) {
    last chambers.shelves returned list and given == list.shelves
  }

  claim if succeeds {
    after chambers.shelves returned list {
      book.has_marks_for(list.shelves)
        or any book_file.change returned saved { saved.has_marks_for(list.shelves) }
    }
  }

  list = chambers.shelves(pairing) catch Trouble(e) {
    warnings.add("couldn't list the shelves: {e.reason}")
    return none
  }

  for name in list.unreadable {
    warnings.add("shelf {name} has no usable temperature, so it counts as unlisted")
  }

  mark_wrong_temperatures(pairing, book, list.shelves, edit warnings)
  list.shelves
}

fn mark_wrong_temperatures(pairing: Pairing, book: Book, seen: [Shelf], edit warnings: Warnings) {
  // The marks are saved, unless the book already had them or the run stops.
  claim if succeeds {
    book.has_marks_for(seen) or any book_file.change returned saved { saved.has_marks_for(seen) }
  }

  wrong = book.wrong_temperatures(seen)
  if wrong.any(sighting => book.needs_mark(sighting)) {
    _ = pairing.change_book((edit latest) => latest.record_temperatures(seen))
  }

  for sighting in wrong {
    Sighting { tray, degrees } = sighting
    wanted = book.method_of(tray).temperature
    warnings.add("the chamber of {tray.label()} is at {degrees} °C, and not {wanted} °C")
  }
}

fn count_due_trays(pairing: Pairing, book: Book, edit warnings: Warnings) {
  claim never uses book_file.load  // So `book` stays the last that was loaded.

  // A tray is counted by its own test's method, and that count is recorded for it and no other.
  claim before chambers.count(_, tray, method) { book.test(tray)?.method == method }
  claim before Book.record_count(_, tray, count) {
    last chambers.count(_, counted, _) returned taken and counted == tray and taken == count
  }

  // Each count that's taken gets saved, unless its test is void by then or the run stops.
  claim if succeeds {
    after chambers.count(_, tray, _) returned count {
      any book_file.change returned saved {
        saved.has_latest_count(tray, count) or saved.is_void(tray)
      }
    }
  }

  // A verdict on sale is only announced for the tray that was counted, as its test has been saved.
  claim before report.sale_verdict(test) {
    last chambers.count(_, tray, _) returned _
      and last book_file.change returned saved
      and saved.test(tray) == test
  }

  now = chambers.now(pairing) catch Trouble(e) {
    return warnings.add("couldn't read the robot's clock: {e.reason}")
  }

  for _, tray in book.shelves {
    if not book.is_count_due(tray, now) { continue }
    count = chambers.count(pairing, tray, book.method_of(tray)) catch Trouble(e) {
      warnings.add("couldn't count {tray.label()}: {e.reason}")
      continue
    }

    saved = pairing.change_book((edit latest) => {
      if not latest.is_void(tray) { latest.record_count(tray, count) }
    })

    if saved.is_void(tray) { continue }
    test = saved.test(tray) else panic("a tray's test is in the book")
    verdicts = if saved.has_final_count(tray) {
      ", {report.verdicts(test, count.seedlings)}"
    } else {
      ""
    }

    announce(count.at, "counted {tray.label()}: {report.list_counts(count.seedlings)}{verdicts}")
  }
}

fn remove_ended_trays(pairing: Pairing, edit warnings: Warnings) {
  // A tray stays in its chamber until its final count or its voiding has been saved.
  claim before chambers.remove(_, tray) {
    last book_file.load returned book
      and (book.finished_test(tray) is not none or book.is_void(tray))
  }

  // A shelf isn't free until the robot has said that its tray is out.
  claim before Book.record_removal(_, shelf) {
    last book_file.load returned book
      and last chambers.remove(_, tray) returned _
      and book.shelves.get(shelf) == tray
  }

  book = pairing.load_book()
  for shelf, tray in book.shelves {
    if not book.has_ended(tray) { continue }
    chambers.remove(pairing, tray) catch Trouble(e) {
      warnings.add("couldn't remove {tray.label()} from {shelf}: {e.reason}")
      continue
    }

    _ = pairing.change_book((edit latest) => latest.record_removal(shelf))
  }
}

fn survey_chambers(pairing: Pairing, edit warnings: Warnings) -> Survey? {
  shelves = try list_shelves(pairing, pairing.load_book(), edit warnings)
  held = chambers.held_trays(pairing) catch Trouble(e) {
    warnings.add("couldn't list the trays: {e.reason}")
    return none
  }

  Survey { shelves, held }
}

fn assign_shelves(pairing: Pairing, seen: [Shelf], held: [Text]) -> Book {
  // The shelves that it returns are the ones on the disk.
  claim if succeeds {
    last book_file.change returned saved and identical(saved, result)
  }

  claim if succeeds { result.has_room_for_waiting_trays(seen, held) }

  pairing.change_book((edit book) => book.update_shelves(seen, held))
}

// A tray that's moved by hand before its placing is recorded can lose its shelf, and stay in a
// chamber.
fn remove_stray_void_trays(pairing: Pairing, book: Book, held: [Text], edit warnings: Warnings) {
  claim before chambers.remove(_, tray) { book.is_void(tray) }

  for tray in book.void_trays(held) {
    if book.shelf_of(tray) is not none { continue }
    chambers.remove(pairing, tray) catch Trouble(e) {
      warnings.add("couldn't remove {tray.label()}: {e.reason}")
    }
  }
}

fn warn_of_missing_chambers(book: Book, seen: [Shelf], edit warnings: Warnings) {
  temperatures = Set.of(seen.map(shelf => shelf.temperature))
  for name, lot in book.lots {
    wanted = lot.latest.method.temperature
    if lot.latest.is_waiting() and not temperatures.has(wanted) {
      warnings.add("{name} has to wait, since no chamber is at {wanted} °C")
    }
  }
}

fn place_waiting_trays(pairing: Pairing, book: Book, seen: [Shelf], edit warnings: Warnings) {
  claim never uses assign_shelves  // So `book` stays the one in which shelves were last given out.

  // A tray only goes to the shelf that's been saved for it.
  claim before chambers.place(_, tray, shelf, _) { book.shelves.get(shelf) == tray }

  // No test is run twice, and a retest isn't placed until its original's final count is saved.
  claim before chambers.place(_, tray, _, _) {
    book.is_called_for(tray) and not book.was_placed(tray)
  }

  // No seeds are sown for a test that was void when the round gave out the shelves.
  claim before chambers.place(_, tray, _, _) { not book.is_void(tray) }

  // A tray is sown by its own test's method.
  claim before chambers.place(_, tray, _, method) { book.test(tray)?.method == method }

  // A tray's days are counted from when the robot says that it was placed.
  claim before Book.record_placing(_, tray, placed_at) {
    last chambers.place(_, placed, _, _) returned at and placed == tray and at == placed_at
  }

  // Each placing that the robot confirms gets saved, unless its test is void by then or the run
  // stops.
  claim if succeeds {
    after chambers.place(_, tray, _, _) returned _ {
      any book_file.change returned saved { saved.was_placed(tray) or saved.is_void(tray) }
    }
  }

  var voided = List<Tray>()  // Placings are slow, so a test may be voided before its turn comes.
  for shelf, tray in book.shelves {
    if not book.is_waiting(tray) or voided.has(tray) { continue }
    placed_at = chambers.place(pairing, tray, shelf, book.method_of(tray)) catch Trouble(e) {
      warnings.add("couldn't place {tray.label()} on {shelf}: {e.reason}")
      continue
    }

    saved = record_placing(pairing, tray, placed_at)
    voided = saved.shelves.values().filter(kept_for => saved.is_void(kept_for))
    if saved.is_void(tray) { continue }
    announce(placed_at, "placed {tray.label()} on {shelf}")

    // If an earlier placing gave no answer, the tray was already growing when its shelf was listed.
    mark_wrong_temperatures(pairing, saved, seen, edit warnings)
  }
}

// A tray that was voided meanwhile still has its shelf, so the next round removes it.
fn record_placing(pairing: Pairing, tray: Tray, placed_at: Moment) -> Book {
  claim if succeeds {
    any book_file.change returned saved { saved.was_placed(tray) or saved.is_void(tray) }
  }

  pairing.change_book((edit latest) => {
    // allow(slow-guard): looking for the tray's shelf costs far less than saving the book
    if not latest.is_void(tray) { latest.record_placing(tray, placed_at) }
  })
}

// A void tray may have no shelf kept for it, and then only the robot can say that it's out.
fn is_done(book: Book, survey: Survey?) -> Bool {
  book.is_done() and match survey {
    some(seen) => book.void_trays(seen.held).is_empty()
    none => not book.has_void_test()
  }
}

fn announce(at: Moment, event: Str) {
  Console.print("{report.minute(at)}  {printf.replace_control_chars(event)}")
}
