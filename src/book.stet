// The lab's lots, and which tray each shelf is kept for.
import json { Json }
import ./lot { Count, Finished, Lot, Method, Test }

pub type LotName = Text where not it.is_blank(), "can't be blank"

// A tray has all of the replicates of one test of a lot.
pub data Tray { lot: LotName, test_number: Int }

// A shelf as the robot sees it. `tray` is a label, which may be of someone else's tray.
pub data Shelf { name: Text, temperature: Int, tray: Text? }

// A temperature that the robot's list gives for a tray.
pub data Sighting { tray: Tray, degrees: Int }

pub data LotExists { name: Text }

pub table VoidRefusal | reason: LogLine {
  unknown             | "there's no such test"
  earlier             | "it isn't its lot's latest test"
  already_void        | "it's already void"
  stands              | "it was accepted with no mark, so it stands"
}

pub data NotWithdrawn {}

pub type Book {
  pub readonly lots: Map<LotName, Lot> = Map(),  // In the order that they were entered.

  // A shelf is kept from before its tray is placed until after it's removed, so a move that's cut
  // short can't make it look free.
  pub readonly shelves: Map<Text, Tray> = Map(),
}
  claim every _, tray in @shelves { @lots.has(tray.lot) }
  claim every _, tray in @shelves { 1 <= tray.test_number <= @lots[tray.lot].earlier.size + 1 }

  // A tray has one shelf at most.
  // allow(slow-guard): a robot has only so many shelves, however many lots there are
  claim every name, tray in @shelves {
    every other, kept_for in @shelves { name == other or tray != kept_for }
  }

  // A tray has a shelf from when it's placed until its final count or its voiding.
  // allow(slow-guard): only a growing lot is looked for, and those are no more than the shelves
  claim every name, lot in @lots {
    not lot.latest.is_growing() or any _, tray in @shelves {
      tray.lot == name and tray.test_number == lot.earlier.size + 1
    }
  }

  // No lot, method, count or mark is ever lost or altered.
  claim every method { @keeps_records_of(old self) }

  // A shelf that's kept for one tray is never given to another.
  claim every method except [free, free_lost_shelves, update_shelves, record_removal] {
    every name, tray in old @shelves { @shelves.get(name) == tray }
  }

pub Book is Json { is_saved = true }

pub fn Tray.label(self) -> Text { "{@lot}/{@test_number}" }

// Returns none if the label has no number, or if no tray could have it.
pub fn Tray.from_label(label: Str) -> Tray? {
  (lot, number) = label.cut_last('/')
  Tray { lot: try LotName.of(lot), test_number: try (try number).parse_digits(10) }
}

pub fn Book.new() -> Book { Book {} }

pub fn Book.lot_of(self, tray: Tray) -> read Lot {
  @lots.get(tray.lot) else panic("a tray's lot is in the book")
}

pub fn Book.test(self, tray: Tray) -> read Test? {
  (try @lots.get(tray.lot)).test(tray.test_number)
}

pub fn Book.method_of(self, tray: Tray) -> read Method {
  (@test(tray) else panic("a tray's test is in the book")).method
}

pub fn Book.add(edit self, name: LotName, method: Method) {
  claim fails == (old @lots).has(name)
  claim if succeeds { @lots.get(name) == Lot.new(method) }
  claim every other, lot in old @lots { @lots.get(other) == lot }

  if @lots.has(name) { fail LotExists { name } }
  @lots[name] = Lot.new(method)
}

pub fn Book.void(edit self, tray: Tray, reason: Text) {
  claim succeeds
    == ((old @lots).get(tray.lot) is some(lot)
      and tray.test_number == lot.latest_number()
      and not lot.latest.is_void()
      and not lot.latest.is_sound())

  claim if succeeds { @lots[tray.lot].was_voided(old @lots[tray.lot], reason) }
  claim @differs_only_in(tray.lot, old self)

  test = @test(tray) else fail VoidRefusal.unknown
  if tray.test_number < @lot_of(tray).latest_number() { fail VoidRefusal.earlier }
  if test.is_void() { fail VoidRefusal.already_void }
  if test.stands() { fail VoidRefusal.stands }

  edit lot = @lots.get(tray.lot) else panic("a tray's lot is in the book")
  lot.void(reason)
}

pub fn Book.rebook(edit self, name: LotName, method: Method) {
  claim succeeds == ((old @lots).get(name) is some(lot) and lot.latest.is_void())
  claim if succeeds { @lots[name].was_rebooked(old @lots[name], method) }
  claim @differs_only_in(name, old self)

  edit lot = @lots.get(name) else fail NotWithdrawn {}
  if not lot.latest.is_void() { fail NotWithdrawn {} }
  lot.rebook(method)
}

pub fn Book.is_void(self, tray: Tray) -> Bool { @test(tray) is some(test) and test.is_void() }

pub spec fn Book.keeps_records_of(self, was: Book) -> Bool {
  every name, earlier in was.lots {
    @lots.get(name) is some(lot) and lot.keeps_records_of(earlier)
  }
}

pub spec fn Book.was_placed(self, tray: Tray) -> Bool {
  @test(tray) is some(test) and test.stage is not :waiting
}

// Returns the tray's test, if it has had its final count.
pub spec fn Book.finished_test(self, tray: Tray) -> Finished? {
  if @test(tray)?.stage is some(:finished(done)) { done } else { none }
}

pub spec fn Book.has_latest_count(self, tray: Tray, count: Count) -> Bool {
  @finished_test(tray)?.final_count == count
    or @test(tray)?.stage is some(:growing(growing)) and growing.counts.last() == count
}

// Whether a tray's test is booked, and is its lot's first, or else the one before is void, or has
// had a final count, on or after its method's last day, that calls for a retest.
pub spec fn Book.is_called_for(self, tray: Tray) -> Bool {
  @lots.get(tray.lot) is some(lot)
    and tray.test_number <= lot.latest_number()
    and (tray.test_number == 1
      or tray.test_number > 1
        and lot.test(tray.test_number - 1) is some(original)
        and original.stage.fits(original.method)
        and (original.is_void() or original.calls_for_retest()))
}

pub fn Book.is_waiting(self, tray: Tray) -> Bool {
  claim result == (@is_called_for(tray) and not @was_placed(tray) and not @is_void(tray))

  lot = @lot_of(tray)
  tray.test_number == lot.latest_number() and lot.latest.is_waiting()
}

pub fn Book.is_growing(self, tray: Tray) -> Bool {
  claim result == (@was_placed(tray) and @finished_test(tray) is none and not @is_void(tray))

  lot = @lot_of(tray)
  tray.test_number == lot.latest_number() and lot.latest.is_growing()
}

pub fn Book.is_count_due(self, tray: Tray, now: Moment) -> Bool {
  test = @lot_of(tray).latest
  @is_growing(tray)
    and test.stage is :growing(growing)
    and growing.next_count_at(test.method) <= now
}

pub fn Book.has_final_count(self, tray: Tray) -> Bool {
  claim result == (@finished_test(tray) is not none)

  @test(tray) is some(test) and test.stage is :finished(_)
}

pub fn Book.has_ended(self, tray: Tray) -> Bool {
  claim result == (@finished_test(tray) is not none or @is_void(tray))

  @test(tray) is some(test) and test.has_ended()
}

pub fn Book.shelf_of(self, tray: Tray) -> Text? {
  claim if result is some(name) { @shelves.get(name) == tray }
  claim if result is none {
    every _, kept_for in @shelves { kept_for != tray }
  }

  for name, kept_for in @shelves {
    if kept_for == tray { return name }
  }

  none
}

pub fn Book.is_done(self) -> Bool {
  @shelves.is_empty() and @lots.all((_, lot) => lot.latest.has_ended())
}

// Returns the void tests' trays among the labels of those that the robot has.
pub fn Book.void_trays(self, held: [Text]) -> List<Tray> {
  claim every tray in result { @is_void(tray) }

  held
    .filter_map(label => Tray.from_label(label))
    .filter(tray => @is_void(tray) and held.has(tray.label()))
}

pub fn Book.has_void_test(self) -> Bool {
  @lots.any((_, lot) => lot.latest.is_void() or lot.earlier.any(test => test.is_void()))
}

// Brings the waiting trays' shelves into line with what the robot says.
pub fn Book.update_shelves(edit self, seen: [Shelf], held: [Text]) {
  claim @has_room_for_waiting_trays(seen, held)
  claim every name, lot in @lots { not @is_passed_over(name, lot, seen) }

  @free_lost_shelves(seen, held)
  @assign_shelves(seen)
}

// Whether no waiting tray is left with a shelf that has another tray on it, or that has gone.
pub spec fn Book.has_room_for_waiting_trays(self, seen: [Shelf], held: [Text]) -> Bool {
  every name, tray in @shelves {
    @was_placed(tray)
      or @is_void(tray)
      or (every shelf in seen {
        shelf.name != name or shelf.tray is none or shelf.tray == tray.label()
      }) and (held.has(tray.label()) or any shelf in seen { shelf.name == name })
  }
}

// Keeps a shelf for each waiting tray that one suits. Lots go in the order that they were entered,
// so a retest or a rebooked test comes before newer lots.
pub fn Book.assign_shelves(edit self, seen: [Shelf]) {
  claim identical(@lots, old @lots)
  claim every name, tray in @shelves {
    (old @shelves).has(name)
      or @lots.get(tray.lot) is some(lot) and any shelf in seen {
        shelf.name == name
          and shelf.tray is none
          and shelf.temperature == lot.latest.method.temperature
      }
  }

  // No shelf is given out while the robot sees a tray on it.
  claim every shelf in seen {
    shelf.tray is none or @shelves.has(shelf.name) == (old @shelves).has(shelf.name)
  }

  // Only a waiting tray gets a shelf, and none is left without while there's one to suit it.
  claim every name, tray in @shelves {
    (old @shelves).has(name) or not @was_placed(tray) and not @is_void(tray)
  }

  claim every name, lot in @lots { not @is_passed_over(name, lot, seen) }

  assigned = Set.of(@shelves.values())
  occupied = Set.of(seen.filter(shelf => shelf.tray is not none).map(shelf => shelf.name))
  empty = seen.filter(shelf => not occupied.has(shelf.name) and not @shelves.has(shelf.name))
  prove every shelf in seen {
    not occupied.has(shelf.name)
      or any same in seen { same.name == shelf.name and same.tray is not none }
  }

  prove every shelf in seen {
    occupied.has(shelf.name) or @shelves.has(shelf.name) or empty.has(shelf)
  }

  for name, lot in @lots {
    invariant every _, tray in @shelves { assigned.has(tray) or not _rest.has(tray.lot) }
    invariant every other, earlier in @lots {
      _rest.has(other) or not @is_passed_over(other, earlier, seen)
    }

    invariant every kept, tray in old @shelves { @shelves.get(kept) == tray }

    tray = Tray { lot: name, test_number: lot.latest_number() }
    if not lot.latest.is_waiting() or assigned.has(tray) { continue }
    found = empty.first_where(shelf => {
      shelf.temperature == lot.latest.method.temperature and not @shelves.has(shelf.name)
    })

    if found is some(shelf) { @shelves[shelf.name] = tray }
  }
}

// Whether a lot is waiting with no shelf, though one that would suit it is spare.
spec fn Book.is_passed_over(self, name: Str, lot: Lot, seen: [Shelf]) -> Bool {
  lot.latest.is_waiting()
    and (every _, tray in @shelves { tray.lot != name or tray.test_number <= lot.earlier.size })
    and any shelf in seen {
      shelf.temperature == lot.latest.method.temperature
        and not @shelves.has(shelf.name)
        and every same in seen { same.name != shelf.name or same.tray is none }
    }
}

// Frees each shelf that has stopped suiting the tray that it's kept for, or has gone, before that
// tray got there. `held` has the label of each tray that the robot has, even on an unlisted shelf.
pub fn Book.free_lost_shelves(edit self, seen: [Shelf], held: [Text]) {
  claim identical(@lots, old @lots)
  claim every name, tray in @shelves { (old @shelves).get(name) == tray }
  claim every name, tray in old @shelves {
    @shelves.has(name) == @keeps_shelf(name, tray, seen, held)
  }

  kept = @shelves
  for name, tray in kept {
    invariant identical(@lots, old @lots)
    invariant every other, kept_for in @shelves { (old @shelves).get(other) == kept_for }
    invariant every other, kept_for in old @shelves {
      @shelves.has(other) == (_rest.has(other) or @keeps_shelf(other, kept_for, seen, held))
    }

    if not @is_waiting(tray) { continue }
    listings = seen.filter(shelf => shelf.name == name)
    is_gone = listings.is_empty() and not held.has(tray.label())
    if is_gone or listings.any(shelf => @has_lost_shelf(tray, shelf)) { @free(name) }
  }
}

// A tray that has been placed or voided keeps its shelf, whatever the robot sees. And one that the
// robot has may be on a shelf that it no longer lists, from a placing that gave no answer.
spec fn Book.keeps_shelf(self, name: Str, tray: Tray, seen: [Shelf], held: [Text]) -> Bool {
  @was_placed(tray)
    or @is_void(tray)
    or @is_still_suited(name, tray, seen)
      and (held.has(tray.label()) or any shelf in seen { shelf.name == name })
}

// A shelf that has the tray on it suits it, since the robot may have placed it and given no answer.
spec fn Book.is_still_suited(self, name: Str, tray: Tray, seen: [Shelf]) -> Bool {
  every shelf in seen {
    shelf.name != name
      or shelf.tray == tray.label()
      or (shelf.tray is none and shelf.temperature == @test(tray)?.method.temperature)
  }
}

fn Book.has_lost_shelf(self, tray: Tray, shelf: Shelf) -> Bool {
  match shelf.tray {
    some(label) => label != tray.label()
    none => shelf.temperature != @method_of(tray).temperature
  }
}

// Frees the shelf of a tray that the robot has taken out.
pub fn Book.record_removal(edit self, shelf_name: Str) {
  require @shelves.get(shelf_name) is some(tray) and @has_ended(tray)
  claim identical(@lots, old @lots) and not @shelves.has(shelf_name)
  claim every name, tray in old @shelves { name == shelf_name or @shelves.get(name) == tray }

  @free(shelf_name)
}

fn Book.free(edit self, shelf_name: Str) {
  proved require if @shelves.get(shelf_name) is some(tray) { not @is_growing(tray) }
  claim identical(@lots, old @lots) and not @shelves.has(shelf_name)
  claim every name, tray in old @shelves { name == shelf_name or @shelves.get(name) == tray }
  claim every name, tray in @shelves { (old @shelves).get(name) == tray }

  @shelves.retain((name, _) => name != shelf_name)
}

pub fn Book.record_placing(edit self, tray: Tray, placed_at: Moment) {
  require @is_waiting(tray) and @shelf_of(tray) is not none
  claim @lots[tray.lot].has_gained_placing(old @lots[tray.lot], placed_at)
  claim @was_placed(tray)
  claim @differs_only_in(tray.lot, old self)

  edit lot = @lots.get(tray.lot) else panic("a tray's lot is in the book")
  lot.record_placing(placed_at)
}

pub fn Book.record_count(edit self, tray: Tray, count: Count) {
  require @is_growing(tray)
  claim @lots[tray.lot].has_gained_count(old @lots[tray.lot], count)
  claim @has_latest_count(tray, count)
  claim @differs_only_in(tray.lot, old self)

  edit lot = @lots.get(tray.lot) else panic("a tray's lot is in the book")
  lot.record_count(count)
}

// Whether a listing gives a tray's temperature. That's so if it has the tray on it. The shelf
// that's kept for a tray only stands in if the tray is listed nowhere.
spec fn Book.is_judged_by(self, tray: Tray, shelf: Shelf, seen: [Shelf]) -> Bool {
  shelf.tray == tray.label()
    or @shelves.get(shelf.name) == tray and every other in seen { other.tray != tray.label() }
}

spec fn Book.is_from(self, sighting: Sighting, seen: [Shelf]) -> Bool {
  (any _, tray in @shelves { tray == sighting.tray }) and any shelf in seen {
    @is_judged_by(sighting.tray, shelf, seen) and sighting.degrees == shelf.temperature
  }
}

// Returns each growing tray that isn't at its method's temperature, in the order of the list.
pub fn Book.wrong_temperatures(self, seen: [Shelf]) -> List<Sighting> {
  claim every sighting in result { @is_wrong(sighting) and @is_from(sighting, seen) }
  claim every shelf in seen {
    every _, tray in @shelves {
      sighting = Sighting { tray, degrees: shelf.temperature }
      if @is_judged_by(tray, shelf, seen) and @is_wrong(sighting) { result.has(sighting) }
    }
  }

  by_label = @shelves.values().group_by(tray => tray.label())
  listed = Set.of(seen.filter_map(shelf => shelf.tray))
  prove every _, tray in @shelves {
    by_label.get(tray.label()) is some(trays) and trays.has(tray)
  }

  prove every _, tray in @shelves {
    not listed.has(tray.label()) or any other in seen { other.tray == tray.label() }
  }

  var sightings = List<Sighting>()
  for at, shelf in seen {
    invariant every sighting in sightings { @is_from(sighting, seen) }
    invariant every done in seen[..at] {
      every _, tray in @shelves {
        if @is_judged_by(tray, done, seen) {
          sightings.has(Sighting { tray, degrees: done.temperature })
        }
      }
    }

    degrees = shelf.temperature
    if shelf.tray is some(label) and by_label.get(label) is some(trays) {
      sightings += trays.map(tray => Sighting { tray, degrees })
    }

    prove every _, tray in @shelves {
      shelf.tray != tray.label() or sightings.has(Sighting { tray, degrees })
    }

    if @shelves.get(shelf.name) is some(tray) and not listed.has(tray.label()) {
      sightings.push(Sighting { tray, degrees })
    }
  }

  sightings.filter(sighting => @is_wrong(sighting))
}

fn Book.is_wrong(self, sighting: Sighting) -> Bool {
  @is_growing(sighting.tray) and sighting.degrees != @method_of(sighting.tray).temperature
}

pub fn Book.needs_mark(self, sighting: Sighting) -> Bool {
  @lot_of(sighting.tray).needs_mark(sighting.degrees)
}

pub fn Book.record_temperatures(edit self, seen: [Shelf]) {
  claim @has_marks_for(seen)
  claim identical(@shelves, old @shelves) and @lots.keys() == (old @lots).keys()

  // No lot changes but by a mark, which is a temperature that its growing tray was seen at.
  claim every name, was in old @lots { @is_same_or_marked(name, was, seen) }

  wrong = @wrong_temperatures(seen)
  for at, sighting in wrong {
    invariant every done in wrong[..at] { not @needs_mark(done) }
    invariant identical(@shelves, old @shelves) and @lots.keys() == (old @lots).keys()
    invariant every name, was in old @lots { @is_same_or_marked(name, was, seen) }

    if @needs_mark(sighting) { @mark(sighting.tray, sighting.degrees) }
  }
}

// Whether each growing tray's mark is at least as far out as the tray was seen to be.
pub spec fn Book.has_marks_for(self, seen: [Shelf]) -> Bool {
  every shelf in seen {
    every _, tray in @shelves {
      if @is_judged_by(tray, shelf, seen)
          and @lots.get(tray.lot) is some(lot)
          and tray.test_number == lot.earlier.size + 1
          and not lot.latest.is_void()
          and lot.latest.stage is :growing(growing) {
        not lot.latest.method.is_further(shelf.temperature, growing.wrong_temperature)
      }
    }
  }
}

spec fn Book.is_same_or_marked(self, name: Str, was: Lot, seen: [Shelf]) -> Bool {
  @lots.get(name) is some(lot)
    and (lot == was or any shelf in seen {
      any _, tray in @shelves {
        @is_judged_by(tray, shelf, seen)
          and tray.lot == name
          and tray.test_number == was.earlier.size + 1
          and lot.has_gained_mark(was, shelf.temperature)
      }
    })
}

fn Book.mark(edit self, tray: Tray, degrees: Int) {
  require @lot_of(tray).needs_mark(degrees)
  claim @lots[tray.lot].has_gained_mark(old @lots[tray.lot], degrees)
  claim @differs_only_in(tray.lot, old self)

  edit lot = @lots.get(tray.lot) else panic("a tray's lot is in the book")
  lot.mark(degrees)
}

// Whether the shelves, the order of the lots and every lot but this one are as they were.
spec fn Book.differs_only_in(self, changed: Str, was: Book) -> Bool {
  identical(@shelves, was.shelves)
    and @lots.keys() == was.lots.keys()
    and every name, lot in was.lots { name == changed or @lots.get(name) == lot }
}
