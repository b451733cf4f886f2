// These call the Python code itself.
import sim
import tasks

fn open_session() -> Session { Session.open(grants.writable("testdata/robot")) }

test "a tray is placed, counted and removed, and each move can be repeated" {
  session = open_session()
  start = Moment.epoch()
  expect session.now() == :ok(start)
  expect session.place("oat/1", "A2", 2, 100) == :ok(start)
  expect session.now() == :ok(start + 168h)
  expect session.place("oat/1", "A2", 2, 100) == :ok(start)
  expect session.shelves() is :ok(shelves)
    and shelves.map(shelf => shelf.tray else "") == ["", "oat/1"]
  expect session.held_trays() == :ok(["oat/1"])

  for _ in 0..2 {
    expect session.count("oat/1", 2, 100)
      == :ok(Photograph { at: start + 168h, seedlings: [90, 100] })
  }

  for _ in 0..2 { expect session.remove("oat/1") is :ok }
  expect session.count("oat/1", 2, 100) is :failed(_)
}

test "the robot refuses a shelf that's occupied or missing" {
  session = open_session()
  expect session.place("oat/1", "A1", 2, 100) is :ok(_)
  expect session.place("rye/1", "A1", 2, 100) is :failed(e) and e.message.contains("occupied")
  expect session.place("rye/1", "Z9", 2, 100) is :failed(_)
}

test "seedlings come up over a week" {
  session = open_session()
  _ = session.now()
  _ = session.place("rye/1", "A1", 4, 100)
  expect session.count("rye/1", 4, 100) is :ok(first) and first.seedlings == [0, 0, 0, 0]
  _ = session.now()
  expect session.count("rye/1", 4, 100) is :ok(last) and last.seedlings.all(count => count > 40)
}

test "a count that doesn't fit the tray never gets through" {
  sim.allow_panics(1)
  session = open_session()
  tray = each("overcounted/1", "negative/1", "short/1")
  expect session.place(tray, "A1", 2, 100) is :ok(_)
  expect tasks.isolated(() => session.count(tray, 2, 100)) fails tasks.StopReport { .. }
}
