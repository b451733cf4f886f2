// A robot on the simulated clock, which fails the test if it's asked to do harm.
import glue
import tasks
import ./robot { Listing, Photograph, Robot, Session }

pub data Placed { shelf: Text, at: Moment }

// A stuck arm places nothing, and a silent one places the tray. Neither gives an answer.
pub type Arm = working | stuck | silent

pub shared type FakeRobot {
  pub temperatures: Map<Text, Int> = Map.of_pairs([("A1", 20), ("A2", 20), ("B1", 25)]),
  pub trays: Map<Text, Placed> = Map(),
  pub counts: Map<Text, List<Int>> = Map(),  // Any other tray has 90 in each replicate.
  pub ever_placed: List<Text> = [],
  pub arm: Arm = :working,
  pub can_list: Bool = true,
}

pub FakeRobot is Robot {
  // Only the Python side can make a Session.
  forward open

  fn connect(self, _session: Session) -> Robot.connect { :ok }

  fn now(self, _session: Session) -> Robot.now { :ok(Clock.now()) }

  fn shelves(self, _session: Session) -> Robot.shelves {
    if not @can_list { return :failed(glue.LibraryError { message: "no list" }) }
    :ok(@temperatures.map((name, degrees) => Listing {
      name,
      reading: F64(degrees),
      tray: @tray_on(name),
    }))
  }

  fn held_trays(self, _session: Session) -> Robot.held_trays { :ok(@trays.keys()) }

  fn place(
    edit self,
    _session: Session,
    tray: Str,
    shelf: Str,
    _replicates: Int,
    _seeds: Int,
  ) -> Robot.place {
    if @trays.get(tray) is some(placed) {
      expect placed.shelf == shelf
      return :ok(placed.at)
    }

    if not @temperatures.has(shelf) {
      return :failed(glue.LibraryError { message: "no such shelf" })
    }

    expect @tray_on(shelf) is none     // No shelf holds two trays.
    expect not @ever_placed.has(tray)  // No test is run twice.
    if @arm is :stuck { return :timed_out }
    at = Clock.now()
    @trays[tray] = Placed { shelf, at }
    @ever_placed.push(tray)
    if @arm is :silent { :timed_out } else { :ok(at) }
  }

  fn count(self, _session: Session, tray: Str, replicates: Int, _seeds: Int) -> Robot.count {
    if not @trays.has(tray) {
      return :failed(glue.LibraryError { message: "no such tray" })
    }

    :ok(Photograph {
      at: Clock.now(),
      seedlings: @counts.get(tray) else List.filled(replicates, 90),
    })
  }

  fn remove(edit self, _session: Session, tray: Str) -> Robot.remove {
    _ = @trays.swap_remove(tray)
    :ok
  }
}

fn FakeRobot.tray_on(self, shelf: Str) -> Text? {
  for tray, placed in @trays {
    if placed.shelf == shelf { return tray }
  }

  none
}

// Wraps a robot, and spoils some of its calls, either before they take effect or after.
pub data Unreliable {}

pub Unreliable is Robot {
  // A run that can't connect at the start stops.
  forward open, connect

  fn now(self, session: Session) -> Robot.now { spoil(Robot.now.timed_out, () => session.now()) }

  fn shelves(self, session: Session) -> Robot.shelves {
    spoil(Robot.shelves.timed_out, () => session.shelves())
  }

  fn held_trays(self, session: Session) -> Robot.held_trays {
    spoil(Robot.held_trays.timed_out, () => session.held_trays())
  }

  fn place(
    self,
    session: Session,
    tray: Str,
    shelf: Str,
    replicates: Int,
    seeds: Int,
  ) -> Robot.place {
    spoil(Robot.place.timed_out, () => session.place(tray, shelf, replicates, seeds))
  }

  fn count(self, session: Session, tray: Str, replicates: Int, seeds: Int) -> Robot.count {
    spoil(Robot.count.timed_out, () => session.count(tray, replicates, seeds))
  }

  fn remove(self, session: Session, tray: Str) -> Robot.remove {
    spoil(Robot.remove.timed_out, () => session.remove(tray))
  }
}

fn spoil<R: Owned>(take timed_out: R, call: fn() -> R) -> R {
  luck = Random.below(10)
  if luck == 0 { panic("the library crashed before the call") }
  if luck == 1 { return timed_out }
  answer = call()
  if luck == 2 { panic("the library crashed after the call") }
  if luck == 3 { timed_out } else { answer }
}

// Wraps a robot, and takes a minute before and after each move, so a command can come in between.
// Its other calls can be made slow too.
pub data Slow { look_time: Duration = 0s }

pub Slow is Robot {
  forward open

  fn connect(self, session: Session) -> Robot.connect {
    slowly(@look_time, () => session.connect())
  }

  fn now(self, session: Session) -> Robot.now { slowly(@look_time, () => session.now()) }

  fn shelves(self, session: Session) -> Robot.shelves {
    slowly(@look_time, () => session.shelves())
  }

  fn held_trays(self, session: Session) -> Robot.held_trays {
    slowly(@look_time, () => session.held_trays())
  }

  fn place(
    self,
    session: Session,
    tray: Str,
    shelf: Str,
    replicates: Int,
    seeds: Int,
  ) -> Robot.place {
    slowly(1m, () => session.place(tray, shelf, replicates, seeds))
  }

  fn count(self, session: Session, tray: Str, replicates: Int, seeds: Int) -> Robot.count {
    slowly(1m, () => session.count(tray, replicates, seeds))
  }

  fn remove(self, session: Session, tray: Str) -> Robot.remove {
    slowly(1m, () => session.remove(tray))
  }
}

fn slowly<R: Owned>(time: Duration, call: fn() -> R) -> R {
  _ = tasks.sleep(time)
  answer = call()
  _ = tasks.sleep(time)
  answer
}
