// The robot's calls in the lab's own terms. Each gives an answer or fails with Trouble.
import glue
import runtime
import tasks
import ./book { Tray }
import ./lot { Count, Method }
import ./owner { Pair }
import ./readings { ShelfList }
import ./robot { Robot, Session }
import ./viability { Percent, seeds_per_replicate }

// The robot may have done what was asked even so.
pub data Trouble { reason: Text }

// The library knows its robot only by the folder's name, and looks that up again after a crash. So
// a session is kept with the robot that it's meant for.
pub data Link { session: Session, pair: Pair }

pub fn connect(link: Link) {
  match contained(link, session => session.connect()) {
    :ok => {}
    :failed(e) => fail refused(e)
    :timed_out | :canceled | :malformed => fail no_answer()
  }
}

pub fn now(link: Link) -> Moment {
  match contained(link, session => session.now()) {
    :ok(moment) => moment
    :failed(e) => fail refused(e)
    :timed_out | :canceled | :malformed => fail no_answer()
  }
}

pub fn shelves(link: Link) -> ShelfList {
  claim if succeeds {
    any Robot.shelves(_) returned :ok(listings) { readings.of(listings) == result }
  }

  match contained(link, session => session.shelves()) {
    :ok(listings) => readings.of(listings)
    :failed(e) => fail refused(e)
    :timed_out | :canceled | :malformed => fail no_answer()
  }
}

pub fn held_trays(link: Link) -> List<Text> {
  claim if succeeds {
    any Robot.held_trays(_) returned :ok(held) { held == result }
  }

  match contained(link, session => session.held_trays()) {
    :ok(held) => held
    :failed(e) => fail refused(e)
    :timed_out | :canceled | :malformed => fail no_answer()
  }
}

pub fn place(link: Link, tray: Tray, shelf: Str, method: Method) -> Moment {
  claim before Robot.place(_, label, to, replicates, seeds) {
    label == tray.label() and to == shelf and replicates == method.replicates and seeds == 100
  }

  claim if succeeds {
    any Robot.place(_, _, _, _, _) returned :ok(at) { at == result }
  }

  match contained(
    link,
    session => session.place(tray.label(), shelf, method.replicates, seeds_per_replicate),
  ) {
    :ok(placed_at) => placed_at
    :failed(e) => fail refused(e)
    :timed_out | :canceled | :malformed => fail no_answer()
  }
}

pub fn count(link: Link, tray: Tray, method: Method) -> Count {
  claim before Robot.count(_, label, replicates, seeds) {
    label == tray.label() and replicates == method.replicates and seeds == 100
  }

  claim if succeeds { result.seedlings.size == method.replicates }
  claim if succeeds {
    any Robot.count(_, _, _, _) returned :ok(photograph) {
      result.at == photograph.at and result.seedlings == photograph.seedlings
    }
  }

  match contained(
    link,
    session => session.count(tray.label(), method.replicates, seeds_per_replicate),
  ) {
    :ok(photograph) => Count {
      at: photograph.at,
      seedlings: photograph.seedlings.map(seedlings => Percent(seedlings)),
    }
    :failed(e) => fail refused(e)
    :timed_out | :canceled | :malformed => fail no_answer()
  }
}

pub fn remove(link: Link, tray: Tray) {
  claim before Robot.remove(_, label) { label == tray.label() }
  claim if succeeds { Robot.remove returned :ok }

  match contained(link, session => session.remove(tray.label())) {
    :ok => {}
    :failed(e) => fail refused(e)
    :timed_out | :canceled | :malformed => fail no_answer()
  }
}

// A call panics if the library crashes, or if its answer breaks a guarded claim. That ends only the
// call, and main has arranged for the next one to reopen the session.
fn contained<R: Copy + Owned>(link: Link, call: concurrent fn(Session) -> R) -> R {
  link.pair.call_robot(() => tasks.isolated(() => call(link.session)) catch _ {
    fail Trouble {
      reason: if runtime.last_stop()?.kind == "Ensures" {
        "the robot's counts don't fit the seeds that were sown"
      } else {
        "the robot's library crashed"
      },
    }
  })
}

fn refused(e: glue.LibraryError) -> Trouble { Trouble { reason: e.message } }

fn no_answer() -> Trouble {
  Trouble { reason: "the robot gave no usable answer in time" }
}
