// The robot's calls in the lab's own terms. Each gives an answer or fails with Trouble.
import glue
import runtime
import tasks
import ./book { Tray }
import ./lot { Count, Method }
import ./pairing { Pairing }
import ./readings { ShelfList }
import ./robot { Robot, Session }
import ./viability { Percent, seeds_per_replicate }

// The robot may have done what was asked even so.
pub data Trouble { reason: Text }

pub fn connect(pairing: Pairing) {
  match contained(pairing, session => session.connect()) {
    :ok => {}
    :failed(e) => fail refused(e)
    :timed_out | :canceled | :malformed => fail no_answer()
  }
}

pub fn now(pairing: Pairing) -> Moment {
  match contained(pairing, session => session.now()) {
    :ok(moment) => moment
    :failed(e) => fail refused(e)
    :timed_out | :canceled | :malformed => fail no_answer()
  }
}

pub fn shelves(pairing: Pairing) -> ShelfList {
  claim if succeeds {
    any Robot.shelves(_) returned :ok(listings) { readings.of(listings) == result }
  }

  match contained(pairing, session => session.shelves()) {
    :ok(listings) => readings.of(listings)
    :failed(e) => fail refused(e)
    :timed_out | :canceled | :malformed => fail no_answer()
  }
}

pub fn held_trays(pairing: Pairing) -> List<Text> {
  claim if succeeds {
    any Robot.held_trays(_) returned :ok(held) { held == result }
  }

  match contained(pairing, session => session.held_trays()) {
    :ok(held) => held
    :failed(e) => fail refused(e)
    :timed_out | :canceled | :malformed => fail no_answer()
  }
}

pub fn place(pairing: Pairing, tray: Tray, shelf: Str, method: Method) -> Moment {
  claim before Robot.place(_, label, to, replicates, seeds) {
    label == tray.label() and to == shelf and replicates == method.replicates and seeds == 100
  }

  claim if succeeds {
    any Robot.place(_, _, _, _, _) returned :ok(at) { at == result }
  }

  match contained(
    pairing,
    session => session.place(tray.label(), shelf, method.replicates, seeds_per_replicate),
  ) {
    :ok(placed_at) => placed_at
    :failed(e) => fail refused(e)
    :timed_out | :canceled | :malformed => fail no_answer()
  }
}

pub fn count(pairing: Pairing, tray: Tray, method: Method) -> Count {
  claim before Robot.count(_, label, replicates, seeds) {
    label == tray.label() and replicates == method.replicates and seeds == 100
  }

  claim if succeeds { result.seedlings.size == method.replicates }
  claim if succeeds {
    any Robot.count(_, _, _, _) returned :ok(photograph) {
      result.at == photograph.at and result.seedlings == photograph.seedlings
    }
  }

  match contained(
    pairing,
    session => session.count(tray.label(), method.replicates, seeds_per_replicate),
  ) {
    :ok(photograph) => Count {
      at: photograph.at,
      seedlings: photograph.seedlings.map(seedlings => Percent(seedlings)),
    }
    :failed(e) => fail refused(e)
    :timed_out | :canceled | :malformed => fail no_answer()
  }
}

pub fn remove(pairing: Pairing, tray: Tray) {
  claim before Robot.remove(_, label) { label == tray.label() }
  claim if succeeds { Robot.remove returned :ok }

  match contained(pairing, session => session.remove(tray.label())) {
    :ok => {}
    :failed(e) => fail refused(e)
    :timed_out | :canceled | :malformed => fail no_answer()
  }
}

// A call panics if the library crashes, or if its answer breaks a guarded claim. That ends only the
// call, and `Pairing.open` has arranged for the next one to reopen the session.
fn contained<R: Copy + Owned>(pairing: Pairing, call: concurrent fn(Session) -> R) -> R {
  pairing.call_robot(() => tasks.isolated(() => call(pairing.session)) catch _ {
    fail Trouble {
      reason: if runtime.last_stop()?.kind == "Ensures" {
        "the robot's counts don't fit the seeds that were sown"
      } else {
        "the robot's library crashed"
      },
    }
  })
}

fn refused(e: glue.LibraryError) -> Trouble { Trouble { reason: e.message } }

fn no_answer() -> Trouble {
  Trouble { reason: "the robot gave no usable answer in time" }
}
