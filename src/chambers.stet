// The robot's calls in the lab's own terms. Each gives an answer or fails with Trouble.
import glue
import ./book { Shelf, Tray }
import ./lot { Count, Method }
import ./robot { Session }
import ./viability { Percent, seeds_per_replicate }

// The robot may have done what was asked even so.
pub data Trouble { reason: Text }

pub fn now(session: Session) -> Moment {
  match session.now() {
    :ok(moment) => moment
    :failed(e) => fail refused(e)
    :timed_out | :canceled | :malformed => fail no_answer()
  }
}

pub fn shelves(session: Session) -> List<Shelf> {
  match session.shelves() {
    :ok(seen) => seen
    :failed(e) => fail refused(e)
    :timed_out | :canceled | :malformed => fail no_answer()
  }
}

pub fn place(session: Session, tray: Tray, shelf: Str, method: Method) -> Moment {
  match session.place(tray.label(), shelf, method.replicates, seeds_per_replicate) {
    :ok(placed_at) => placed_at
    :failed(e) => fail refused(e)
    :timed_out | :canceled | :malformed => fail no_answer()
  }
}

pub fn count(session: Session, tray: Tray, method: Method) -> Count {
  match session.count(tray.label(), method.replicates, seeds_per_replicate) {
    :ok(photograph) => Count {
      at: photograph.at,
      seedlings: photograph.seedlings.map(seedlings => Percent(seedlings)),
    }
    :failed(e) => fail refused(e)
    :timed_out | :canceled | :malformed => fail no_answer()
  }
}

pub fn remove(session: Session, tray: Tray) {
  match session.remove(tray.label()) {
    :ok => {}
    :failed(e) => fail refused(e)
    :timed_out | :canceled | :malformed => fail no_answer()
  }
}

fn refused(e: glue.LibraryError) -> Trouble { Trouble { reason: e.message } }

fn no_answer() -> Trouble {
  Trouble { reason: "the robot gave no usable answer in time" }
}
