// Which lab and which robot a run has.
//
// A robot belongs to one lab, since a tray's label doesn't say whose it is. And a lab uses one
// robot at a time, since a shelf's name doesn't say which robot it's in.
import error
import grants
import io
import reopen
import ./book { Book }
import ./book_file
import ./disk { read_if_present, require_folder, save_if_missing }
import ./identity { PinnedFolder }
import ./robot { Session }

// A run's lab and its robot. It has both to itself, since it acts on what it last saw of each.
pub type Pairing {
  lab: PinnedFolder,
  robot: PinnedFolder,

  // The library knows its robot only by the folder's name, and looks that up again after a crash.
  // So this is only used inside `call_robot`.
  pub readonly session: Session,

  // These come last, so that they're held until the session has been closed.
  robot_lock: io.Lock,
  lab_lock: io.Lock,
}

pub fn Pairing.open(lab: Path, robot: Path) -> Pairing {
  // The robot gets no call unless it belongs to this lab, and the lab has no shelf in another.
  claim before Session.open { take_robot(lab, robot) returned _ }

  require_folder(robot)

  // A granted folder that's missing is created before main starts, so a mistyped one looks empty.
  if io.list_names(robot).is_empty() {
    fail error.other("the robot's folder {robot} is missing or empty")
  }

  // take_robot checks this under the locks. Here it gives the real reason, even if one is held.
  refuse_another_robot(lab, robot)

  io.make_folders(lab)
  lab_lock = io.lock("{lab}/run.lock", 0s) catch io.Error { reason: :busy, .. } {
    fail error.other("the robot is already being run for this lab")
  }

  robot_lock = io.lock(robot, 0s) catch io.Error { reason: :busy, .. } {
    fail error.other("the robot is already being run for another lab")
  }

  (owner, taken) = take_robot(lab, robot)
  session = reopen.after_crash(() => Session.open(grants.writable(robot)))
  Pairing { lab: owner, robot: taken, session, robot_lock, lab_lock }
}

// Fails unless the robot is this lab's, which it becomes if it was nobody's. It's then the one that
// the lab uses. Returns the lab's folder and the robot's.
fn take_robot(lab: Path, robot: Path) -> (PinnedFolder, PinnedFolder) {
  // A lab that's tied to another robot leaves no trace on this one.
  claim before io.update { refuse_another_robot(lab, robot) returned _ }
  claim before io.save { refuse_another_robot(lab, robot) returned _ }
  claim if succeeds { refuse_another_robot(lab, robot) returned _ }

  refuse_another_robot(lab, robot)
  owner = identity.pin(:lab, lab)
  if save_if_missing("{robot}/owner.txt", owner.identity) != owner.identity { fail not_ours() }

  taken = identity.pin(:robot, robot)
  io.save("{lab}/robot.txt", taken.identity)
  (owner, taken)
}

// Fails if the lab has a shelf booked in any robot but this one.
fn refuse_another_robot(lab: Path, robot: Path) {
  in_use = read_if_present("{lab}/robot.txt") else return
  if identity.of(:robot, robot) != in_use and not book_file.load(lab).shelves.is_empty() {
    fail error.other(
      "this lab has shelves booked in another robot, which is named in its robot.txt"
    )
  }
}

pub fn Pairing.load_book(self) -> Book {
  claim before book_file.load { PinnedFolder.check(@lab) returned _ }
  claim if succeeds {
    after book_file.load returned _ { PinnedFolder.check(@lab) returned _ }
  }

  @lab.visit(folder => book_file.load(folder))
}

pub fn Pairing.change_book(self, apply: readonly fn(edit Book)) -> Book {
  claim before book_file.change { PinnedFolder.check(@lab) returned _ }

  @lab.visit(folder => book_file.change(folder, (edit latest) => {
    // The book is only read once other commands have had their turns, which may take a while.
    @lab.check()
    apply(edit latest)
  }))
}

// Makes a call, and returns its answer, only if the robot is still the same and is no other lab's.
pub fn Pairing.call_robot<R: Owned, E>(self, call: fn() -> R fails E) -> R {
  @robot.visit(folder => {
    @check_owner(folder)
    answer = call()
    @check_owner(folder)
    answer
  })
}

fn Pairing.check_owner(self, robot: Path) {
  if read_if_present("{robot}/owner.txt") is some(owner) and owner != @lab.identity {
    fail not_ours()
  }
}

fn not_ours() -> error.Error {
  error.other("the robot belongs to another lab, which is named in its owner.txt")
}
