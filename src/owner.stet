// A robot belongs to one lab, since a tray's label doesn't say whose it is. And a lab uses one
// robot at a time, since a shelf's name doesn't say which robot it's in.
import error
import io
import ./book_file
import ./disk { read_if_present, save_if_missing }
import ./identity { Pinned }

// A lab, and the robot that it has taken.
pub type Pair { pub readonly lab: Pinned, robot: Pinned }

// Fails unless the robot is this lab's, which it becomes if it was nobody's. It's then the one that
// the lab uses.
pub fn take_robot(lab: Path, robot: Path) -> Pair {
  // A lab that's tied to another robot leaves no trace on this one.
  claim before io.update { refuse_another_robot(lab, robot) returned _ }
  claim before io.save { refuse_another_robot(lab, robot) returned _ }
  claim if succeeds { refuse_another_robot(lab, robot) returned _ }

  refuse_another_robot(lab, robot)
  owner = identity.pin(:lab, lab)
  if save_if_missing("{robot}/owner.txt", owner.identity) != owner.identity { fail not_ours() }

  taken = identity.pin(:robot, robot)
  io.save("{lab}/robot.txt", taken.identity)
  Pair { lab: owner, robot: taken }
}

// Makes a call, and returns its answer, only if the robot is still the same and is no other lab's.
pub fn Pair.call_robot<R: Owned, E>(self, call: fn() -> R fails E) -> R {
  @robot.visit(folder => {
    @check_owner(folder)
    answer = call()
    @check_owner(folder)
    answer
  })
}

fn Pair.check_owner(self, robot: Path) {
  if read_if_present("{robot}/owner.txt") is some(owner) and owner != @lab.identity {
    fail not_ours()
  }
}

fn not_ours() -> error.Error {
  error.other("the robot belongs to another lab, which is named in its owner.txt")
}

// Fails if the lab has a shelf booked in any robot but this one.
pub fn refuse_another_robot(lab: Path, robot: Path) {
  in_use = read_if_present("{lab}/robot.txt") else return
  if identity.of(:robot, robot) != in_use and not book_file.load(lab).shelves.is_empty() {
    fail error.other(
      "this lab has shelves booked in another robot, which is named in its robot.txt"
    )
  }
}
