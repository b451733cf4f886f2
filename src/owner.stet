// A robot belongs to one lab, since a tray's label doesn't say whose it is.
import error
import io
import uuid

// Fails unless the robot is this lab's, which it becomes if it was nobody's.
pub fn take_robot(lab: Path, robot: Path) {
  // The id tells apart two labs that have had the same folder, and the folder a lab from its copy.
  id = save_if_missing("{lab}/id.txt", "{uuid.v4(Random.bytes(16))}\n")
  identity = concat([io.real_path(lab), "\n", id])
  if save_if_missing("{robot}/owner.txt", identity) != identity {
    fail error.other("the robot belongs to another lab, which is named in its owner.txt")
  }
}

// Returns what the file has, once that's on the disk.
fn save_if_missing(path: Path, contents: [u8]) -> List<u8> {
  io.update(path, had => had else contents)
  io.read(path)
}
