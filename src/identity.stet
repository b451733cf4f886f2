// A lab or a robot is known by its folder's real path, and by a random id that's kept there. The id
// tells apart two that have had the same folder, and the path tells one from its copy.
import error
import io
import uuid
import ./disk { read_if_present, save_if_missing }

// Their ids have different names, since a lab and a robot may share a folder.
pub table Role | id_file: Str {
  lab          | "id.txt"
  robot        | "robot-id.txt"
}

// The lab or the robot that a run began with. Its path may come to lead anywhere, so only `visit`
// gives that out.
pub type PinnedFolder { role: Role, folder: Path, stat: io.Stat, pub readonly identity: List<u8> }

// Returns none if the folder has no id, or goes while it's being looked at.
pub fn of(role: Role, folder: Path) -> List<u8>? {
  id = try read_if_present("{folder}/{role.id_file}")
  from_id(folder, id) catch io.Error { reason: :missing, .. } { return none }
}

// Gives the folder an id if it has none.
pub fn pin(role: Role, folder: Path) -> PinnedFolder {
  stat = io.stat(folder) else fail gone(role, folder)
  id = save_if_missing("{folder}/{role.id_file}", "{uuid.v4(Random.bytes(16))}\n")
  PinnedFolder { role, folder, stat, identity: from_id(folder, id) }
}

// Takes a step only if the folder is still the same. It's checked again afterwards, since what a
// step returns or fails with may have come from a newcomer.
pub fn PinnedFolder.visit<R: Owned, E>(self, step: fn(Path) -> R fails E) -> R {
  @check()
  outcome = step(@folder) catch e {
    @check()
    fail e
  }

  @check()
  outcome
}

// Even a copy in the same place won't do, since the run's locks stay with the original.
pub fn PinnedFolder.check(self) {
  stat = io.stat(@folder) else fail gone(@role, @folder)
  if not stat.is_same_file(@stat) or of(@role, @folder) != @identity {
    fail error.other(
      "the {@role.name}'s folder {@folder} is no longer the {@role.name} that this run began with"
    )
  }
}

fn gone(role: Role, folder: Path) -> error.Error {
  error.other("the {role.name}'s folder {folder} is gone")
}

fn from_id(folder: Path, id: [u8]) -> List<u8> { concat([io.real_path(folder), "\n", id]) }
