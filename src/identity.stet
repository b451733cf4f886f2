// A lab or a robot is known by its folder's real path, and by a random id that's kept there. The id
// tells apart two that have had the same folder, and the path tells one from its copy.
import io
import uuid

// Their ids have different names, since a lab and a robot may share a folder.
pub table Role | id_file: Str {
  lab          | "id.txt"
  robot        | "robot-id.txt"
}

// Returns none if the folder has no id.
pub fn of(role: Role, folder: Path) -> List<u8>? {
  from_id(folder, try read_if_present("{folder}/{role.id_file}"))
}

// Gives the folder an id if it has none.
pub fn establish(role: Role, folder: Path) -> List<u8> {
  from_id(folder, save_if_missing("{folder}/{role.id_file}", "{uuid.v4(Random.bytes(16))}\n"))
}

fn from_id(folder: Path, id: [u8]) -> List<u8> { concat([io.real_path(folder), "\n", id]) }

pub fn read_if_present(path: Path) -> List<u8>? {
  io.read(path) catch io.Error { reason: :missing, .. } { return none }
}

// Returns what the file has, once that's on the disk.
pub fn save_if_missing(path: Path, contents: [u8]) -> List<u8> {
  io.update(path, had => had else contents)
  io.read(path)
}
