// Deals with files and folders that may be missing.
import error
import io

pub fn read_if_present(path: Path) -> List<u8>? {
  io.read(path) catch io.Error { reason: :missing, .. } { return none }
}

// Returns what the file has, once that's on the disk.
pub fn save_if_missing(path: Path, contents: [u8]) -> List<u8> {
  io.update(path, had => had else contents)
  io.read(path)
}

// A mistyped name mustn't pass for a lab with no lots, or a robot with no trays.
pub fn require_folder(folder: Path) {
  if io.stat(folder)?.kind != :folder { fail error.other("there's no folder named {folder}") }
}
