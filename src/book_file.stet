// Keeps the book in the lab's folder, where several commands may use it at once.
import error
import io
import json
import ./book { Book }

pub fn load(lab: Path) -> Book {
  saved = io.read("{lab}/book.json") catch io.Error { reason: :missing, .. } { return Book.new() }
  decode(saved)
}

// Applies a change to the latest book, and returns that once it's on the disk.
pub fn change<E>(lab: Path, apply: readonly fn(edit Book) fails E) -> Book {
  var changed = Book.new()
  io.update("{lab}/book.json", saved => {
    changed = if saved is some(bytes) { decode(bytes) } else { Book.new() }
    apply(edit changed)
    json.encode(changed).into_bytes()
  })

  changed
}

fn decode(saved: [u8]) -> Book {
  json.decode_saved<Book>(saved) catch e { fail error.other("book.json is damaged: {e}") }
}
