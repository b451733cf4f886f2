// Keeps the book in the lab's folder, where several commands may use it at once.
import error
import io
import json
import ./book { Book }
import ./disk { read_if_present }

pub fn load(lab: Path) -> Book {
  saved = read_if_present("{lab}/book.json") else return Book.new()
  decode(saved)
}

// Applies a change to the latest book, and returns that once it's on the disk.
pub fn change<E>(lab: Path, apply: readonly fn(edit Book) fails E) -> Book {
  // It only returns once the book that it returns has been saved.
  claim if succeeds { io.update returned _ }
  claim if succeeds {
    last json.encode<Book>(saved) returned _ and identical(saved, result)
  }

  var changed = Book.new()
  io.update("{lab}/book.json", saved => {
    claim if succeeds {
      last json.encode<Book> returned text and result == text.bytes
    }

    // Whatever a command does, it saves each lot, method, count and mark that the file had.
    claim before json.encode<Book>(now) {
      saved is none
        or last decode(bytes) returned was and saved == bytes and now.keeps_records_of(was)
    }

    changed = if saved is some(bytes) { decode(bytes) } else { Book.new() }
    apply(edit changed)
    json.encode(changed).into_bytes()
  }) catch e {
    // A refusal such as "it's already void" may rest on a save that was killed before it was
    // synced.
    io.sync(lab)
    fail e
  }

  changed
}

fn decode(saved: [u8]) -> Book {
  json.decode_saved<Book>(saved) catch e { fail error.other("book.json is damaged: {e}") }
}
