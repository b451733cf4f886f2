// What each command does.
import error
import io
import ./book { LotExists, NotWithdrawn, Tray, VoidRefusal }
import ./book_file
import ./chambers { Trouble }
import ./command_line { Command, MethodChanges, MethodOptions, RunOptions }
import ./disk { require_folder }
import ./lot { Method }
import ./pairing { Pairing }
import ./report
import ./rounds
import ./wording { Labels, NewNames, OldNames }

pub fn perform(lab: Path, command: Command) {
  match command {
    :add(names, options) => add_lots(lab, names, options)
    :void(labels, options) => void_tests(lab, labels, options.reason.text())
    :rebook(names, changes) => rebook_lots(lab, names, changes)
    :run(options) => run_robot(lab, options)
    :report => {
      require_folder(lab)
      io.write_stdout(report.of(book_file.load(lab)))
    }
  }
}

// Adds all of the lots, or none.
fn add_lots(lab: Path, names: NewNames, options: MethodOptions) {
  MethodOptions { temperature, replicates, count_days, minimum } = options
  method = Method { temperature, replicates, count_days, minimum }
  io.make_folders(lab)
  _ = book_file.change(lab, (edit book) => {
    for name in names { book.add(name, method) }
  }) catch LotExists(lot) {
    fail error.other("there's already a lot named {lot.name}")
  }
}

// Voids all of the tests, or none.
fn void_tests(lab: Path, labels: Labels, reason: Text) {
  require_folder(lab)
  _ = book_file.change(lab, (edit book) => {
    var named = Set<Tray>()
    for label in labels {
      tray = Tray.from_label(label) else fail cant("void", label, VoidRefusal.unknown.reason)
      if named.has(tray) { fail cant("void", label, "it's named twice") }
      book.void(tray, reason) catch VoidRefusal(refusal) {
        fail cant("void", label, refusal.reason)
      }

      named.add(tray)
    }
  })
}

// Rebooks all of the lots, or none.
fn rebook_lots(lab: Path, names: OldNames, changes: MethodChanges) {
  require_folder(lab)
  _ = book_file.change(lab, (edit book) => {
    var named = Set<Text>()
    for name in names {
      lot = book.lots.get(name) else fail cant("rebook", name, "there's no such lot")
      if named.has(name) { fail cant("rebook", name, "it's named twice") }
      book.rebook(name, changes.applied_to(lot.latest.method)) catch NotWithdrawn(_) {
        fail cant("rebook", name, "its latest test isn't void")
      }

      named.add(name)
    }
  })
}

fn cant(command: Literal, name: Str, reason: LogLine) -> error.Error {
  error.other("can't {command} {name}: {reason}")
}

fn run_robot(lab: Path, options: RunOptions) {
  pairing = Pairing.open(lab, options.robot.path())
  chambers.connect(pairing) catch Trouble(e) {
    fail error.other("couldn't open a session to the chambers: {e.reason}")
  }

  rounds.run(pairing, options.pause, options.until_done)
}
