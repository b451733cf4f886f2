import cli
import error
import io
import unicode
import ./book { Book, LotExists, LotName, NotWithdrawn, Tray, VoidRefusal }
import ./book_file
import ./chambers { Trouble }
import ./disk { require_folder }
import ./identity { PinnedFolder }
import ./lot { CountDays, Day, Method, Minimum }
import ./pairing { Pairing }
import ./report
import ./robot { Robot }
import ./rounds
import ./viability { Replicates }

// The claims in src/rounds.stet and src/book_file.stet hold for the whole program, since there's no
// other way to move a tray, to record a step or to write a file.
claim never uses Robot.place except [chambers.place]
claim never uses Robot.remove except [chambers.remove]
claim never uses chambers.place except [rounds.place_waiting_trays]
claim never uses chambers.remove except [rounds.remove_ended_trays, rounds.remove_stray_void_trays]
claim never uses Book.record_placing except [rounds.place_waiting_trays]
claim never uses Book.record_count except [rounds.count_due_trays]

claim never uses Book.record_temperatures except [rounds.list_shelves, rounds.place_waiting_trays]

claim never uses Book.record_removal except [rounds.remove_ended_trays]
claim never uses Book.free_lost_shelves except [rounds.assign_shelves]
claim never uses Book.assign_shelves except [rounds.assign_shelves]
claim never uses Book.void except [void_tests]
claim never uses Book.rebook except [rebook_lots]

// No tray is looked at or moved except just after a check of the robot's folder.
claim before Robot.shelves inside Pairing.call_robot { PinnedFolder.check returned _ }
claim before Robot.place inside Pairing.call_robot { PinnedFolder.check returned _ }
claim before Robot.count inside Pairing.call_robot { PinnedFolder.check returned _ }
claim before Robot.remove inside Pairing.call_robot { PinnedFolder.check returned _ }

// Pairing.open takes a run's locks and its robot, and lets the robot's library have its folder.
claim never uses files except [files.read, io.make_folders, book_file.change, Pairing.open, Robot]

// Schedules germination tests on the lab's robot, and works out each seed lot's viability.
data Options {
  lab: cli.File?,  // the folder for the lab's records (default: lab)
  command: Command,
}

type Command =
  | add(lots: LotNames, MethodOptions)     // book a test for each of these lots
  | void(tests: Labels, VoidOptions)       // end each of these tests, named as in oat/2
  | rebook(lots: OldNames, MethodChanges)  // book a new test for each of these withdrawn lots
  | run(RunOptions)                        // have the robot place, count and remove the trays
  | report                                 // list every test, with its progress or its result

type LotNames = List<NewName> where it.size > 0

// LotName is looser, since records may have names from before these rules.
type NewName = LotName
  where not has_space_at_an_end(it), "can't begin or end with white space",
    not has_control(it), "can't have a control character, such as a line break"

type OldNames = List<Text> where it.size > 0
type Labels = List<Label> where it.size > 0
type Label = Text where ends_in_number(it), "has to end in / and a test's number, as in oat/2"

fn ends_in_number(label: Str) -> Bool {
  label.cut_last('/').1 is some(number)
    and number != ""
    and number.bytes.all(byte => byte.is_digit())
}

fn has_space_at_an_end(text: Str) -> Bool { unicode.trim(text) != text }

fn has_control(text: Str) -> Bool {
  text.char_list()
    .any(c => unicode.category(c) is :control | :line_separator | :paragraph_separator)
}

fn is_long_option(word: Str) -> Bool { word.starts_with("--") and not word.has(' ') }

data MethodOptions {
  temperature: Int,  // the chamber's temperature, in °C
  count_days: CountDays,  // a day to count on, repeated for each. The latest is the final count
  replicates: Replicates = 4,  // how many replicates of 100 seeds
  minimum: Minimum?,  // the lowest viability that's fit for sale (default: no verdict on sale)
}

data MethodChanges {
  temperature: Int?,        // the chamber's temperature, in °C (default: the void test's)
  count_days: List<Day>,    // a day to count on, repeated for each (default: the void test's)
  replicates: Replicates?,  // how many replicates of 100 seeds (default: the void test's)
  minimum: Minimum?,        // the lowest viability that's fit for sale (default: the void test's)
}

fn MethodChanges.applied_to(self, method: Method) -> Method {
  Method {
    temperature: @temperature else method.temperature,
    replicates: @replicates else method.replicates,
    count_days: if @count_days.is_empty() { method.count_days } else { @count_days },
    minimum: @minimum else method.minimum,
  }
}

// A reason may begin with a dash, as in "-d 70000 was a slip". But voiding can't be undone, so
// `--because --lab=north` counts as a missing one.
data VoidOptions {
  reason: cli.AnyText,  // what went wrong, for the report
}
  where not reason.text().is_blank(), "--because can't be blank",
    not is_long_option(reason.text()), "--because needs a reason, and not another option",
    not has_space_at_an_end(reason.text()), "--because can't begin or end with white space",
    not has_control(reason.text()), "--because can't have a control character, such as a line break"

data RunOptions {
  robot: cli.File,    // the folder for the robot's library
  pause: Pause = 1m,  // how long to wait between rounds
  until_done: Bool,   // stop when every test has ended, instead of waiting for more
}

type Pause = Duration where it > 0s, "has to be more than 0s"

Options is cli.Cli { lab as "--lab DIR", command as "COMMAND" }

MethodOptions is cli.Cli {
  temperature as "-t --temperature DEGREES"
  count_days as "-d --day DAY"
  replicates as "-r --replicates N"
  minimum as "-m --minimum PERCENT"
}

MethodChanges is cli.Cli {
  temperature as "-t --temperature DEGREES"
  count_days as "-d --day DAY"
  replicates as "-r --replicates N"
  minimum as "-m --minimum PERCENT"
}

VoidOptions is cli.Cli { reason as "--because REASON" }
RunOptions is cli.Cli { robot as "--robot DIR", pause as "--every TIME" }

// Finds the 7 in `-d 4 7`, which was parsed as a lot's name. The parsed options don't say what came
// next to what, so this reads the words, where only an option can begin with -d or --day.
fn digits_after_day(words: [Text]) -> Text? {
  for at, word in words {
    if word == "--" { break }
    if not word.starts_with("-d") and not word.starts_with("--day") { continue }
    next = try words.get(if word == "-d" or word == "--day" { at + 2 } else { at + 1 })
    if next.bytes.all(byte => byte.is_digit()) { return next }
  }

  none
}

// Adds all of the lots, or none.
fn add_lots(lab: Path, names: LotNames, options: MethodOptions) {
  MethodOptions { temperature, replicates, count_days, minimum } = options
  method = Method { temperature, replicates, count_days, minimum }
  io.make_folders(lab)
  _ = book_file.change(lab, (edit book) => {
    for name in names { book.add(name, method) }
  }) catch LotExists(lot) {
    fail error.other("there's already a lot named {lot.name}")
  }
}

// Voids all of the tests, or none.
fn void_tests(lab: Path, labels: Labels, reason: Text) {
  require_folder(lab)
  _ = book_file.change(lab, (edit book) => {
    var named = Set<Tray>()
    for label in labels {
      tray = Tray.from_label(label) else fail cant("void", label, VoidRefusal.unknown.reason)
      if named.has(tray) { fail cant("void", label, "it's named twice") }
      book.void(tray, reason) catch VoidRefusal(refusal) {
        fail cant("void", label, refusal.reason)
      }

      named.add(tray)
    }
  })
}

// Rebooks all of the lots, or none.
fn rebook_lots(lab: Path, names: OldNames, changes: MethodChanges) {
  require_folder(lab)
  _ = book_file.change(lab, (edit book) => {
    var named = Set<Text>()
    for name in names {
      lot = book.lots.get(name) else fail cant("rebook", name, "there's no such lot")
      if named.has(name) { fail cant("rebook", name, "it's named twice") }
      book.rebook(name, changes.applied_to(lot.latest.method)) catch NotWithdrawn(_) {
        fail cant("rebook", name, "its latest test isn't void")
      }

      named.add(name)
    }
  })
}

fn cant(command: Literal, name: Str, reason: LogLine) -> error.Error {
  error.other("can't {command} {name}: {reason}")
}

fn run_robot(lab: Path, options: RunOptions) {
  pairing = Pairing.open(lab, options.robot.path())
  chambers.connect(pairing) catch Trouble(e) {
    fail error.other("couldn't open a session to the chambers: {e.reason}")
  }

  rounds.run(pairing, options.pause, options.until_done)
}

fn perform(lab: Path, command: Command) {
  match command {
    :add(names, options) => add_lots(lab, names, options)
    :void(labels, options) => void_tests(lab, labels, options.reason.text())
    :rebook(names, changes) => rebook_lots(lab, names, changes)
    :run(options) => run_robot(lab, options)
    :report => {
      require_folder(lab)
      io.write_stdout(report.of(book_file.load(lab)))
    }
  }
}

fn main() -> u8 {
  options = cli.read<Options>("germinate") catch e { return cli.report(e) }
  if options.command is :add(_, _) | :rebook(_, _)
      and digits_after_day(Env.args().map(word => "{word}")) is some(name) {
    return cli.report(
      cli.invalid(
        "germinate",
        "{name} follows a day: repeat -d for each day, or put a lot's name first",
      )
    )
  }

  lab: Path = options.lab?.path() else "lab"
  perform(lab, options.command) catch e { return io.report(1, "germinate: {e}") }
  0
}
