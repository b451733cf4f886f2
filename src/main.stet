import cli
import error
import io
import ./book { LotExists, LotName }
import ./book_file
import ./lot { CountDays, Method }
import ./report
import ./viability { Replicates }

// Schedules germination tests on the lab's robot, and works out each seed lot's viability.
data Options {
  lab: cli.File?,  // the folder for the lab's records (default: lab)
  command: Command,
}

type Command =
  | add(lots: LotNames, MethodOptions)  // book a test for each of these lots
  | report                              // list every test, with its progress or its result

type LotNames = List<LotName> where it.size > 0

data MethodOptions {
  temperature: Int,  // the chamber's temperature, in °C
  count_days: CountDays,  // a day to count on, repeated for each. The latest is the final count
  replicates: Replicates = 4,  // how many replicates of 100 seeds
}

Options is cli.Cli { lab as "--lab DIR", command as "COMMAND" }

MethodOptions is cli.Cli {
  temperature as "-t --temperature DEGREES"
  count_days as "-d --day DAY"
  replicates as "-r --replicates N"
}

// Adds all of the lots, or none.
fn add_lots(lab: Path, names: LotNames, options: MethodOptions) {
  MethodOptions { temperature, replicates, count_days } = options
  method = Method { temperature, replicates, count_days }
  io.make_folders(lab)
  _ = book_file.change(lab, (edit book) => {
    for name in names { book.add(name, method) }
  }) catch LotExists(lot) {
    fail error.other("there's already a lot named {lot.name}")
  }
}

fn perform(lab: Path, command: Command) {
  match command {
    :add(names, options) => add_lots(lab, names, options)
    :report => io.write_stdout(report.of(book_file.load(lab)))
  }
}

fn main() -> u8 {
  options = cli.read<Options>("germinate") catch e { return cli.report(e) }
  lab: Path = options.lab?.path() else "lab"
  perform(lab, options.command) catch e { return io.report(1, "germinate: {e}") }
  0
}
