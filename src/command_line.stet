// The commands and their options. The comments on these types' fields and cases are their --help.
import cli
import ./lot { CountDays, Day, Method, Minimum }
import ./viability { Replicates }
import ./wording { Labels, NewNames, OldNames, has_control, has_space_at_an_end, is_long_option }

// Schedules germination tests on the lab's robot, and works out each seed lot's viability.
pub data Options {
  lab: cli.File?,  // the folder for the lab's records (default: lab)
  command: Command,
}

pub type Command =
  | add(lots: NewNames, MethodOptions)     // book a test for each of these lots
  | void(tests: Labels, VoidOptions)       // end each of these tests, named as in oat/2
  | rebook(lots: OldNames, MethodChanges)  // book a new test for each of these withdrawn lots
  | run(RunOptions)                        // have the robot place, count and remove the trays
  | report                                 // list every test, with its progress or its result

pub data MethodOptions {
  temperature: Int,  // the chamber's temperature, in °C
  count_days: CountDays,  // a day to count on, repeated for each. The latest is the final count
  replicates: Replicates = 4,  // how many replicates of 100 seeds
  minimum: Minimum?,  // the lowest viability that's fit for sale (default: no verdict on sale)
}

pub data MethodChanges {
  temperature: Int?,        // the chamber's temperature, in °C (default: the void test's)
  count_days: List<Day>,    // a day to count on, repeated for each (default: the void test's)
  replicates: Replicates?,  // how many replicates of 100 seeds (default: the void test's)
  minimum: Minimum?,        // the lowest viability that's fit for sale (default: the void test's)
}

pub fn MethodChanges.applied_to(self, method: Method) -> Method {
  Method {
    temperature: @temperature else method.temperature,
    replicates: @replicates else method.replicates,
    count_days: if @count_days.is_empty() { method.count_days } else { @count_days },
    minimum: @minimum else method.minimum,
  }
}

// A reason may begin with a dash, as in "-d 70000 was a slip". But voiding can't be undone, so
// `--because --lab=north` counts as a missing one.
pub data VoidOptions {
  reason: cli.AnyText,  // what went wrong, for the report
}
  where not reason.text().is_blank(), "--because can't be blank",
    not is_long_option(reason.text()), "--because needs a reason, and not another option",
    not has_space_at_an_end(reason.text()), "--because can't begin or end with white space",
    not has_control(reason.text()), "--because can't have a control character, such as a line break"

pub data RunOptions {
  robot: cli.File,    // the folder for the robot's library
  pause: Pause = 1m,  // how long to wait between rounds
  until_done: Bool,   // stop when every test has ended, instead of waiting for more
}

type Pause = Duration where it > 0s, "has to be more than 0s"

Options is cli.Cli { lab as "--lab DIR", command as "COMMAND" }

MethodOptions is cli.Cli {
  temperature as "-t --temperature DEGREES"
  count_days as "-d --day DAY"
  replicates as "-r --replicates N"
  minimum as "-m --minimum PERCENT"
}

MethodChanges is cli.Cli {
  temperature as "-t --temperature DEGREES"
  count_days as "-d --day DAY"
  replicates as "-r --replicates N"
  minimum as "-m --minimum PERCENT"
}

VoidOptions is cli.Cli { reason as "--because REASON" }
RunOptions is cli.Cli { robot as "--robot DIR", pause as "--every TIME" }

// Fails with a cli.Error for any mistake that can be seen without the lab's records.
pub fn read() -> Options {
  options = cli.read<Options>("germinate")
  if options.command is :add(_, _) | :rebook(_, _)
      and digits_after_day(Env.args().map(word => "{word}")) is some(name) {
    fail cli.invalid(
      "germinate",
      "{name} follows a day: repeat -d for each day, or put a lot's name first",
    )
  }

  options
}

// Finds the 7 in `-d 4 7`, which was parsed as a lot's name. The parsed options don't say what came
// next to what, so this reads the words, where only an option can begin with -d or --day.
fn digits_after_day(words: [Text]) -> Text? {
  for at, word in words {
    if word == "--" { break }
    if not word.starts_with("-d") and not word.starts_with("--day") { continue }
    next = try words.get(if word == "-d" or word == "--day" { at + 2 } else { at + 1 })
    if next.bytes.all(byte => byte.is_digit()) { return next }
  }

  none
}
