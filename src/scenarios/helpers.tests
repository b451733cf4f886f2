// What the tests in this folder share: running the tool, reading its results and setting a scene.
import server/scenarios { HostProcess, main_host, run_command, start_command, wait }
import ../book { Tray }
import ../book_file
import ../fake_robot { FakeRobot }
import ../lot { Lot }
import ../robot { Robot }

with Robot = FakeRobot {}

pub const run_to_end = "run --robot robot --every 6h --until-done"

// `run_command` would give up after a day.
pub fn finish_lots() -> HostProcess {
  running = start_command(run_to_end)
  expect running.wait_for_exit(24h * 1000) == 0
  running
}

pub fn run_for(lab: Str, time: Duration, robot: Str = "robot") -> HostProcess {
  running = start_command("--lab {lab} run --robot {robot} --every 6h")
  wait(time)
  running.signal(:kill)
  wait(1s)
  running
}

pub fn refusal(command: Str) -> Text {
  result = run_command(command)
  expect result.exit_code == 2
  result.stderr.lines()[0]
}

// Each row of the report, as the tray's label and its status.
pub fn statuses() -> Map<Text, Text> {
  lines = run_command("report").stdout.lines()
  status_at = lines[0].find_bytes("STATUS") else panic("the report has its headings")
  Map.of(lines[1..], line => (line.words().list()[..2].join("/"), "{line[status_at..]}"))
}

pub fn saved_lot(name: Str) -> Lot {
  main_host().run_function(() => book_file.load("lab")).lots[name]
}

pub fn booked_trays() -> List<Tray> {
  main_host().run_function(() => book_file.load("lab")).shelves.values()
}

// This is only for lots that have their final count on day 7.
pub fn check_retests_follow_final_counts() {
  expect before Robot.place(_, tray, _, _, _) {
    (lot, number) = tray.cut('/')
    original = "{lot}/{(number?.to_int() else panic("a label ends in a number")) - 1}"
    number == "1"
      or any Robot.place(_, placed, _, _, _) returned :ok(placed_at) {
        placed == original
          and any Robot.count(_, counted, _, _) returned :ok(photograph) {
            counted == original and photograph.at >= placed_at + 168h
          }
      }
  }
}

// Leaves oat/1 on A1 at 45 °C, with its final count due.
pub fn overheat_oat() {
  _ = run_command("add oat -t 20 -d 7")
  _ = run_for("lab", 1h)
  Robot.temperatures["A1"] = 45
  wait(168h)
}

// Leaves oat/1 retested, oat/2 standing, rye/1 void and pea/1 waiting.
pub fn test_some_lots() {
  Robot.counts["oat/1"] = [70, 90]
  _ = run_command("add oat rye -t 20 -d 1 -r 2")
  _ = run_command("void rye/1 --because dropped")
  _ = finish_lots()
  _ = run_command("add pea -t 20 -d 1")
}

// Characters to try in a lot's name or a reason.
pub table Glyph  | text: Str  | is_space: Bool = false | is_control: Bool = false {
  letter         | "a"
  accented       | "é"
  joiner         | "\u{200d}"
  space          | " "        | true
  no_break_space | "\u{a0}"   | true
  wide_space     | "\u{3000}" | true
  tab            | "\t"       | true                   | true
  line_feed      | "\n"       | true                   | true
  line_separator | "\u{2028}" | true                   | true
  escape         | "\u{1b}"   | false                  | true
  delete         | "\u{7f}"   | false                  | true
  high_control   | "\u{9b}"   | false                  | true
}
