// Marking a test for a wrong temperature, or for a count that fell.
import server/scenarios { run_command, start_command, wait }
import ../fake_robot { Arm, FakeRobot, Placed }
import ../main { with_tool }
import ../robot { Listing, Robot }
import ./helpers { finish_lots, overheat_oat, run_for, run_to_end, statuses }

with Robot = FakeRobot {}

test "a test whose chamber overheats is marked, with one warning" with scenarios {
  with_tool(() => {
    _ = run_command("add oat -t 20 -d 7 -r 2")
    running = start_command(run_to_end)
    wait(25h)
    Robot.temperatures["A1"] = 45
    wait(48h)
    expect run_command("report").stdout.ends_with("09:00 UTC (chamber was at 45 °C)\n")

    Robot.temperatures["A1"] = 20
    expect running.wait_for_exit(24h * 7) == 0
    expect running.stderr() == "germinate: the chamber of oat/1 is at 45 °C, and not 20 °C\n"
    expect running.stdout().lines() == [
      "2027-03-01 09:00 UTC  placed oat/1 on A1",
      "2027-03-08 09:00 UTC  counted oat/1: 90 90, accepted: spread 0 is within 9 for a mean of 90%",
    ]
    expect run_command("report").stdout.ends_with("for a mean of 90% (chamber was at 45 °C)\n")
  })
}

// For a method at 20 °C, there are two pairs that tie.
table Climate | degrees: Int? {
  right       | 20
  cool        | 15
  warm        | 25
  freezing    | -5
  hot         | 45
  unlisted    | none
}

data ChamberDay { climates: [Climate; 2], can_list: Bool, arm: Arm }
type ChamberDays = List<ChamberDay> where it.size <= 8

// Each day has one round, in a run that's then killed.
test "a test is marked with the furthest temperature that was listed while it grew" (
  days: ChamberDays,
) with scenarios {
  with_tool(() => {
    Robot.counts["oat/1"] = [70, 90]
    _ = run_command("add oat rye pea -t 20 -d 1 -d 3 -r 2")
    var wrong = Map<Text, List<Int>>()
    calm = ChamberDay { climates: [:right, :right], can_list: true, arm: :working }
    for day in [calm] + days + [calm] {
      Robot.arm = day.arm
      Robot.can_list = day.can_list
      Robot.temperatures.clear()
      for slot, climate in day.climates {
        if climate.degrees is some(degrees) { Robot.temperatures["A{slot}"] = degrees }
      }

      var warnings = List<Text>()
      for tray, placed in copy Robot.trays {
        if day.can_list
            and Robot.temperatures.get(placed.shelf) is some(degrees)
            and degrees != 20 {
          wrong.get_or_insert(tray, []).push(degrees)
          warnings.push("germinate: the chamber of {tray} is at {degrees} °C, and not 20 °C")
        }
      }

      logged = run_for("lab", 1h).stderr()
      expect logged.count("chamber of") == warnings.size
      for warning in warnings { expect logged.contains(warning) }
      for tray, status in statuses() {
        furthest = wrong.get(tray)?.sorted_by(degrees => -(degrees - 20).abs()).first()
        expect status.cut_text(" (chamber was at ").1 == furthest.map(degrees => "{degrees} °C)")
      }

      wait(23h)
    }

    _ = finish_lots()
    expect statuses().map((tray, status) => "{tray} {status.cut_text(" (").0}") == [
      "oat/1 retest booked: spread 20 exceeds 12 for a mean of 80%",
      "oat/2 accepted: spread 0 is within 9 for a mean of 90%",
      "rye/1 accepted: spread 0 is within 9 for a mean of 90%",
      "pea/1 accepted: spread 0 is within 9 for a mean of 90%",
    ]
  })
}

// What's on a shelf once someone has been moving trays by hand. A stranger's has a label like ours.
table Occupant | label: Str? {
  nobody       | none
  oat          | "oat/1"
  maize        | "maize/1"
  stranger     | "oat/01"
}

data ShelfDay { climate: Climate, occupant: Occupant }
type Layouts = List<[ShelfDay; 3]> where it.size <= 6

// A tray ends up on the last shelf that has it, or else out of the chambers.
fn lay_out(layout: [ShelfDay; 3]) {
  Robot.temperatures.clear()
  Robot.trays.clear()
  for slot, shelf in ["A1", "B1", "C1"] {
    if layout[slot].climate.degrees is some(degrees) { Robot.temperatures[shelf] = degrees }
    if layout[slot].occupant.label is some(tray) {
      Robot.trays[tray] = Placed { shelf, at: Clock.now() }
    }
  }
}

test "wherever trays are moved, each is marked by the shelf that it's listed on, or else its own" (
  layouts: Layouts,
) with scenarios {
  with_tool(() => {
    _ = run_command("add oat -t 20 -d 7")
    _ = run_command("add maize -t 25 -d 7")
    _ = run_for("lab", 1h)
    var wrong = Map<Text, List<Int>>()
    for layout in layouts {
      lay_out(layout)
      logged = run_for("lab", 1h).stderr()
      rows = run_command("report").stdout.lines()[1..]
      var warnings = List<Text>()
      for at, (tray, booked, wanted) in [("oat/1", "A1", 20), ("maize/1", "B1", 25)] {
        listed = if Robot.trays.get(tray) is some(placed) {
          Robot.temperatures.get(placed.shelf)
        } else {
          none
        }

        if (listed else Robot.temperatures.get(booked)) is some(degrees) and degrees != wanted {
          wrong.get_or_insert(tray, []).push(degrees)
          warnings.push("germinate: the chamber of {tray} is at {degrees} °C, and not {wanted} °C")
        }

        furthest = wrong.get(tray)?.sorted_by(degrees => -(degrees - wanted).abs()).first()
        expect rows[at].cut_text(" (chamber was at ").1 == furthest.map(degrees => "{degrees} °C)")
        expect rows[at].words().get(2) == booked
      }

      expect logged.lines().sorted().join("\n") == warnings.sorted().join("\n")
    }
  })
}

test "a list that fails, or lacks the shelf, marks nothing and holds up no count" with scenarios {
  with_tool(() => {
    overheat_oat()
    Robot.shelves.answer_next(each(:timed_out, :ok([])))
    expect run_for("lab", 1h).stdout().contains("counted oat/1")
    expect statuses()["oat/1"] == "accepted: spread 0 is within 12 for a mean of 90%"
  })
}

test "a chamber is checked even if the robot's other calls fail" with scenarios {
  with_tool(() => {
    overheat_oat()
    Robot.now.answer_next(:timed_out)
    Robot.held_trays.answer_next(:timed_out)

    // These are the round's two lists, of which one has the shelf three times.
    (first, second): (List<Int>, List<Int>) = each(([45], []), ([], [45]), ([20, 45, 30], []))
    for answer in [first, second] {
      Robot.shelves.answer_next(:ok(answer.map(degrees => Listing {
        name: "A1",
        reading: F64(degrees),
        tray: "oat/1",
      })))
    }

    _ = run_for("lab", 1h)
    expect statuses()["oat/1"].ends_with("UTC (chamber was at 45 °C)")
  })
}

test "a count that falls is marked, but only in the report" with scenarios {
  with_tool(() => {
    Robot.counts["rye/1"] = [80, 82]
    _ = run_command("add rye -t 20 -d 4 -d 7 -r 2")
    running = start_command(run_to_end)
    wait(24h * 5)
    Robot.counts["rye/1"] = [0, 0]
    expect running.wait_for_exit(24h * 3) == 0
    verdict = "accepted: spread 0 is within 4 for a mean of 0%"
    expect running.stdout().ends_with("counted rye/1: 0 0, {verdict}\n")
    expect statuses()["rye/1"] == "{verdict} (count fell from 80 82)"
  })
}
