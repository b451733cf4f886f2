// Finding each tray a shelf, while chambers change and people move trays by hand.
import server/scenarios { run_command, start_command, wait }
import ../fake_robot { Arm, FakeRobot, Placed }
import ../main { with_tool }
import ../robot { Robot }
import ./helpers { run_to_end }

with Robot = FakeRobot {}

test "a lot with no chamber is mentioned once, and holds nobody up" with scenarios {
  with_tool(() => {
    _ = run_command("add rice -t 30 -d 7")
    _ = run_command("add oat -t 20 -d 7")
    running = start_command(run_to_end)
    wait(24h * 8)
    expect running.stderr() == "germinate: rice has to wait, since no chamber is at 30 °C\n"
    expect Robot.ever_placed == ["oat/1"]

    Robot.temperatures["C1"] = 30
    expect running.wait_for_exit(24h * 8) == 0
  })
}

test "a tray goes elsewhere if someone takes its shelf" with scenarios {
  with_tool(() => {
    _ = run_command("add oat -t 20 -d 7")
    Robot.place.answer_next(:timed_out)
    running = start_command(run_to_end)
    wait(1h)
    Robot.trays["stray"] = Placed { shelf: "A1", at: Clock.now() }
    expect running.wait_for_exit(24h * 8) == 0
    expect running.stdout().contains("placed oat/1 on A2") and Robot.trays.keys() == ["stray"]
  })
}

test "a tray goes elsewhere if its shelf is retired before it's placed" with scenarios {
  with_tool(() => {
    _ = run_command("add oat -t 20 -d 7")
    Robot.place.answer_next(:timed_out)
    running = start_command(run_to_end)
    wait(1h)
    _ = Robot.temperatures.swap_remove("A1")
    wait(24h * 8)
    expect running.stdout().contains("placed oat/1 on A2") and running.exit_code() == 0
  })
}

test "a tray that's taken out by hand still has its shelf when it's put back" with scenarios {
  with_tool(() => {
    Robot.temperatures = Map.of_pairs([("A1", 20)])
    _ = run_command("add oat rye -t 20 -d 7")
    running = start_command(run_to_end)
    wait(25h)
    placed = Robot.trays.swap_remove("oat/1") else panic("oat has been placed")
    (temperature, warning): (Int, Text) = each(
      (20, ""),
      (
        25,
        "germinate: the chamber of oat/1 is at 25 °C, and not 20 °C\n"
          + "germinate: rye has to wait, since no chamber is at 20 °C\n",
      ),
    )

    Robot.temperatures["A1"] = temperature
    wait(48h)
    Robot.temperatures["A1"] = 20
    wait(24h)
    expect Robot.ever_placed == ["oat/1"]

    Robot.trays["oat/1"] = placed
    expect running.wait_for_exit(24h * 14) == 0 and running.stderr() == warning
    expect run_command("report").stdout.count("accepted") == 2
  })
}

// Which of three shelves the robot lists on one day, and how its placings go.
data LabDay { is_listed: [Bool; 3], arm: Arm }
type LabDays = List<LabDay> where it.size <= 12
type Slot = Int where 0 <= it <= 2

fn begin_day(day: LabDay) {
  Robot.arm = day.arm
  Robot.temperatures.clear()
  for slot in 0..3 {
    if day.is_listed[slot] { Robot.temperatures["A{slot}"] = 20 }
  }
}

// The fake fails this test if a tray that it already has is sent to another shelf.
test "however shelves come and go, one that stays is enough for every lot" (
  days: LabDays,
  staying: Slot,
) with scenarios {
  with_tool(() => {
    Robot.temperatures.clear()
    Robot.counts["oat/1"] = [70, 90]
    _ = run_command("add oat rye pea -t 20 -d 1 -r 2")
    running = start_command("run --robot robot --every 24h --until-done")
    wait(1h)
    for day in days {
      begin_day(day)
      wait(24h)
    }

    begin_day(LabDay { is_listed: [staying == 0, staying == 1, staying == 2], arm: :working })
    expect running.wait_for_exit(24h * 10) == 0
    expect run_command("report").stdout.count("accepted") == 3
    expect Robot.ever_placed.sorted() == ["oat/1", "oat/2", "pea/1", "rye/1"]
    expect Robot.trays.is_empty()
  })
}
