// Which lab may be run on which robot.
import file_details
import io
import server/scenarios { CommandResult, main_host, run_command, start_command, wait, write_file }
import ../fake_robot { Arm, FakeRobot }
import ../identity { Role }
import ../main { with_tool }
import ../robot { Robot }
import ./folder_helpers { copy_folder, disk_contents }
import ./helpers { booked_trays, run_for, run_to_end, statuses }

with Robot = FakeRobot {}

test "lots can be entered while the robot runs, but it can't be run twice" with scenarios {
  with_tool(() => {
    running = start_command("run --robot robot --every 6h")
    wait(1h)
    expect run_command(run_to_end) == CommandResult {
      exit_code: 1,
      stderr: "germinate: the robot is already being run for this lab\n",
    }

    _ = run_command("add oat rye pea -t 20 -d 7")
    wait(24h)
    expect Robot.ever_placed == ["oat/1", "rye/1"]
    wait(24h * 14)
    expect run_command("report").stdout.count("accepted") == 3 and running.exit_code() is none
  })
}

test "a run gets a session exactly when no other has its lab or its robot" with scenarios {
  with_tool(() => {
    write_file("spare/setup.json", `{}`)
    _ = start_command("run --robot robot")
    wait(1m)
    (lab, is_same_lab) = each(("lab", true), ("./lab/", true), ("other", false), ("robot", false))
    (robot, is_same_robot) = each(
      ("robot", true),
      ("./robot/", true),
      ("robot/.", true),
      ("lab/../robot", true),
      ("spare", false),
    )

    second = run_command("--lab {lab} run --robot {robot} --until-done")
    is_refused = is_same_lab or is_same_robot
    expect Robot.open.calls.size == if is_refused { 1 } else { 2 }
    expect second.exit_code == if is_refused { 1 } else { 0 }
    expect second.stderr.contains("the robot is already being run") == is_refused
  })
}

test "a lab that was stopped before a placing doesn't get another lab's result" with scenarios {
  with_tool(() => {
    for lab in ["north", "south"] { _ = run_command("--lab {lab} add rye -t 20 -d 7") }
    Robot.place.answer_next(:timed_out)
    for lab in ["north", "south"] { _ = run_for(lab, 1h) }
    expect Robot.ever_placed.is_empty()

    expect start_command("--lab north {run_to_end}").wait_for_exit(24h * 8) == 0
    expect Robot.ever_placed == ["rye/1"]
    expect run_command("--lab south {run_to_end}").stderr.contains("another lab")
  })
}

test "a lab that has a shelf booked in one robot is refused by another" with scenarios {
  with_tool(() => {
    write_file("r2/setup.json", `{}`)
    _ = run_command("add oat -t 20 -d 7")

    // Unless the arm works, the shelf is booked for a test that's still waiting.
    Robot.arm = each(Arm.all)
    first = start_command(run_to_end)
    wait(1h)
    if each(false, true) { first.signal(:kill) }
    if each(false, true) { _ = run_command("void oat/1 --because slip") }

    before = disk_contents()
    Robot.temperatures["A1"] = 30
    Robot.trays.clear()
    second = start_command("run --robot r2")
    wait(1s)
    expect not statuses()["oat/1"].contains("chamber")
    expect second.exit_code() == 1 and second.stderr().contains("another robot")
    expect disk_contents() == before and Robot.open.calls.size == 1
  })
}

type Side = north | south
type Spelling = plain | dotted | roundabout | absolute | linked

fn spell(side: Side, spelling: Spelling) -> Text {
  match spelling {
    :plain => side.name
    :dotted => "./{side.name}/"
    :roundabout => "{side.name}/../{side.name}"
    :absolute => "/here/{side.name}"
    :linked => "{side.name}.link"
  }
}

type FolderEvent =
  | run(Side, Spelling, Arm, is_long: Bool)
  | run_a_copy(Side)
  | start_afresh(Side)  // Its folder is deleted, and a new one takes the name.
  | swap_folders

// The folders north and south, which are both labs' or both robots'. The model gives each lab or
// robot a serial number, which goes with its files when they're moved or copied.
type Folders { role: Role, serials: [Int; 2] = [-1, -2] }

// A run that an event asks for. `path` is how its command line spells the folder.
data Attempt { serial: Int, folder: Text, path: Text, is_long: Bool = false }

// The model knows a lab or a robot by whose files they are, and which folder they're in.
fn Attempt.identity(self) -> Text { "{@serial} {@folder}" }

fn Folders.new(role: Role) -> Folders {
  folders = Folders { role }
  for side in Side.all { folders.start_afresh(side) }
  main_host().run_function(() => {
    file_details.make_symlink("north", "north.link")
    file_details.make_symlink("south", "south.link")
  })

  folders
}

// Every lab has a lot of the same name.
fn Folders.start_afresh(self, side: Side) {
  main_host().run_function(() => io.remove_tree("./{side.name}"))
  match @role {
    :lab => _ = run_command("--lab {side.name} add rye -t 20 -d 1")
    :robot => write_file("{side.name}/setup.json", `{}`)
  }
}

// Returns the run that's to follow, if any. No two events may have the same number.
fn Folders.apply(edit self, event: FolderEvent, number: Int) -> Attempt? {
  match event {
    :run(side, spelling, arm, is_long) => {
      Robot.arm = arm
      path = spell(side, spelling)
      Attempt { serial: @serials[Int(side)], folder: side.name, path, is_long }
    }
    :run_a_copy(side) => {
      folder = "copy{number}"
      copy_folder(side.name, folder)
      Attempt { serial: @serials[Int(side)], folder, path: folder }
    }
    :start_afresh(side) => {
      @start_afresh(side)
      @serials[Int(side)] = number
      none
    }
    :swap_folders => {
      expect main_host().run_function(() => io.swap("north", "south"))
      @serials.swap(0, 1)
      none
    }
  }
}

type LabEvents = List<FolderEvent> where it.size <= 8

test "whatever becomes of labs' folders, only the first lab gets to use a robot" (events: LabEvents)
    with scenarios {
  with_tool(() => {
    var labs = Folders.new(:lab), owner: Text? = none
    for number, event in events {
      lab = labs.apply(event, number) else continue
      if owner is none { owner = lab.identity() }
      sessions = Robot.open.calls.size
      running = run_for(lab.path, if lab.is_long { 25h } else { 1h })
      if owner == lab.identity() {
        expect Robot.open.calls.size == sessions + 1
      } else {
        expect Robot.open.calls.size == sessions
        expect running.exit_code() == 1 and running.stderr().contains("another lab")
      }
    }
  })
}

// Something that's done on purpose, and changes which robots the lab may use.
type Handover =
  | give_away(Side)  // Another lab takes it.
  | hand_back(Side)
  | free_the_lab  // This also leaves it like a lab from before they kept their robots.
  | void_a_test

type RobotEvent = folders(FolderEvent) | handover(Handover)
type RobotEvents = List<RobotEvent> where it.size <= 10

test "whatever becomes of robots' folders, a lab only changes robots with no shelf booked" (
  events: RobotEvents,
) with scenarios {
  with_tool(() => {
    var robots = Folders.new(:robot), given_away = Set<Int>(), in_use: Text? = none
    for number, event in [RobotEvent.folders(:run(:north, :plain, :working, false))] + events {
      match event {
        :handover(:give_away(side)) => {
          write_file("{side.name}/owner.txt", "/elsewhere\n")
          given_away.add(robots.serials[Int(side)])
        }
        :handover(:hand_back(side)) => {
          main_host().run_function(() => io.remove("./{side.name}/owner.txt"))
          _ = given_away.swap_remove(robots.serials[Int(side)])
        }
        :handover(:free_the_lab) => {
          main_host().run_function(() => io.remove("lab/robot.txt"))
          in_use = none
        }
        :handover(:void_a_test) => if booked_trays().first() is some(tray) {
          _ = run_command("void {tray.label()} --because slip")
        }
        :folders(change) => if robots.apply(change, number) is some(robot) {
          _ = run_command("add lot{number} -t 20 -d 1")
          is_tied =
            in_use is not none and in_use != robot.identity() and not booked_trays().is_empty()
          before = disk_contents()
          sessions = Robot.open.calls.size
          running = run_for("lab", if robot.is_long { 73h } else { 1h }, robot.path)
          if is_tied or given_away.has(robot.serial) {
            expect Robot.open.calls.size == sessions and disk_contents() == before
            expect running.exit_code() == 1
            expect running.stderr().contains(if is_tied { "another robot" } else { "another lab" })
          } else {
            expect Robot.open.calls.size == sessions + 1
            in_use = robot.identity()
          }
        }
      }
    }
  })
}
