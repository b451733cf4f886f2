// A lab's or a robot's folder that changes while a run is going.
import file_details
import io
import server/scenarios { HostProcess, main_host, run_command, start_command, wait, write_file }
import ../fake_robot { FakeRobot, Placed, Slow }
import ../main { with_tool }
import ../robot { Robot }
import ./folder_helpers { copy_folder, disk_contents }
import ./helpers { run_for, run_to_end }

with Robot = FakeRobot {}

// One of the folders that north's run uses: the link that it's given, where that leads, and south's
// folder of the same kind.
table Target | link: Str | north: Str | south: Str {
  lab        | "lab"     | "north"    | "south"
  robot      | "arm"     | "r1"       | "r2"
}

// What becomes of that folder while the run is going.
type Upheaval =
  | deleted
  | renamed
  | made_a_file
  | emptied
  | copied    // A copy takes its place.
  | swapped   // South's does.
  | relinked  // The link that the run was given now leads to south's.
  | unlinked
  | refilled  // It stays, but its files are overwritten with south's.

fn upheave(target: Target, upheaval: Upheaval) {
  (link, north, south) = (target.link, target.north, target.south)
  main_host().run_function(() => {
    if upheaval is :deleted { io.remove_tree("./{north}") }
    if upheaval is :renamed | :made_a_file | :copied { io.rename("./{north}", "old") }
    if upheaval is :swapped { expect io.swap("./{north}", "./{south}") }
    if upheaval is :relinked { io.rename("./{south}.link", "./{link}") }
    if upheaval is :unlinked { io.remove("./{link}") }
    if upheaval is :emptied {
      for name in io.list_names("./{north}") { io.remove("./{north}/{name}") }
    }
  })

  if upheaval is :made_a_file { write_file(north, "") }
  if upheaval is :copied { copy_folder("old", north) }
  if upheaval is :refilled { copy_folder(south, north) }
}

// With each call taking two minutes, these cover all of a first round, a pause and the next call.
fn each_minute() -> Int { each(0..=20) }

// A book in which rye/1 is on A1, with its final count due.
const rye_is_due = `{"lots":{"rye":{"method":{"temperature":20,"replicates":2,"count_days":[1]},`
  + `"latest":{"growing":{"placed_at":"2027-02-28T09:00:00Z"}}}},`
  + `"shelves":{"A1":{"lot":"rye","test_number":1}}}`

// South has rye/1 growing in r2. North, through the links `lab` and `arm`, is this far into a run
// that marks, counts and removes its own rye/1 in r1, and places oat/1.
fn start_north(minute: Int) -> HostProcess {
  for robot in ["r1", "r2"] { write_file("{robot}/setup.json", `{}`) }
  _ = run_for("south", 1s, "r2")
  for lab in ["north", "south"] { write_file("{lab}/book.json", rye_is_due) }
  main_host().run_function(() => {
    file_details.make_symlink("north", "lab")
    file_details.make_symlink("r1", "arm")
    file_details.make_symlink("south", "south.link")
    file_details.make_symlink("r2", "r2.link")
  })

  _ = run_command("add oat -t 20 -d 1")
  running = start_command("run --robot arm --every 2m --until-done")
  wait(30s)
  for _ in 0..minute { wait(1m) }
  expect running.exit_code() is none
  expect running.stdout().contains("placed oat/1") == (minute >= 16)
  running
}

// Expects north's run to stop, to say which folder has changed, and to write nothing more.
fn check_run_stops(target: Target, upheaval: Upheaval, minute: Int) {
  Robot.trays["rye/1"] = Placed { shelf: "A1", at: Clock.now() }
  Robot.temperatures["A1"] = 45
  with Robot = Slow { look_time: 1m } {
    with_tool(() => {
      running = start_north(minute)
      upheave(target, upheaval)
      before = disk_contents()
      wait(9m)
      expect disk_contents() == before
      expect running.exit_code() == 1
      expect running.stderr().contains("the {target.name}'s folder {target.link} ")
    })
  }
}

fn robot_calls() -> Int {
  Robot.connect.calls.size
    + Robot.now.calls.size
    + Robot.shelves.calls.size
    + Robot.held_trays.calls.size
    + Robot.place.calls.size
    + Robot.count.calls.size
    + Robot.remove.calls.size
}

test "whenever and however its lab is replaced, a run stops and writes nothing" with scenarios {
  check_run_stops(:lab, each(Upheaval.all), each_minute())
}

test "whenever and however its robot is replaced, a run stops and believes no more of it"
    with scenarios {
  (upheaval, minute) = (each(Upheaval.all), each_minute())
  check_run_stops(:robot, upheaval, minute)

  // The call that was under way is the last. The pause comes after the eighth.
  expect robot_calls() == minute / 2 + if minute < 16 { 1 } else { 0 }
}

test "a run stops if its robot becomes another lab's, but not if it's only nobody's"
    with scenarios {
  with_tool(() => {
    _ = run_command("add oat -t 20 -d 7")
    running = start_command(run_to_end)
    wait(1h)
    main_host().run_function(() => io.remove("robot/owner.txt"))
    wait(24h)
    expect running.exit_code() is none

    calls = robot_calls()
    write_file("robot/owner.txt", "/elsewhere\n")
    wait(6h)
    expect running.exit_code() == 1 and running.stderr().contains("belongs to another lab")
    expect robot_calls() == calls
  })
}
