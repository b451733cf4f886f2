// Folders that don't exist, or can't be a robot's.
import file_details
import io
import server/scenarios { CommandResult, main_host, run_command, write_file }
import ../fake_robot { FakeRobot }
import ../main { with_tool }
import ../robot { Robot }
import ./folder_helpers { disk_contents }

with Robot = FakeRobot {}

test "a mistyped folder isn't taken for a new one" with scenarios {
  with_tool(() => {
    _ = run_command("add oat -t 20 -d 7")
    (command, folder) = each(("run --robot robto", "robto"), ("--lab typo report", "typo"))
    expect run_command(command)
      == CommandResult { exit_code: 1, stderr: "germinate: there's no folder named {folder}\n" }
    expect Robot.ever_placed.is_empty()
  })
}

test "only add and run make a folder, and only a lab's" with scenarios {
  with_tool(() => {
    _ = run_command("add oat -t 20 -d 7")
    write_file("file", "")
    main_host().run_function(() => file_details.make_symlink("gone", "broken"))
    before = disk_contents()

    missing = each("new", "new/", "new/er", "lab/new", "file", "file/new", "broken")
    command = each(
      "--lab {missing} report",
      "--lab {missing} void oat/1 --because dropped",
      "--lab {missing} rebook oat",
      "run --robot {missing} --until-done",
      "--lab fresh run --robot {missing} --until-done",
      "--lab {missing} run --robot {missing} --until-done",
    )

    result = run_command(command)
    expect result.exit_code == 1 and result.stdout == "" and result.stderr.contains(missing)
    expect disk_contents() == before and Robot.open never called

    making = each("add oat -t 20 -d 7", "run --robot robot --until-done")
    for then in [making, "report"] { expect run_command("--lab fresh/lab {then}").exit_code == 0 }
  })
}

test "an empty folder isn't taken for a robot's, and nothing is written" with scenarios {
  with_tool(() => {
    _ = run_command("add oat -t 20 -d 7")
    main_host().run_function(() => io.make_folders("empty"))
    before = disk_contents()
    lab = each("lab", "fresh", "empty")
    expect run_command("--lab {lab} run --robot empty --until-done") == CommandResult {
      exit_code: 1,
      stderr: "germinate: the robot's folder empty is missing or empty\n",
    }

    expect disk_contents() == before and Robot.open never called
  })
}
