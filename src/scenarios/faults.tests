// Carrying on when the robot's library, the tool or the disk fails.
import glue
import sim
import server/scenarios { read_file, run_command, start_command, wait, write_file }
import ../fake_robot { FakeRobot, Unreliable }
import ../main { with_tool }
import ../robot { Robot }
import ../viability { Replicates }
import ./helpers {
  booked_trays, check_retests_follow_final_counts, finish_lots, overheat_oat, run_for, run_to_end,
  statuses,
}

with Robot = FakeRobot {}

test "a run stops if the robot refuses to connect, or hangs" with scenarios {
  with_tool(() => {
    (answer, reason): (Robot.connect, Str) = each(
      (:failed(glue.LibraryError { message: "offline" }), "offline"),
      (:timed_out, "no usable answer in time"),
    )

    Robot.connect.answer_next(answer)
    result = run_command(run_to_end)
    expect result.exit_code == 1
    expect result.stderr.contains("couldn't open a session") and result.stderr.contains(reason)
  })
}

test "each call that the robot refuses is logged, and tried again" with scenarios {
  with_tool(() => {
    jammed = glue.LibraryError { message: "jammed" }
    Robot.now.answer_next(:failed(jammed))
    for _ in 0..2 { Robot.shelves.answer_next(:failed(jammed)) }  // A round lists them twice.
    Robot.held_trays.answer_next(:failed(jammed))
    Robot.place.answer_next(:failed(jammed))
    Robot.count.answer_next(:failed(jammed))
    Robot.remove.answer_next(:failed(jammed))
    _ = run_command("add oat -t 20 -d 7")
    expect finish_lots().stderr().lines() == [
      "germinate: couldn't list the shelves: jammed",
      "germinate: couldn't read the robot's clock: jammed",
      "germinate: couldn't list the trays: jammed",
      "germinate: couldn't place oat/1 on A1: jammed",
      "germinate: couldn't count oat/1: jammed",
      "germinate: couldn't remove oat/1 from A1: jammed",
    ]
    expect run_command("report").stdout.contains("accepted") and Robot.trays.is_empty()
  })
}

test "a count of more seedlings than seeds isn't recorded, and the tray is counted again"
    with scenarios {
  sim.allow_panics(10)
  with_tool(() => {
    Robot.counts["oat/1"] = [100, 101]
    _ = run_command("add oat rye -t 20 -d 7 -r 2")
    running = start_command(run_to_end)
    wait(24h * 8 - 1h)
    expect running.stderr()
      == "germinate: couldn't count oat/1: the robot's counts don't fit the seeds that were sown\n"
    expect running.stdout().contains("counted rye/1")
      and not running.stdout().contains("counted oat")

    Robot.counts["oat/1"] = [100, 100]
    expect running.wait_for_exit(24h) == 0
    expect run_command("report").stdout.contains("for a mean of 100% (counted late, on day 8)")
  })
}

// The counts of a lot's first test. Any retest has 90 in each replicate.
data Sample { counts: [Near; 4], replicates: Replicates, is_warm: Bool, minimum: Near? }
type Near = Int where 70 <= it <= 100
type Samples = List<Sample> where 1 <= it.size <= 5

fn Sample.seedlings(self) -> List<Int> { @counts[..@replicates].map(count => Int(count)) }

// The spec's words, with none of the program's arithmetic.
fn expected_result(counts: [Int]) -> (Int, Bool) {
  exact = F64(counts.sum()) / F64(counts.size)
  mean = (exact + 0.5).floor().to_int() else panic("a mean is a number")
  allowed = viability.tolerance(counts.size, mean)
  (mean, counts.any(high => counts.any(low => high - low > allowed)))
}

fn expected_sale(viability: Int, minimum: Int?) -> Text {
  percent = minimum else return ""
  if viability < percent { return ", unfit: below the minimum of {percent}%" }
  ", fit for sale: meets the minimum of {percent}%"
}

test "however the library crashes or hangs, each lot gets the right result" (samples: Samples)
    with scenarios {
  sim.allow_panics(1000)
  for index, sample in samples { Robot.counts["lot{index}/1"] = sample.seedlings() }
  with Robot = Unreliable {} {
    with_tool(() => {
      for index, sample in samples {
        temperature = if sample.is_warm { 25 } else { 20 }
        m = sample.minimum.map(percent => "-m {percent}") else ""
        _ = run_command("add lot{index} -t {temperature} -d 4 -d 7 -r {sample.replicates} {m}")
      }

      running = start_command("run --robot robot --every 24h --until-done")
      expect running.wait_for_exit(24h * 1000) == 0
      printed = running.stdout()
      rows = run_command("report").stdout.lines().map(line => line.words().map(word => "{word}"))
      for index, sample in samples {
        (mean, is_retested) = expected_result(sample.seedlings())
        tests = rows.filter(row => row[0] == "lot{index}")
        expect tests.size == if is_retested { 2 } else { 1 }
        result = if is_retested { 90 } else { mean }
        expect tests[tests.size - 1][2 + sample.replicates] == "{result}%"

        // Only the accepted test has a verdict on sale, in the report and in its last line.
        for at, row in tests {
          sale = if at == tests.size - 1 { expected_sale(result, sample.minimum) } else { "" }
          ending = "for a mean of {if at == 0 { mean } else { 90 }}%{sale}"
          expect row.join(" ").cut_text(" (").0.ends_with(ending)
          counted = printed.lines().filter(line => line.contains("counted lot{index}/{at + 1}:"))
          expect counted[counted.size - 1].ends_with(ending)
          expect counted[..counted.size - 1].all(line => not line.has(','))
        }
      }
    })
  }

  expect Robot.trays.is_empty() and Robot.open.calls.size == 1
  check_retests_follow_final_counts()
}

test "after a kill, a power cut or a bad disk, the next run finishes the work" with scenarios {
  set_time_limit(120s)
  with_tool(() => {
    Robot.temperatures = Map.of_pairs([("A1", 20)])
    Robot.counts["oat/1"] = [70, 90]
    _ = run_command("add oat rye -t 20 -d 7 -r 2")
    var announced = ""
    simulate(() => {
      running = start_command("run --robot robot --every 168h --until-done")
      _ = running.wait_for_exit(24h * 1000)
      announced = running.stdout()
    })

    // A count that was lost would be taken again, so look before the next run.
    recorded = read_file("lab/book.json") else panic("the lots have been entered")
    expect recorded.count("seedlings") >= announced.count("counted")

    _ = finish_lots()
    expect Robot.ever_placed == ["oat/1", "oat/2", "rye/1"] and Robot.trays.is_empty()
    expect run_command("report").stdout.count("accepted") == 2
    check_retests_follow_final_counts()
  })
}

test "after a kill, a power cut or a bad disk, no mark is lost" with scenarios {
  set_time_limit(120s)
  with_tool(() => {
    overheat_oat()
    var logged = ""
    simulate(() => {
      running = start_command(run_to_end)
      _ = running.wait_for_exit(24h * 1000)
      logged = running.stderr()
    })

    // A count goes ahead after a list that fails, and then nothing has been seen.
    was_counted = statuses()["oat/1"].starts_with("accepted")
    was_seen =
      logged.contains("45 °C") or was_counted and not logged.contains("couldn't list the shelves")
    Robot.temperatures["A1"] = 20
    _ = finish_lots()
    if was_seen {
      expect statuses()["oat/1"].ends_with(" (chamber was at 45 °C)")
    }
  })
}

test "a voiding beside a run leaves no tray behind, through a kill, a power cut or a bad disk"
    with scenarios {
  set_time_limit(120s)
  with_tool(() => {
    Robot.temperatures = Map.of_pairs([("A1", 20)])
    _ = run_command("add oat -t 20 -d 70000")
    _ = run_command("add rye -t 20 -d 1")
    simulate(() => {
      running = start_command("run --robot robot --every 24h --until-done")
      wait(each(0s, 1h))
      _ = run_command("void oat/1 --because slip")
      _ = running.wait_for_exit(24h * 4)
      running.signal(:kill)
      wait(1s)
    })

    _ = run_command("void oat/1 --because slip")
    _ = finish_lots()
    expect Robot.trays.is_empty()
    expect statuses()["oat/1"] == "void: slip" and statuses()["rye/1"].starts_with("accepted")
  })
}

test "of two labs that start at once, just one gets the robot, whatever fails" with scenarios {
  set_time_limit(120s)
  with_tool(() => {
    labs = ["north", "south"]
    for lab in labs { _ = run_command("--lab {lab} add {lab} -t 20 -d 1") }
    simulate(() => {
      runs =
        labs.map(lab => start_command("--lab {lab} run --robot robot --every 24h --until-done"))
      for running in runs { _ = running.wait_for_exit(24h * 1000) }
    })

    // Any lab that has placed a tray has to be the one that can go on.
    owners =
      labs.filter(lab => start_command("--lab {lab} {run_to_end}").wait_for_exit(24h * 10) == 0)
    expect owners.size == 1 and Robot.ever_placed == ["{owners[0]}/1"]
  })
}

test "a lab that's started on two robots at once books shelves in just one, whatever fails"
    with scenarios {
  set_time_limit(120s)
  with_tool(() => {
    robots = ["north", "south"]
    for robot in robots { write_file("{robot}/setup.json", `{}`) }
    _ = run_command("add oat -t 20 -d 7")
    simulate(() => {
      runs = robots.map(robot => start_command("run --robot {robot} --every 6h"))
      wait(1h)
      for running in runs { running.signal(:kill) }
      wait(1s)
    })

    // If no shelf has been booked yet, the first of these books one.
    is_booked = not booked_trays().is_empty()
    taken = robots.filter(robot => read_file("{robot}/owner.txt") is not none)
    allowed =
      robots.filter(robot => not run_for("lab", 1h, robot).stderr().contains("another robot"))
    expect allowed.size == 1
    if is_booked { expect taken.has(allowed[0]) }
  })
}
