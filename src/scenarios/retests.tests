// Counting a lot on its days, and retesting it.
import server/scenarios { run_command }
import ../fake_robot { FakeRobot }
import ../main { with_tool }
import ../robot { Robot }
import ./helpers { check_retests_follow_final_counts, finish_lots }

with Robot = FakeRobot {}

test "a lot is counted on its days, and retested when its replicates disagree" with scenarios {
  with_tool(() => {
    Robot.counts["oat/1"] = [70, 90]
    Robot.counts["oat/2"] = [80, 83]
    _ = run_command("add oat -t 20 -d 4 -d 7 -r 2")
    finished = finish_lots()
    expect finished.stderr() == ""
    expect finished.stdout().lines() == [
      "2027-03-01 09:00 UTC  placed oat/1 on A1",
      "2027-03-05 09:00 UTC  counted oat/1: 70 90",
      "2027-03-08 09:00 UTC  counted oat/1: 70 90, retest booked: spread 20 exceeds 12 for a mean of 80%",
      "2027-03-08 09:00 UTC  placed oat/2 on A1",
      "2027-03-12 09:00 UTC  counted oat/2: 80 83",
      "2027-03-15 09:00 UTC  counted oat/2: 80 83, accepted: spread 3 is within 12 for a mean of 82%",
    ]
    expect Robot.trays.is_empty()
  })
}

test "a retest isn't placed before the final count, even with a shelf to spare" with scenarios {
  with_tool(() => {
    // Their early counts are already far apart.
    for tray in ["oat/1", "oat/2"] { Robot.counts[tray] = [50, 90] }
    _ = run_command("add oat -t 20 -d 2 -d 7 -r 2")
    _ = finish_lots()
    expect Robot.ever_placed == ["oat/1", "oat/2", "oat/3"]
    check_retests_follow_final_counts()
  })
}
