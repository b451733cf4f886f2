// Minimums, and the verdict on sale.
import server/scenarios { CommandResult, read_file, run_command, wait }
import ../fake_robot { FakeRobot }
import ../lot { Minimum }
import ../main { with_tool }
import ../robot { Robot }
import ./helpers { finish_lots, refusal, run_for, saved_lot, statuses }

with Robot = FakeRobot {}

test "a minimum has to be a whole number from 1 to 100" with scenarios {
  with_tool(() => {
    _ = run_command("add oat -t 20 -d 7")
    _ = run_command("void oat/1 --because mould")
    before = read_file("lab/book.json")
    (command, name) = each(("add rye -t 20 -d 7", "rye"), ("rebook oat", "oat"))
    option = each("-m", "--minimum")
    for wrong in ["0", "101", "-85", "85.5", "85%", "high", "''", "", "99999999999999999999"] {
      expect refusal("{command} {option} {wrong}").contains("--minimum")
      expect read_file("lab/book.json") == before
    }

    minimum = each(1, 100)
    expect run_command("{command} {option} {minimum}") == CommandResult {}
    expect saved_lot(name).latest.method.minimum == minimum
  })
}

test "a lot's later tests keep its minimum, unless rebook gives another" with scenarios {
  with_tool(() => {
    (added, first): (Str, Minimum?) = each(("", none), ("-m 75", 75))
    (changes, second): (Str, Minimum?) = each(("", first), ("-d 2", first), ("-m 60", 60))
    for tray in ["oat/1", "oat/3"] { Robot.counts[tray] = [70, 90] }
    _ = run_command("add oat -t 20 -d 1 -r 2 {added}")
    _ = run_for("lab", 25h)
    _ = run_command("void oat/2 --because mould")
    _ = run_command("rebook oat {changes}")
    _ = finish_lots()
    lot = saved_lot("oat")
    expect (lot.earlier + [lot.latest]).map(test => test.method.minimum)
      == [first, first, second, second]
  })
}

test "a final count is judged by its rounded mean, and an early one isn't judged" with scenarios {
  with_tool(() => {
    (low, high, accepted, sale) = each(
      (84, 85, "spread 1 is within 11 for a mean of 85%", "fit for sale: meets"),
      (84, 84, "spread 0 is within 11 for a mean of 84%", "unfit: below"),
    )

    Robot.counts["oat/1"] = [low, high]
    _ = run_command("add oat -t 20 -d 4 -d 7 -r 2 -m 85")
    expect run_for("lab", 24h * 5).stdout().ends_with("counted oat/1: {low} {high}\n")
    expect statuses()["oat/1"] == "growing, next count at 2027-03-08 09:00 UTC"

    status = "accepted: {accepted}, {sale} the minimum of 85%"
    expect finish_lots().stdout() == "2027-03-08 09:00 UTC  counted oat/1: {low} {high}, {status}\n"
    expect statuses().values() == [status]
    expect Robot.ever_placed == ["oat/1"] and Robot.trays.is_empty()
  })
}

test "a test that's out of tolerance is retested with no verdict, even below its minimum"
    with scenarios {
  with_tool(() => {
    Robot.counts["oat/1"] = [70, 90, 80, 80]
    _ = run_command("add oat -t 20 -d 7 -m 85")
    retested = "retest booked: spread 20 exceeds 16 for a mean of 80%"
    expect finish_lots().stdout().contains("counted oat/1: 70 90 80 80, {retested}\n")
    expect statuses().values() == [
      retested,
      "accepted: spread 0 is within 12 for a mean of 90%, fit for sale: meets the minimum of 85%",
    ]
  })
}

test "an unfit test stands, unless it has a mark" with scenarios {
  with_tool(() => {
    _ = run_command("add oat rye pea -t 20 -d 1 -m 91")
    _ = run_for("lab", 1h)
    wait(48h)
    _ = finish_lots()
    unfit = "accepted: spread 0 is within 12 for a mean of 90%, unfit: below the minimum of 91%"
    expect run_command("void pea/1 --because low").stderr.contains("stands")
    expect run_command("rebook pea -m 90").exit_code == 1

    expect run_command("void oat/1 --because late") == CommandResult {}
    expect run_command("rebook oat -m 90") == CommandResult {}
    _ = finish_lots()
    expect statuses().values() == [
      "void: late (counted late, on day 2)",
      "accepted: spread 0 is within 12 for a mean of 90%, fit for sale: meets the minimum of 90%",
      "{unfit} (counted late, on day 2)",
      unfit,
    ]
  })
}
