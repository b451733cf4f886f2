// Booking a new test for a withdrawn lot with `rebook`.
import json
import sim
import server/scenarios {
  CommandResult, check_all_or_nothing, check_concurrent, read_file, run_command, start_command,
  wait, write_file,
}
import ../book { Tray }
import ../fake_robot { FakeRobot, Unreliable }
import ../lot { CountDays, Method, Test }
import ../main { with_tool }
import ../robot { Robot }
import ../viability { Replicates }
import ./helpers {
  finish_lots, overheat_oat, refusal, run_for, saved_lot, statuses, test_some_lots,
}

with Robot = FakeRobot {}

test "a rebooked test has the void test's method, except for the options given" with scenarios {
  with_tool(() => {
    _ = run_command("add oat -t 20 -d 4 -d 7 -r 3")
    _ = run_command("add rye -t 25 -d 9 -r 2")
    _ = run_command("void oat/1 rye/1 --because slips")
    (t, temperatures) = each(("", [20, 25]), ("-t -5", [-5, -5]))
    (r, replicates) = each(("", [3, 2]), ("--replicates 4", [4, 4]))
    (d, days): (Str, List<CountDays>) =
      each(("", [[4, 7], [9]]), ("-d 5 --day 2", [[5, 2], [5, 2]]))
    before = ["oat", "rye"].map(name => saved_lot(name))
    expect run_command("rebook rye oat {t} {r} {d}") == CommandResult {}
    for at, name in ["oat", "rye"] {
      lot = saved_lot(name)
      expect lot.earlier == [before[at].latest] and lot.latest.is_waiting()
      expect lot.latest.method == Method {
        temperature: temperatures[at],
        replicates: replicates[at],
        count_days: days[at],
      }
    }
  })
}

test "a rebooked test starts unmarked, and doesn't wait for the void tray" with scenarios {
  with_tool(() => {
    overheat_oat()
    Robot.count.answer_next(:timed_out)
    _ = run_for("lab", 1h)
    _ = run_command("void oat/1 --because heat")
    _ = run_command("rebook oat")
    Robot.remove.answer_next(:timed_out)
    expect run_for("lab", 1h).stdout().ends_with("placed oat/2 on A2\n")
    expect Robot.trays.keys() == ["oat/1", "oat/2"]

    _ = finish_lots()
    expect Robot.trays.is_empty()
      and statuses().values() == [
        "void: heat (chamber was at 45 °C)",
        "accepted: spread 0 is within 12 for a mean of 90%",
      ]
  })
}

test "earlier tests are still judged and marked by their own method" with scenarios {
  with_tool(() => {
    Robot.counts["oat/1"] = [70, 90]
    _ = run_command("add oat -t 20 -d 1 -r 2")
    for _ in 0..3 {
      _ = run_for("lab", 1h)
      wait(50h)
    }

    _ = run_command("void oat/2 --because late")
    _ = run_command("rebook oat -d 9 -r 4")
    expect statuses().values() == [
      "retest booked: spread 20 exceeds 12 for a mean of 80% (counted late, on day 2)",
      "void: late (counted late, on day 2)",
      "waiting to be placed at 20 °C",
    ]
  })
}

test "rebook names the lot that it refuses, and changes nothing" with scenarios {
  with_tool(() => {
    test_some_lots()
    before = read_file("lab/book.json")
    (name, reason) = each(
      ("bean", "there's no such lot"),
      ("rye/1", "there's no such lot"),
      ("rye", "it's named twice"),
      ("oat", "its latest test isn't void"),
      ("pea", "its latest test isn't void"),
    )

    expect run_command("rebook rye {name}")
      == CommandResult { exit_code: 1, stderr: "germinate: can't rebook {name}: {reason}\n" }
    expect run_command("rebook rye ''").exit_code == 1
    expect refusal("rebook -t 20").contains("LOTS")
    expect refusal("rebook rye -d 0").contains("1 or more")
    expect refusal("rebook rye -r 5").contains("tolerance tables for 2, 3 or 4")
    expect refusal("rebook rye -d 4 7").contains("repeat -d")
    expect read_file("lab/book.json") == before
  })
}

test "a lot with an old or odd name can be voided and rebooked" with scenarios {
  with_tool(() => {
    name = each("oat ", "o\nat", "7", "a/1", "a/", "-d")
    lot = `{"method":{"temperature":2,"replicates":2,"count_days":[1]},"latest":"waiting"}`
    write_file("lab/book.json", "\{\"lots\":\{{json.encode(name)}:{lot}}}")
    expect run_command("void --because cold -- '{name}/1'") == CommandResult {}
    expect run_command("rebook -t 20 -- '{name}'") == CommandResult {}
    _ = finish_lots()
    expect Robot.ever_placed == ["{name}/2"]
  })
}

test "whatever fails, all of the lots are rebooked or none" with scenarios {
  with_tool(() => {
    _ = run_command("add oat rye -t 20 -d 7")
    _ = run_command("void oat/1 rye/1 --because mould")
    check_all_or_nothing("rebook oat rye -t 25", reads: ["report"])
  })
}

test "two technicians can rebook at once" with scenarios {
  with_tool(() => {
    _ = run_command("add oat -t 20 -d 7")
    _ = run_command("void oat/1 --because mould")
    check_concurrent("rebook oat -t 25", each("rebook oat -r 2", "void oat/2 --because dry"))
  })
}

type Slot = Int where 0 <= it <= 2

type LabStep =
  | round  // A run has one round, and is killed. Then a day passes.
  | void(Slot)
  | rebook(Slot, Replicates)

type LabSteps = List<LabStep> where it.size <= 12

// The fake fails this test if a shelf gets two trays.
test "however tests are voided and rebooked, a void one never changes, and no tray is left" (
  steps: LabSteps,
) with scenarios {
  sim.allow_panics(1000)
  with Robot = Unreliable {} {
    with_tool(() => {
      _ = run_command("add lot0 lot1 lot2 -t 20 -d 1 -d 2 -r 2")
      var voided = Map<Text, Test>()
      for step in steps {
        match step {
          :round => {
            _ = run_for("lab", 1h)
            wait(23h)
          }
          :void(slot) => {
            lot = saved_lot("lot{slot}")
            label = "lot{slot}/{lot.latest_number()}"
            status = statuses()[label]
            is_refused =
              status.starts_with("void") or status.starts_with("accepted") and not status.has('(')
            expect run_command("void {label} --because mould").exit_code
              == if is_refused { 1 } else { 0 }
            if not is_refused { voided[label] = Test { ..lot.latest, void_reason: "mould" } }
          }
          :rebook(slot, replicates) => {
            is_withdrawn = voided.has("lot{slot}/{saved_lot("lot{slot}").latest_number()}")
            expect run_command("rebook lot{slot} -r {replicates}").exit_code
              == if is_withdrawn { 0 } else { 1 }
          }
        }
      }

      expect start_command("run --robot robot --every 24h --until-done").wait_for_exit(24h * 1000)
        == 0
      for label, status in statuses() {
        expect status.starts_with(if voided.has(label) { "void: mould" } else { "accepted" })
      }

      for label, test in voided {
        tray = Tray.from_label(label) else panic("it's a test's label")
        expect saved_lot(tray.lot).test(tray.test_number) == test
      }
    })
  }

  expect Robot.trays.is_empty()
}
