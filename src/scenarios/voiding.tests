// Ending tests with `void`, and removing their trays.
import glue
import server/scenarios {
  CommandResult, check_all_or_nothing, check_concurrent, read_file, run_command, start_command,
  wait,
}
import ../fake_robot { Arm, FakeRobot, Placed, Slow }
import ../main { with_tool }
import ../robot { Robot }
import ./helpers { Glyph, finish_lots, refusal, run_for, saved_lot, statuses, test_some_lots }

with Robot = FakeRobot {}

test "a void tray is removed without a word, and its shelf is used in that round" with scenarios {
  with_tool(() => {
    Robot.temperatures = Map.of_pairs([("A1", 20)])
    _ = run_command("add oat -t 20 -d 70000")
    _ = run_command("add rye -t 20 -d 7")

    // Unless the arm works, the shelf is kept and no placing is recorded.
    Robot.arm = each(Arm.all)
    _ = run_for("lab", 1h)
    Robot.arm = :working
    expect run_command("void oat/1 --because '-d 70000 was a slip'") == CommandResult {}
    expect run_command("report").stdout.lines()[1]
      == "oat  1     A1                           void: -d 70000 was a slip"

    running = run_for("lab", 1h)
    expect running.stdout() == "2027-03-01 10:00 UTC  placed rye/1 on A1\n"
      and running.stderr() == ""
    expect Robot.trays.keys() == ["rye/1"]
    expect Robot.remove.calls.map(call => call.args.tray) == ["oat/1"]
  })
}

test "a withdrawn lot keeps its name, and a run waits only for its tray to be out" with scenarios {
  with_tool(() => {
    _ = run_command("add oat -t 20 -d 70000")
    _ = run_command("add rice -t 2 -d 7")
    _ = run_for("lab", 1h)
    _ = run_command("void rice/1 oat/1 --because slips")
    expect run_command("add rice -t 20 -d 7").stderr.contains("already a lot named rice")

    Robot.remove.answer_next(:failed(glue.LibraryError { message: "jammed" }))
    finished = finish_lots()
    expect finished.stdout() == ""
    expect finished.stderr() == "germinate: couldn't remove oat/1 from A1: jammed\n"
    expect Robot.trays.is_empty() and Robot.ever_placed == ["oat/1"]
  })
}

test "void names the test that it refuses, and changes nothing" with scenarios {
  with_tool(() => {
    test_some_lots()
    before = read_file("lab/book.json")
    (label, reason) = each(
      ("bean/1", "there's no such test"),
      ("/1", "there's no such test"),
      ("oat/0", "there's no such test"),
      ("oat/3", "there's no such test"),
      ("oat/99999999999999999999", "there's no such test"),
      ("pea/1", "it's named twice"),
      ("pea/01", "it's named twice"),
      ("rye/1", "it's already void"),
      ("oat/1", "it isn't its lot's latest test"),
      ("oat/2", "it was accepted with no mark, so it stands"),
    )

    expect run_command("void pea/1 {label} --because mould")
      == CommandResult { exit_code: 1, stderr: "germinate: can't void {label}: {reason}\n" }
    expect read_file("lab/book.json") == before
  })
}

test "void needs labels that end in a number, and a reason" with scenarios {
  with_tool(() => {
    _ = run_command("add oat -t 20 -d 7")
    for label in ["oat", "1", "oat/", "oat/1/", "oat/+1", "oat/-1", "oat/1a", "'oat/1 '", "oat/١"] {
      expect refusal("void oat/1 {label} --because mould").contains("has to end in /")
    }

    expect refusal("void --because mould").contains("TESTS")
    for rest in ["", "--because", "--because ''", "--because ' '", "--because --lab=north"] {
      expect refusal("void oat/1 {rest}").contains("--because")
    }

    expect statuses()["oat/1"].starts_with("waiting")
  })
}

test "a reason is refused exactly when it's blank, or has space at an end or a control character"
    with scenarios {
  with_tool(() => {
    _ = run_command("add oat -t 20 -d 7")
    glyph = each(Glyph.all)
    (before, after) = each(("", "t"), ("o", "t"), ("o", ""), ("", ""))
    reason = "{before}{glyph.text}{after}"
    is_invisible = reason == Glyph.joiner.text
    is_refused =
      is_invisible or glyph.is_control or glyph.is_space and (before == "" or after == "")
    expect run_command("void oat/1 --because '{reason}'").exit_code
      == if is_refused { 2 } else { 0 }
    expect (statuses()["oat/1"] == "void: {reason}") == not is_refused
  })
}

test "whatever fails, all of the tests are voided or none" with scenarios {
  with_tool(() => {
    _ = run_command("add oat rye -t 20 -d 7")
    check_all_or_nothing("void oat/1 rye/1 --because mould", reads: ["report"])
  })
}

test "two technicians can void tests at once" with scenarios {
  with_tool(() => {
    _ = run_command("add oat rye -t 20 -d 7")
    second =
      each("void rye/1 oat/1 --because dry", "void rye/1 --because dry", "add pea -t 20 -d 7")
    check_concurrent("void oat/1 --because mould", second)
  })
}

// A wait of over ten minutes moves the clock in jumps, which would time a slow move out.
test "a test that's voided as it's placed or counted gains nothing, and its tray is removed"
    with scenarios {
  with Robot = Slow {} {
    with_tool(() => {
      _ = run_command("add oat rye -t 20 -d 1 -r 2")
      is_counting = each(false, true)
      if is_counting {
        _ = run_for("lab", 5m)
        wait(24h)
      }

      running = start_command("run --robot robot")
      wait(each(30s, 90s))
      expect run_command("void oat/1 --because mould") == CommandResult {}
      voided = saved_lot("oat")

      wait(9m)
      expect running.exit_code() is none and running.stderr() == ""
      expect running.stdout().lines().size == 1
      expect running.stdout().contains(if is_counting { "counted rye/1" } else { "placed rye/1" })
      expect saved_lot("oat") == voided
    })
  }

  expect Robot.ever_placed == ["oat/1", "rye/1"] and not Robot.trays.has("oat/1")
}

test "a test that's voided before its turn in a round isn't sown" with scenarios {
  with Robot = Slow {} {
    with_tool(() => {
      _ = run_command("add oat rye -t 20 -d 1")
      _ = start_command("run --robot robot")
      wait(30s)
      _ = run_command("void rye/1 --because mould")
      wait(9m)
    })
  }

  expect Robot.ever_placed == ["oat/1"]
}

test "a void tray is removed even if it had lost its shelf, and a run waits for that"
    with scenarios {
  with_tool(() => {
    Robot.temperatures = Map.of_pairs([("A1", 20)])
    Robot.arm = :silent
    _ = run_command("add oat -t 20 -d 7")
    _ = run_for("lab", 1h)

    // Someone moves it, and leaves a tray with a similar label in its place.
    Robot.trays["oat/1"] = Placed { shelf: "Z9", at: Clock.now() }
    Robot.trays["oat/01"] = Placed { shelf: "A1", at: Clock.now() }
    _ = run_for("lab", 1h)
    _ = run_command("void oat/1 --because moved")
    expect not run_command("report").stdout.contains("A1")

    match each(0, 1, 2) {
      1 => Robot.held_trays.answer_next(:timed_out)
      2 => Robot.remove.answer_next(:timed_out)
      else => {}
    }

    expect finish_lots().stdout() == "" and Robot.trays.keys() == ["oat/01"]
  })
}

test "a test that's said to be void already stays void through a power cut" with scenarios {
  with_tool(() => {
    _ = run_command("add oat -t 20 -d 7")
    simulate(() => { _ = run_command("void oat/1 --because slip") })
    again = run_command("void oat/1 --because slip")
    expect again.exit_code == 0 or again.stderr.contains("already void")
    expect statuses()["oat/1"] == "void: slip"
  })
}
