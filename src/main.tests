import server/scenarios {
  CommandResult, check_all_or_nothing, check_concurrent, read_file, run_command, write_file,
}

fn with_tool(scene: fn()) { scenarios.run(main, autostart: false, scene) }

fn refusal(command: Str) -> Text {
  result = run_command(command)
  expect result.exit_code == 2
  result.stderr.lines()[0]
}

test "lots that are entered wait for the robot" with scenarios {
  with_tool(() => {
    expect run_command("add oat rye -t 20 -d 4 -d 7") == CommandResult {}
    expect run_command("add maize -t 25 -d 7 -r 2") == CommandResult {}
    expect run_command("report").stdout.lines() == [
      "LOT    TEST  SHELF  SEEDLINGS  VIABILITY  STATUS",
      "oat    1                                  waiting to be placed at 20 °C",
      "rye    1                                  waiting to be placed at 20 °C",
      "maize  1                                  waiting to be placed at 25 °C",
    ]
    expect run_command("--lab other report").stdout.lines().size == 1
  })
}

test "a repeated lot is refused, along with the rest of its command" with scenarios {
  with_tool(() => {
    _ = run_command("add oat -t 20 -d 7")
    expect run_command("add rye oat -t 20 -d 7")
      == CommandResult { exit_code: 1, stderr: "germinate: there's already a lot named oat\n" }
    expect not run_command("report").stdout.contains("rye")
  })
}

test "a method has to make sense" with scenarios {
  with_tool(() => {
    expect refusal("add oat -t 20").contains("--day")
    expect refusal("add oat -t 20 -d 0").contains("1 or more")
    expect refusal("add oat -t 20 -d 7 -r 5").contains("tolerance tables for 2, 3 or 4")
    expect refusal("add oat -d 7").contains("--temperature")
  })
}

test "a damaged book is reported, and isn't overwritten" with scenarios {
  with_tool(() => {
    write_file("lab/book.json", `{"lots":`)
    result = run_command("add oat -t 20 -d 7")
    expect result.exit_code == 1 and result.stderr.contains("book.json is damaged")
    expect read_file("lab/book.json") == `{"lots":`
  })
}

test "whatever fails, all of the lots are entered or none" with scenarios {
  with_tool(() => {
    _ = run_command("add pea -t 20 -d 7")
    check_all_or_nothing("add oat rye -t 20 -d 7", reads: ["report"])
  })
}

test "two technicians can enter lots at once" with scenarios {
  with_tool(() => {
    check_concurrent(
      "add oat -t 20 -d 7",
      each("add rye -t 25 -d 4", "add oat -t 25 -d 4", "report"),
    )
  })
}
