// Entering lots with `add`.
import io
import server/scenarios {
  CommandResult, check_all_or_nothing, check_concurrent, main_host, read_file, run_command,
  write_file,
}
import ../fake_robot { FakeRobot }
import ../main { with_tool }
import ../robot { Robot }
import ./helpers { Glyph, finish_lots, refusal, run_to_end, statuses }

with Robot = FakeRobot {}

test "lots that are entered wait for the robot" with scenarios {
  with_tool(() => {
    expect run_command("add oat rye -t 20 -d 4 -d 7") == CommandResult {}
    expect run_command("add maize -t 25 -d 7 -r 2") == CommandResult {}
    expect run_command("report").stdout.lines() == [
      "LOT    TEST  SHELF  SEEDLINGS  VIABILITY  STATUS",
      "oat    1                                  waiting to be placed at 20 °C",
      "rye    1                                  waiting to be placed at 20 °C",
      "maize  1                                  waiting to be placed at 25 °C",
    ]
    _ = run_command("--lab other {run_to_end}")
    expect run_command("--lab other report").stdout.lines().size == 1
  })
}

test "a repeated lot is refused, along with the rest of its command" with scenarios {
  with_tool(() => {
    _ = run_command("add oat -t 20 -d 7")
    expect run_command("add rye oat -t 20 -d 7")
      == CommandResult { exit_code: 1, stderr: "germinate: there's already a lot named oat\n" }
    expect not run_command("report").stdout.contains("rye")
  })
}

test "a method has to make sense" with scenarios {
  with_tool(() => {
    expect refusal("add oat -t 20").contains("--day")
    expect refusal("add oat -t 20 -d 0").contains("1 or more")
    expect refusal("add oat -t 20 -d 7 -r 5").contains("tolerance tables for 2, 3 or 4")
    expect refusal("add oat -d 7").contains("--temperature")
  })
}

test "a damaged book is reported, and isn't overwritten" with scenarios {
  with_tool(() => {
    write_file("lab/book.json", `{"lots":`)
    result = run_command("add oat -t 20 -d 7")
    expect result.exit_code == 1 and result.stderr.contains("book.json is damaged")
    expect read_file("lab/book.json") == `{"lots":`
  })
}

test "whatever fails, all of the lots are entered or none" with scenarios {
  with_tool(() => {
    _ = run_command("add pea -t 20 -d 7")
    check_all_or_nothing("add oat rye -t 20 -d 7", reads: ["report"])
  })
}

test "two technicians can enter lots at once" with scenarios {
  with_tool(() => {
    second = each("add rye -t 25 -d 4", "add oat -t 25 -d 4", "report")

    // A new lab's folder is made before its first lot is saved, and a report may come in between.
    if second == "report" { main_host().run_function(() => io.make_folders("lab")) }
    check_concurrent("add oat -t 20 -d 7", second)
  })
}

test "a slip in add doesn't become a lot" with scenarios {
  with_tool(() => {
    expect refusal("add oat -t 20 -d 4 7").contains("repeat -d")
    expect refusal("add rye 'oat ' -t 20 -d 7").contains("white space")
    expect refusal("add rye 'o\nat' -t 20 -d 7").contains("control character")
    expect read_file("lab/book.json") is none
    expect run_command("add 1042 -t 20 -d 7") == CommandResult {}
  })
}

// Something that may come next on add's command line.
table Piece       | words: Str | is_day: Bool = false {
  short_day       | "-d 4"     | true
  long_day        | "--day 4"  | true
  joined_day      | "-d4"      | true
  joined_long_day | "--day=4"  | true
  temperature     | "-t 20"
  replicates      | "-r2"
  minimum         | "-m 85"
  lab             | "--lab lab"
  digits          | "10"
  digits_and_more | "10a"
  negative        | "-10"
  letters         | "d"
}

type Pieces = List<Piece> where it.size <= 6

test "add is refused exactly when a name of digits comes straight after a day" (pieces: Pieces)
    with scenarios {
  with_tool(() => {
    var command = "add -d 7 oat -t 20", labels: List<Text> = ["oat/1"], has_slip = false
    for at, piece in pieces {
      if piece is :digits and at > 0 and pieces[at - 1].is_day { has_slip = true }
      command += " {piece.words}"
      if piece is :digits | :digits_and_more | :negative | :letters {
        command += "{at}"
        labels.push("{piece.words}{at}/1")
      }
    }

    // Everything after -- is a name, whatever it looks like.
    result = run_command("{command} -- 1 -d 2 3")
    if has_slip {
      expect result.exit_code == 2 and result.stderr.contains("repeat -d")
      expect read_file("lab/book.json") is none
    } else {
      expect result == CommandResult {}
      expect statuses().keys() == labels + ["1/1", "-d/1", "2/1", "3/1"]
    }
  })
}

test "a name is refused exactly when it has space at an end, or a control character"
    with scenarios {
  with_tool(() => {
    glyph = each(Glyph.all)
    (before, after) = each(("", "t"), ("o", "t"), ("o", ""))
    name = "{before}{glyph.text}{after}"
    is_refused = glyph.is_control or glyph.is_space and (before == "" or after == "")
    expect run_command("add rye '{name}' -t 20 -d 7").exit_code == if is_refused { 2 } else { 0 }
    expect (read_file("lab/book.json") is none) == is_refused
  })
}

test "records that have such names still open and run" with scenarios {
  with_tool(() => {
    _ = run_command("add first second 7 -t 20 -d 7")
    saved = read_file("lab/book.json") else panic("the lots have been entered")
    write_file("lab/book.json", saved.replace("first", "oat ").replace("second", `o\nat`))
    expect run_command("add oat -t 20 -d 7") == CommandResult {}
    _ = finish_lots()
    expect Robot.ever_placed == ["oat /1", "o\nat/1", "7/1", "oat/1"]
    expect run_command("report").stdout.count("accepted") == 4
  })
}
