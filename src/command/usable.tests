// The rows that --usable prints.
import json
import sim
import server/scenarios { CommandResult, run_command, wait, write_file }
import /src/main { with_tool }
import ./helpers {
  Minute, Stretches, csv_of, expect_refusal, line_for, marks_of, minute_of, name_at, option_at,
  run_against, run_survey, write_feed, write_temperatures,
}

test "a healthy folder is one row, named as it was typed" with scenarios {
  with_tool(() => {
    write_temperatures("hot", "565.1 565.2 565.2 565.2 565.3")
    expect run_survey("--usable hot/") == CommandResult {
      exit_code: 0,
      stdout: "folder,from,to,files\nhot/,2027-01-09 08:00:00,2027-01-09 08:04:00,5\n",
    }
  })
}

test "a freeze is cut out of the usable times" with scenarios {
  with_tool(() => {
    write_temperatures("hot", "565.1 565.2 {"565.3 ".repeat(5)} 565.4 565.5")
    expect run_survey("--usable hot")
      == CommandResult { exit_code: 1, stdout: csv_of([("hot", 0, 2, 3), ("hot", 7, 8, 2)]) }
  })
}

test "a twin is cut out of both folders, which come in the order given" with scenarios {
  with_tool(() => {
    shared = "565.3 565.4 565.5 565.6 565.7 565.7"
    write_temperatures("hot", "565.1 565.2 {shared} 565.7 565.7 565.7 565.8")
    write_temperatures("cold", "290.1 290.2 290.3 {shared} 290.4 290.5 290.6")
    expect run_survey("--usable hot cold") == CommandResult {
      exit_code: 1,
      stdout: csv_of([("hot", 0, 1, 2), ("hot", 11, 11, 1), ("cold", 0, 2, 3), ("cold", 9, 11, 3)]),
    }
  })
}

test "a folder that's frozen throughout has no row, and a name is quoted if it has to be"
    with scenarios {
  with_tool(() => {
    (folder, cell) = each(
      (`tank 2, 6" probe`, `"tank 2, 6"" probe"`),
      ("a,b", `"a,b"`),
      (`6"`, `"6"""`),
      ("a\nb", "\"a\nb\""),
      ("a\rb", "\"a\rb\""),
      ("=tank 2; top", "=tank 2; top"),
    )
    write_temperatures("hot", "565.1 ".repeat(5))
    write_temperatures(folder, "290.1 290.2 290.3")
    expect run_survey("--usable hot '{folder}'")
      == CommandResult { exit_code: 1, stdout: csv_of([(cell, 0, 2, 3)]) }
  })
}

test "an odd file isn't usable" with scenarios {
  with_tool(() => {
    write_temperatures("hot", "565.1 565.2 {"565.3 ".repeat(4)} 56 {"565.3 ".repeat(4)} 565.4")
    expect run_survey("--usable hot")
      == CommandResult { exit_code: 1, stdout: csv_of([("hot", 0, 2, 3), ("hot", 11, 11, 1)]) }

    // From here, the report has no period, since the one before the odd file is over.
    write_file("plant.jsonl", line_for("cold", 1, 3, true))
    write_temperatures("cold", "290.1 {"290.2 ".repeat(4)} 29 290.2 290.3")
    expect run_against("--usable --since 2027-01-09T08:05 cold")
      == CommandResult { exit_code: 0, stdout: csv_of([("cold", 6, 7, 2)]) }
  })
}

test "rows only have files from --since on, even with a baseline" with scenarios {
  with_tool(() => {
    write_file("plant.jsonl", line_for("hot", 1, 3, true) + line_for("cold", 1, 3, true))
    write_temperatures("hot", "565.1 565.2 {"565.3 ".repeat(5)} 565.4 565.5")
    write_temperatures("cold", "290.1 290.2 290.3 290.4 290.5 290.6 290.7 290.8 290.9")
    expect run_against("--usable --since 2027-01-09T08:05 hot cold")
      == CommandResult { exit_code: 1, stdout: csv_of([("hot", 7, 8, 2), ("cold", 5, 8, 4)]) }
    expect run_survey("--usable --since 2027-01-09T08:05 --until 2027-01-09T08:08 cold")
      == CommandResult { exit_code: 0, stdout: csv_of([("cold", 5, 7, 3)]) }
  })
}

test "a freeze that --until cuts too short to report is usable" with scenarios {
  with_tool(() => {
    write_feed("hot", "abcccccc")
    expect run_survey("--usable --until 2027-01-09T08:05 hot")
      == CommandResult { exit_code: 0, stdout: csv_of([("hot", 0, 4, 5)]) }
  })
}

test "a folder with a warning gets no row, and the others do" with scenarios {
  with_tool(() => {
    write_temperatures("hot", "565.1 ".repeat(5))
    command = "--usable --settle 0s --field seq"
    stderr = "frozen: no row for hot: WARNING: 08:00:00 isn't masked. "
      + "If it's a timestamp, a freeze would go unseen.\n"
    expect run_command("{command} hot")
      == CommandResult { exit_code: 3, stdout: csv_of([]), stderr }
    for minute in 0..2 {
      write_file("cold/{name_at(minute)}", "seq={minute} temp=290.{minute}\n")
    }

    expect run_command("{command} hot cold")
      == CommandResult { exit_code: 3, stdout: csv_of([("cold", 0, 1, 2)]), stderr }
  })
}

test "a row ends at a file that wasn't judged" with scenarios {
  with_tool(() => {
    write_feed("hot", "ab.cd0e?f/gh")
    wait(5m)
    write_feed("hot", "............i")
    expect run_command("--usable --field time --field seq hot") == CommandResult {
      exit_code: 3,
      stdout: csv_of([
        ("hot", 0, 1, 2),
        ("hot", 3, 4, 2),
        ("hot", 6, 6, 1),
        ("hot", 8, 8, 1),
        ("hot", 10, 11, 2),
      ]),
    }
  })
}

test "two rows in one second are told apart by their fractions" with scenarios {
  sim.set_max_delay(0ms)  // The files' modification times are printed to the millisecond.
  with_tool(() => {
    for index, text in ["a", "b", "", "c"] {
      write_file("fast/{index}", text)
      wait(250ms)
    }

    wait(250ms)
    write_file("slow/0", "a")
    command = "--usable --settle 0s --time modified"
    expect run_command("{command} --every 250ms fast").stdout == """
      folder,from,to,files
      fast,2027-03-01 09:00:00,2027-03-01 09:00:00.250,2
      fast,2027-03-01 09:00:00.750,2027-03-01 09:00:00.750,1

      """
    expect run_command("{command} --every 2s slow").stdout
      .ends_with("slow,2027-03-01 09:00:01,2027-03-01 09:00:01,1\n")
  })
}

test "--usable refuses the other kinds of output" with scenarios {
  with_tool(() => {
    write_temperatures("hot", "565.1 565.2")
    for option in ["--json", "--sample", "--learn"] {
      expect_refusal(run_survey("--usable {option} hot"), "{option} can't be used with --usable")
    }

    expect_refusal(
      run_survey("--usable --json --sample --learn hot"),
      "can't be used with --usable",
    )
  })
}

// A slow model of a folder's rows, from its line of the whole report and the marks that were
// written.
fn expected_rows(folder: Str, line: Str, marks: Str, since: Int) -> List<(Str, Int, Int, Int)> {
  var is_usable =
    List.filled_by(marks.size, minute => minute >= since and marks[minute].is_letter())
  report = json.parse(line)
  for period in report.at("periods").items() {
    (first, last) = (minute_of(period.at("first")), minute_of(period.at("last")))
    is_usable[first..=last].fill(false)
    if period.at("cause").text() is "stuck" | "cycle"
        and marks.get(last + 2) is some(next)
        and marks.bytes[first..=last].has(next) {
      is_usable[last + 1] = false
    }
  }

  var rows = List<(Str, Int, Int, Int)>(), from = 0
  for run in is_usable.chunks_by(usable => usable) {
    if run[0] { rows.push((folder, from, from + run.size - 1, run.size)) }
    from += run.size
  }

  rows
}

test "the rows of generated folders are what the report leaves, and have its exit code" (
  shared: Stretches,
  own: Stretches,
  since: Minute?,
) with scenarios {
  with_tool(() => {
    (hot, cold) = ("x{marks_of(shared)}{marks_of(own).first_bytes(16)}y", "XY{marks_of(shared)}Z")
    write_feed("hot", hot)
    write_feed("cold", cold)
    write_file("plant.jsonl", line_for("hot", 1, 3, true) + line_for("cold", 1, 3, false))
    whole = run_against("--json hot cold").stdout
    rows = expected_rows("hot", whole.lines()[0], hot, since else 0)
      + expected_rows("cold", whole.lines()[1], cold, since else 0)
    option = if since is some(minute) { "--since {option_at(minute)}" } else { "" }
    expect run_against("--usable {option} hot cold") == CommandResult {
      exit_code: run_against("{option} hot cold").exit_code,
      stdout: csv_of(rows),
    }
  })
}
