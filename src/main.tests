// These tests run the real main on a simulated machine, whose clock starts on 2027-03-01 at 09:00.
import json
import sim
import server/scenarios { CommandResult, run_command, wait, write_file }
import ./command/helpers {
  Arrival, Minute, Repeats, Stretches, csv_of, expect_refusal, held, line_for, marks_of, minute_of,
  name_at, option_at, period_sizes, quiet_report, run_against, run_survey, write_feed,
  write_temperatures,
}

pub fn with_tool(scene: fn()) { scenarios.run(main, autostart: false, scene) }

test "a survey can be kept to a range of times" with scenarios {
  with_tool(() => {
    write_feed("feed", "aaaabcdeeee")
    result = run_survey("feed --since 2027-01-09T08:01 --until '2027-01-09 08:10:00'")
    expect result.exit_code == 0
    expect result.stdout.contains("9 files between 2027-01-09 08:01:00 and 2027-01-09 08:09:00")
    expect run_survey("feed --since 2027-01-10").exit_code == 3
    expect run_survey("feed --since today").exit_code == 2
  })
}

test "a wrong command line or folder exits with 2" with scenarios {
  with_tool(() => {
    write_feed("feed", "abc")
    expect run_survey("feed lost")
      == CommandResult { exit_code: 2, stderr: "frozen: \"lost\": no such file or folder\n" }
    for wrong in [
      "",
      "feed --every 0s",
      "feed --bytes 7-0",
      "feed --field ''",
      "feed --hold-limit 0",
    ] {
      expect run_survey(wrong) is CommandResult { exit_code: 2, stdout: "", .. }
    }
  })
}

test "each option reaches the survey" with scenarios {
  with_tool(() => {
    write_feed("short", "xaay")
    expect run_survey("short").exit_code == 0
    expect run_survey("short --hold-limit 1").exit_code == 1
    expect run_survey("short --hold-limit 1 --match '*.csv'").exit_code == 3

    // At this interval, 11 minutes is nearest to the longest delay.
    write_feed("hot", "a....b....c....d....e")
    write_feed("cold", "...........a....b....c....d....e")
    expect run_survey("hot cold --every 5m").exit_code == 1
    expect run_survey("hot cold --every 5m --max-delay 5m").exit_code == 0
  })
}

test "a freeze is reported under the most extreme options" with scenarios {
  with_tool(() => {
    write_feed("hot", "xabcdefffff")
    write_feed("cold", "Xabcdeg")
    wait(5m)
    option = each(
      "--max-delay 200000000h",
      "--max-delay 0s",
      "--longest-cycle {Int.max_value()}",
      "--since 0001-01-01",
      "--until 9999-12-31",
    )
    result = run_survey("hot cold {option}")
    expect result.exit_code == 1 and result.stdout.contains("stuck on one reading")
    expect result.stdout.contains("the same data as cold, at the same time")
    for unjudgeable in [
      "--every 1us",
      "--every 200000000h",
      "--settle 200000000h",
      "--bytes 0-999999999999",
    ] {
      expect run_command("--field time hot cold {unjudgeable}").exit_code == 3
    }
  })
}

test "what was over before --since isn't listed or counted" with scenarios {
  with_tool(() => {
    write_file("plant.jsonl", line_for("cold", 2, 6, false))
    write_temperatures("cold", held(290, [1, 8, 3, 2, 3, 5, 2]))
    scenarios.remove_file("cold/{name_at(11)}")
    expect run_against("--since 2027-01-09T08:15 cold") == CommandResult {
      exit_code: 0,
      stdout: """
        cold: no repetition in the files that were judged
          Judged 9 files between 2027-01-09 08:15:00 and 2027-01-09 08:23:00.
          Baseline: A reading normally lasts for up to 2 files. More than 6 alike count as stuck.

        """,
    }
  })
}

test "a freeze that began before --since is listed whole" with scenarios {
  with_tool(() => {
    write_file("plant.jsonl", line_for("cold", 2, 6, false))
    write_temperatures("cold", held(290, [1, 8, 2, 1, 9]))
    expect run_against("--since 2027-01-09T08:19 cold") == CommandResult {
      exit_code: 1,
      stdout: """
        cold: 1 period not to trust
          Judged 2 files between 2027-01-09 08:19:00 and 2027-01-09 08:20:00.
          Baseline: A reading normally lasts for up to 2 files. More than 6 alike count as stuck.
          DON'T TRUST 2027-01-09 08:13:00 to 2027-01-09 08:20:00
            why:        stuck on one reading
            files:      20270109_0813.txt to 20270109_0820.txt (8 files)
            last fresh: 20270109_0812.txt at 2027-01-09 08:12:00
            ends:       not yet, as of the last file that was judged

        """,
    }

    expect run_against("--since 2027-01-09T08:21 cold")
      == CommandResult { exit_code: 3, stdout: "cold: no file could be judged\n" }
  })
}

test "a gap across --since is listed whole, and one that ends there isn't" with scenarios {
  with_tool(() => {
    write_file("plant.jsonl", line_for("hot", 1, 3, true))
    write_feed("hot", "ab...cd")
    expect run_against("--since 2027-01-09T08:04 hot") == CommandResult {
      exit_code: 3,
      stdout: """
        hot: no repetition in the files that were judged
          Judged 2 files between 2027-01-09 08:05:00 and 2027-01-09 08:06:00.
          Baseline: A reading normally lasts for up to 1 file. More than 3 alike count as stuck.
          NOT JUDGED 3 files from 2027-01-09 08:02:00: missing

        """,
    }

    expect run_against("--since 2027-01-09T08:05 hot").exit_code == 0
  })
}

test "an outage that runs across --until is listed up to it" with scenarios {
  with_tool(() => {
    write_file("plant.jsonl", line_for("hot", 1, 3, true))
    write_feed("hot", "abcdef.......gh")
    expect run_against("--since 2027-01-09T08:04 --until 2027-01-09T08:10 hot") == CommandResult {
      exit_code: 3,
      stdout: """
        hot: no repetition in the files that were judged
          Judged 2 files between 2027-01-09 08:04:00 and 2027-01-09 08:05:00.
          Baseline: A reading normally lasts for up to 1 file. More than 3 alike count as stuck.
          NOT JUDGED 4 files from 2027-01-09 08:06:00: missing

        """,
    }
  })
}

test "files are missing before --until only if they were due by then, and the feed went on"
    with scenarios {
  with_tool(() => {
    write_feed("hot", "abcccc..c")
    write_feed("stopped", "ABCDEF")
    write_feed("later", "GHIJKLMN...O")
    hot = """
      hot: 1 period not to trust
        Judged 6 files between 2027-01-09 08:00:00 and 2027-01-09 08:05:00.
        It changed too seldom to learn what's normal. More than 3 alike count as stuck.
        DON'T TRUST 2027-01-09 08:03:00 to 2027-01-09 08:05:00
          why:        stuck on one reading
          files:      20270109_0803.txt to 20270109_0805.txt (3 files)
          last fresh: 20270109_0802.txt at 2027-01-09 08:02:00
          ends:       at a file that wasn't judged
        NOT JUDGED 2 files from 2027-01-09 08:06:00: missing

      """
    expect run_survey("--until 2027-01-09T08:08 hot stopped later") == CommandResult {
      exit_code: 1,
      stdout: "{hot}\n{quiet_report("stopped", 6)}\n{quiet_report("later", 8)}",
    }
  })
}

test "one file from --since on is enough to show a freeze over the highest limit" with scenarios {
  with_tool(() => {
    write_file("plant.jsonl", line_for("cold", 288, 1_439, false))
    for minute in 0..1_500 {
      write_file("cold/{1_800_000_000 + 60 * minute}", "time=1 seq=1 temp=290")
    }

    result = run_against("--since 2027-01-16T08:59 --json cold")
    expect result.exit_code == 1 and result.stdout.contains(`"judged":1,`)
    expect period_sizes(result) == [1_441]
  })
}

// Returns the JSON of each of a report's periods or unjudged runs whose last file is from `since`
// on.
fn entries_since(report: Str, key: Str, since: Int) -> List<Text> {
  parsed = json.parse(report)
  parsed.at(key).items().filter_map(entry => {
    last = minute_of(entry.at("first")) + entry.at("files").int() - 1
    if last >= since { some(entry.json()) } else { none }
  })
}

test "the report from --since on is the whole report, less what was over by then" (
  stretches: Stretches,
  since: Minute,
) with scenarios {
  with_tool(() => {
    write_file("plant.jsonl", line_for("hot", 1, 3, true))
    marks = "x{marks_of(stretches)}y"
    write_feed("hot", marks)
    whole = run_against("--json hot").stdout
    recent = run_against("--json --since {option_at(since)} hot")
    (periods, runs) =
      (entries_since(whole, "periods", since), entries_since(whole, "not_judged", since))
    expect entries_since(recent.stdout, "periods", 0) == periods
    expect entries_since(recent.stdout, "not_judged", 0) == runs

    judged = marks.bytes[min(since, marks.size)..].count(mark => mark.is_letter())
    expect recent.stdout.contains("\"judged\":{judged},")
    expect recent.exit_code
      == if not periods.is_empty() { 1 } else if runs.is_empty() and judged > 0 { 0 } else { 3 }
  })
}

// A slow model of the runs of missing files, each as its first minute and its number of files.
fn expected_gaps(marks: Str, first_surveyed: Int, until: Int) -> List<(Int, Int)> {
  var gaps = List<(Int, Int)>(), start = 0
  for run in marks.bytes.chunks_by(mark => mark == '.') {
    end = start + run.size
    if run[0] == '.' and first_surveyed < start < until and end < marks.size {
      gaps.push((start, min(end, until) - start))
    }

    start = end
  }

  gaps
}

test "each missing file is listed if it was due before --until, and the feed went on" (
  arrivals: List<(Arrival, Repeats)>,
  since: Minute,
  length: Repeats,
) with scenarios {
  with_tool(() => {
    // An outage comes before each file, so that most times are in one.
    outages = arrivals.first_items(7).map(((next, lost)) => ".".repeat(lost) + next.mark)
    marks = "x{outages.join("")}".replace("+", "a")
    write_feed("hot", marks)
    write_file("plant.jsonl", line_for("hot", 1, 3, true))
    (start, until) = (since % marks.size, since % marks.size + length)
    times = "--since {option_at(start)} --until {option_at(until)}"
    for (result, gaps) in [
      (run_survey("--json {times} hot"), expected_gaps(marks, start, until)),
      (
        run_against("--json {times} hot"),
        expected_gaps(marks, 0, until).filter(((first, files)) => first + files > start),
      ),
    ] {
      report = json.parse(result.stdout)
      expect gaps == report.at("not_judged").items().filter_map(run => {
        if run.at("reason").text() != "missing" { return none }
        some((minute_of(run.at("first")), run.at("files").int()))
      })

      expect gaps.is_empty() or result.exit_code == 3
    }
  })
}

test "a healthy folder is one row, named as it was typed" with scenarios {
  with_tool(() => {
    write_temperatures("hot", "565.1 565.2 565.2 565.2 565.3")
    expect run_survey("--usable hot/") == CommandResult {
      exit_code: 0,
      stdout: "folder,from,to,files\nhot/,2027-01-09 08:00:00,2027-01-09 08:04:00,5\n",
    }
  })
}

test "a freeze is cut out of the usable times" with scenarios {
  with_tool(() => {
    write_temperatures("hot", "565.1 565.2 {"565.3 ".repeat(5)} 565.4 565.5")
    expect run_survey("--usable hot")
      == CommandResult { exit_code: 1, stdout: csv_of([("hot", 0, 2, 3), ("hot", 7, 8, 2)]) }
  })
}

test "a twin is cut out of both folders, which come in the order given" with scenarios {
  with_tool(() => {
    shared = "565.3 565.4 565.5 565.6 565.7 565.7"
    write_temperatures("hot", "565.1 565.2 {shared} 565.7 565.7 565.7 565.8")
    write_temperatures("cold", "290.1 290.2 290.3 {shared} 290.4 290.5 290.6")
    expect run_survey("--usable hot cold") == CommandResult {
      exit_code: 1,
      stdout: csv_of([("hot", 0, 1, 2), ("hot", 11, 11, 1), ("cold", 0, 2, 3), ("cold", 9, 11, 3)]),
    }
  })
}

test "a folder that's frozen throughout has no row, and a name is quoted if it has to be"
    with scenarios {
  with_tool(() => {
    (folder, cell) = each(
      (`tank 2, 6" probe`, `"tank 2, 6"" probe"`),
      ("a,b", `"a,b"`),
      (`6"`, `"6"""`),
      ("a\nb", "\"a\nb\""),
      ("a\rb", "\"a\rb\""),
      ("=tank 2; top", "=tank 2; top"),
    )
    write_temperatures("hot", "565.1 ".repeat(5))
    write_temperatures(folder, "290.1 290.2 290.3")
    expect run_survey("--usable hot '{folder}'")
      == CommandResult { exit_code: 1, stdout: csv_of([(cell, 0, 2, 3)]) }
  })
}

test "an odd file isn't usable" with scenarios {
  with_tool(() => {
    write_temperatures("hot", "565.1 565.2 {"565.3 ".repeat(4)} 56 {"565.3 ".repeat(4)} 565.4")
    expect run_survey("--usable hot")
      == CommandResult { exit_code: 1, stdout: csv_of([("hot", 0, 2, 3), ("hot", 11, 11, 1)]) }

    // From here, the report has no period, since the one before the odd file is over.
    write_file("plant.jsonl", line_for("cold", 1, 3, true))
    write_temperatures("cold", "290.1 {"290.2 ".repeat(4)} 29 290.2 290.3")
    expect run_against("--usable --since 2027-01-09T08:05 cold")
      == CommandResult { exit_code: 0, stdout: csv_of([("cold", 6, 7, 2)]) }
  })
}

test "rows only have files from --since on, even with a baseline" with scenarios {
  with_tool(() => {
    write_file("plant.jsonl", line_for("hot", 1, 3, true) + line_for("cold", 1, 3, true))
    write_temperatures("hot", "565.1 565.2 {"565.3 ".repeat(5)} 565.4 565.5")
    write_temperatures("cold", "290.1 290.2 290.3 290.4 290.5 290.6 290.7 290.8 290.9")
    expect run_against("--usable --since 2027-01-09T08:05 hot cold")
      == CommandResult { exit_code: 1, stdout: csv_of([("hot", 7, 8, 2), ("cold", 5, 8, 4)]) }
    expect run_survey("--usable --since 2027-01-09T08:05 --until 2027-01-09T08:08 cold")
      == CommandResult { exit_code: 0, stdout: csv_of([("cold", 5, 7, 3)]) }
  })
}

test "a folder with a warning gets no row, and the others do" with scenarios {
  with_tool(() => {
    write_temperatures("hot", "565.1 ".repeat(5))
    command = "--usable --settle 0s --field seq"
    stderr = "frozen: no row for hot: WARNING: 08:00:00 isn't masked. "
      + "If it's a timestamp, a freeze would go unseen.\n"
    expect run_command("{command} hot")
      == CommandResult { exit_code: 3, stdout: csv_of([]), stderr }
    for minute in 0..2 {
      write_file("cold/{name_at(minute)}", "seq={minute} temp=290.{minute}\n")
    }

    expect run_command("{command} hot cold")
      == CommandResult { exit_code: 3, stdout: csv_of([("cold", 0, 1, 2)]), stderr }
  })
}

test "a row ends at a file that wasn't judged" with scenarios {
  with_tool(() => {
    write_feed("hot", "ab.cd0e?f/gh")
    wait(5m)
    write_feed("hot", "............i")
    expect run_command("--usable --field time --field seq hot") == CommandResult {
      exit_code: 3,
      stdout: csv_of([
        ("hot", 0, 1, 2),
        ("hot", 3, 4, 2),
        ("hot", 6, 6, 1),
        ("hot", 8, 8, 1),
        ("hot", 10, 11, 2),
      ]),
    }
  })
}

test "two rows in one second are told apart by their fractions" with scenarios {
  sim.set_max_delay(0ms)  // The files' modification times are printed to the millisecond.
  with_tool(() => {
    for index, text in ["a", "b", "", "c"] {
      write_file("fast/{index}", text)
      wait(250ms)
    }

    wait(250ms)
    write_file("slow/0", "a")
    command = "--usable --settle 0s --time modified"
    expect run_command("{command} --every 250ms fast").stdout == """
      folder,from,to,files
      fast,2027-03-01 09:00:00,2027-03-01 09:00:00.250,2
      fast,2027-03-01 09:00:00.750,2027-03-01 09:00:00.750,1

      """
    expect run_command("{command} --every 2s slow").stdout
      .ends_with("slow,2027-03-01 09:00:01,2027-03-01 09:00:01,1\n")
  })
}

test "--usable refuses the other kinds of output" with scenarios {
  with_tool(() => {
    write_temperatures("hot", "565.1 565.2")
    for option in ["--json", "--sample", "--learn"] {
      expect_refusal(run_survey("--usable {option} hot"), "{option} can't be used with --usable")
    }

    expect_refusal(
      run_survey("--usable --json --sample --learn hot"),
      "can't be used with --usable",
    )
  })
}

// A slow model of a folder's rows, from its line of the whole report and the marks that were
// written.
fn expected_rows(folder: Str, line: Str, marks: Str, since: Int) -> List<(Str, Int, Int, Int)> {
  var is_usable =
    List.filled_by(marks.size, minute => minute >= since and marks[minute].is_letter())
  report = json.parse(line)
  for period in report.at("periods").items() {
    (first, last) = (minute_of(period.at("first")), minute_of(period.at("last")))
    is_usable[first..=last].fill(false)
    if period.at("cause").text() is "stuck" | "cycle"
        and marks.get(last + 2) is some(next)
        and marks.bytes[first..=last].has(next) {
      is_usable[last + 1] = false
    }
  }

  var rows = List<(Str, Int, Int, Int)>(), from = 0
  for run in is_usable.chunks_by(usable => usable) {
    if run[0] { rows.push((folder, from, from + run.size - 1, run.size)) }
    from += run.size
  }

  rows
}

test "the rows of generated folders are what the report leaves, and have its exit code" (
  shared: Stretches,
  own: Stretches,
  since: Minute?,
) with scenarios {
  with_tool(() => {
    (hot, cold) = ("x{marks_of(shared)}{marks_of(own).first_bytes(16)}y", "XY{marks_of(shared)}Z")
    write_feed("hot", hot)
    write_feed("cold", cold)
    write_file("plant.jsonl", line_for("hot", 1, 3, true) + line_for("cold", 1, 3, false))
    whole = run_against("--json hot cold").stdout
    rows = expected_rows("hot", whole.lines()[0], hot, since else 0)
      + expected_rows("cold", whole.lines()[1], cold, since else 0)
    option = if since is some(minute) { "--since {option_at(minute)}" } else { "" }
    expect run_against("--usable {option} hot cold") == CommandResult {
      exit_code: run_against("{option} hot cold").exit_code,
      stdout: csv_of(rows),
    }
  })
}
