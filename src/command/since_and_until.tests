// Surveys that are kept to a range of times.
import json
import server/scenarios { CommandResult, write_file }
import /src/main { with_tool }
import ./helpers {
  Arrival, Minute, Repeats, Stretches, held, line_for, marks_of, minute_of, name_at, option_at,
  period_sizes, quiet_report, run_against, run_survey, write_feed, write_temperatures,
}

test "a survey can be kept to a range of times" with scenarios {
  with_tool(() => {
    write_feed("feed", "aaaabcdeeee")
    result = run_survey("feed --since 2027-01-09T08:01 --until '2027-01-09 08:10:00'")
    expect result.exit_code == 0
    expect result.stdout.contains("9 files between 2027-01-09 08:01:00 and 2027-01-09 08:09:00")
    expect run_survey("feed --since 2027-01-10").exit_code == 3
    expect run_survey("feed --since today").exit_code == 2
  })
}

test "what was over before --since isn't listed or counted" with scenarios {
  with_tool(() => {
    write_file("plant.jsonl", line_for("cold", 2, 6, false))
    write_temperatures("cold", held(290, [1, 8, 3, 2, 3, 5, 2]))
    scenarios.remove_file("cold/{name_at(11)}")
    expect run_against("--since 2027-01-09T08:15 cold") == CommandResult {
      exit_code: 0,
      stdout: """
        cold: no repetition in the files that were judged
          Judged 9 files between 2027-01-09 08:15:00 and 2027-01-09 08:23:00.
          Baseline: A reading normally lasts for up to 2 files. More than 6 alike count as stuck.

        """,
    }
  })
}

test "a freeze that began before --since is listed whole" with scenarios {
  with_tool(() => {
    write_file("plant.jsonl", line_for("cold", 2, 6, false))
    write_temperatures("cold", held(290, [1, 8, 2, 1, 9]))
    expect run_against("--since 2027-01-09T08:19 cold") == CommandResult {
      exit_code: 1,
      stdout: """
        cold: 1 period not to trust
          Judged 2 files between 2027-01-09 08:19:00 and 2027-01-09 08:20:00.
          Baseline: A reading normally lasts for up to 2 files. More than 6 alike count as stuck.
          DON'T TRUST 2027-01-09 08:13:00 to 2027-01-09 08:20:00
            why:        stuck on one reading
            files:      20270109_0813.txt to 20270109_0820.txt (8 files)
            last fresh: 20270109_0812.txt at 2027-01-09 08:12:00
            ends:       not yet, as of the last file that was judged

        """,
    }

    expect run_against("--since 2027-01-09T08:21 cold")
      == CommandResult { exit_code: 3, stdout: "cold: no file could be judged\n" }
  })
}

test "one file from --since on is enough to show a freeze over the highest limit" with scenarios {
  with_tool(() => {
    write_file("plant.jsonl", line_for("cold", 288, 1_439, false))
    for minute in 0..1_500 {
      write_file("cold/{1_800_000_000 + 60 * minute}", "time=1 seq=1 temp=290")
    }

    result = run_against("--since 2027-01-16T08:59 --json cold")
    expect result.exit_code == 1 and result.stdout.contains(`"judged":1,`)
    expect period_sizes(result) == [1_441]
  })
}

test "an outage across --since is listed whole, and one that ends there isn't" with scenarios {
  with_tool(() => {
    write_file("plant.jsonl", line_for("hot", 1, 3, true))
    write_feed("hot", "ab...cd")
    expect run_against("--since 2027-01-09T08:04 hot") == CommandResult {
      exit_code: 3,
      stdout: """
        hot: no repetition in the files that were judged
          Judged 2 files between 2027-01-09 08:05:00 and 2027-01-09 08:06:00.
          Baseline: A reading normally lasts for up to 1 file. More than 3 alike count as stuck.
          NOT JUDGED 3 files from 2027-01-09 08:02:00: missing

        """,
    }

    expect run_against("--since 2027-01-09T08:05 hot").exit_code == 0
  })
}

// Returns the JSON of each of a report's periods or unjudged runs whose last file is from `since`
// on.
fn entries_since(report: Str, key: Str, since: Int) -> List<Text> {
  parsed = json.parse(report)
  parsed.at(key).items().filter_map(entry => {
    last = minute_of(entry.at("first")) + entry.at("files").int() - 1
    if last >= since { some(entry.json()) } else { none }
  })
}

test "the report from --since on is the whole report, less what was over by then" (
  stretches: Stretches,
  since: Minute,
) with scenarios {
  with_tool(() => {
    write_file("plant.jsonl", line_for("hot", 1, 3, true))
    marks = "x{marks_of(stretches)}y"
    write_feed("hot", marks)
    whole = run_against("--json hot").stdout
    recent = run_against("--json --since {option_at(since)} hot")
    (periods, runs) =
      (entries_since(whole, "periods", since), entries_since(whole, "not_judged", since))
    expect entries_since(recent.stdout, "periods", 0) == periods
    expect entries_since(recent.stdout, "not_judged", 0) == runs

    judged = marks.bytes[min(since, marks.size)..].count(mark => mark.is_letter())
    expect recent.stdout.contains("\"judged\":{judged},")
    expect recent.exit_code
      == if not periods.is_empty() { 1 } else if runs.is_empty() and judged > 0 { 0 } else { 3 }
  })
}

test "an outage that runs across --until is listed up to it" with scenarios {
  with_tool(() => {
    write_file("plant.jsonl", line_for("hot", 1, 3, true))
    write_feed("hot", "abcdef.......gh")
    expect run_against("--since 2027-01-09T08:04 --until 2027-01-09T08:10 hot") == CommandResult {
      exit_code: 3,
      stdout: """
        hot: no repetition in the files that were judged
          Judged 2 files between 2027-01-09 08:04:00 and 2027-01-09 08:05:00.
          Baseline: A reading normally lasts for up to 1 file. More than 3 alike count as stuck.
          NOT JUDGED 4 files from 2027-01-09 08:06:00: missing

        """,
    }
  })
}

test "files are missing before --until only if they were due by then, and the feed went on"
    with scenarios {
  with_tool(() => {
    write_feed("hot", "abcccc..c")
    write_feed("stopped", "ABCDEF")
    write_feed("later", "GHIJKLMN...O")
    hot = """
      hot: 1 period not to trust
        Judged 6 files between 2027-01-09 08:00:00 and 2027-01-09 08:05:00.
        It changed too seldom to learn what's normal. More than 3 alike count as stuck.
        DON'T TRUST 2027-01-09 08:03:00 to 2027-01-09 08:05:00
          why:        stuck on one reading
          files:      20270109_0803.txt to 20270109_0805.txt (3 files)
          last fresh: 20270109_0802.txt at 2027-01-09 08:02:00
          ends:       at a file that wasn't judged
        NOT JUDGED 2 files from 2027-01-09 08:06:00: missing

      """
    expect run_survey("--until 2027-01-09T08:08 hot stopped later") == CommandResult {
      exit_code: 1,
      stdout: "{hot}\n{quiet_report("stopped", 6)}\n{quiet_report("later", 8)}",
    }
  })
}

test "in JSON, a period before an outage at --until ends at a gap" with scenarios {
  with_tool(() => {
    write_feed("hot", "xababab...y")
    write_file("hot/README", "Hot tank, top.\n")
    expect run_survey("--json --until 2027-01-09T08:09 hot") == CommandResult {
      exit_code: 1,
      stdout: `{"folder":"hot","judged":7,"hold_limit":3,`
        + `"notes":["Ignored 1 name with no time, such as README."],`
        + `"periods":[{"cause":"cycle","cycle_length":2,`
        + `"first":{"name":"20270109_0803.txt","time":"2027-01-09 08:03:00"},`
        + `"last":{"name":"20270109_0806.txt","time":"2027-01-09 08:06:00"},"files":4,`
        + `"last_fresh":{"name":"20270109_0802.txt","time":"2027-01-09 08:02:00"},`
        + `"ending":"gap"}],`
        + `"not_judged":[{"first":{"time":"2027-01-09 08:07:00"},"files":2,"reason":"missing"}]}`
        + "\n",
    }
  })
}

// A slow model of the runs of missing files, each as its first minute and its number of files.
fn expected_outages(marks: Str, first_surveyed: Int, until: Int) -> List<(Int, Int)> {
  var outages = List<(Int, Int)>(), start = 0
  for run in marks.bytes.chunks_by(mark => mark == '.') {
    end = start + run.size
    if run[0] == '.' and first_surveyed < start < until and end < marks.size {
      outages.push((start, min(end, until) - start))
    }

    start = end
  }

  outages
}

test "each missing file is listed if it was due before --until, and the feed went on" (
  arrivals: List<(Arrival, Repeats)>,
  since: Minute,
  length: Repeats,
) with scenarios {
  with_tool(() => {
    // An outage comes before each file, so that most times are in one.
    stretches = arrivals.first_items(7).map(((next, lost)) => ".".repeat(lost) + next.mark)
    marks = "x{stretches.join("")}".replace("+", "a")
    write_feed("hot", marks)
    write_file("plant.jsonl", line_for("hot", 1, 3, true))
    (start, until) = (since % marks.size, since % marks.size + length)
    times = "--since {option_at(start)} --until {option_at(until)}"
    for (result, outages) in [
      (run_survey("--json {times} hot"), expected_outages(marks, start, until)),
      (
        run_against("--json {times} hot"),
        expected_outages(marks, 0, until).filter(((first, files)) => first + files > start),
      ),
    ] {
      report = json.parse(result.stdout)
      expect outages == report.at("not_judged").items().filter_map(run => {
        if run.at("reason").text() != "missing" { return none }
        some((minute_of(run.at("first")), run.at("files").int()))
      })

      expect outages.is_empty() or result.exit_code == 3
    }
  })
}
