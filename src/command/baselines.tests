// Surveys with --baseline.
import server/scenarios { CommandResult, run_command, wait, write_file }
import /src/main { with_tool }
import ./helpers {
  expect_refusal, held, line_for, name_at, run_against, run_survey, time_at, write_reading,
  write_temperatures,
}

test "each folder is judged by its own line of a baseline" with scenarios {
  with_tool(() => {
    write_file(
      "plant.jsonl",
      "{line_for("hot", 1, 3, true)}\n{line_for("spare", 1, 3, true)}"
        + `{"short_replays": false, "hold_limit": 6, "normal_hold": 3, "bytes": [], "lines": [], `
        + `"separator": "comma", "columns": ["time", "n"], "fields": [], "every": "60s", `
        + `"sensor": "cold"}`,
    )
    write_temperatures("live/hot", held(565, [1, 1, 5, 1, 5, 1, 5, 1, 5, 1, 1]))
    for minute in 0..18 {
      row = "{time_at(minute)},{minute},{290 + minute / 6}"
      write_file("live/cold/{name_at(minute)}", "time,n,temp\n{row}\n")
    }

    expect run_against("live/hot live/cold") == CommandResult {
      exit_code: 1,
      stdout: """
        live/hot: 4 periods not to trust
          Judged 27 files between 2027-01-09 08:00:00 and 2027-01-09 08:26:00.
          Baseline: A reading normally lasts for up to 1 file. More than 3 alike count as stuck.
          DON'T TRUST 2027-01-09 08:03:00 to 2027-01-09 08:06:00
            why:        stuck on one reading
            files:      20270109_0803.txt to 20270109_0806.txt (4 files)
            last fresh: 20270109_0802.txt at 2027-01-09 08:02:00
            ends:       when the next file breaks the pattern
          DON'T TRUST 2027-01-09 08:09:00 to 2027-01-09 08:12:00
            why:        stuck on one reading
            files:      20270109_0809.txt to 20270109_0812.txt (4 files)
            last fresh: 20270109_0808.txt at 2027-01-09 08:08:00
            ends:       when the next file breaks the pattern
          DON'T TRUST 2027-01-09 08:15:00 to 2027-01-09 08:18:00
            why:        stuck on one reading
            files:      20270109_0815.txt to 20270109_0818.txt (4 files)
            last fresh: 20270109_0814.txt at 2027-01-09 08:14:00
            ends:       when the next file breaks the pattern
          DON'T TRUST 2027-01-09 08:21:00 to 2027-01-09 08:24:00
            why:        stuck on one reading
            files:      20270109_0821.txt to 20270109_0824.txt (4 files)
            last fresh: 20270109_0820.txt at 2027-01-09 08:20:00
            ends:       when the next file breaks the pattern

        live/cold: no repetition in the files that were judged
          Judged 18 files between 2027-01-09 08:00:00 and 2027-01-09 08:17:00.
          Baseline: A reading normally lasts for up to 3 files. More than 6 alike count as stuck.

        """,
    }

    samples = run_against("live/hot live/cold --sample").stdout
    expect samples.contains("| time=<masked>seq=<masked>temp=565\n")
    expect samples.contains("| <masked>,<masked>,290\n")
  })
}

test "a baseline has short replays sought in files that repeat by chance" with scenarios {
  with_tool(() => {
    write_file("plant.jsonl", line_for("hot", 1, 3, true))
    write_temperatures("hot", "1 2 3 4 5 6 7 8 1 10 11 7 13 14 15 3 4 5 19 20")
    expect run_against("--json hot") == CommandResult {
      exit_code: 1,
      stdout: `{"folder":"hot","judged":20,"normal_hold":1,"hold_limit":3,"notes":[],`
        + `"periods":[{"cause":"replay",`
        + `"same_as":{"name":"20270109_0802.txt","time":"2027-01-09 08:02:00"},`
        + `"first":{"name":"20270109_0815.txt","time":"2027-01-09 08:15:00"},`
        + `"last":{"name":"20270109_0817.txt","time":"2027-01-09 08:17:00"},"files":3,`
        + `"last_fresh":{"name":"20270109_0814.txt","time":"2027-01-09 08:14:00"},`
        + `"ending":"changed"}],"not_judged":[]}`
        + "\n",
    }
  })
}

test "a baseline's interval says which files are missing, and how long they settle" with scenarios {
  with_tool(() => {
    write_file("plant.jsonl", line_for("hot", 1, 3, true, interval: "5m"))
    for minute in [0, 5, 10] { write_reading("hot", minute, "{minute}") }
    wait(4m)
    expect run_command("--baseline plant.jsonl hot").stdout.contains("no file could be judged")
    wait(2m)
    expect run_command("--baseline plant.jsonl hot").exit_code == 0
  })
}

test "what a baseline declares can't be declared again, even as its default" with scenarios {
  with_tool(() => {
    write_file("plant.jsonl", line_for("hot", 1, 3, true))
    write_temperatures("hot", "1 2 3")
    for (option, value) in [
      ("--field", "seq"),
      ("--column", "1"),
      ("--separator", "comma"),
      ("--line", "seq"),
      ("--bytes", "0-7"),
      ("--every", "60s"),
      ("--hold-limit", "3"),
    ] {
      expect_refusal(run_against("hot {option} {value}"), "{option} can't be used with --baseline")
    }
  })
}

test "a baseline that doesn't fit the folders is refused" with scenarios {
  with_tool(() => {
    for folder in ["hot", "cold", "old/hot"] { write_temperatures(folder, "1 2 3") }
    expect_refusal(run_against("hot"), "--baseline can't be read")
    hot = line_for("hot", 1, 3, true)
    for (second, named) in [
      ("", "no line for the sensor cold"),
      (hot, "line 2 of --baseline names the sensor hot again"),
      (line_for("cold", 1, 3, true, interval: "5m"), "hot and cold different intervals"),
      (hot.replace("lines", "line"), "line 2 of --baseline: \"line\": line isn't allowed here"),
      (hot.replace("}", `,"note":""}`), "line 2 of --baseline: \"note\": the name at column"),
      (line_for("cold", 1, 1_440, true), "line 2 of --baseline: \"hold_limit\""),
    ] {
      write_file("plant.jsonl", "{hot}{second}")
      expect_refusal(run_against("hot cold"), named)
    }

    write_file("plant.jsonl", hot)
    expect_refusal(run_against("hot old/hot/"), "two folders have the sensor name hot")
    expect run_survey("hot old/hot").exit_code == 0
  })
}
