// Learning a baseline with --learn.
import server/scenarios { CommandResult, run_command, write_file }
import /src/main { with_tool }
import ./helpers {
  Repeats, Stretches, expect_refusal, held, line_for, marks_of, name_at, rising, run_against,
  run_survey, write_feed, write_temperatures,
}

test "each folder's baseline is printed as a line" with scenarios {
  with_tool(() => {
    write_temperatures("week/hot", rising(10, 21))
    write_temperatures("week/cold", held(280, [1, 2, 3, 2, 1, 5, 2, 1, 2, 4, 2, 1, 2, 4]))
    expect run_survey("--learn week/hot week/cold/") == CommandResult {
      exit_code: 0,
      stdout: line_for("hot", 1, 3, true) + line_for("cold", 2, 6, false),
    }
  })
}

test "a folder with a period gets no line, and the others do" with scenarios {
  with_tool(() => {
    for (folder, temperatures) in [
      ("cold", held(290, [1, 1, 1, 1, 1, 1, 5, 1, 1, 1, 1, 1, 1])),
      ("hot", rising(10, 21)),
    ] {
      for index, degrees in temperatures.words().list() {
        write_file("{folder}/{name_at(5 * index)}", "time;n;temp\n{5 * index};{index};{degrees}\n")
      }
    }

    layout = "--every 5m --separator semicolon --column time --column 2"
    expect run_command("--learn --settle 0s {layout} cold hot") == CommandResult {
      exit_code: 1,
      stdout: `{"sensor":"hot","every":"300s","fields":[],"columns":["time","2"],`
        + `"separator":"semicolon","lines":[],"bytes":[],"normal_hold":1,"hold_limit":3,`
        + `"short_replays":true}`
        + "\n",
      stderr: "frozen: no line for cold: its first period not to trust is "
        + "2027-01-09 08:35:00 to 2027-01-09 08:50:00: stuck on one reading\n",
    }
  })
}

test "a folder that changed too seldom, or has a warning, gets no line" with scenarios {
  with_tool(() => {
    for minute in 0..10 {
      write_file("cold/{name_at(minute)}", "seq={minute} temp=290.{minute}\n")
    }

    write_feed("hot", "abcdefghijkl")
    expect run_command("--learn --settle 0s --field seq cold hot") == CommandResult {
      exit_code: 3,
      stderr: """
        frozen: no line for cold: it changed too seldom to learn what's normal
        frozen: no line for hot: WARNING: 08:00:00 isn't masked. If it's a timestamp, a freeze would go unseen.

        """,
    }
  })
}

test "unjudged files and ignored names don't matter to learning" with scenarios {
  with_tool(() => {
    write_feed("hot", "abcdef.0?ghijklm")
    write_file("hot/README", "")
    expect run_survey("--learn hot") is CommandResult { exit_code: 0, stderr: "", .. }
  })
}

test "learning refuses the report's options, and two folders with one name" with scenarios {
  with_tool(() => {
    for folder in ["hot", "old/hot"] { write_temperatures(folder, rising(10, 21)) }
    write_file("plant.jsonl", line_for("hot", 1, 3, true))
    for option in ["--baseline plant.jsonl", "--hold-limit 3", "--json", "--sample"] {
      named = "{option.cut(' ').0} can't be used with --learn"
      expect_refusal(run_survey("--learn hot {option}"), named)
    }

    expect_refusal(run_survey("--learn hot old/hot"), "two folders have the sensor name hot")
  })
}

test "the folders that get a line have no period by it, together or alone" (
  first: Stretches,
  second: Stretches,
  usual: Repeats,
) with scenarios {
  with_tool(() => {
    start = "defghijklmno".bytes.map(letter => "{Char(letter)}".repeat(min(usual, 3))).join("")
    write_feed("hot", start + marks_of(first).first_bytes(20))
    write_feed("cold", start.upper_ascii() + marks_of(second).first_bytes(20))
    learned = run_survey("--learn hot cold")
    write_file("plant.jsonl", learned.stdout)
    folders = ["cold", "hot"].filter(folder => learned.stdout.contains(folder))
    expect learned.exit_code == if folders.size == 2 { 0 } else { 1 }
    for folder in folders { expect run_against(folder).exit_code is 0 | 3 }
    if folders.size == 2 { expect run_against("cold hot").exit_code is 0 | 3 }
  })
}
