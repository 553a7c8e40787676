// When a report has a WARNING, and what that does to the exit code.
import server/scenarios { CommandResult, run_command, write_file }
import /src/main { with_tool }
import ./helpers {
  clock_at, csv_of, name_at, option_at, quiet_report, run_survey, time_at, write_feed,
}

test "a timestamp that wasn't declared draws a warning, and a sample shows it" with scenarios {
  with_tool(() => {
    write_feed("feed", "aaaa")
    expect run_command("feed --settle 0s --field seq --sample").stdout.ends_with("""
        WARNING: 08:00:00 isn't masked. If it's a timestamp, a freeze would go unseen.
        What's compared of its first file:
          | time=08:00:00 seq=<masked>temp=a

      """)
  })
}

test "a timestamp draws a warning beside another time of day, or if the first file has none"
    with scenarios {
  with_tool(() => {
    for minute in 0..5 {
      (name, seq) = (name_at(minute), "seq={minute}\n")
      calibrated = "calibrated=2026-06-01 08:00:00\n"
      write_file("a/{name}", "{calibrated}time={time_at(minute)}\n{seq}temp=565.1\n")
      write_file("b/{name}", "time={option_at(minute)}+08:00\n{seq}temp=565.2\n")
      write_file("c/{name}", "{seq}temp=565.3\ntime={clock_at(minute)}\n")
    }

    write_file("c/{name_at(0)}", "seq=0\ntemp=565.3\n")
    reports = [("a", "08:00:00"), ("b", "08:00"), ("c", "08:01:00")].map(((folder, time)) => {
      quiet_report(folder, 5)
        + "  WARNING: {time} isn't masked. If it's a timestamp, a freeze would go unseen.\n"
    })

    expect run_command("--settle 0s --field seq a b c")
      == CommandResult { exit_code: 3, stdout: reports.join("\n") }
  })
}

test "a reading after its channel's number isn't taken for a time of day" with scenarios {
  with_tool(() => {
    for minute in 0..6 {
      name = name_at(minute)
      write_file("hot/{name}", "seq:{minute}\nT1:565.0{minute}\n")
      write_file("cold/{name}", "seq={minute} 1:290.0{minute}\n")
      write_file(
        "wall/{name}",
        "seq={minute}\ncalibrated=2026-06-01 08:00:00\ntemp=540.0{minute}\n",
      )
    }

    folders = each("hot", "cold", "hot cold wall")
    expect run_command("--usable --settle 0s --field seq {folders}") == CommandResult {
      exit_code: 0,
      stdout: csv_of(folders.words().map(folder => (folder, 0, 5, 6))),
    }
  })
}

test "a fraction after a comma draws a warning, and the survey exits with 3" with scenarios {
  with_tool(() => {
    for minute in 0..6 {
      time = "{time_at(minute)},{123 + 7 * minute}"
      write_file("a/{name_at(minute)}", "time={time}\ntemp=565.1\n")
    }

    expect run_command("--settle 0s --field time a") == CommandResult {
      exit_code: 3,
      stdout: """
        a: no repetition in the files that were judged
          Judged 6 files between 2027-01-09 08:00:00 and 2027-01-09 08:05:00.
          It changed too seldom to learn what's normal. More than 3 alike count as stuck.
          WARNING: ,123 isn't masked. If it's a timestamp, a freeze would go unseen.

        """,
    }
  })
}

// A file that's added to a healthy feed of one file, and the exit code that the survey then has.
table Addition | file: Str           | text: Str                        | exit_code: u8 {
  healthy      | "20270109_0801.txt" | "time=1 seq=1 temp=B"            | 0
  hidden       | ".notes.txt"        | ""                               | 0
  temporary    | "notes.txt.part"    | ""                               | 0
  excluded     | "README"            | ""                               | 0
  untimed      | "notes.txt"         | ""                               | 3
  unmasked     | "20270109_0759.txt" | "time=1 seq=1 at=07:59 temp=B"   | 3
  fraction     | "20270109_0759.txt" | "time=07:59:00,123 seq=1 temp=B" | 3
}

test "exit code 0 never comes with a warning or a name with no time, and 1 outranks both"
    with scenarios {
  with_tool(() => {
    addition = each(Addition.all)
    write_feed("healthy", "abc")
    write_feed("stuck", "xxxx")
    write_feed("other", "A")
    write_file("other/{addition.file}", addition.text)
    options = "--match '*.txt*' {each("", "--json")}"
    result = run_survey("{options} {each("healthy other", "other healthy")}")
    expect result.exit_code == addition.exit_code
    expect (result.exit_code == 3)
      == (result.stdout.contains("WARNING") or result.stdout.contains("with no time"))
    expect run_survey("{options} other stuck").exit_code == 1
  })
}
