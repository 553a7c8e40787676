// Which names are surveyed, and the times in them.
import server/scenarios { CommandResult, run_command, write_file }
import /src/main { with_tool }
import ./helpers { run_survey, spell_time, write_temperatures }

test "a freeze is reported in files that are named by a date and a Unix time" with scenarios {
  with_tool(() => {
    for minute in 0..6 {
      write_file("hot/2027-01-15_{1_800_000_000 + 60 * minute}000.txt", "temp=565.1\n")
    }

    expect run_command("--settle 0s hot") == CommandResult {
      exit_code: 1,
      stdout: """
        hot: 1 period not to trust
          Judged 6 files between 2027-01-15 08:00:00 and 2027-01-15 08:05:00.
          It changed too seldom to learn what's normal. More than 3 alike count as stuck.
          DON'T TRUST 2027-01-15 08:00:00 to 2027-01-15 08:05:00
            why:        stuck on one reading
            files:      2027-01-15_1800000000000.txt to 2027-01-15_1800000300000.txt (6 files)
            last fresh: none among the files surveyed
            ends:       not yet, as of the last file that was judged

        """,
    }
  })
}

test "a long number after a date is a time of day unless it's a Unix time near that date"
    with scenarios {
  with_tool(() => {
    for minute in 0..4 {
      write_file("a/20270116_{1_800_000_000 + 60 * minute}.txt", "temp=565.{minute}\n")
      write_file("b/20270109_180{minute}001234.txt", "temp=290.{minute}\n")
      write_file("c/20270109_180{minute}001234567.txt", "temp=540.{minute}\n")
    }

    expect run_command("--settle 0s --usable a b c") == CommandResult {
      exit_code: 0,
      stdout: """
        folder,from,to,files
        a,2027-01-15 08:00:00,2027-01-15 08:03:00,4
        b,2027-01-09 18:00:00,2027-01-09 18:03:00,4
        c,2027-01-09 18:00:00,2027-01-09 18:03:00,4

        """,
    }
  })
}

test "names that end in .temp are surveyed if the pattern asks for them" with scenarios {
  with_tool(() => {
    for minute in 0..4 {
      name = spell_time("%Y%m%d_%H%M.temp", minute)
      write_file("a/{name}", "seq={minute}\ntemp=565.{minute}\n")
    }

    write_file("a/README", "Hot tank, top.\n")
    write_file("a/.20270109_0804.temp", "seq=4\nte")
    expect run_command("--settle 0s --field seq --match '*.temp' a") == CommandResult {
      exit_code: 0,
      stdout: """
        a: no repetition in the files that were judged
          Judged 4 files between 2027-01-09 08:00:00 and 2027-01-09 08:03:00.
          It changed too seldom to learn what's normal. More than 3 alike count as stuck.
          Ignored 1 name of hidden or temporary files, such as .20270109_0804.temp.

        """,
    }
  })
}

test "a name with no time makes the survey exit with 3" with scenarios {
  with_tool(() => {
    write_temperatures("a", "565.0 565.1 565.2 565.3")
    write_file("a/T_09Jan27_0804.txt", "time=08:04:00 seq=9 temp=565.3\n")
    expect run_survey("a") == CommandResult {
      exit_code: 3,
      stdout: """
        a: no repetition in the files that were judged
          Judged 4 files between 2027-01-09 08:00:00 and 2027-01-09 08:03:00.
          It changed too seldom to learn what's normal. More than 3 alike count as stuck.
          Ignored 1 name with no time, such as T_09Jan27_0804.txt.

        """,
    }
  })
}
