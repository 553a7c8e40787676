// The options that declare masks.
import server/scenarios { CommandResult, run_command, write_file }
import /src/main { with_tool }
import ./helpers { csv_of, name_at, spell_time, time_at }

test "each kind of mask can be declared" with scenarios {
  with_tool(() => {
    for minute in 0..4 {
      write_file(
        "feed/{name_at(minute)}",
        "{minute}!\nAt {minute} past\nn;t;m\n{minute};5;{minute}",
      )
    }

    masks = "--bytes 0-0 --line At --separator semicolon --column n"
    expect run_command("feed --settle 0s {masks}").exit_code == 0
    expect run_command("feed --settle 0s {masks} --column 3").exit_code == 1
  })
}

test "a sample shows where a range of bytes and the rest of a line were masked" with scenarios {
  with_tool(() => {
    for minute in 0..4 {
      saved = spell_time("%-I:%M %p, %A", minute)
      text = "{(98 + minute).zero_pad(4)}\nSaved at {saved}\ntemp=565.1\n"
      write_file("hot/{name_at(minute)}", text)
    }

    expect run_command("--settle 0s --bytes 0-3 --line 'Saved at' --sample hot") == CommandResult {
      exit_code: 1,
      stdout: """
        hot: 1 period not to trust
          Judged 4 files between 2027-01-09 08:00:00 and 2027-01-09 08:03:00.
          It changed too seldom to learn what's normal. More than 3 alike count as stuck.
          What's compared of its first file:
            | <masked>
            | Saved at<masked>
            | temp=565.1
          DON'T TRUST 2027-01-09 08:00:00 to 2027-01-09 08:03:00
            why:        stuck on one reading
            files:      20270109_0800.txt to 20270109_0803.txt (4 files)
            last fresh: none among the files surveyed
            ends:       not yet, as of the last file that was judged

        """,
    }
  })
}

test "one field is masked in JSON and in XML, and --hold-limit holds for both" with scenarios {
  with_tool(() => {
    for minute, degrees in "565.0 565.1 565.1 565.1 565.2".words().list() {
      text = "\{\"time\": \"{time_at(minute)}\", \"temp\": {degrees}}\n"
      write_file("hot/{name_at(minute)}", text)
    }

    for minute, degrees in "290.0 290.1 290.1 290.2".words().list() {
      text = "<r><time>{time_at(minute)}</time><temp>{degrees}</temp></r>\n"
      write_file("cold/{name_at(minute)}", text)
    }

    expect run_command("--settle 0s --field time --hold-limit 2 hot cold") == CommandResult {
      exit_code: 1,
      stdout: """
        hot: 1 period not to trust
          Judged 5 files between 2027-01-09 08:00:00 and 2027-01-09 08:04:00.
          It changed too seldom to learn what's normal. More than 2 alike count as stuck.
          DON'T TRUST 2027-01-09 08:02:00 to 2027-01-09 08:03:00
            why:        stuck on one reading
            files:      20270109_0802.txt to 20270109_0803.txt (2 files)
            last fresh: 20270109_0801.txt at 2027-01-09 08:01:00
            ends:       when the next file breaks the pattern

        cold: no repetition in the files that were judged
          Judged 4 files between 2027-01-09 08:00:00 and 2027-01-09 08:03:00.
          It changed too seldom to learn what's normal. More than 2 alike count as stuck.

        """,
    }
  })
}

test "a table with a mark before its headings and a unit after its reading isn't judged"
    with scenarios {
  with_tool(() => {
    for minute in 0..8 {
      write_file("a/{name_at(minute)}", "# time temp\n{1_799_481_600 + 60 * minute} 565.1 C\n")
    }

    expect run_command("--settle 0s --column time --separator space a") == CommandResult {
      exit_code: 3,
      stdout: """
        a: no file could be judged
          NOT JUDGED 8 files from 2027-01-09 08:00:00 (20270109_0800.txt): has no column that lines up with the heading 'time'

        """,
    }
  })
}

test "a freeze is reported though its masked column is left-aligned" with scenarios {
  with_tool(() => {
    for minute, fraction in "134 85 764 2 495 45 652 789".words().list() {
      time = "{1_799_481_600 + 60 * minute}.{fraction}"
      write_file("hot/{name_at(minute)}", "{"time".pad_end(20)}temp\n{time.pad_end(20)}565.10\n")
    }

    expect run_command("--settle 0s --column time --separator space hot") == CommandResult {
      exit_code: 1,
      stdout: """
        hot: 1 period not to trust
          Judged 8 files between 2027-01-09 08:00:00 and 2027-01-09 08:07:00.
          It changed too seldom to learn what's normal. More than 3 alike count as stuck.
          DON'T TRUST 2027-01-09 08:00:00 to 2027-01-09 08:07:00
            why:        stuck on one reading
            files:      20270109_0800.txt to 20270109_0807.txt (8 files)
            last fresh: none among the files surveyed
            ends:       not yet, as of the last file that was judged

        """,
    }
  })
}

test "a counter that grows into its padding doesn't make a frozen file usable" with scenarios {
  with_tool(() => {
    for minute in 0..10 {
      counter = "{94 + minute}"
      write_file("hot/{name_at(minute)}", "565.{min(minute, 2)} {counter.pad_end(3)}\n")
      write_file("cold/{name_at(minute)}", "290.{minute} {counter.pad_end(7)}C\n")
    }

    expect run_command("--settle 0s --usable --column 2 --separator space hot cold")
      == CommandResult { exit_code: 1, stdout: csv_of([("hot", 0, 2, 3), ("cold", 0, 9, 10)]) }
  })
}

// In tenths of a degree, 259.2 is a newline and a space.
test "a binary feed's freeze is reported though its reading looks blank" with scenarios {
  with_tool(() => {
    for minute in 0..4 {
      write_file("feed/{name_at(minute)}", [u8(minute), 0x0a, 0x20])
    }

    expect run_command("feed --settle 0s --bytes 0-0").exit_code == 1
  })
}
