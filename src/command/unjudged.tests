// Files that can't be judged, above all those that are written while the survey runs.
import sim
import unix { FileControl, FileInfo }
import server/scenarios { CommandResult, main_host, run_command, wait, write_file }
import /src/main { with_tool }
import ./helpers { name_at, period_sizes, run_survey, write_feed }

test "a survey that found nothing, but couldn't judge everything, exits with 3" with scenarios {
  with_tool(() => {
    write_feed("whole", "abcd")
    write_feed("holed", "AB.D")
    write_file("bare/.keep", "")
    expect run_survey("whole").exit_code == 0
    expect run_survey("whole holed").exit_code == 3
    expect run_survey("whole bare").exit_code == 3

    mistyped = run_survey("whole --field sqe")
    expect mistyped == CommandResult {
      exit_code: 3,
      stdout: """
        whole: no file could be judged
          NOT JUDGED 4 files from 2027-01-09 08:00:00 (20270109_0800.txt): has no field 'sqe'

        """,
    }
  })
}

test "the report gives each reason for leaving a file out" with scenarios {
  with_tool(() => {
    write_feed("feed", "a0?/bc")
    write_file("feed/20270109_080510.txt", "time=1 seq=1 temp=d")
    write_file("feed/{name_at(6)}.part", "time=1 seq=1 temp=d")
    expect run_survey("feed") == CommandResult {
      exit_code: 3,
      stdout: """
        feed: no repetition in the files that were judged
          Judged 2 files between 2027-01-09 08:00:00 and 2027-01-09 08:05:10.
          It changed too seldom to learn what's normal. More than 3 alike count as stuck.
          Ignored 1 name of hidden or temporary files, such as 20270109_0806.txt.part.
          NOT JUDGED 1 file from 2027-01-09 08:01:00 (20270109_0801.txt): empty, apart from any masked fields
          NOT JUDGED 1 file from 2027-01-09 08:02:00 (20270109_0802.txt): has no field 'time'
          NOT JUDGED 1 file from 2027-01-09 08:03:00 (20270109_0803.txt): can't be read: it's a folder
          NOT JUDGED 2 files from 2027-01-09 08:05:00 (20270109_0805.txt): less than half an interval from another file (see --every and --match)

        """,
    }
  })
}

test "a missing file is listed between the others that aren't judged, with no name" with scenarios {
  with_tool(() => {
    write_feed("hot", "a0./.bcd")
    write_file("hot/{name_at(2)}", "time=08:02:00 temp=a\n")
    write_file("hot/20270109_080620.txt", "time=08:06:20 seq=11 temp=e\n")
    write_file("hot/{name_at(8)}.part", "time=08:08:00 seq=13\n")
    expect run_survey("hot") == CommandResult {
      exit_code: 3,
      stdout: """
        hot: no repetition in the files that were judged
          Judged 3 files between 2027-01-09 08:00:00 and 2027-01-09 08:07:00.
          It changed too seldom to learn what's normal. More than 3 alike count as stuck.
          Ignored 1 name of hidden or temporary files, such as 20270109_0808.txt.part.
          NOT JUDGED 1 file from 2027-01-09 08:01:00 (20270109_0801.txt): empty, apart from any masked fields
          NOT JUDGED 1 file from 2027-01-09 08:02:00 (20270109_0802.txt): has no field 'seq'
          NOT JUDGED 1 file from 2027-01-09 08:03:00 (20270109_0803.txt): can't be read: it's a folder
          NOT JUDGED 1 file from 2027-01-09 08:04:00: missing
          NOT JUDGED 2 files from 2027-01-09 08:06:00 (20270109_0806.txt): less than half an interval from another file (see --every and --match)

        """,
    }
  })
}

test "a failing disk never makes a frozen feed look healthy" with scenarios {
  with_tool(() => {
    write_feed("feed", "aaaa")
    call = each(0..=50)
    main_host().edit_disk(disk => { disk.failing_calls = [call] })
    result = run_survey("feed")
    match result.exit_code {
      1 => expect result.stdout.contains("(4 files)") and not result.stdout.contains("NOT JUDGED")
      2 => expect result.stdout.is_empty() and result.stderr.contains("feed")
      else => expect result.exit_code == 3 and result.stdout.contains("can't be read")
    }

    if call == 50 {
      expect main_host().edit_disk(disk => disk.failing_calls.size) == 1
    }
  })
}

test "a file has to be a whole interval old" with scenarios {
  with_tool(() => {
    write_feed("feed", "a")
    wait(59s)
    expect run_command("feed").stdout.contains("still being written")
    wait(2s)
    expect run_command("feed").exit_code == 0
  })
}

test "only the newest files of a healthy feed are still being written" with scenarios {
  with_tool(() => {
    write_feed("live", "abcd")
    write_feed("rewritten", "abcd")
    write_feed("flooded", "abcd")
    wait(2m)
    write_feed("live", "....dd")
    write_feed("rewritten", ".b")
    write_feed("flooded", "....efg")
    expect run_command("--field time live").exit_code == 0
    expect run_command("--field time live").stdout.contains("2 files from 2027-01-09 08:04:00")
    expect run_command("--field time rewritten").exit_code == 3
    expect run_command("--field time flooded").exit_code == 3
    expect run_command("--field time flooded --settle 100s --every 45s").exit_code == 0
  })
}

fn write_second(folder: Str, second: Int) {
  write_file("{folder}/{1_800_000_000 + second}", "{folder} {second}")
}

// Surveys a finished folder and then a live one, which gets a file a second. The survey is held up
// for five of those at this file operation. Returns none if it ends before that operation.
fn held_up_survey(operation: Int) -> CommandResult? {
  for folder in ["finished", "live"] { write_second(folder, 0) }
  wait(2s)
  (result, held_up) = sim.pause_at_file_operation(
    operation,
    1m,
    () => run_command("--every 1s finished live"),
    _ => {
      for second in 1..=5 {
        wait(1s)
        write_second("live", second)
      }
    },
  )

  if held_up is none { none } else { result }
}

test "files that arrive while an earlier folder is read are judged" with scenarios {
  with_tool(() => {
    result = held_up_survey(15) else panic("the survey has that many operations")
    expect result.exit_code == 0 and result.stdout.contains("Judged 5 files")
  })
}

test "a healthy live feed is healthy wherever the survey is held up" with scenarios {
  with_tool(() => {
    operation = each(1..=45)
    result = held_up_survey(operation)
    if operation == 45 { expect result is none }  // So no operation was left out.
    if result is some(held_up) { expect held_up.exit_code == 0 }
  })
}

// Unlike the scenario's `remove_file`, this leaves the bytes to whoever has the file open.
fn unlink_in_feed(name: Str) {
  main_host().edit_disk(disk => {
    with Disk, FileInfo, FileControl = edit disk {
      :ok(folder) = FileInfo.open_parent("feed/{name}", :manage) else panic("the folder exists")
      expect FileControl.remove_in(folder, name) is :done
    }
  })
}

table Meddling | reasons: List<Text> {
  rewrite      | ["still being written"]
  remove       | ["missing", "can't be read: no such file or folder", "still being written"]
}

test "a file that changes during the survey is judged as it was, or ends the stretch"
    with scenarios {
  with_tool(() => {
    write_feed("feed", "aaaaaaaaa")
    wait(5m)
    (meddling, operation) = (each(Meddling.all), each(1..=130))
    (result, meddled) = sim.pause_at_file_operation(
      operation,
      1m,
      () => run_command("feed --field time --field seq --json"),
      _ => match meddling {
        :rewrite => write_file("feed/{name_at(4)}", "time=08:04:00 seq=9 temp=")
        :remove => unlink_in_feed(name_at(4))
      },
    )

    if operation == 130 { expect meddled is none }  // So no operation was left out.
    if period_sizes(result) == [9] {
      expect result.stdout.contains(`"not_judged":[]`)
    } else {
      expect period_sizes(result) == [4, 4]
      expect meddling.reasons.any(
        reason => result.stdout.contains("\"files\":1,\"reason\":\"{reason}\"")
      )
    }
  })
}
