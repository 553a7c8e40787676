// The periods that a survey reports: freezes, cycles, replays and twins.
import json
import server/scenarios { CommandResult, write_file }
import /src/main { with_tool }
import ./helpers { name_at, rising, run_survey, write_feed, write_temperatures }

test "a stuck feed is reported beside a healthy one" with scenarios {
  with_tool(() => {
    write_feed("hot", "abcdefghijkkkkk..kkkk")
    write_feed("cold", "ABC")
    write_file("cold/README", "")
    expect run_survey("hot cold") == CommandResult {
      exit_code: 1,
      stdout: """
        hot: 2 periods not to trust
          Judged 19 files between 2027-01-09 08:00:00 and 2027-01-09 08:20:00.
          A reading normally lasts for up to 1 file. More than 3 alike count as stuck.
          DON'T TRUST 2027-01-09 08:11:00 to 2027-01-09 08:14:00
            why:        stuck on one reading
            files:      20270109_0811.txt to 20270109_0814.txt (4 files)
            last fresh: 20270109_0810.txt at 2027-01-09 08:10:00
            ends:       at a file that wasn't judged
          DON'T TRUST 2027-01-09 08:17:00 to 2027-01-09 08:20:00
            why:        stuck on one reading
            files:      20270109_0817.txt to 20270109_0820.txt (4 files)
            last fresh: 20270109_0810.txt at 2027-01-09 08:10:00
            ends:       not yet, as of the last file that was judged
          NOT JUDGED 2 files from 2027-01-09 08:15:00: missing

        cold: no repetition in the files that were judged
          Judged 3 files between 2027-01-09 08:00:00 and 2027-01-09 08:02:00.
          It changed too seldom to learn what's normal. More than 3 alike count as stuck.
          Ignored 1 name with no time, such as README.

        """,
    }
  })
}

test "every period is reported, with how it ends" with scenarios {
  with_tool(() => {
    write_feed("feed", "xaaaabbbb.cccc")
    expect run_survey("feed").stdout.count("DON'T TRUST") == 3
    periods = json.parse(run_survey("feed --json").stdout)
    var endings = List<Text>()
    for period in periods.at("periods").items() { endings.push(period.at("ending").text()) }
    expect endings == ["changed", "gap", "ongoing"]
  })
}

test "a file that's cut short in a freeze doesn't make the next one fresh" with scenarios {
  with_tool(() => {
    write_temperatures("a", "564.8 564.9 " + "565.1 ".repeat(13))
    write_file("a/{name_at(8)}", "time=08:08:00 seq=13 temp=56")
    expect run_survey("a") == CommandResult {
      exit_code: 1,
      stdout: """
        a: 2 periods not to trust
          Judged 15 files between 2027-01-09 08:00:00 and 2027-01-09 08:14:00.
          It changed too seldom to learn what's normal. More than 3 alike count as stuck.
          DON'T TRUST 2027-01-09 08:03:00 to 2027-01-09 08:07:00
            why:        stuck on one reading
            files:      20270109_0803.txt to 20270109_0807.txt (5 files)
            last fresh: 20270109_0802.txt at 2027-01-09 08:02:00
            ends:       when the next file breaks the pattern
          DON'T TRUST 2027-01-09 08:09:00 to 2027-01-09 08:14:00
            why:        stuck on one reading
            files:      20270109_0809.txt to 20270109_0814.txt (6 files)
            last fresh: 20270109_0802.txt at 2027-01-09 08:02:00
            ends:       not yet, as of the last file that was judged

        """,
    }
  })
}

test "a cycle is reported with its length" with scenarios {
  with_tool(() => {
    write_feed("feed", "xabcabcabc")
    expect run_survey("feed").stdout.contains("why:        going round a cycle of 3 files\n")
    expect run_survey("feed --longest-cycle 2").exit_code == 0
  })
}

test "a stray file in a cycle doesn't make the next turn trusted" with scenarios {
  with_tool(() => {
    turns = "565.1 565.2 565.3 ".repeat(3)
    write_temperatures("a", "564.8 564.9 {turns} 0.0 565.2 565.3 {turns}")
    expect run_survey("a") == CommandResult {
      exit_code: 1,
      stdout: """
        a: 2 periods not to trust
          Judged 23 files between 2027-01-09 08:00:00 and 2027-01-09 08:22:00.
          A reading normally lasts for up to 1 file. More than 3 alike count as stuck.
          DON'T TRUST 2027-01-09 08:05:00 to 2027-01-09 08:10:00
            why:        going round a cycle of 3 files
            files:      20270109_0805.txt to 20270109_0810.txt (6 files)
            last fresh: 20270109_0804.txt at 2027-01-09 08:04:00
            ends:       when the next file breaks the pattern
          DON'T TRUST 2027-01-09 08:12:00 to 2027-01-09 08:22:00
            why:        going round a cycle of 3 files
            files:      20270109_0812.txt to 20270109_0822.txt (11 files)
            last fresh: 20270109_0804.txt at 2027-01-09 08:04:00
            ends:       not yet, as of the last file that was judged

        """,
    }
  })
}

test "a replay is reported with its source" with scenarios {
  with_tool(() => {
    write_feed("feed", "abcdefghijkbcdl")
    expect run_survey("feed").stdout
      .contains("again, from 20270109_0801.txt at 2027-01-09 08:01:00\n")
    report = run_survey("feed --json").stdout
    expect report.contains(`"normal_hold":1,`)
    expect report.contains(`"cause":"replay","same_as":{"name":"20270109_0801.txt",`)
  })
}

test "a loop that's longer than --longest-cycle can still be a replay" with scenarios {
  with_tool(() => {
    write_feed("hot", "stuvwxyzabcabcabcd")
    expect run_survey("--longest-cycle 2 hot") == CommandResult {
      exit_code: 1,
      stdout: """
        hot: 1 period not to trust
          Judged 18 files between 2027-01-09 08:00:00 and 2027-01-09 08:17:00.
          A reading normally lasts for up to 1 file. More than 3 alike count as stuck.
          DON'T TRUST 2027-01-09 08:11:00 to 2027-01-09 08:16:00
            why:        old contents again, from 20270109_0808.txt at 2027-01-09 08:08:00
            files:      20270109_0811.txt to 20270109_0816.txt (6 files)
            last fresh: 20270109_0810.txt at 2027-01-09 08:10:00
            ends:       when the next file breaks the pattern

        """,
    }
  })
}

test "forty readings that come back are a replay in any sensor, and 39 aren't" with scenarios {
  with_tool(() => {
    run = "{rising(10, 15)} {rising(15, 25)} {rising(25, 35)} {rising(35, 45)} {rising(45, 48)}"
    between = rising(70, 72)
    write_temperatures("a", "565.01 {run} 565.49 {between} {run} 565.49 565.80")
    write_temperatures("b", "565.01 {run} {between} {run} 565.80".replace("565", "290"))
    expect run_survey("a b") == CommandResult {
      exit_code: 1,
      stdout: """
        a: 1 period not to trust
          Judged 93 files between 2027-01-09 08:00:00 and 2027-01-09 09:32:00.
          A reading normally lasts for up to 2 files. More than 8 alike count as stuck.
          DON'T TRUST 2027-01-09 08:48:00 to 2027-01-09 09:31:00
            why:        old contents again, from 20270109_0801.txt at 2027-01-09 08:01:00
            files:      20270109_0848.txt to 20270109_0931.txt (44 files)
            last fresh: 20270109_0847.txt at 2027-01-09 08:47:00
            ends:       when the next file breaks the pattern

        b: no repetition in the files that were judged
          Judged 91 files between 2027-01-09 08:00:00 and 2027-01-09 09:30:00.
          A reading normally lasts for up to 2 files. More than 8 alike count as stuck.

        """,
    }
  })
}

test "a folder that receives another's data is reported, and so is the other" with scenarios {
  with_tool(() => {
    write_feed("hot", "xabcdefgh")
    write_feed("cold", "XYZabcdef")
    report = run_survey("hot cold").stdout
    expect report.contains("same data as cold, 120s earlier than there, from its 20270109_0803.txt")
    expect report.contains("same data as hot, 120s later than there, from its 20270109_0801.txt")
    expect run_survey("hot cold --max-delay 1m").exit_code == 0
    expect run_survey("hot cold ./hot")
      == CommandResult { exit_code: 2, stderr: "frozen: \"hot\" and ./hot are the same folder\n" }
  })
}

test "a second copy is listed though it overlaps the first" with scenarios {
  with_tool(() => {
    shared = "{rising(10, 12)} 565.10 {rising(14, 21)} 565.15"
    write_temperatures("a", "{shared} {rising(23, 31)}")
    write_temperatures("b", "{shared} {rising(16, 20)} 290.0 290.1 290.2 290.0")
    expect run_survey("a b") == CommandResult {
      exit_code: 1,
      stdout: """
        a: 2 periods not to trust
          Judged 22 files between 2027-01-09 08:00:00 and 2027-01-09 08:21:00.
          A reading normally lasts for up to 1 file. More than 3 alike count as stuck.
          DON'T TRUST 2027-01-09 08:00:00 to 2027-01-09 08:12:00
            why:        the same data as b, at the same time, from its 20270109_0800.txt
            files:      20270109_0800.txt to 20270109_0812.txt (13 files)
            last fresh: none among the files surveyed
            ends:       when the next file breaks the pattern
          DON'T TRUST 2027-01-09 08:05:00 to 2027-01-09 08:10:00
            why:        the same data as b, 420s earlier than there, from its 20270109_0812.txt
            files:      20270109_0805.txt to 20270109_0810.txt (6 files)
            last fresh: none among the files surveyed
            ends:       when the next file breaks the pattern

        b: 2 periods not to trust
          Judged 22 files between 2027-01-09 08:00:00 and 2027-01-09 08:21:00.
          A reading normally lasts for up to 1 file. More than 3 alike count as stuck.
          DON'T TRUST 2027-01-09 08:00:00 to 2027-01-09 08:12:00
            why:        the same data as a, at the same time, from its 20270109_0800.txt
            files:      20270109_0800.txt to 20270109_0812.txt (13 files)
            last fresh: none among the files surveyed
            ends:       when the next file breaks the pattern
          DON'T TRUST 2027-01-09 08:12:00 to 2027-01-09 08:17:00
            why:        the same data as a, 420s later than there, from its 20270109_0805.txt
            files:      20270109_0812.txt to 20270109_0817.txt (6 files)
            last fresh: none among the files surveyed
            ends:       when the next file breaks the pattern

        """,
    }
  })
}

test "of three folders with the same data, just those within --max-delay are twins" with scenarios {
  with_tool(() => {
    write_feed("a", "abcdef")
    write_feed("b", "XYabcde")
    write_feed("c", "ABCDEabcde")
    expect run_survey("--json --max-delay 2m a b c") == CommandResult {
      exit_code: 1,
      stdout: `{"folder":"a","judged":6,"hold_limit":3,"notes":[],`
        + `"periods":[{"cause":"twin","other_folder":"b",`
        + `"same_as":{"name":"20270109_0802.txt","time":"2027-01-09 08:02:00"},`
        + `"first":{"name":"20270109_0800.txt","time":"2027-01-09 08:00:00"},`
        + `"last":{"name":"20270109_0804.txt","time":"2027-01-09 08:04:00"},"files":5,`
        + `"ending":"changed"}],"not_judged":[]}`
        + "\n"
        + `{"folder":"b","judged":7,"hold_limit":3,"notes":[],`
        + `"periods":[{"cause":"twin","other_folder":"a",`
        + `"same_as":{"name":"20270109_0800.txt","time":"2027-01-09 08:00:00"},`
        + `"first":{"name":"20270109_0802.txt","time":"2027-01-09 08:02:00"},`
        + `"last":{"name":"20270109_0806.txt","time":"2027-01-09 08:06:00"},"files":5,`
        + `"last_fresh":{"name":"20270109_0801.txt","time":"2027-01-09 08:01:00"},`
        + `"ending":"ongoing"}],"not_judged":[]}`
        + "\n"
        + `{"folder":"c","judged":10,"hold_limit":3,"notes":[],"periods":[],"not_judged":[]}`
        + "\n",
    }
  })
}
