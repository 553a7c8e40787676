// The command line is tested here, and each of the command's other subjects has a file in command/.
import server/scenarios { CommandResult, run_command, wait }
import ./command/helpers { expect_refusal, run_survey, write_feed }

// Runs the real main on a simulated machine, whose clock starts on 2027-03-01 at 09:00.
pub fn with_tool(scene: fn()) { scenarios.run(main, autostart: false, scene) }

test "a wrong command line or folder exits with 2" with scenarios {
  with_tool(() => {
    write_feed("feed", "abc")
    expect run_survey("feed lost")
      == CommandResult { exit_code: 2, stderr: "frozen: \"lost\": no such file or folder\n" }
    for wrong in [
      "",
      "feed --every 0s",
      "feed --bytes 7-0",
      "feed --field ''",
      "feed --hold-limit 0",
    ] {
      expect run_survey(wrong) is CommandResult { exit_code: 2, stdout: "", .. }
    }
  })
}

test "a folder that's named twice is refused" with scenarios {
  with_tool(() => {
    write_feed("hot", "ab")
    expect_refusal(run_survey("hot ./hot"), "same folder")
  })
}

test "each option reaches the survey" with scenarios {
  with_tool(() => {
    write_feed("short", "xaay")
    expect run_survey("short").exit_code == 0
    expect run_survey("short --hold-limit 1").exit_code == 1
    expect run_survey("short --hold-limit 1 --match '*.csv'").exit_code == 3

    // At this interval, 11 minutes is nearest to the longest delay.
    write_feed("hot", "a....b....c....d....e")
    write_feed("cold", "...........a....b....c....d....e")
    expect run_survey("hot cold --every 5m").exit_code == 1
    expect run_survey("hot cold --every 5m --max-delay 5m").exit_code == 0
  })
}

test "a freeze is reported under the most extreme options" with scenarios {
  with_tool(() => {
    write_feed("hot", "xabcdefffff")
    write_feed("cold", "Xabcdeg")
    wait(5m)
    option = each(
      "--max-delay 200000000h",
      "--max-delay 0s",
      "--longest-cycle {Int.max_value()}",
      "--since 0001-01-01",
      "--until 9999-12-31",
    )
    result = run_survey("hot cold {option}")
    expect result.exit_code == 1 and result.stdout.contains("stuck on one reading")
    expect result.stdout.contains("the same data as cold, at the same time")
    for unjudgeable in [
      "--every 1us",
      "--every 200000000h",
      "--settle 200000000h",
      "--bytes 0-999999999999",
    ] {
      expect run_command("--field time hot cold {unjudgeable}").exit_code == 3
    }
  })
}
