// The report as a whole, in text and in JSON.
import json
import server/scenarios { run_command, wait, write_file }
import /src/main { with_tool }
import ./helpers { Stretches, marks_of, minute_of, name_at, run_survey, write_feed }

test "the report can be JSON" with scenarios {
  with_tool(() => {
    write_feed("hot", "xababay.z")
    write_feed("cold", "Xababa")
    result = run_survey("hot cold --json")
    expect result.exit_code == 1 and result.stdout.lines().size == 2
    expect result.stdout.lines()[0]
      == `{"folder":"hot","judged":8,"hold_limit":3,"notes":[],`
        + `"periods":[{"cause":"twin","other_folder":"cold",`
        + `"same_as":{"name":"20270109_0801.txt","time":"2027-01-09 08:01:00"},`
        + `"first":{"name":"20270109_0801.txt","time":"2027-01-09 08:01:00"},`
        + `"last":{"name":"20270109_0805.txt","time":"2027-01-09 08:05:00"},`
        + `"files":5,"ending":"changed"},{"cause":"cycle","cycle_length":2,`
        + `"first":{"name":"20270109_0803.txt","time":"2027-01-09 08:03:00"},`
        + `"last":{"name":"20270109_0805.txt","time":"2027-01-09 08:05:00"},`
        + `"files":3,"ending":"changed"}],`
        + `"not_judged":[{"first":{"time":"2027-01-09 08:07:00"},"files":1,"reason":"missing"}]}`

    write_feed("stuck", "xaaaa")
    expect run_survey("stuck --json").stdout.contains(`"last_fresh":{"name":"20270109_0801.txt",`)
  })
}

test "a name can't add a line to the report" with scenarios {
  with_tool(() => {
    write_file("feed/a\nb\u{1b}", "")
    expect run_survey("feed").stdout.ends_with("such as a\u{fffd}b\u{fffd}.\n")
  })
}

// Checks NOTES.md's rules 1, 2, 4, 5 and 6 on one line of a report, against the marks that were
// written.
fn check_report(line: Str, marks: Str, other_marks: Str) {
  report = json.parse(line)
  var is_distrusted = List.filled(marks.size, false), fresh = List<Int>()
  for period in report.at("periods").items() {
    (start, end) = (minute_of(period.at("first")), minute_of(period.at("last")) + 1)
    expect period.at("first").at("name").text() == name_at(start)
    expect period.at("files").int() == end - start
    expect marks.bytes[start..end].all(mark => mark.is_letter())
    is_distrusted[start..end].fill(true)
    match period.at("cause").text() {
      "stuck" => expect marks.bytes[start..end].all(mark => mark == marks[start])
      "cycle" => {
        length = period.at("cycle_length").int()
        expect marks[start + length..end] == marks[start..end - length]
      }
      "replay" => expect marks[minute_of(period.at("same_as"))] == marks[start]
      else => expect other_marks[minute_of(period.at("same_as"))..].starts_with(marks[start..end])
    }

    if period.at("last_fresh").has_value() {
      fresh.push(minute_of(period.at("last_fresh")))
      expect fresh[fresh.size - 1] < start
    }
  }

  expect fresh.all(minute => marks[minute].is_letter() and not is_distrusted[minute])

  limit = report.at("hold_limit").int()
  for start in 0..marks.size - limit {
    if marks[start].is_letter()
        and marks.bytes[start..=start + limit].all(mark => mark == marks[start]) {
      expect not is_distrusted[start + 1..=start + limit].has(false)
    }
  }

  var is_listed = List.filled(marks.size, false)
  for run in report.at("not_judged").items() {
    is_listed[minute_of(run.at("first"))..][..run.at("files").int()].fill(true)
  }

  expect is_listed == marks.bytes.map(mark => not mark.is_letter())
}

test "the report on generated folders is true of their files" (shared: Stretches, own: Stretches)
    with scenarios {
  with_tool(() => {
    feeds = [
      ("hot", "x{marks_of(shared)}{marks_of(own).first_bytes(16)}y"),
      ("cold", "XY{marks_of(shared)}Z"),
    ]
    for (folder, marks) in feeds { write_feed(folder, marks) }
    wait(5m)
    for (folder, marks) in feeds {
      write_feed(
        folder,
        marks.bytes.map(mark => if mark == '+' { u8('a') } else { '.' }).utf8_lossy(),
      )
    }

    result = run_command("--field time --field seq --json hot cold")
    [hot, cold] = result.stdout.lines() else panic("there's a line for each folder")
    check_report(hot, feeds[0].1, feeds[1].1)
    check_report(cold, feeds[1].1, feeds[0].1)
    text = run_command("--field time --field seq hot cold").stdout
    expect text.count("DON'T TRUST") == result.stdout.count(`"cause"`)
    expect text.count("NOT JUDGED") == result.stdout.count(`"reason"`)
    is_whole = feeds[0].1.bytes.all(mark => mark.is_letter())
      and feeds[1].1.bytes.all(mark => mark.is_letter())
    expect result.exit_code
      == if result.stdout.contains(`"cause"`) { 1 } else if is_whole { 0 } else { 3 }
  })
}
