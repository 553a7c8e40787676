// What the tests of the whole command share. Each runs inside main.tests' `with_tool`.
import json
import time
import zone
import server/scenarios { CommandResult, run_command, write_file }

// Times

// The tests give a time as its number of minutes after this one, which is 2027-01-09 08:00.
const origin = Moment.from_seconds(1_799_481_600)

pub fn spell_time(pattern: Str, minute: Int) -> Text { zone.format(pattern, origin + minute * 1m) }

pub fn name_at(minute: Int) -> Text { spell_time("%Y%m%d_%H%M.txt", minute) }

pub fn time_at(minute: Int) -> Text { spell_time("%Y-%m-%d %H:%M:%S", minute) }

pub fn clock_at(minute: Int) -> Text { spell_time("%H:%M:%S", minute) }

// Returns the time as it's given to --since or --until.
pub fn option_at(minute: Int) -> Text { spell_time("%Y-%m-%dT%H:%M", minute) }

// Writing folders and baselines

// Writes a file in the format that `run_survey` masks, and that `line_for` declares.
pub fn write_reading(folder: Str, minute: Int, reading: Str) {
  text = "time={clock_at(minute)} seq={minute + 5} temp={reading}\n"
  write_file("{folder}/{name_at(minute)}", text)
}

// Writes a file for each minute from 08:00, with the next of these words as its reading.
pub fn write_temperatures(folder: Str, temperatures: Str) {
  for minute, degrees in temperatures.words().list() { write_reading(folder, minute, degrees) }
}

// The same, with a mark for each minute. A letter is a reading, 0 is an empty file, ? is one with
// no time field, and / is a folder. Any other mark, such as a dot, writes nothing.
pub fn write_feed(folder: Str, marks: Str) {
  for minute, mark in marks.bytes {
    path = "{folder}/{name_at(minute)}"
    match mark {
      '0' => write_file(path, "")
      '?' => write_file(path, "seq=1 temp=a\n")
      '/' => write_file("{path}/inner", "")
      else => if mark.is_letter() { write_reading(folder, minute, "{Char(mark)}") }
    }
  }
}

// Returns the temperatures from 565.FIRST to 565.LAST, a hundredth of a degree apart.
pub fn rising(first: Int, last: Int) -> Text {
  List.filled_by(last - first + 1, at => "565.{first + at} ").join("")
}

// Returns temperatures that rise from `first` by a degree at a time, and last this many files each.
pub fn held(first: Int, holds: [Size]) -> Text {
  List.filled_by(holds.size, at => "{first + at} ".repeat(holds[at])).join("")
}

// Returns a baseline's line for a sensor whose files `write_reading` wrote.
pub fn line_for(
  sensor: Str,
  normal_hold: Int,
  hold_limit: Int,
  short_replays: Bool,
  interval: Str = "60s",
) -> Text {
  "\{\"sensor\":\"{sensor}\",\"every\":\"{interval}\","
    + `"fields":["time","seq"],"columns":[],"separator":"comma","lines":[],"bytes":[],`
    + "\"normal_hold\":{normal_hold},\"hold_limit\":{hold_limit},"
    + "\"short_replays\":{short_replays}}\n"
}

// Generating folders

// What a generated feed has at one minute. Only a letter can be judged.
pub table Arrival | mark: Str {
  a               | "a"
  b               | "b"
  c               | "c"
  missing         | "."
  empty           | "0"
  unstamped       | "?"
  folder          | "/"
  unfinished      | "+"
}

pub type Repeats = Size where 1 <= it <= 5
pub type Stretches = List<(Arrival, Arrival, Repeats)> where it.size <= 4
pub type Minute = Size where it <= 44

pub fn marks_of(stretches: Stretches) -> Text {
  stretches.map(((first, second, repeats)) => "{first.mark}{second.mark}".repeat(repeats)).join("")
}

// Running the command

pub fn run_survey(arguments: Str) -> CommandResult {
  run_command("--field time --field seq --settle 0s {arguments}")
}

// Surveys with the baseline in plant.jsonl.
pub fn run_against(arguments: Str) -> CommandResult {
  run_command("--baseline plant.jsonl --settle 0s {arguments}")
}

// Reading what it prints

// Returns the report on a folder whose files from 08:00 on were all judged, and have no period.
pub fn quiet_report(folder: Str, files: Int) -> Text {
  """
    {folder}: no repetition in the files that were judged
      Judged {files} files between {time_at(0)} and {time_at(files - 1)}.
      It changed too seldom to learn what's normal. More than 3 alike count as stuck.

    """
}

// Returns the CSV for rows that each have a folder, two minutes after 08:00 and a number of files.
pub fn csv_of(rows: [(Str, Int, Int, Int)]) -> Text {
  lines =
    rows.map(((folder, from, to, files)) => "{folder},{time_at(from)},{time_at(to)},{files}\n")
  "folder,from,to,files\n{lines.join("")}"
}

// Returns the minute of a file in a JSON report.
pub fn minute_of(file: json.Node) -> Int {
  written = file.at("time").text()
  moment = time.parse("{written.replace(" ", "T")}Z") else panic("it's a time")
  (moment - origin) / 1m
}

// Returns the number of files in each of the first feed's periods.
pub fn period_sizes(result: CommandResult) -> List<Int> {
  report = json.parse(result.stdout)
  var sizes = List<Int>()
  for period in report.at("periods").items() { sizes.push(period.at("files").int()) }
  sizes
}

pub fn expect_refusal(result: CommandResult, named: Str) {
  expect result is CommandResult { exit_code: 2, stdout: "", .. }
  expect result.stderr.lines().size == 1 and result.stderr.contains(named)
}
