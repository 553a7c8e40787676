// frozen [OPTIONS] FOLDER...
import cli
import file_details
import io
import system
import ./baselines { Line }
import ./catalog { Catalog }
import ./csv_report
import ./feeds { Feed, Plan }
import ./json_report
import ./learning
import ./options { Format, Options }
import ./report
import ./statuses { Status }
import ./survey { Rules, Verdict }
import ./timeline { Interval }

// The survey never changes a file or a folder.
claim never uses files except [files.read]

data SameFolder { first: Text, second: Text }

SameFolder is Shown {
  fn text(self) -> LogLine { "{@first} and {@second} are the same folder" }
}

// A folder that's named twice would be reported as a copy of itself.
fn check_distinct(folders: [io.Folder]) {
  var names = Map<(Int, Int), Text>()
  for folder in folders {
    metadata = file_details.metadata_of(folder)
    if names.get((metadata.device, metadata.inode)) is some(earlier) {
      fail SameFolder { first: earlier, second: folder.name }
    }

    names[(metadata.device, metadata.inode)] = folder.name
  }
}

// Returns a plan for each folder. They all have one interval.
fn plans_for(options: Options) -> List<Plan> {
  claim if succeeds {
    result.size == options.folders.size and every plan in result {
      plan.interval == result[0].interval and (plan.baseline is none) == (options.baseline is none)
    }
  }

  sensors = options.folders.map(folder => baselines.sensor_name(folder.text()))
  if options.output() is :baseline or options.baseline is not none {
    baselines.check_names(sensors)
  }

  file = options.baseline else return options.folders.map(_ => options.plan(options.layout(), none))
  saved = io.read(file.path()) catch e { fail baselines.Problem.unreadable(e) }
  baselines.lines_for(sensors, saved).map(line => options.plan(line.layout, line.baseline))
}

fn read_feeds(options: Options, plans: [Plan]) -> List<Feed> {
  require plans.size == options.folders.size
  claim if succeeds {
    result.size == options.folders.size and every index, feed in result {
      timeline.marks_all_missing(feed.slots, plans[index].interval)
        and feed.baseline == plans[index].baseline
        and feed.slots.map(slot => slot.time).is_sorted()
    }
  }

  folders = options.folders.map(named => io.Folder.open_to_read(named.path()))
  check_distinct(folders)
  var catalog = Catalog.new(), read = List<Feed>()
  for index, folder in folders {
    read.push(feeds.read(folder, options.folders[index].text(), plans[index], edit catalog))
  }

  read
}

fn print_verdicts(surveyed: [Feed], verdicts: [Verdict], format: Format, interval: Interval) {
  output = match format {
    :report(shows_sample) => List
      .filled_by(surveyed.size, at => report.text(surveyed[at], verdicts[at], shows_sample))
      .join("\n")
      .into_bytes()
    :json => List
      .filled_by(surveyed.size, at => json_report.text(surveyed[at], verdicts[at]))
      .join("")
      .into_bytes()
    :usable_times => {
      log_warnings(surveyed)
      csv_report.bytes(surveyed, verdicts, interval)
    }
  }

  io.write_stdout(output)
}

// The rows have no place for a warning, so it goes to standard error.
fn log_warnings(surveyed: [Feed]) {
  for feed in surveyed {
    for warning in feed.warnings {
      refusal = "no row for {feed.folder}: {report.warning_text(warning)}"
      Log.line("frozen: {system.unquoted_line(refusal)}")
    }
  }
}

// Prints a line for each folder that gets one, and says why each of the others doesn't.
fn print_baseline(take surveyed: List<Feed>, options: Options, rules: Rules) -> u8 {
  claim every learning.learn(_, _) returned lessons {
    result
      == if io.write_stdout failed _ {
        4
      } else if any lesson in lessons { lesson is :repeats(_) } {
        1
      } else if every lesson in lessons { lesson is :learned(_) } {
        0
      } else {
        3
      }
  }

  lessons = learning.learn(edit surveyed, rules)
  var output = ""
  for index, feed in surveyed {
    if lessons[index] is :learned(baseline) {
      sensor = baselines.sensor_name(feed.folder)
      output.add(Line { sensor, layout: options.layout(), baseline }.text())
    }

    if report.refusal(feed, lessons[index]) is some(refusal) {
      Log.line("frozen: {system.unquoted_line(refusal)}")
    }
  }

  io.write_stdout(output) catch e {
    return io.report(Status.output_lost.exit_code, "frozen: the baseline is incomplete: {e}")
  }

  learning.status(lessons).exit_code
}

fn main() -> u8 {
  // Once the folders are read, the exit code is the one in README.md's table.
  claim every read_feeds(options, plans) returned surveyed {
    interval = plans[0].interval
    verdicts = survey.judge_since(surveyed, options.rules(interval), options.reported_since())
    options.learn
      or result
        == if io.write_stdout failed _ {
          4
        } else if any verdict in verdicts { not verdict.periods.is_empty() } {
          1
        } else if every feed in surveyed {
          survey.is_all_judged_since(
            feed.slots,
            options.unsettled_files(interval),
            options.reported_since(),
            interval,
          )
            and feed.untimed.is_empty()
            and feed.warnings.is_empty()
        } {
          0
        } else {
          3
        }
  }

  claim every print_baseline(_, _, _) returned code { result == code }
  claim if plans_for failed _ or read_feeds failed _ { result == 2 }

  options = cli.read<Options>("frozen") catch e { return cli.report(e) }
  plans = plans_for(options) catch e {
    return io.report(Status.wrong_input.exit_code, "frozen: {e}")
  }

  surveyed = read_feeds(options, plans) catch e {
    return io.report(Status.wrong_input.exit_code, "frozen: {e}")
  }

  interval = plans[0].interval
  rules = options.rules(interval)
  match options.output() {
    :baseline => print_baseline(surveyed, options, rules)
    :verdicts(format) => {
      verdicts = survey.judge_since(surveyed, rules, options.reported_since())
      print_verdicts(surveyed, verdicts, format, interval) catch e {
        return io.report(Status.output_lost.exit_code, "frozen: the report is incomplete: {e}")
      }

      survey.status(surveyed, verdicts, options.unsettled_files(interval)).exit_code
    }
  }
}
