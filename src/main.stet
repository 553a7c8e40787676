// frozen [OPTIONS] FOLDER...
import cli
import file_details
import io
import ./catalog { Catalog }
import ./feeds { Feed }
import ./json_report
import ./options { Options }
import ./report
import ./survey { Verdict }
import ./timeline

// The survey never changes a file or a folder.
claim never uses files except [files.read]

data SameFolder { first: Text, second: Text }

SameFolder is Shown {
  fn text(self) -> LogLine { "{@first} and {@second} are the same folder" }
}

// A folder that's named twice would be reported as a copy of itself.
fn check_distinct(folders: [io.Folder]) {
  var names = Map<(Int, Int), Text>()
  for folder in folders {
    metadata = file_details.metadata_of(folder)
    if names.get((metadata.device, metadata.inode)) is some(earlier) {
      fail SameFolder { first: earlier, second: folder.name }
    }

    names[(metadata.device, metadata.inode)] = folder.name
  }
}

fn read_feeds(options: Options) -> List<Feed> {
  claim if succeeds {
    result.size == options.folders.size and every feed in result {
      timeline.marks_every_gap(feed.slots, options.interval)
        and feed.slots.map(slot => slot.time).is_sorted()
    }
  }

  folders = options.folders.map(named => io.Folder.open_to_read(named.path()))
  check_distinct(folders)
  plan = options.plan()
  var catalog = Catalog.new(), read = List<Feed>()
  for index, folder in folders {
    read.push(feeds.read(folder, options.folders[index].text(), plan, edit catalog))
  }

  read
}

fn render(surveyed: [Feed], verdicts: [Verdict], options: Options) -> Text {
  var output = ""
  for index, feed in surveyed {
    if options.json {
      output.add(json_report.text(feed, verdicts[index]))
    } else {
      if index > 0 { output.add("\n") }
      output.add(report.text(feed, verdicts[index], options.sample))
    }
  }

  output
}

fn main() -> u8 {
  // Once the folders are read, the exit code is the one in README.md's table.
  claim every read_feeds(options) returned surveyed {
    verdicts = survey.judge(surveyed, options.rules())
    result
      == if io.write_stdout failed _ {
        4
      } else if any verdict in verdicts { not verdict.periods.is_empty() } {
        1
      } else if every feed in surveyed {
        survey.is_all_judged(feed.slots, options.unsettled_files())
          and feed.untimed.is_empty()
          and feed.unmasked_times().is_empty()
      } {
        0
      } else {
        3
      }
  }

  claim if read_feeds failed _ { result == 2 }

  options = cli.read<Options>("frozen") catch e { return cli.report(e) }
  surveyed = read_feeds(options) catch e { return io.report(2, "frozen: {e}") }
  verdicts = survey.judge(surveyed, options.rules())
  io.write_stdout(render(surveyed, verdicts, options)) catch e {
    return io.report(4, "frozen: the report is incomplete: {e}")
  }

  survey.status(surveyed, verdicts, options.unsettled_files()).exit_code
}
