// frozen [OPTIONS] FOLDER...
import cli
import io
import ./catalog { Catalog }
import ./feeds { Feed }
import ./options { Options }
import ./report
import ./survey

fn read_feeds(options: Options) -> List<Feed> {
  plan = options.plan(Clock.now())
  var catalog = Catalog.new(), read = List<Feed>()
  for named in options.folders {
    folder = io.Folder.open_to_read(named.path())
    read.push(feeds.read(folder, named.text(), plan, edit catalog))
  }

  read
}

fn main() -> u8 {
  options = cli.read<Options>("frozen") catch e { return cli.report(e) }
  surveyed = read_feeds(options) catch e { return io.report(2, "frozen: {e}") }
  verdicts = survey.judge(surveyed, options.rules())
  io.with_stdout(
    add => for index, feed in surveyed {
      if index > 0 { add("\n") }
      add(report.text(feed, verdicts[index]))
    }
  ) catch e {
    return io.report(4, "frozen: the report is incomplete: {e}")
  }

  survey.status(verdicts, options.unsettled_files()).exit_code
}
