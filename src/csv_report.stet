// The times that can be used, as CSV.
import csv
import system
import zone
import ./feeds { Feed }
import ./survey { Verdict }
import ./timeline { Interval }
import ./times

// Returns a heading, and a row for each run of usable files. It's in bytes, since a folder is named
// as it was typed, and that needn't be UTF-8.
pub fn bytes(surveyed: [Feed], verdicts: [Verdict], interval: Interval) -> List<u8> {
  var lines = "folder,from,to,files\n"
  for index, feed in surveyed {
    for span in survey.usable_spans(feed, verdicts[index]) {
      from = time_cell(feed.slots[span.start].time, interval)
      to = time_cell(feed.slots[span.end - 1].time, interval)
      csv.add_exact_row(edit lines, [feed.folder, from, to, "{span.size()}"], ',', :lf)
    }
  }

  system.raw_name_bytes(lines)
}

// Files that are judged may be half an interval apart. If that's under a second, whole seconds
// could make a row seem to overlap a period or another row.
fn time_cell(time: Moment, interval: Interval) -> Text {
  times.format(time) + if interval < 2s { zone.format("%.f", time) } else { "" }
}
