// The times that can be used, as CSV.
import csv
import zone
import ./feeds { Feed }
import ./survey { Verdict }
import ./timeline { Interval }
import ./times

pub const heading = "folder,from,to,files\n"

// Returns a line for each run of usable files.
pub fn rows(feed: Feed, verdict: Verdict, interval: Interval) -> Text {
  var lines = ""
  for span in survey.usable_spans(feed, verdict) {
    from = time_cell(feed.slots[span.start].time, interval)
    to = time_cell(feed.slots[span.end - 1].time, interval)
    csv.add_exact_row(edit lines, [feed.folder, from, to, "{span.size()}"], ',', :lf)
  }

  lines
}

// Files that are judged may be half an interval apart. If that's under a second, whole seconds
// could make a row seem to overlap a period or another row.
fn time_cell(time: Moment, interval: Interval) -> Text {
  times.format(time) + if interval < 2s { zone.format("%.f", time) } else { "" }
}
