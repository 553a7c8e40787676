// The times that can be used, as CSV.
import csv
import ./feeds { Feed }
import ./survey { Verdict }
import ./times

pub const heading = "folder,from,to,files\n"

// Returns a line for each run of usable files.
pub fn rows(feed: Feed, verdict: Verdict) -> Text {
  var lines = ""
  for span in survey.usable_spans(feed, verdict) {
    from = times.format(feed.slots[span.start].time)
    to = times.format(feed.slots[span.end - 1].time)
    csv.add_exact_row(edit lines, [feed.folder, from, to, "{span.size()}"], ',', :lf)
  }

  lines
}
