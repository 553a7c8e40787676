// The command line.
import cli
import ./feeds { Plan, TimeSource }
import ./layouts { ByteRange, Every, Layout }
import ./masks { Name }
import ./normal { Baseline }
import ./survey { Rules }
import ./tables { Separator }
import ./timeline { Interval }
import ./times

// Finds sensor feeds that repeat old contents under new names. Each FOLDER is one sensor's.
pub data Options {
  folders: Folders,
  fields: List<Name>,  // mask the value in NAME=value, NAME: value, JSON or XML
  columns: List<Name>,  // mask the column with this heading, or this number from 1
  separator: Separator?,  // what separates the columns (default: comma)
  lines: List<Name>,  // mask the rest of each line that begins with this
  bytes: List<ByteRange>,  // mask these bytes, counted from 0, both ends included
  pattern: Text = "*",  // survey only the names that match, with * and ?
  time_source: TimeSource = :name,  // where a file's time comes from
  since: Time?,  // survey the files from this time on (with --baseline, 1,440 before it too)
  until: Time?,  // survey only the files before this time
  interval: Interval?,  // how often a sensor saves a file (default: 60s)
  settle: Wait?,  // leave out files modified this recently (default: one interval, 0s for none)
  hold_limit: Count?,  // report more than N files alike, in place of each sensor's own limit
  longest_cycle: Count = 1_440,  // the most files in one turn of a cycle
  max_delay: Wait = 10m,  // how far one folder's copy of another may lag
  sample: Bool,  // show what's compared of each folder's first file, to check the masks
  json: Bool,  // print a line of JSON for each folder
  usable: Bool,  // print the times that can be used as CSV, in place of the report
  learn: Bool,  // print each folder's line for a baseline, in place of the report
  baseline: cli.File?,  // take each sensor's masks, interval and limits from this file
}
  where not usable or not json, "--json can't be used with --usable",
    not usable or not sample, "--sample can't be used with --usable",
    not usable or not learn, "--learn can't be used with --usable",
    not (sample and json), "--sample can't be used with --json",
    not learn or baseline is none, "--baseline can't be used with --learn",
    not learn or hold_limit is none, "--hold-limit can't be used with --learn",
    not learn or not json, "--json can't be used with --learn",
    not learn or not sample, "--sample can't be used with --learn",
    baseline is none or fields.is_empty(), "--field can't be used with --baseline",
    baseline is none or columns.is_empty(), "--column can't be used with --baseline",
    baseline is none or separator is none, "--separator can't be used with --baseline",
    baseline is none or lines.is_empty(), "--line can't be used with --baseline",
    baseline is none or bytes.is_empty(), "--bytes can't be used with --baseline",
    baseline is none or interval is none, "--every can't be used with --baseline",
    baseline is none or hold_limit is none, "--hold-limit can't be used with --baseline"

pub Options is cli.Cli {
  folders as "FOLDER"
  fields as "--field NAME"
  columns as "--column NAME"
  separator as "--separator"
  lines as "--line TEXT"
  bytes as "--bytes FIRST-LAST"
  pattern as "--match PATTERN"
  time_source as "--time"
  since as "--since DATE[THH:MM]"
  until as "--until DATE[THH:MM]"
  interval as "--every"
  baseline as "--baseline FILE"
}

type Folders = List<cli.File> where it.size > 0
type Wait = Duration where it >= 0s, "can't be negative"
type Count = Int where it >= 1

pub type Time { moment: Moment }

pub Time is Shown, FromText {
  misfit = "must be a time such as 2027-01-09 or 2027-01-09T08:00"

  fn text(self) -> Text { times.format(@moment) }
  fn read(text: Str) -> Time? { Time { moment: try times.parse(text) } }
}

// What's printed: a baseline, or the verdicts in some format.
pub type Output = baseline | verdicts(Format)
pub type Format = report(shows_sample: Bool) | json | usable_times

// The `where` on Options lets at most one of these four flags be given.
pub fn Options.output(self) -> Output {
  if @learn { return :baseline }
  :verdicts(if @usable { :usable_times } else if @json { :json } else { :report(@sample) })
}

fn Options.settling_time(self, interval: Interval) -> Duration { @settle else interval }

// Returns the most files that a healthy feed has being written at once.
pub fn Options.unsettled_files(self, interval: Interval) -> Int {
  claim (result - 1) * interval.micros()
    <= (@settle else interval).micros()
    < result * interval.micros()

  @settling_time(interval) / interval + 1
}

pub fn Options.layout(self) -> Layout {
  Layout {
    every: Every { interval: @interval else 1m },
    fields: @fields,
    columns: @columns,
    separator: @separator else :comma,
    lines: @lines,
    bytes: @bytes,
  }
}

pub fn Options.plan(self, layout: Layout, baseline: Baseline?) -> Plan {
  claim result.interval == layout.interval() and result.baseline == baseline
  claim result.settling_time == (@settle else layout.interval())

  Plan {
    masks: layout.masks(),
    pattern: @pattern,
    time_source: @time_source,
    since: @since?.moment,
    until: @until?.moment,
    interval: layout.interval(),
    settling_time: @settling_time(layout.interval()),
    baseline,
  }
}

// Returns the time that the report starts from, if earlier files are surveyed too.
pub fn Options.reported_since(self) -> Moment? {
  if @baseline is none { none } else { @since?.moment }
}

pub fn Options.rules(self, interval: Interval) -> Rules {
  Rules { stuck_limit: @hold_limit, longest_cycle: @longest_cycle, interval, max_delay: @max_delay }
}
