// Reads one sensor's folder into a timeline.
import cores
import glob
import io
import ./catalog { Catalog }
import ./finished { BeingWritten }
import ./masks { Contents, Lacks, Mask }
import ./readings { Reading }
import ./timeline { Interval, Outcome, Reason, Slot }
import ./times

// Where a file's time comes from.
pub type TimeSource = name | modified

// How the folders of a survey are read.
pub data Plan {
  masks: List<Mask> = [],
  pattern: Text = "*",
  time_source: TimeSource = :name,
  interval: Interval = 1m,
  settled_by: Moment? = none,
  since: Moment? = none,
  until: Moment? = none,
}

fn Plan.covers(self, time: Moment) -> Bool {
  not (@since is some(start) and time < start) and not (@until is some(end) and time >= end)
}

pub data Feed {
  folder: Text,
  slots: List<Slot>,
  // Names that match the pattern, but have no place in the timeline.
  temporary: List<Text> = [],
  untimed: List<Text> = [],
  // The number of files that were read though the system couldn't say whether they had a writer.
  writer_unknown: Int = 0,
  // What was compared of the first two files that were read, to check the masks by.
  samples: List<Contents> = [],
}

pub fn Feed.series(self) -> List<Reading?> { @slots.map(slot => slot.reading()) }

data Listed { time: Moment, name: Text }
type Loaded = contents(Contents, was_writer_ruled_out: Bool) | left_out(Reason)

// A core takes a chunk of files at a time. Their contents wait in memory until a batch is done.
const chunk_size = 64
const batch_size = 64 * chunk_size

pub fn read(folder: io.Folder, label: Str, plan: Plan, edit catalog: Catalog) -> Feed {
  var feed = Feed { folder: label, slots: [] }, files = List<Slot>()
  listed = list(folder, plan, edit feed)
  for batch in listed.chunks(batch_size) {
    loaded = cores
      .map(batch.chunks(chunk_size).list(), chunk => {
        chunk.map(file => load(folder, file.name, plan))
      })
      .flatten()

    for at, result in take loaded {
      outcome: Outcome = match take result {
        :contents(contents, was_writer_ruled_out) => {
          if not was_writer_ruled_out { feed.writer_unknown += 1 }
          if feed.samples.size < 2 { feed.samples.push(contents) }
          :judged(catalog.reading_of(contents))
        }
        :left_out(reason) => :left_out(reason)
      }

      files.push(Slot { time: batch[at].time, name: batch[at].name, outcome })
    }
  }

  feed.slots = timeline.lay_out(files, plan.interval)
  feed
}

// Returns the sensor's files in order of time, and notes the other names in `feed`.
fn list(folder: io.Folder, plan: Plan, edit feed: Feed) -> List<Listed> {
  var listed = List<Listed>()
  for (name, time) in take names_and_times(folder, plan.time_source) {
    if not glob.matches_wildcard(plan.pattern, name) { continue }
    if finished.is_temporary(name) {
      feed.temporary.push(name)
    } else if time is some(known) {
      if plan.covers(known) { listed.push(Listed { time: known, name }) }
    } else {
      feed.untimed.push(name)
    }
  }

  listed.sort_by_int(file => file.time.micros())
  listed
}

fn names_and_times(folder: io.Folder, source: TimeSource) -> List<(Text, Moment?)> {
  match source {
    :name => folder.list_names().map(name => (name, times.in_name(name)))
    :modified => folder.list().map(entry => {
      // A subfolder's time says nothing about the sensor, and would crowd a real file.
      (
        entry.name,
        if entry.stat.kind is :folder { none } else { some(entry.stat.modified.moment()) },
      )
    })
  }
}

fn load(folder: io.Folder, name: Str, plan: Plan) -> Loaded {
  {
    file = finished.read(folder, name, plan.settled_by)
    if file.bytes.is_empty() { return :left_out(:empty) }
    contents = masks.apply(plan.masks, file.bytes)
    if contents.kept.trim().is_empty() { return :left_out(:empty) }
    Loaded.contents(contents, file.was_writer_ruled_out)
  } catch failure {
    :left_out(match failure {
      BeingWritten(_) => :being_written
      Lacks(lacks) => :lacks(lacks.field)
      io.Error(error) => :unreadable(error.reason)
    })
  }
}
