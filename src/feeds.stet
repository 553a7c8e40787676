// Reads one sensor's folder into a timeline.
import cores
import glob
import io
import ./catalog { Catalog }
import ./finished { BeingWritten, Finished }
import ./masks { Contents, Lacks, Mask }
import ./normal { Baseline }
import ./readings { Reading }
import ./timeline { Cutoff, Interval, Outcome, Reason, Slot }
import ./times
import ./warnings { Specimen, Warning }

// Where a file's time comes from.
pub type TimeSource = name | modified

// How a folder is read.
pub data Plan {
  masks: List<Mask>,
  pattern: Text,
  time_source: TimeSource,
  interval: Interval,
  // A file that was modified less than this long ago counts as being written.
  settling_time: Duration,
  since: Moment?,
  until: Moment?,
  baseline: Baseline?,
}

// With a baseline, this many files before `since` are surveyed too. That's more than any saved
// limit.
const earlier_files = 1_440

// Which of the files before `since` a baseline needs isn't known until they're all listed.
fn Plan.is_too_early(self, time: Moment) -> Bool {
  @baseline is none and @since is some(start) and time < start
}

// Returns the latest that a finished file may have been modified, or none if any time will do.
fn Plan.settled_by(self, now: Moment) -> Moment? {
  if @settling_time > 0s { now - @settling_time } else { none }
}

pub data Feed {
  folder: Text,
  slots: List<Slot>,
  // Without one, what's normal is learned from the slots.
  baseline: Baseline? = none,
  // Names that match the pattern, but have no place in the timeline.
  temporary: List<Text> = [],
  untimed: List<Text> = [],
  // The number of files that were read though the system couldn't say whether they had a writer.
  writer_unknown: Int = 0,
  // What was compared of the first file that was read, for --sample to show.
  sample: Contents? = none,
  // With any of these, the exit code isn't 0.
  warnings: List<Warning> = [],
}

pub fn Feed.series(self) -> List<Reading?> { @slots.map(slot => slot.reading()) }

data Listed { time: Moment, name: Text }
data Listing { files: List<Listed>, cutoff: Cutoff? }
type Loaded = contents(Contents, file: Finished) | left_out(Reason)

// A core takes a chunk of files at a time. Their contents wait in memory until a batch is done.
const chunk_size = 64
const batch_size = 64 * chunk_size

pub fn read(folder: io.Folder, label: Str, plan: Plan, edit catalog: Catalog) -> Feed {
  claim if succeeds { timeline.marks_all_missing(result.slots, plan.interval) }
  claim if succeeds { result.slots.map(slot => slot.time).is_sorted() }
  claim if succeeds { result.baseline == plan.baseline }

  // Each file that's listed gets a slot.
  claim if succeeds {
    last list(_, _, _) returned listing
      and result.slots.count(slot => not slot.is_missing()) == listing.files.size
  }

  // Files are missing at the end just if they were due before `until`, and the feed went on.
  claim if succeeds {
    last list(_, _, _) returned listing
      and timeline.ends_rightly(result.slots, listing.cutoff, plan.interval)
  }

  // A file's age is taken once it has been listed, however long the survey took to get here.
  claim before Clock.now() { list returned _ }
  claim before load_all(_, _, _, limit) {
    last Clock.now() returned now
      and if plan.settling_time > 0s { limit == now - plan.settling_time } else { limit is none }
  }

  var feed = Feed { folder: label, slots: [], baseline: plan.baseline }, files = List<Slot>()
  var specimens = List<Specimen>()
  Listing { files: listed, cutoff } = list(folder, plan, edit feed)
  settled_by = plan.settled_by(Clock.now())
  for start in 0..listed.size by batch_size {
    invariant files.size == min(start, listed.size)
    invariant every index, file in files { file.time == listed[index].time }

    batch = listed[start..].first_items(batch_size)
    for at, result in take load_all(folder, batch, plan, settled_by) {
      outcome = feed.admit(result, edit specimens, edit catalog)
      files.push(Slot { time: batch[at].time, name: batch[at].name, outcome })
    }
  }

  feed.slots = timeline.lay_out(files, cutoff, plan.interval)
  feed.sample = specimens.first()?.contents
  feed.warnings = warnings.find(plan.masks, specimens)
  feed
}

fn load_all(folder: io.Folder, batch: [Listed], plan: Plan, settled_by: Moment?) -> List<Loaded> {
  claim if succeeds { result.size == batch.size }

  chunks = batch.chunks(chunk_size).list()
  loaded = cores.map(chunks, chunk => chunk.map(file => load(folder, file.name, plan, settled_by)))
  prove chunks.sum(chunk => chunk.size) == batch.size
  prove every at in 0..chunks.size { loaded[at].size == chunks[at].size }
  loaded.flatten()
}

// Numbers a file's contents, and keeps it in `specimens` if it's one of the first.
fn Feed.admit(
  edit self,
  take loaded: Loaded,
  edit specimens: List<Specimen>,
  edit catalog: Catalog,
) -> Outcome {
  claim match old loaded {
    :contents(contents, _) =>
      result is :judged(reading) and catalog.readings.get(contents) == reading
    :left_out(reason) => result == :left_out(reason)
  }

  match take loaded {
    :contents(contents, file) => {
      if not file.was_writer_ruled_out { @writer_unknown += 1 }
      if specimens.size < warnings.files_checked {
        specimens.push(Specimen { bytes: file.bytes, contents })
      }

      :judged(catalog.reading_of(contents))
    }
    :left_out(reason) => :left_out(reason)
  }
}

// Returns the sensor's files in order of time, and where it went on after them. Notes the temporary
// and untimed names in `feed`.
fn list(folder: io.Folder, plan: Plan, edit feed: Feed) -> Listing {
  claim if succeeds {
    every at in 1..result.files.size { result.files[at - 1].time <= result.files[at].time }
  }

  claim if succeeds and result.cutoff is some(cutoff) {
    plan.until == cutoff.until and cutoff.next_file >= cutoff.until
  }

  var listed = List<Listed>(), cutoff: Cutoff? = none
  for (name, time) in take names_and_times(folder, plan.time_source) {
    if not glob.matches_wildcard(plan.pattern, name) { continue }
    if finished.is_temporary(name, plan.pattern) {
      feed.temporary.push(name)
    } else if time is some(known) {
      if plan.is_too_early(known) { continue }
      if plan.until is some(until) and known >= until {
        cutoff = Cutoff { until, next_file: min(known, cutoff?.next_file else known) }
      } else {
        listed.push(Listed { time: known, name })
      }
    } else {
      feed.untimed.push(name)
    }
  }

  listed.sort_by_int(file => file.time.micros())
  if plan.since is some(since) { listed.remove_range(0, count_too_old(listed, since)) }
  Listing { files: listed, cutoff }
}

// Returns how many files come before the last 1,440 that are before `since`.
fn count_too_old(listed: [Listed], since: Moment) -> Size {
  claim result <= listed.size

  // No file from `since` on is dropped, nor one that a freeze needs to be over a saved limit there.
  claim if listed.map(file => file.time).is_sorted() {
    every at in 0..result {
      at + normal.highest_limit < listed.size and listed[at + normal.highest_limit].time < since
    }
  }

  max(listed.count(file => file.time < since) - earlier_files, 0)
}

fn names_and_times(folder: io.Folder, source: TimeSource) -> List<(Text, Moment?)> {
  match source {
    :name => folder.list_names().map(name => (name, times.in_name(name)))
    :modified => folder.list().map(entry => {
      // A subfolder's time says nothing about the sensor, and would crowd a real file.
      (
        entry.name,
        if entry.stat.kind is :folder { none } else { some(entry.stat.modified.moment()) },
      )
    })
  }
}

fn load(folder: io.Folder, name: Str, plan: Plan, settled_by: Moment?) -> Loaded {
  // What's compared is the masked bytes of a file that was finished.
  claim before finished.read(_, path, limit) { path == name and limit == settled_by }
  claim if result is :contents(contents, _) {
    any finished.read(_, _, _) returned file { masks.apply(plan.masks, file.bytes) == contents }
  }

  claim if finished.read failed BeingWritten(_) { result is :left_out(:being_written) }
  claim result is not :left_out(:missing(_))

  {
    file = finished.read(folder, name, settled_by)
    if file.bytes.is_empty() { return :left_out(:empty) }
    contents = masks.apply(plan.masks, file.bytes)
    if is_blank(contents, plan.masks) { return :left_out(:empty) }
    Loaded.contents(contents, file)
  } catch failure {
    :left_out(match failure {
      BeingWritten(_) => :being_written
      Lacks(lacks) => :lacks(lacks.field)
      io.Error(error) => :unreadable(error.reason)
    })
  }
}

// A mask of bytes is for a binary file, in which a space or a newline is a reading like any other.
fn is_blank(contents: Contents, declared: [Mask]) -> Bool {
  is_binary = declared.any(mask => mask is :bytes(_))
  if is_binary { contents.kept.is_empty() } else { contents.kept.trim().is_empty() }
}
