// Lays a folder's files out in time, and marks where some are missing.
import system
import ./readings { Reading }

// How often a sensor saves a file.
pub type Interval = Duration where it > 0s, "must be more than 0s"

// Why a file isn't judged.
pub type Reason =
  | missing(count: Int)
  | being_written
  | crowded  // Another file is nearly as old, so there's no telling which is the sensor's.
  | empty    // Nothing is left outside the masked fields.
  | lacks(field: Text)
  | unreadable(system.FsError)

pub type Outcome = judged(Reading) | left_out(Reason)

// A file, or a run of missing files. That has no name, and has the time when the first was due.
pub data Slot { time: Moment, name: Text, outcome: Outcome }

pub fn Slot.reading(self) -> Reading? {
  if @outcome is :judged(reading) { reading } else { none }
}

pub fn Slot.is_missing(self) -> Bool { @outcome is :left_out(:missing(_)) }

// Returns the number of files that the slot stands for.
pub fn Slot.count(self) -> Int {
  if @outcome is :left_out(:missing(count)) { count } else { 1 }
}

// Returns the time of the last file that the slot stands for, or when that was due.
pub fn Slot.last_time(self, interval: Interval) -> Moment { @time + (@count() - 1) * interval }

// A survey ended at `until`, but its feed went on, with a file at `next_file`.
pub data Cutoff { until: Moment, next_file: Moment }

pub spec fn are_far_apart(earlier: Moment, later: Moment, interval: Interval) -> Bool {
  2 * (later.micros() - earlier.micros()) >= 3 * interval.micros()
}

// With `count` files between them, the two would be on time to within half an interval.
spec fn are_due_between(count: Int, earlier: Moment, later: Moment, interval: Interval) -> Bool {
  lateness = later.micros() - earlier.micros() - (count + 1) * interval.micros()
  -interval.micros() <= 2 * lateness < interval.micros()
}

spec fn are_close(earlier: Moment, later: Moment, interval: Interval) -> Bool {
  2 * (later.micros() - earlier.micros()) < interval.micros()
}

spec fn has_close_neighbor(files: [Slot], at: Int, interval: Interval) -> Bool {
  (0 < at < files.size and are_close(files[at - 1].time, files[at].time, interval))
    or (0 <= at < files.size - 1 and are_close(files[at].time, files[at + 1].time, interval))
}

// These are the same files, and only a crowded one has lost its reading.
spec fn are_kept(files: [Slot], kept: [Slot], interval: Interval) -> Bool {
  kept.size == files.size and every at, file in files {
    kept[at].name == file.name
      and kept[at].time == file.time
      and if file.outcome is :judged(_) and has_close_neighbor(files, at, interval) {
        kept[at].outcome is :left_out(:crowded)
      } else {
        kept[at].outcome == file.outcome
      }
  }
}

// No file was due between two that are side by side.
pub spec fn marks_all_missing(slots: [Slot], interval: Interval) -> Bool {
  every at in 1..slots.size {
    slots[at - 1].is_missing()
      or slots[at].is_missing()
      or not are_far_apart(slots[at - 1].time, slots[at].time, interval)
  }
}

// Each run of missing files follows a slot, and has the number of files that were due before the
// next. If it comes last, `ends_rightly` gives its number.
spec fn counts_missing_rightly(slots: [Slot], interval: Interval) -> Bool {
  every at, slot in slots {
    if slot.outcome is :left_out(:missing(count)) {
      at > 0
        and count > 0
        and if at < slots.size - 1 {
          are_due_between(count, slots[at - 1].time, slots[at + 1].time, interval)
        }
    }
  }
}

// Of the files that were due between `last` and the next one, `added` has just those that were due
// before the survey's end.
spec fn is_missing_at_end(added: [Slot], last: Moment, cutoff: Cutoff, interval: Interval) -> Bool {
  listed = if added is [run] and run.outcome is :left_out(:missing(count)) { count } else { 0 }
  (added.is_empty() or (listed > 0 and added[0].time.micros() == last.micros() + interval.micros()))
    and every nth: Int {
      due = last.micros() + nth * interval.micros()
      if nth >= 1 {
        (nth <= listed)
          == (due < cutoff.until.micros()
            and 2 * (cutoff.next_file.micros() - due) >= interval.micros())
      }
    }
}

// After the last file, there's just that run, or nothing if the feed stopped.
pub spec fn ends_rightly(slots: [Slot], cutoff: Cutoff?, interval: Interval) -> Bool {
  slots.is_empty() or any at, last in slots {
    not last.is_missing()
      and if cutoff is some(end) {
        is_missing_at_end(slots[at + 1..], last.time, end, interval)
      } else {
        at == slots.size - 1
      }
  }
}

spec fn is_in_order(slots: [Slot]) -> Bool {
  every at in 1..slots.size { slots[at - 1].time <= slots[at].time }
}

// Returns how many files were due between two, if each may be up to half an interval off.
fn missing_between(earlier: Moment, later: Moment, interval: Interval) -> Int {
  claim (result > 0) == are_far_apart(earlier, later, interval)
  claim if result > 0 { are_due_between(result, earlier, later, interval) }

  steps = (2 * (later - earlier).micros() + interval.micros()) / (2 * interval.micros())
  max(steps - 1, 0)
}

// The same up to the file after the survey's end, but only of those that were due before that end.
fn missing_until(last: Moment, cutoff: Cutoff, interval: Interval) -> Int {
  due_before_end = (cutoff.until - last).micros().ceil_div(interval.micros()) - 1
  min(missing_between(last, cutoff.next_file, interval), due_before_end)
}

fn are_crowded(earlier: Moment, later: Moment, interval: Interval) -> Bool {
  (later - earlier) * 2 < interval
}

// Takes the files in order of time. Returns them with a slot for each run of missing files, which
// lies between two files, or between the last and the cutoff.
pub fn lay_out(take files: List<Slot>, cutoff: Cutoff?, interval: Interval) -> List<Slot> {
  require not files.any(file => file.is_missing())
  claim are_kept(old files, result.filter(slot => not slot.is_missing()), interval)
  claim marks_all_missing(result, interval)
  claim counts_missing_rightly(result, interval)
  claim ends_rightly(result, cutoff, interval)
  claim if is_in_order(old files) { is_in_order(result) }

  var slots = List<Slot>()
  for index, file in take files {
    invariant are_kept((old files)[..index], slots.filter(slot => not slot.is_missing()), interval)
    invariant if slots.last() is some(last) {
      not last.is_missing() and last.time == (old files)[index - 1].time
    }

    var is_crowded = false
    if edit slots.last() is some(previous) {
      is_crowded = are_crowded(previous.time, file.time, interval)
      if is_crowded { previous.leave_out_as_crowded() }
      count = missing_between(previous.time, file.time, interval)
      if count > 0 { slots.push(missing_after(previous.time, count, interval)) }
    }

    var slot = file
    if is_crowded { slot.leave_out_as_crowded() }
    slots.push(slot)
  }

  if cutoff is some(end) and slots.last()?.time is some(last) {
    count = missing_until(last, end, interval)
    if count > 0 { slots.push(missing_after(last, count, interval)) }
  }

  slots
}

// Returns the position after the last file that exists.
pub fn end_of_files(slots: [Slot]) -> Size {
  claim result <= slots.size and every at in result..slots.size { slots[at].is_missing() }
  claim result == 0 or not slots[result - 1].is_missing()

  last = slots.find_last_where(slot => not slot.is_missing()) else return 0
  last + 1
}

// Returns whether the end of a timeline shows that the feed went on. A judged file does, and so do
// missing ones that come last, since they're only there if a file follows the survey's end.
pub fn shows_feed_going_on(rest: [Slot]) -> Bool {
  rest.any(slot => slot.outcome is :judged(_)) or end_of_files(rest) < rest.size
}

fn missing_after(time: Moment, count: Int, interval: Interval) -> Slot {
  Slot { time: time + interval, name: "", outcome: :left_out(:missing(count)) }
}

// A file that's left out already keeps its own reason.
fn Slot.leave_out_as_crowded(edit self) {
  if @outcome is :judged(_) { @outcome = :left_out(:crowded) }
}
