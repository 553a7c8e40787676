// Lays a folder's files out in time, and marks where some are missing.
import system
import ./readings { Reading }

// How often a sensor saves a file.
pub type Interval = Duration where it > 0s, "must be more than 0s"

// Why a file isn't judged.
pub type Reason =
  | missing(count: Int)
  | being_written
  | crowded  // Another file is nearly as old, so there's no telling which is the sensor's.
  | empty    // Nothing is left outside the masked fields.
  | lacks(field: Text)
  | unreadable(system.FsError)

pub type Outcome = judged(Reading) | left_out(Reason)

// A file, or a run of missing files. That has no name, and has the time when the first was due.
pub data Slot { time: Moment, name: Text, outcome: Outcome }

pub fn Slot.reading(self) -> Reading? {
  if @outcome is :judged(reading) { reading } else { none }
}

// Returns the number of files that the slot stands for.
pub fn Slot.count(self) -> Int {
  if @outcome is :left_out(:missing(count)) { count } else { 1 }
}

// Returns how many files were due between two, if each may be up to half an interval off.
fn missing_between(earlier: Moment, later: Moment, interval: Interval) -> Int {
  claim (result > 0) == (2 * (later.micros() - earlier.micros()) >= 3 * interval.micros())

  steps = (2 * (later - earlier).micros() + interval.micros()) / (2 * interval.micros())
  max(steps - 1, 0)
}

fn are_crowded(earlier: Moment, later: Moment, interval: Interval) -> Bool {
  (later - earlier) * 2 < interval
}

// Takes the files in order of time. Returns them with a slot for each run of missing files.
pub fn lay_out(take files: List<Slot>, interval: Interval) -> List<Slot> {
  // No file was due between two judged files that end up side by side.
  claim every at in 1..result.size {
    if result[at - 1].outcome is :judged(_) and result[at].outcome is :judged(_) {
      2 * (result[at].time.micros() - result[at - 1].time.micros()) < 3 * interval.micros()
    }
  }

  var slots = List<Slot>()
  for file in take files {
    var is_crowded = false
    if edit slots.last() is some(previous) {
      is_crowded = are_crowded(previous.time, file.time, interval)
      if is_crowded { previous.leave_out_as_crowded() }
      count = missing_between(previous.time, file.time, interval)
      if count > 0 {
        slots.push(Slot {
          time: previous.time + interval,
          name: "",
          outcome: :left_out(:missing(count)),
        })
      }
    }

    var slot = file
    if is_crowded { slot.leave_out_as_crowded() }
    slots.push(slot)
  }

  slots
}

// A file that's left out already keeps its own reason.
fn Slot.leave_out_as_crowded(edit self) {
  if @outcome is :judged(_) { @outcome = :left_out(:crowded) }
}
