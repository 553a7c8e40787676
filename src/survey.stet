// Runs the searches over the feeds, and gives a verdict on each.
part verdict_terms

import parallel
import ./cycles
import ./feeds { Feed }
import ./normal
import ./periods
import ./readings { Reading, Span }
import ./replays
import ./stuck
import ./timeline { Interval, Reason, Slot }
import ./twins { Track, Twin }

pub data Rules {
  // Replaces the limit that's learned for each sensor.
  hold_limit: Int? = none,
  longest_cycle: Int = 1_440,
  interval: Interval = 1m,
  // How far one feed's copy may lag behind the other.
  max_delay: Duration = 10m,
}

pub type Cause =
  | stuck
  | cycle(length: Size)
  | replay(source: File)             // the earlier file that the first one repeats
  | twin(folder: Text, first: File)  // the other feed, and where the same data begins in it

pub type Ending =
  | changed  // The next file breaks the pattern.
  | gap      // The next file wasn't judged, so the pattern may or may not have gone on.
  | ongoing  // No later file was judged.

// `position` is among its feed's slots.
pub data File { position: Size, name: Text, time: Moment }

// Files that shouldn't be trusted.
pub data Period {
  cause: Cause,
  first: File,
  last: File,
  count: Size,
  last_fresh: File?,
  ending: Ending,
}

// Files in a row that weren't judged, all for one reason.
pub data Unjudged { reason: Reason, first: File, count: Int, is_at_end: Bool = false }

pub data Verdict {
  judged: Size,
  normal_hold: normal.Length?,
  hold_limit: Int,
  periods: List<Period>,  // in order of their first files
  unjudged: List<Unjudged>,
}

pub table Status | exit_code: u8 {
  healthy        | 0
  repeating      | 1
  incomplete     | 3
}

// A live feed always has some files being written, so up to `unsettled` of them at its end don't
// make a survey incomplete. More than that suggests a wrong clock, or a writer that closes nothing.
pub fn status(verdicts: [Verdict], unsettled: Int) -> Status {
  claim (result is :repeating) == any verdict in verdicts { not verdict.periods.is_empty() }
  claim (result is :healthy) == every verdict in verdicts {
    verdict.periods.is_empty() and says_all_judged(verdict, unsettled)
  }

  if verdicts.any(verdict => not verdict.periods.is_empty()) { return :repeating }
  if verdicts.all(verdict => verdict.is_complete(unsettled)) { :healthy } else { :incomplete }
}

fn Verdict.is_complete(self, unsettled: Int) -> Bool {
  @judged > 0 and @unjudged.all(run => {
    run.reason is :being_written and run.is_at_end and run.count <= unsettled
  })
}

data Finding { cause: Cause, untrusted: Span }

// A feed as the searches see it.
data Sensor { track: Track, normal_hold: normal.Length? }

// Returns a verdict for each feed.
pub fn judge(feeds: [Feed], rules: Rules) -> List<Verdict> {
  claim result.size == feeds.size

  // Each file is either counted as judged, or listed with the reason why it wasn't.
  claim every index, feed in feeds {
    result[index].judged == feed.slots.count(slot => slot.outcome is :judged(_))
      and lists_unjudged(feed.slots, result[index].unjudged)
  }

  claim every index, feed in feeds {
    every unsettled: Int {
      says_all_judged(result[index], unsettled) == is_all_judged(feed.slots, unsettled)
    }
  }

  sensors = parallel.map(feeds, feed => sensor_of(feed))
  var findings =
    parallel.filled_by(feeds.size, index => own_findings(feeds[index], sensors[index], rules))
  add_twins(edit findings, feeds, sensors, rules)
  parallel.filled_by(feeds.size, index => {
    series = sensors[index].track.series
    Verdict {
      judged: series.count(reading => reading is not none),
      normal_hold: sensors[index].normal_hold,
      hold_limit: sensors[index].hold_limit(rules),
      periods: describe(feeds[index].slots, series, findings[index]),
      unjudged: unjudged_runs(feeds[index].slots),
    }
  })
}

fn sensor_of(feed: Feed) -> Sensor {
  track = Track { series: feed.series(), times: feed.slots.map(slot => slot.time) }
  Sensor { normal_hold: stuck.normal_hold(track.series), track }
}

fn Sensor.hold_limit(self, rules: Rules) -> Int {
  rules.hold_limit else normal.limit(@normal_hold else 1)
}

// A sensor that repeats a reading by chance has few readings to choose from, so it also matches a
// few changes by chance, even where that's too rare to be learned.
fn Sensor.least_coincidence(self) -> normal.Length { min(@normal_hold else 1, 4) }

// Returns the places where a feed repeats itself.
fn own_findings(feed: Feed, sensor: Sensor, rules: Rules) -> List<Finding> {
  series = sensor.track.series
  var findings = stuck.find(series, sensor.hold_limit(rules)).map(stretch => {
    Finding { cause: :stuck, untrusted: periods.untrusted(series, stretch, 1) }
  })

  for cycle in cycles.find(series, rules.longest_cycle, sensor.least_coincidence()) {
    untrusted = periods.untrusted(series, cycle.span, cycle.length)
    findings.push(Finding { cause: :cycle(cycle.length), untrusted })
  }

  if sensor.normal_hold == 1 {
    is_explained = periods.coverage(series.size, findings.map(finding => finding.untrusted))
    for replay in replays.find(series, is_explained) {
      findings.push(Finding {
        cause: :replay(file_at(feed.slots, replay.source)),
        untrusted: replay.span,
      })
    }
  }

  findings
}

// The files can't say which feed is the copy, so each twin is a finding for both.
fn add_twins(edit findings: [List<Finding>], feeds: [Feed], sensors: [Sensor], rules: Rules) {
  var pairs = List<(Size, Size)>()
  for second in 0..feeds.size {
    for first in 0..second { pairs.push((first, second)) }
  }

  found = parallel.map(pairs, ((first, second)) => twins_of(sensors[first], sensors[second], rules))
  for index, (first, second) in pairs {
    for twin in found[index] {
      findings[first].push(twin_finding(twin.first, twin.size, feeds[second], twin.second))
      findings[second].push(twin_finding(twin.second, twin.size, feeds[first], twin.first))
    }
  }
}

fn twins_of(first: Sensor, second: Sensor, rules: Rules) -> List<Twin> {
  least = min(first.least_coincidence(), second.least_coincidence())
  twins.find(first.track, second.track, rules.interval, rules.max_delay, least)
}

fn twin_finding(start: Size, size: Size, other: Feed, other_start: Size) -> Finding {
  Finding {
    cause: :twin(other.folder, file_at(other.slots, other_start)),
    untrusted: Span { start, end: start + size },
  }
}

fn describe(slots: [Slot], series: [Reading?], take findings: List<Finding>) -> List<Period> {
  findings.sort_by(finding => finding.untrusted.start)
  last_fresh = periods.last_fresh(series, findings.map(finding => finding.untrusted))
  var described = List<Period>()
  for index, finding in findings {
    span = finding.untrusted
    described.push(Period {
      cause: finding.cause,
      first: file_at(slots, span.start),
      last: file_at(slots, span.end - 1),
      count: span.size(),
      last_fresh: last_fresh[index].map(at => file_at(slots, at)),
      ending: ending_before(series[span.end..]),
    })
  }

  described
}

fn file_at(slots: [Slot], position: Size) -> File {
  File { position, name: slots[position].name, time: slots[position].time }
}

fn ending_before(rest: [Reading?]) -> Ending {
  match rest.find_where(reading => reading is not none) {
    none => :ongoing
    some(0) => :changed
    some(_) => :gap
  }
}

fn unjudged_runs(slots: [Slot]) -> List<Unjudged> {
  claim lists_unjudged(slots, result)

  var runs = List<Unjudged>()
  spec var ends = List<Int>()
  for at, slot in slots {
    invariant ends.size == runs.size
    invariant every index, run in runs {
      is_run_until(slots, run, ends[index])
        and ends[index] <= at
        and ((ends[index] == at and index == runs.size - 1)
          or not is_left_out_for(slots, ends[index], run.reason))
    }

    invariant at == 0 or slots[at - 1].outcome is :judged(_) or ends.last() == at
    invariant every done in 0..at {
      slots[done].outcome is :judged(_)
        or any index in 0..runs.size { runs[index].first.position <= done < ends[index] }
    }

    :left_out(reason) = slot.outcome else continue
    if at > 0 and slots[at - 1].outcome == slot.outcome {
      runs[runs.size - 1].count += slot.count()
      spec ends = ends.with_item_at(ends.size - 1, at + 1)
    } else {
      runs.push(Unjudged { reason, first: file_at(slots, at), count: slot.count() })
      spec ends = ends + [at + 1]
    }

    if at == slots.size - 1 { runs[runs.size - 1].is_at_end = true }
  }

  runs
}
