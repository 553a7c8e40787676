// Runs the searches over the feeds, and gives a verdict on each.
part recent, usable, verdict_lemmas, verdict_terms

import parallel
import ./cycles { Cycle }
import ./feeds { Feed }
import ./long_replays
import ./normal { Baseline }
import ./periods
import ./readings { Reading, Span }
import ./replays { Replay }
import ./short_replays
import ./statuses { Status }
import ./stuck
import ./timeline { Interval, Reason, Slot }
import ./twins { Explained, Track, Twin }

pub data Rules {
  // From --hold-limit. It replaces each sensor's hold limit in the search for stuck stretches.
  stuck_limit: Int?,
  longest_cycle: Int,
  interval: Interval,
  // How far one feed's copy may lag behind the other.
  max_delay: Duration,
}

pub type Cause =
  | stuck
  | cycle(length: Size)
  | replay(source: File)             // the earlier file that the first one repeats
  | twin(folder: Text, first: File)  // the other feed, and where the same data begins in it

pub type Ending =
  | changed  // The next file breaks the pattern.
  | gap      // The next file wasn't judged, so the pattern may or may not have gone on.
  | ongoing  // No later file was judged, and the survey doesn't end in missing files.

// `position` is among its feed's slots.
pub data File { position: Size, name: Text, time: Moment }

// Files that shouldn't be trusted.
pub data Period {
  cause: Cause,
  span: Span,
  first: File,
  last: File,
  last_fresh: File?,
  ending: Ending,
}

// Files in a row that weren't judged, all for one reason. `end` is the position after them.
pub data Unjudged { reason: Reason, first: File, end: Size, count: Int, is_at_end: Bool = false }

// Returns the name of the first file, or none if the files are missing.
pub fn Unjudged.first_name(self) -> Str? {
  if @reason is :missing(_) { none } else { some(@first.name) }
}

pub data Verdict {
  start: Size = 0,  // the position of the first file that was asked about
  end: Size,        // the position after the last file that exists
  judged: Size,
  normal_hold: normal.Length?,  // none if it changed too seldom to tell
  stuck_limit: Int,
  periods: List<Period>,  // in order of their first files
  // The positions of all the odd files, even of one whose period was over before `start`.
  odd: List<Size>,
  unjudged: List<Unjudged>,
}

// A live feed always has some files being written, so up to `unsettled` of them at its end don't
// make a survey incomplete. More than that suggests a wrong clock, or a writer that closes nothing.
// A freeze could also hide behind a timestamp that isn't masked, or in names that have no time.
pub fn status(feeds: [Feed], verdicts: [Verdict], unsettled: Int) -> Status {
  claim (result is :repeating) == any verdict in verdicts { not verdict.periods.is_empty() }
  claim (result is :healthy)
    == ((every verdict in verdicts {
      verdict.periods.is_empty() and says_all_judged(verdict, unsettled)
    }) and every feed in feeds { feed.untimed.is_empty() and feed.warnings.is_empty() })

  claim result is :healthy | :repeating | :incomplete

  if verdicts.any(verdict => not verdict.periods.is_empty()) { return :repeating }
  if feeds.any(feed => not feed.untimed.is_empty() or not feed.warnings.is_empty()) {
    return :incomplete
  }

  if verdicts.all(verdict => verdict.is_complete(unsettled)) { :healthy } else { :incomplete }
}

fn Verdict.is_complete(self, unsettled: Int) -> Bool {
  @judged > 0 and @unjudged.all(run => {
    run.reason is :being_written and run.is_at_end and run.count <= unsettled
  })
}

data Finding { cause: Cause, untrusted: Span }

fn Finding.is_loop(self) -> Bool { @cause is :stuck | :cycle(_) }

// A feed as the searches see it, with the baseline that it's judged by. If none was saved and the
// feed changed too seldom to infer one, that's `assumed_baseline`.
data Sensor { track: Track, baseline: Baseline, is_assumed: Bool }

const assumed_baseline = Baseline {
  normal_hold: 1,
  hold_limit: normal.limit(1),
  short_replays: false,
}

// Returns a verdict for each feed.
pub fn judge(feeds: [Feed], rules: Rules) -> List<Verdict> {
  claim result.size == feeds.size

  // The files of each period really repeat, and none of them is unjudged.
  claim every index, verdict in result {
    every finding in findings_in(verdict.periods) { is_real(feeds, index, finding) }
  }

  // What a freeze or a cycle repeats is only trusted if the loop was seen to begin.
  claim every index, verdict in result {
    every finding in findings_in(verdict.periods) {
      starts_rightly(readings_in(feeds[index].slots), findings_in(verdict.periods), finding)
    }
  }

  claim every index, verdict in result {
    every period in verdict.periods {
      is_described(feeds[index].slots, period)
        and has_last_fresh(feeds[index].slots, findings_in(verdict.periods), period)
    }
  }

  // It knows each odd file, so what it leaves as usable is just what can be trusted.
  claim every index, verdict in result {
    verdict.start == 0 and every at: Size {
      verdict.odd.has(at)
        == is_odd(readings_in(feeds[index].slots), findings_in(verdict.periods), at)
    }
  }

  claim every index, verdict in result {
    slots = feeds[index].slots
    every at in 0..slots.size {
      is_usable(slots, verdict, at) == is_trusted(slots, verdict.periods, at)
    }
  }

  // Each freeze that's over the limit is reported, and a limit that's learned or saved is under a
  // day's files.
  claim every index, verdict in result {
    reports_freezes(
      readings_in(feeds[index].slots),
      findings_in(verdict.periods),
      verdict.stuck_limit,
    )
      and verdict.stuck_limit
        == (rules.stuck_limit else hold_limit_of(feeds[index], verdict.normal_hold))
      and (rules.stuck_limit is not none or verdict.stuck_limit < 1_440)
  }

  // Unless it was saved, a length is only taken to be normal if three separate holds were that
  // long.
  claim every index, verdict in result {
    slots = feeds[index].slots
    if feeds[index].baseline is some(saved) {
      verdict.normal_hold == saved.normal_hold
    } else if verdict.normal_hold is some(length) and length > 1 {
      stuck.holds_before(readings_in(slots), length, slots.size) >= 3
    }
  }

  // No cycle, replay or twin is missed if it's beyond what the sensor's normal hold explains,
  // whatever other faults the feed has.
  claim every index, verdict in result {
    series = readings_in(feeds[index].slots)
    every cycle: Cycle {
      if cycles.is_whole_cycle(series, cycle) and cycle.length <= rules.longest_cycle {
        limit = hold_limit_of(feeds[index], verdict.normal_hold)
        learned = cycles.limit_at(series, cycle.length, verdict.normal_hold else 1, limit)
        highest = max(bound_of(feeds[index], verdict.normal_hold), 3)
        if cycles.repeats_changes(series, cycle, min(learned, highest)) {
          reports_cycle(findings_in(verdict.periods), cycle)
        }
      }
    }
  }

  claim every index, verdict in result {
    series = readings_in(feeds[index].slots)
    if seeks_short_replays(feeds[index], verdict.normal_hold) {
      reports_short_replays(series, findings_in(verdict.periods))
    }
  }

  // Where short replays aren't to be sought, none is reported.
  claim every index, verdict in result {
    if not seeks_short_replays(feeds[index], verdict.normal_hold) {
      has_no_short_replay(readings_in(feeds[index].slots), findings_in(verdict.periods))
    }
  }

  // Forty readings that come back file for file are never trusted, however coarse the sensor.
  claim every index, verdict in result {
    reports_long_replays(readings_in(feeds[index].slots), findings_in(verdict.periods))
  }

  claim every second in 0..feeds.size {
    every first in 0..second {
      reports_twins(
        feeds[first].slots,
        findings_in(result[first].periods),
        feeds[second].slots,
        findings_in(result[second].periods),
        rules,
        twin_limit_for(
          bound_of(feeds[first], result[first].normal_hold),
          bound_of(feeds[second], result[second].normal_hold),
        ),
      )
    }
  }

  // Each file of a twin that reaches its limit is in a period in both feeds, even an echo's.
  claim every second in 0..feeds.size {
    every first in 0..second {
      every twin in twins_of(sensor_of(feeds[first]), sensor_of(feeds[second]), rules) {
        reports_twin(findings_in(result[first].periods), findings_in(result[second].periods), twin)
      }
    }
  }

  // Other feeds never take away a period that a feed has by itself.
  claim every index, feed in feeds {
    by_itself = own_findings(feed, sensor_of(feed), rules)
    (if result[index].periods.is_empty() { by_itself.is_empty() })
      and if feeds.size == 1 { result[index].periods.size == by_itself.size }
  }

  // Each file is either counted as judged, or listed with the reason why it wasn't.
  claim every index, feed in feeds {
    result[index].judged == feed.slots.count(slot => slot.outcome is :judged(_))
      and lists_unjudged(feed.slots, result[index].unjudged)
  }

  claim every index, feed in feeds {
    every unsettled: Int {
      says_all_judged(result[index], unsettled) == is_all_judged(feed.slots, unsettled)
    }
  }

  sensors = parallel.map(feeds, feed => sensor_of(feed))
  var findings =
    parallel.filled_by(feeds.size, index => own_findings(feeds[index], sensors[index], rules))
  spec own = findings
  prove every index in 0..feeds.size {
    every finding in own[index] { is_real(feeds, index, finding) }
  } by {
    own_repeat_is_real(feeds, index, finding)
  }

  add_twins(edit findings, feeds, sensors, rules)
  verdicts = parallel.filled_by(feeds.size, index => {
    series = sensors[index].track.series
    Verdict {
      end: timeline.end_of_files(feeds[index].slots),
      judged: series.count(reading => reading is not none),
      normal_hold: sensors[index].known_hold(),
      stuck_limit: sensors[index].stuck_limit(rules),
      periods: describe(feeds[index].slots, series, findings[index]),
      odd: odd_files_among(series, findings[index]),
      unjudged: unjudged_runs(feeds[index].slots),
    }
  })

  prove every index, verdict in verdicts {
    distrusts_all_of(findings_in(verdict.periods), findings[index])
      and distrusts_all_of(findings_in(verdict.periods), own[index])
  } by {
    order_is_ignored(findings_in(verdict.periods), findings[index])
  }

  prove every index, verdict in verdicts {
    every finding in own[index] { findings_in(verdict.periods).has(finding) }
  }

  prove every index, verdict in verdicts {
    every cycle: Cycle {
      if reports_cycle(own[index], cycle) { reports_cycle(findings_in(verdict.periods), cycle) }
    }
  }

  prove every index, verdict in verdicts {
    every finding in findings_in(verdict.periods) {
      starts_rightly(readings_in(feeds[index].slots), findings_in(verdict.periods), finding)
    }
  } by {
    twins_leave_starts_right(
      readings_in(feeds[index].slots),
      own[index],
      findings[index],
      findings_in(verdict.periods),
    )
  }

  verdicts
}

fn sensor_of(feed: Feed) -> Sensor {
  claim is_sensor_of(feed, result)
  claim if feed.baseline is some(saved) {
    result.known_hold() == saved.normal_hold
  } else {
    result.known_hold() == stuck.normal_hold(result.track.series)
  }

  claim result.baseline.normal_hold == (result.known_hold() else 1)
  claim result.baseline.hold_limit == hold_limit_of(feed, result.known_hold())
  claim result.baseline.short_replays == seeks_short_replays(feed, result.known_hold())

  track = Track { series: feed.series(), times: feed.slots.map(slot => slot.time) }
  known = feed.baseline else infer_baseline(track.series)
  Sensor { track, baseline: known else assumed_baseline, is_assumed: known is none }
}

// Returns the baseline that a survey goes by if none was saved, or none if the sensor changed too
// seldom.
pub fn infer_baseline(series: [Reading?]) -> Baseline? {
  normal_hold = try stuck.normal_hold(series)
  Baseline {
    normal_hold,
    hold_limit: normal.limit(normal_hold),
    short_replays: normal_hold == 1 and short_replays.is_chance_rare(series),
  }
}

fn Sensor.known_hold(self) -> normal.Length? {
  if @is_assumed { none } else { @baseline.normal_hold }
}

// More files alike than this are stuck. Cycles and twins go by the baseline's limit in any case.
fn Sensor.stuck_limit(self, rules: Rules) -> Int { rules.stuck_limit else @baseline.hold_limit }

// Returns the places where a feed repeats itself.
fn own_findings(feed: Feed, sensor: Sensor, rules: Rules) -> List<Finding> {
  spec own = sensor.track.series
  claim every finding in result {
    is_own_repeat(own, finding)
      and names_its_source(feed.slots, finding)
      and starts_rightly(own, result, finding)
  }

  claim reports_freezes(own, result, sensor.stuck_limit(rules))
  claim every cycle: Cycle {
    if cycles.is_whole_cycle(own, cycle) and cycle.length <= rules.longest_cycle {
      learned =
        cycles.limit_at(own, cycle.length, sensor.baseline.normal_hold, sensor.baseline.hold_limit)
      if cycles.repeats_changes(own, cycle, min(learned, max(sensor.bound(), 3))) {
        reports_cycle(result, cycle)
      }
    }
  }

  claim reports_long_replays(own, result)
  claim if sensor.baseline.short_replays {
    reports_short_replays(own, result)
  } else {
    has_no_short_replay(own, result)
  }

  series = sensor.track.series
  var findings = loops_in(series, sensor.baseline, sensor.stuck_limit(rules), rules.longest_cycle)
  findings.append(long_replays_in(feed.slots, series, findings))
  if sensor.baseline.short_replays {
    findings.append(short_replays_in(feed.slots, series, findings))
  }

  findings
}

// Returns the freezes and the cycles.
fn loops_in(
  series: [Reading?],
  baseline: Baseline,
  stuck_limit: Int,
  longest_cycle: Int,
) -> List<Finding> {
  claim every finding in result {
    finding.is_loop() and is_own_repeat(series, finding) and starts_rightly(series, result, finding)
  }

  claim reports_freezes(series, result, stuck_limit)
  claim every cycle in cycles.find(
    series, longest_cycle, baseline.normal_hold, baseline.hold_limit,
  ) {
    reports_cycle(result, cycle)
  }

  freezes = stuck.find(series, stuck_limit)
  found = cycles.find(series, longest_cycle, baseline.normal_hold, baseline.hold_limit)
  wholes = freezes + found.map(cycle => cycle.span)
  evidence = periods.without_odd(series, wholes)
  findings = freezes.map(freeze => {
    Finding { cause: :stuck, untrusted: periods.untrusted(evidence, freeze, 1) }
  })
    + found.map(cycle => {
      Finding {
        cause: :cycle(cycle.length),
        untrusted: periods.untrusted(evidence, cycle.span, cycle.length),
      }
    })

  proof parts_give_same_odd_files(series, wholes, findings)
  findings
}

// Returns the files of long replays that aren't in the other findings.
fn long_replays_in(slots: [Slot], series: [Reading?], others: [Finding]) -> List<Finding> {
  claim every finding in result {
    finding.cause is :replay(source)
      and is_file_of(slots, source)
      and is_own_repeat(series, finding)
  }

  claim reports_long_replays(series, others + result)
  claim has_no_short_replay(series, result)

  long_replays.find(series, coverage(series.size, others))
    .map(replay => replay_finding(slots, replay))
}

// The same for replays of any length, in a sensor that hardly ever repeats by chance.
fn short_replays_in(slots: [Slot], series: [Reading?], others: [Finding]) -> List<Finding> {
  claim every finding in result {
    finding.cause is :replay(source)
      and is_file_of(slots, source)
      and is_own_repeat(series, finding)
  }

  claim reports_short_replays(series, others + result)

  short_replays.find(series, coverage(series.size, others))
    .map(replay => replay_finding(slots, replay))
}

fn replay_finding(slots: [Slot], replay: Replay) -> Finding {
  Finding { cause: :replay(file_at(slots, replay.source)), untrusted: replay.span }
}

// Returns whether each of a feed's files is in any of the findings.
fn coverage(size: Size, findings: [Finding]) -> List<Bool> {
  claim result.size == size
  claim every at, is_covered in result { is_covered == is_distrusted(findings, at) }

  periods.coverage(size, findings.map(finding => finding.untrusted))
}

// The files can't say which feed is the copy, so each twin is a finding for both.
fn add_twins(edit findings: [List<Finding>], feeds: [Feed], sensors: [Sensor], rules: Rules) {
  proved require findings.size == feeds.size and sensors.size == feeds.size
  proved require every index, feed in feeds { is_sensor_of(feed, sensors[index]) }
  proved require every index, list in findings {
    every finding in list { is_real(feeds, index, finding) }
  }

  claim every index, list in findings {
    every finding in list { is_real(feeds, index, finding) }
  }

  // It only adds twins, and it adds each long one.
  claim every index, list in findings { has_only_added_twins((old findings)[index], list) }
  claim if feeds.size == 1 { findings == old findings }
  claim every second in 0..feeds.size {
    every first in 0..second {
      reports_twins(
        feeds[first].slots,
        findings[first],
        feeds[second].slots,
        findings[second],
        rules,
        twin_limit_for(sensors[first].bound(), sensors[second].bound()),
      )
    }
  }

  claim every second in 0..feeds.size {
    every first in 0..second {
      every twin in twins_of(sensors[first], sensors[second], rules) {
        reports_twin(findings[first], findings[second], twin)
      }
    }
  }

  pairs = pairs_among(feeds.size)
  is_explained =
    List.filled_by(feeds.size, index => coverage(feeds[index].slots.size, findings[index]))
  found = parallel.map(pairs, ((first, second)) => {
    explained = Explained { first: is_explained[first], second: is_explained[second] }
    twins.without_echoes(twins_of(sensors[first], sensors[second], rules), explained)
  })

  for index, (first, second) in pairs {
    invariant every feed, list in findings {
      has_only_added_twins((old findings)[feed], list)
        and every finding in list { is_real(feeds, feed, finding) }
    }

    invariant every done in 0..index {
      has_twins(findings[pairs[done].0], findings[pairs[done].1], found[done])
    }

    findings[first].append(
      found[index].map(twin => twin_finding(twin.first, twin.size, feeds[second], twin.second))
    )
    findings[second].append(
      found[index].map(twin => twin_finding(twin.second, twin.size, feeds[first], twin.first))
    )
  }

  prove every index, (first, second) in pairs {
    every twin in twins_of(sensors[first], sensors[second], rules) {
      reports_twin(findings[first], findings[second], twin)
    }
  } by {
    covered_is_reported(findings[first], findings[second], found[index], Explained {
      first: is_explained[first],
      second: is_explained[second],
    })
  }
}

fn pairs_among(count: Size) -> List<(Size, Size)> {
  claim every (first, second) in result { first < second < count }
  claim every second in 0..count {
    every first in 0..second {
      any pair in result { pair.0 == first and pair.1 == second }
    }
  }

  var pairs = List<(Size, Size)>()
  for second in 0..count {
    for first in 0..second { pairs.push((first, second)) }
  }

  pairs
}

fn twins_of(first: Sensor, second: Sensor, rules: Rules) -> List<Twin> {
  claim every twin in result {
    twins.is_whole_twin(first.track.series, second.track.series, twin)
  }

  claim every twin: Twin {
    if is_long_twin(
      first.track.series,
      first.track.times,
      second.track.series,
      second.track.times,
      twin,
      rules,
      twin_limit_for(first.bound(), second.bound()),
    ) {
      result.has(twin)
    }
  }

  // It has each twin that reaches the limit learned for it, given the shorter normal hold.
  spec shorter = min(first.baseline.normal_hold, second.baseline.normal_hold)
  spec lower = min(first.baseline.hold_limit, second.baseline.hold_limit)
  claim every twin in twins.find(
    first.track, second.track, rules.interval, rules.max_delay, shorter, lower,
  ) {
    result.has(twin)
  }

  normal_hold = min(first.baseline.normal_hold, second.baseline.normal_hold)
  hold_limit = min(first.baseline.hold_limit, second.baseline.hold_limit)
  twins.find(first.track, second.track, rules.interval, rules.max_delay, normal_hold, hold_limit)
}

fn twin_finding(start: Size, size: Size, other: Feed, other_start: Size) -> Finding {
  Finding {
    cause: :twin(other.folder, file_at(other.slots, other_start)),
    untrusted: Span { start, end: start + size },
  }
}

fn describe(slots: [Slot], series: [Reading?], take findings: List<Finding>) -> List<Period> {
  claim is_permutation(findings_in(result), old findings)
  claim every at in 1..result.size { result[at - 1].span.start <= result[at].span.start }
  claim if series == readings_in(slots) {
    every period in result {
      is_described(slots, period) and has_last_fresh(slots, findings_in(result), period)
    }
  }

  findings.sort_by(finding => finding.untrusted.start)
  spans = findings.map(finding => finding.untrusted)
  loops = loop_spans(findings)
  evidence = periods.without_odd(series, loops)
  prove every at in 0..series.size {
    periods.is_odd(series, loops, at) == is_odd(series, findings, at)
  }

  prove evidence == evidence_in(series, findings)
  last_fresh = periods.last_fresh(evidence, spans, turns_of(findings))
  var described = List<Period>()
  for index, finding in findings {
    invariant findings_in(described) == findings[..index]
    invariant if series == readings_in(slots) {
      every period in described {
        is_described(slots, period) and has_last_fresh(slots, findings, period)
      }
    }

    span = finding.untrusted
    described.push(Period {
      cause: finding.cause,
      span,
      first: file_at(slots, span.start),
      last: file_at(slots, span.end - 1),
      last_fresh: last_fresh[index].map(at => file_at(slots, at)),
      ending: ending_before(slots[span.end..]),
    })
  }

  described
}

fn odd_files_among(series: [Reading?], findings: [Finding]) -> List<Size> {
  claim every at: Size { result.has(at) == is_odd(series, findings, at) }

  periods.odd_files(series, loop_spans(findings))
}

fn loop_spans(findings: [Finding]) -> List<Span> {
  findings.filter(finding => finding.is_loop()).map(finding => finding.untrusted)
}

// Returns the lengths of the cycles, each once.
fn turns_of(findings: [Finding]) -> List<Size> {
  var turns = List<Size>()
  for finding in findings {
    if finding.cause is :cycle(length) { turns.push_unique(length) }
  }

  turns
}

fn file_at(slots: [Slot], position: Size) -> File {
  File { position, name: slots[position].name, time: slots[position].time }
}

fn ending_before(rest: [Slot]) -> Ending {
  if not timeline.shows_feed_going_on(rest) { return :ongoing }
  if rest[0].outcome is :judged(_) { :changed } else { :gap }
}

fn unjudged_runs(slots: [Slot]) -> List<Unjudged> {
  claim lists_unjudged(slots, result)

  var runs = List<Unjudged>()
  for at, slot in slots {
    invariant every index, run in runs {
      is_run(slots, run)
        and run.end <= at
        and ((run.end == at and index == runs.size - 1)
          or not is_left_out_for(slots, run.end, run.reason))
    }

    invariant at == 0 or slots[at - 1].outcome is :judged(_) or runs.last()?.end == at
    invariant every done in 0..at {
      slots[done].outcome is :judged(_)
        or any index in 0..runs.size { runs[index].first.position <= done < runs[index].end }
    }

    :left_out(reason) = slot.outcome else continue
    if at > 0 and slots[at - 1].outcome == slot.outcome {
      runs[runs.size - 1].count += slot.count()
      runs[runs.size - 1].end = at + 1
    } else {
      runs.push(Unjudged { reason, first: file_at(slots, at), end: at + 1, count: slot.count() })
    }

    if at == slots.size - 1 { runs[runs.size - 1].is_at_end = true }
  }

  runs
}
