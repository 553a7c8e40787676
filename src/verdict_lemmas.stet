// What only the proofs about verdicts need.
part of survey

spec fn distrusts_all_of(findings: [Finding], others: [Finding]) -> Bool {
  every at: Size {
    if is_distrusted(others, at) { is_distrusted(findings, at) }
  }
}

// Each file of each twin is distrusted, in both feeds.
spec fn has_twins(in_first: [Finding], in_second: [Finding], found: [Twin]) -> Bool {
  every twin in found {
    (any finding in in_first {
      finding.untrusted.start == twin.first and finding.untrusted.size() == twin.size
    })
      and any finding in in_second {
        finding.untrusted.start == twin.second and finding.untrusted.size() == twin.size
      }
  }
}

proof fn order_is_ignored(findings: [Finding], others: [Finding]) {
  require is_permutation(findings, others)
  claim distrusts_all_of(findings, others)
}

proof fn own_repeat_is_real(feeds: [Feed], index: Int, finding: Finding) {
  require 0 <= index < feeds.size
  require is_own_repeat(readings_in(feeds[index].slots), finding),
    names_its_source(feeds[index].slots, finding)
  claim is_real(feeds, index, finding)
}

proof fn covered_is_reported(
  in_first: [Finding],
  in_second: [Finding],
  found: [Twin],
  explained: Explained,
) {
  require has_twins(in_first, in_second, found)
  require every at, is_explained in explained.first {
    if is_explained { is_distrusted(in_first, at) }
  }

  require every at, is_explained in explained.second {
    if is_explained { is_distrusted(in_second, at) }
  }

  claim every twin: Twin {
    if twins.is_covered(twin, found, explained) { reports_twin(in_first, in_second, twin) }
  }
}

spec fn has_only_added_twins(before: [Finding], after: [Finding]) -> Bool {
  before.is_prefix_of(after)
    and every at in before.size..after.size { after[at].cause is :twin(_, _) }
}

// The finding is the whole loop, or what follows its first turn, which has all the same contents.
spec fn is_part_of_loop(series: [Reading?], whole: Span, finding: Finding) -> Bool {
  turn = if finding.cause is :cycle(length) { length } else { 1 }
  finding.is_loop()
    and is_untrusted_part(whole, turn, finding.untrusted)
    and whole.start + 2 * turn <= whole.end <= series.size
    and every at in whole.start..whole.start + turn { series[at] == series[at + turn] }
}

proof fn parts_give_same_odd_files(series: [Reading?], wholes: [Span], findings: [Finding]) {
  require wholes.size == findings.size
  require every index, whole in wholes { is_part_of_loop(series, whole, findings[index]) }
  claim every at: Int {
    periods.is_odd(series, wholes, at) == is_odd(series, findings, at)
  }
}

proof fn twins_leave_starts_right(
  series: [Reading?],
  own: [Finding],
  all: [Finding],
  sorted: [Finding],
) {
  require has_only_added_twins(own, all), is_permutation(sorted, all)
  require every finding in own { starts_rightly(series, own, finding) }
  claim every finding in sorted { starts_rightly(series, sorted, finding) }
}

spec fn is_sensor_of(feed: Feed, sensor: Sensor) -> Bool {
  sensor.track.series == readings_in(feed.slots) and sensor.track.times == times_in(feed.slots)
}

spec fn Sensor.bound(self) -> Int { bound_for(@baseline.normal_hold, @baseline.hold_limit) }

proof fn runs_tell_if_all_judged(slots: [Slot], verdict: Verdict, unsettled: Int) {
  about says_all_judged(verdict, unsettled), is_all_judged(slots, unsettled)

  require lists_unjudged(slots, verdict.unjudged)
  require verdict.judged == slots.count(slot => slot.outcome is :judged(_))

  claim says_all_judged(verdict, unsettled) == is_all_judged(slots, unsettled)

  prove every run in verdict.unjudged {
    if run.reason is :being_written and run.is_at_end {
      run.count == slots.size - run.first.position
    }
  }
}

proof fn run_reaches_by_its_last(
  slots: [Slot],
  run: Unjudged,
  at: Int,
  time: Moment,
  interval: Interval,
) {
  require is_run(slots, run), not is_left_out_for(slots, run.end, run.reason)
  require is_in_run(slots, run, at)
  claim at < run.end
  claim run_reaches(slots, at, time, interval) == (slots[run.end - 1].last_time(interval) >= time)
}

proof fn run_is_unsettled(slots: [Slot], run: Unjudged, unsettled: Int) {
  require is_run(slots, run), not is_left_out_for(slots, run.end, run.reason)
  claim is_unsettled(slots, run.first.position, unsettled)
    == (run.reason is :being_written and run.is_at_end and run.count <= unsettled)
}

proof fn kept_runs_tell_if_all_judged(
  slots: [Slot],
  runs: [Unjudged],
  kept: Verdict,
  unsettled: Int,
  time: Moment,
  interval: Interval,
) {
  require lists_unjudged(slots, runs)
  require kept.judged == slots.count(slot => slot.time >= time and slot.outcome is :judged(_))
  require every run in kept.unjudged {
    runs.has(run) and slots[run.end - 1].last_time(interval) >= time
  }

  require every run in runs {
    if slots[run.end - 1].last_time(interval) >= time { kept.unjudged.has(run) }
  }

  claim says_all_judged(kept, unsettled) == is_all_judged_since(slots, unsettled, time, interval)

  prove every run in runs {
    every at in 0..slots.size {
      if is_in_run(slots, run, at) {
        run_reaches(slots, at, time, interval) == kept.unjudged.has(run)
      }
    }
  } by {
    run_reaches_by_its_last(slots, run, at, time, interval)
  }

  prove every run in runs {
    is_in_run(slots, run, run.first.position)
      and is_unsettled(slots, run.first.position, unsettled)
        == (run.reason is :being_written and run.is_at_end and run.count <= unsettled)
  } by {
    run_is_unsettled(slots, run, unsettled)
  }
}
