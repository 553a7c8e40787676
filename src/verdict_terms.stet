// The terms that the claims on verdicts use. They compare a verdict with the feed's own slots.
part of survey

spec fn is_file_of(slots: [Slot], file: File) -> Bool {
  slots.get(file.position) is some(slot) and slot.name == file.name and slot.time == file.time
}

spec fn readings_in(slots: [Slot]) -> [Reading?] {
  slots.map(slot => if slot.outcome is :judged(reading) { some(reading) } else { none })
}

spec fn times_in(slots: [Slot]) -> [Moment] { slots.map(slot => slot.time) }

spec fn findings_in(described: [Period]) -> [Finding] {
  described.map(period => Finding { cause: period.cause, untrusted: period.span })
}

spec fn is_distrusted(findings: [Finding], at: Int) -> Bool {
  any finding in findings { finding.untrusted.start <= at < finding.untrusted.end }
}

// The finding has files, all of them were judged, and they repeat as its cause says.
spec fn is_real(feeds: [Feed], index: Int, finding: Finding) -> Bool {
  if not 0 <= index < feeds.size { return false }
  feed = feeds[index]
  are_judged(feed.slots, finding.untrusted)
    and names_its_source(feed.slots, finding)
    and (is_own_repeat(readings_in(feed.slots), finding)
      or any other in 0..feeds.size { other != index and is_copy(feed, feeds[other], finding) })
}

spec fn are_judged(slots: [Slot], span: Span) -> Bool {
  span.start < span.end <= slots.size
    and every at in span.start..span.end { slots[at].outcome is :judged(_) }
}

spec fn names_its_source(slots: [Slot], finding: Finding) -> Bool {
  if finding.cause is :replay(source) { is_file_of(slots, source) } else { true }
}

spec fn is_own_repeat(series: [Reading?], finding: Finding) -> Bool {
  finding.untrusted.size() > 0 and match finding.cause {
    :stuck => any freeze: Span {
      stuck.is_whole_freeze(series, freeze.start, freeze.end)
        and freeze.size() > 1
        and is_untrusted_part(freeze, 1, finding.untrusted)
    }
    :cycle(length) => any cycle: Cycle {
      cycles.is_whole_cycle(series, cycle)
        and cycle.length == length
        and is_untrusted_part(cycle.span, length, finding.untrusted)
    }
    :replay(source) => any replay: Replay {
      replays.is_replay(series, replay)
        and replay.span == finding.untrusted
        and replay.source == source.position
    }
    :twin(_, _) => false
  }
}

// The part is all of the repetition, or all but its originals. `starts_rightly` says which.
spec fn is_untrusted_part(whole: Span, originals: Int, part: Span) -> Bool {
  part.end == whole.end and (part.start == whole.start or part.start == whole.start + originals)
}

// The file directly follows a stuck or cycle period, and the next is the same as a file in it.
spec fn is_odd(series: [Reading?], findings: [Finding], at: Int) -> Bool {
  series.get(at + 1) is some(some(_)) and any finding in findings {
    finding.cause is :stuck | :cycle(_)
      and finding.untrusted.end == at
      and any file in finding.untrusted.start..at { series.get(file) == series.get(at + 1) }
  }
}

// The series with a gap in place of each odd file.
spec fn evidence_in(series: [Reading?], findings: [Finding]) -> [Reading?] {
  range_list(0, series.size).map(at => if is_odd(series, findings, at) { none } else { series[at] })
}

spec fn is_evidence(series: [Reading?], findings: [Finding], at: Int) -> Bool {
  series.get(at) is some(some(_)) and not is_odd(series, findings, at)
}

// A freeze's first file, or a cycle's first turn, is left out of its period just when the file
// before it was judged and isn't odd.
spec fn starts_rightly(series: [Reading?], findings: [Finding], finding: Finding) -> Bool {
  turn: Int = match finding.cause {
    :stuck => 1
    :cycle(length) => length
    :replay(_) | :twin(_, _) => return true
  }

  previous = finding.untrusted.start - 1
  if series.get(previous) == series.get(previous + turn) {
    is_evidence(series, findings, previous - turn)
  } else {
    not is_evidence(series, findings, previous)
  }
}

// The files are the same, one for one, as the other feed's from the file that the cause names.
spec fn is_copy(feed: Feed, other: Feed, finding: Finding) -> Bool {
  finding.cause is :twin(folder, first)
    and folder == other.folder
    and is_file_of(other.slots, first)
    and every at in 0..finding.untrusted.size() {
      feed.slots.get(finding.untrusted.start + at) is some(own)
        and other.slots.get(first.position + at) is some(copied)
        and own.outcome == copied.outcome
    }
}

// The period names its own first and last files, and says what follows it.
spec fn is_described(slots: [Slot], period: Period) -> Bool {
  end = period.span.end
  is_file_of(slots, period.first)
    and period.first.position == period.span.start
    and is_file_of(slots, period.last)
    and period.last.position == end - 1
    and (period.ending is :changed) == (slots.get(end) is some(next) and next.outcome is :judged(_))
    and (period.ending is :ongoing) == every at in end..slots.size {
      slots[at].outcome is :left_out(_) and not (at == slots.size - 1 and slots[at].is_missing())
    }
}

// The last fresh file is a trusted change before the period, and no trusted file between is new.
// An odd file counts as a gap.
spec fn has_last_fresh(slots: [Slot], findings: [Finding], period: Period) -> Bool {
  series = evidence_in(readings_in(slots), findings)
  (if period.last_fresh is some(file) {
    is_file_of(slots, file)
      and file.position < period.span.start
      and periods.is_change(series, file.position)
      and not is_distrusted(findings, file.position)
  })
    and every at in 0..period.span.start {
      is_distrusted(findings, at)
        or not periods.is_new_since(series, period.last_fresh?.position else 0, at)
    }
}

// Each whole freeze of more than `limit` files is a finding, and no shorter one is.
spec fn reports_freezes(series: [Reading?], findings: [Finding], limit: Int) -> Bool {
  (every freeze: Span {
    if stuck.is_frozen(series, freeze.start, freeze.end) and freeze.size() > limit {
      any finding in findings {
        finding.cause is :stuck
          and finding.untrusted.start <= freeze.start + 1
          and freeze.end <= finding.untrusted.end
      }
    }
  })
    and every finding in findings {
      if finding.cause is :stuck {
        stuck.is_frozen(series, finding.untrusted.end - max(limit, 1) - 1, finding.untrusted.end)
      }
    }
}

spec fn reports_freezes_since(slots: [Slot], listed: [Period], limit: Int, time: Moment) -> Bool {
  every freeze: Span {
    if stuck.is_frozen(readings_in(slots), freeze.start, freeze.end)
        and freeze.size() > limit
        and slots[freeze.end - 1].time >= time {
      any period in listed {
        period.cause is :stuck
          and period.span.start <= freeze.start + 1
          and freeze.end <= period.span.end
      }
    }
  }
}

// `kept` has only the whole verdict's periods, and has each that has a file from `time` on. Each
// such file that wasn't judged is still listed.
spec fn keeps_files_since(slots: [Slot], whole: Verdict, kept: Verdict, time: Moment) -> Bool {
  (every period in kept.periods { whole.periods.has(period) and period.last.time >= time })
    and (every period in whole.periods {
      every at in period.span.start..period.span.end {
        if slots.get(at) is some(slot) and slot.time >= time { kept.periods.has(period) }
      }
    })
    and every at, slot in slots {
      if slot.time >= time and slot.outcome is :left_out(_) and slot.count() > 0 {
        any run in kept.unjudged { is_in_run(slots, run, at) }
      }
    }
}

// The file was judged, is in no period and isn't odd.
spec fn is_trusted(slots: [Slot], described: [Period], at: Int) -> Bool {
  slots.get(at) is some(slot)
    and slot.outcome is :judged(_)
    and not is_distrusted(findings_in(described), at)
    and not is_odd(readings_in(slots), findings_in(described), at)
}

// Whether it can be used, going by the verdict.
spec fn is_usable(slots: [Slot], verdict: Verdict, at: Int) -> Bool {
  verdict.start <= at < slots.size
    and slots[at].outcome is :judged(_)
    and not is_distrusted(findings_in(verdict.periods), at)
    and not verdict.odd.has(at)
}

spec fn keeps_usable_since(slots: [Slot], whole: Verdict, kept: Verdict, time: Moment) -> Bool {
  every at, slot in slots {
    is_usable(slots, kept, at) == (slot.time >= time and is_usable(slots, whole, at))
  }
}

spec fn reports_cycle(findings: [Finding], cycle: Cycle) -> Bool {
  any finding in findings {
    finding.cause is :cycle(length)
      and length == cycle.length
      and is_untrusted_part(cycle.span, length, finding.untrusted)
  }
}

spec fn reports_short_replays(series: [Reading?], findings: [Finding]) -> Bool {
  every start in 0..series.size {
    if short_replays.starts_replay(series, start) {
      every at in start..start + 3 { is_distrusted(findings, at) }
    }
  }
}

spec fn reports_long_replays(series: [Reading?], findings: [Finding]) -> Bool {
  every run: Replay {
    if long_replays.is_long_repeat(series, run) {
      every at in run.span.start..run.span.end { is_distrusted(findings, at) }
    }
  }
}

// Each replay is part of a run of 40 readings or more that came back file for file.
spec fn has_no_short_replay(series: [Reading?], findings: [Finding]) -> Bool {
  every finding in findings {
    if finding.cause is :replay(_) {
      any run: Replay {
        long_replays.is_long_repeat(series, run) and finding.untrusted.is_within(run.span)
      }
    }
  }
}

// The hold limit for a sensor with this normal hold, as NOTES.md gives it.
spec fn hold_limit_for(normal_hold: normal.Length?) -> Int { 3 + 5 * ((normal_hold else 1) - 1) }

// A saved limit replaces that.
spec fn hold_limit_of(feed: Feed, normal_hold: normal.Length?) -> Int {
  if feed.baseline is some(saved) { saved.hold_limit } else { hold_limit_for(normal_hold) }
}

// The normal hold and the hold limit are both bounds on what a cycle or a twin has to repeat.
spec fn bound_for(normal_hold: normal.Length?, hold_limit: Int) -> Int {
  min(hold_limit_for(normal_hold), hold_limit)
}

spec fn bound_of(feed: Feed, normal_hold: normal.Length?) -> Int {
  bound_for(normal_hold, hold_limit_of(feed, normal_hold))
}

// The livelier sensor's bound sets it, between 5 and 58 readings.
spec fn twin_limit_for(first: Int, second: Int) -> Int { min(first, second).clamp(5, 58) }

spec fn seeks_short_replays(feed: Feed, normal_hold: normal.Length?) -> Bool {
  if feed.baseline is some(saved) { return saved.short_replays }
  normal_hold == 1 and short_replays.seldom_recurs(readings_in(feed.slots))
}

// The two feeds share at least this many readings, and come within the longest delay of each other.
spec fn is_long_twin(
  first: [Reading?],
  first_times: [Moment],
  second: [Reading?],
  second_times: [Moment],
  twin: Twin,
  rules: Rules,
  least: Int,
) -> Bool {
  first_times.is_sorted()
    and second_times.is_sorted()
    and twins.is_whole_twin(first, second, twin)
    and twins.shares_readings(first, twin, least)
    and twins.comes_in_reach(first_times, second_times, twin, rules.max_delay + rules.interval / 2)
}

// All of its files are distrusted, in both feeds.
spec fn reports_twin(first: [Finding], second: [Finding], twin: Twin) -> Bool {
  (every at in twin.first..twin.first + twin.size { is_distrusted(first, at) })
    and every at in twin.second..twin.second + twin.size { is_distrusted(second, at) }
}

spec fn reports_twins(
  first: [Slot],
  in_first: [Finding],
  second: [Slot],
  in_second: [Finding],
  rules: Rules,
  least: Int,
) -> Bool {
  every twin: Twin {
    if is_long_twin(
      readings_in(first),
      times_in(first),
      readings_in(second),
      times_in(second),
      twin,
      rules,
      least,
    ) {
      reports_twin(in_first, in_second, twin)
    }
  }
}

spec fn is_left_out_for(slots: [Slot], at: Int, reason: Reason) -> Bool {
  slots.get(at) is some(slot) and slot.outcome == :left_out(reason)
}

spec fn files_in(slots: [Slot]) -> Int {
  slots.sum(slot => if slot.outcome is :left_out(:missing(count)) { count } else { 1 })
}

// The run is the slots from its first up to its end, which were all left out for its reason.
spec fn is_run(slots: [Slot], run: Unjudged) -> Bool {
  (start, end) = (run.first.position, run.end)
  start < end <= slots.size
    and is_file_of(slots, run.first)
    and (every at in start..end { is_left_out_for(slots, at, run.reason) })
    and run.count == files_in(slots[start..end])
    and run.is_at_end == (end == slots.size)
}

// Each run is whole, and each file that wasn't judged is in one.
spec fn lists_unjudged(slots: [Slot], runs: [Unjudged]) -> Bool {
  (every run in runs {
    is_run(slots, run) and not is_left_out_for(slots, run.end, run.reason)
  })
    and every at, slot in slots {
      slot.outcome is :judged(_) or any run in runs { is_in_run(slots, run, at) }
    }
}

spec fn is_in_run(slots: [Slot], run: Unjudged, at: Int) -> Bool {
  run.first.position <= at
    and every other in run.first.position..at + 1 { is_left_out_for(slots, other, run.reason) }
}

// Some files were judged, and only the newest `unsettled` weren't, as they're still being written.
spec fn is_all_judged(slots: [Slot], unsettled: Int) -> Bool {
  (any slot in slots { slot.outcome is :judged(_) }) and every at, slot in slots {
    slot.outcome is :judged(_) or is_unsettled(slots, at, unsettled)
  }
}

spec fn is_unsettled(slots: [Slot], at: Int, unsettled: Int) -> Bool {
  slots.size - at <= unsettled
    and every later in at..slots.size { is_left_out_for(slots, later, :being_written) }
}

// The same of the files from `since` on, and of any run of unjudged files that reaches them.
pub spec fn is_all_judged_since(
  slots: [Slot],
  unsettled: Int,
  since: Moment?,
  interval: Interval,
) -> Bool {
  time = since else return is_all_judged(slots, unsettled)
  (any slot in slots { slot.time >= time and slot.outcome is :judged(_) })
    and every at, slot in slots {
      slot.outcome is :judged(_)
        or is_unsettled(slots, at, unsettled)
        or not run_reaches(slots, at, time, interval)
    }
}

// The last of the slots from `at` on that have its outcome has a file from `time` on.
spec fn run_reaches(slots: [Slot], at: Int, time: Moment, interval: Interval) -> Bool {
  0 <= at and any last in at..slots.size {
    (every other in at..last + 1 { slots[other].outcome == slots[at].outcome })
      and slots.get(last + 1)?.outcome != slots[at].outcome
      and slots[last].last_time(interval) >= time
  }
}

// Whether all were judged, going by the verdict.
pub spec fn says_all_judged(verdict: Verdict, unsettled: Int) -> Bool {
  verdict.judged > 0 and every run in verdict.unjudged {
    run.reason is :being_written and run.is_at_end and run.count <= unsettled
  }
}
