// Keeps a verdict to the time that was asked about, when earlier files were surveyed too.
part of survey

// Judges all the files, and then leaves out whatever was over before `since`.
pub fn judge_since(feeds: [Feed], rules: Rules, since: Moment?) -> List<Verdict> {
  claim result.size == feeds.size
  claim if since is none { result == judge(feeds, rules) }

  // A freeze over the saved limit is reported whole if its last file is from that time on.
  claim every index, feed in feeds {
    if since is some(time)
        and feed.baseline is some(saved)
        and rules.stuck_limit is none
        and times_in(feed.slots).is_sorted() {
      reports_freezes_since(feed.slots, result[index].periods, saved.hold_limit, time)
    }
  }

  // No file from that time on loses its period, or the reason why it wasn't judged.
  claim every index, whole in judge(feeds, rules) {
    slots = feeds[index].slots
    if since is some(time) and times_in(slots).is_sorted() {
      keeps_files_since(slots, whole, result[index], time)
    }
  }

  // So the same files from that time on are usable, and no earlier one is.
  claim every index, whole in judge(feeds, rules) {
    slots = feeds[index].slots
    if since is some(time) and times_in(slots).is_sorted() {
      keeps_usable_since(slots, whole, result[index], time)
    }
  }

  // Where short replays aren't to be sought, none is listed.
  claim every index, verdict in result {
    if not seeks_short_replays(feeds[index], verdict.normal_hold) {
      has_no_short_replay(readings_in(feeds[index].slots), findings_in(verdict.periods))
    }
  }

  claim every index, feed in feeds {
    every unsettled: Int {
      says_all_judged(result[index], unsettled)
        == is_all_judged_since(feed.slots, unsettled, since, rules.interval)
    }
  }

  verdicts = judge(feeds, rules)
  time = since else return verdicts
  List.filled_by(feeds.size, index => {
    verdicts[index].since(time, feeds[index].slots, rules.interval)
  })
}

fn Verdict.since(self, time: Moment, slots: [Slot], interval: Interval) -> Verdict {
  proved require every period in @periods { is_described(slots, period) }
  proved require lists_unjudged(slots, @unjudged)
  claim if times_in(slots).is_sorted()
      and reports_freezes(readings_in(slots), findings_in(@periods), @stuck_limit) {
    reports_freezes_since(slots, result.periods, @stuck_limit, time)
  }

  claim if times_in(slots).is_sorted() { keeps_files_since(slots, self, result, time) }
  claim if times_in(slots).is_sorted() and @start == 0 {
    keeps_usable_since(slots, self, result, time)
  }

  claim result.normal_hold == @normal_hold
  claim if has_no_short_replay(readings_in(slots), findings_in(@periods)) {
    has_no_short_replay(readings_in(slots), findings_in(result.periods))
  }

  claim every unsettled: Int {
    says_all_judged(result, unsettled) == is_all_judged_since(slots, unsettled, time, interval)
  }

  kept = Verdict {
    ..self,
    start: slots.find_where(slot => slot.time >= time and not slot.is_missing()) else slots.size,
    judged: slots.count(slot => slot.time >= time and slot.outcome is :judged(_)),
    periods: @periods.filter(period => period.last.time >= time),
    unjudged: @unjudged.filter(run => slots[run.end - 1].last_time(interval) >= time),
  }

  prove every unsettled: Int {
    says_all_judged(kept, unsettled) == is_all_judged_since(slots, unsettled, time, interval)
  } by {
    kept_runs_tell_if_all_judged(slots, @unjudged, kept, unsettled, time, interval)
  }

  kept
}
