// The terms that the claims on verdicts use. They compare a verdict with the feed's own slots.
part of survey

spec fn is_file_of(slots: [Slot], file: File) -> Bool {
  slots.get(file.position) is some(slot) and slot.name == file.name and slot.time == file.time
}

spec fn is_left_out_for(slots: [Slot], at: Int, reason: Reason) -> Bool {
  slots.get(at) is some(slot) and slot.outcome == :left_out(reason)
}

spec fn files_in(slots: [Slot]) -> Int {
  slots.sum(slot => if slot.outcome is :left_out(:missing(count)) { count } else { 1 })
}

// The run is the slots from its first up to `end`, which were all left out for its reason.
spec fn is_run_until(slots: [Slot], run: Unjudged, end: Int) -> Bool {
  start = run.first.position
  start < end <= slots.size
    and is_file_of(slots, run.first)
    and (every at in start..end { is_left_out_for(slots, at, run.reason) })
    and run.count == files_in(slots[start..end])
    and run.is_at_end == (end == slots.size)
}

// Each run is whole, and each file that wasn't judged is in one.
spec fn lists_unjudged(slots: [Slot], runs: [Unjudged]) -> Bool {
  (every run in runs {
    any end in 0..slots.size + 1 {
      is_run_until(slots, run, end) and not is_left_out_for(slots, end, run.reason)
    }
  })
    and every at, slot in slots {
      slot.outcome is :judged(_) or any run in runs { is_in_run(slots, run, at) }
    }
}

spec fn is_in_run(slots: [Slot], run: Unjudged, at: Int) -> Bool {
  run.first.position <= at
    and every other in run.first.position..at + 1 { is_left_out_for(slots, other, run.reason) }
}

// Some files were judged, and only the newest `unsettled` weren't, as they're still being written.
pub spec fn is_all_judged(slots: [Slot], unsettled: Int) -> Bool {
  (any slot in slots { slot.outcome is :judged(_) }) and every at, slot in slots {
    slot.outcome is :judged(_)
      or (slots.size - at <= unsettled
        and every later in at..slots.size { is_left_out_for(slots, later, :being_written) })
  }
}

// The same, going by the verdict.
pub spec fn says_all_judged(verdict: Verdict, unsettled: Int) -> Bool {
  verdict.judged > 0 and every run in verdict.unjudged {
    run.reason is :being_written and run.is_at_end and run.count <= unsettled
  }
}

proof fn runs_tell_if_all_judged(slots: [Slot], verdict: Verdict, unsettled: Int) {
  about says_all_judged(verdict, unsettled), is_all_judged(slots, unsettled)

  require lists_unjudged(slots, verdict.unjudged)
  require verdict.judged == slots.count(slot => slot.outcome is :judged(_))

  claim says_all_judged(verdict, unsettled) == is_all_judged(slots, unsettled)

  prove every run in verdict.unjudged {
    if run.reason is :being_written and run.is_at_end {
      run.count == slots.size - run.first.position
    }
  }
}
