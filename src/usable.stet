// Finds the stretches of a feed that are left once all that can't be trusted is cut out.
part of survey

spec fn is_in_any(spans: [Span], at: Int) -> Bool {
  any span in spans { span.start <= at < span.end }
}

// Each span has files, and ends before any later one begins, with something left out between them.
spec fn are_apart(spans: [Span]) -> Bool {
  every index, span in spans {
    span.start < span.end and every earlier in 0..index { spans[earlier].end < span.start }
  }
}

// Returns each unbroken run of usable files, in order. A file that wasn't judged ends a run as a
// period does, since nothing is known of it.
pub fn usable_spans(feed: Feed, verdict: Verdict) -> List<Span> {
  claim are_apart(result)
  claim every at: Size {
    is_in_any(result, at) == (feed.warnings.is_empty() and is_usable(feed.slots, verdict, at))
  }

  // Behind a timestamp that isn't masked, any of the files may be frozen.
  if not feed.warnings.is_empty() { return [] }

  is_in_period = periods.coverage(feed.slots.size, verdict.periods.map(period => period.span))
  odd = Set.of(verdict.odd)
  runs_of(List.filled_by(feed.slots.size, at => {
    at >= verdict.start
      and feed.slots[at].outcome is :judged(_)
      and not is_in_period[at]
      and not odd.has(at)
  }))
}

fn runs_of(is_kept: [Bool]) -> List<Span> {
  claim are_apart(result)
  claim every at: Size { is_in_any(result, at) == (is_kept.get(at) == true) }

  var spans = List<Span>()
  for at in 0..is_kept.size {
    if not is_kept[at] { continue }
    if spans.last()?.end == at {
      spans[spans.size - 1].end = at + 1
    } else {
      spans.push(Span { start: at, end: at + 1 })
    }
  }

  spans
}

// A survey's usable files are just those from `since` on that were judged, are in no period and
// aren't odd. That goes by the whole verdict, so it's so even if a period isn't listed.
pub proof fn usable_files_are_trusted(feeds: [Feed], rules: Rules, since: Moment?, index: Size) {
  require index < feeds.size, times_in(feeds[index].slots).is_sorted()
  claim if judge(feeds, rules) returns whole {
    if judge_since(feeds, rules, since) returns kept {
      if usable_spans(feeds[index], kept[index]) returns rows {
        every at, slot in feeds[index].slots {
          is_in_any(rows, at)
            == (feeds[index].warnings.is_empty()
              and (if since is some(time) { slot.time >= time })
              and is_trusted(feeds[index].slots, whole[index].periods, at))
        }
      }
    }
  }
}
