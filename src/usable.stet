// Finds the stretches of a feed that are left once all that can't be trusted is cut out.
part of survey

// Returns each unbroken run of usable files, in order. A file that wasn't judged ends a run as a
// period does, since nothing is known of it.
pub fn usable_spans(feed: Feed, verdict: Verdict) -> List<Span> {
  // Behind a timestamp that isn't masked, any of the files may be frozen.
  if not feed.unmasked_times().is_empty() { return [] }

  var is_cut = periods.coverage(feed.slots.size, verdict.periods.map(period => period.span))
  for at in verdict.odd { is_cut[at] = true }

  var spans = List<Span>()
  for at in verdict.start..feed.slots.size {
    if is_cut[at] or feed.slots[at].outcome is :left_out(_) { continue }
    if spans.last()?.end == at {
      spans[spans.size - 1].end = at + 1
    } else {
      spans.push(Span { start: at, end: at + 1 })
    }
  }

  spans
}
