// Turns repetitions into what an engineer needs: which files to distrust, and the last fresh one.
import ./readings { Reading, Span }

// Returns the files of a repetition that can't be trusted. Its first `originals` files are the ones
// that the rest repeat. They're trusted only if the repetition was seen to begin, since after a gap
// they may be repeats themselves.
pub fn untrusted(series: [Reading?], repetition: Span, originals: Size) -> Span {
  require originals < repetition.size(), repetition.end <= series.size
  claim result.end == repetition.end
  claim repetition.start <= result.start <= repetition.start + originals

  was_seen_to_begin = repetition.start > 0 and series[repetition.start - 1] is not none
  if was_seen_to_begin {
    Span { ..repetition, start: repetition.start + originals }
  } else {
    repetition
  }
}

// Returns whether each position is in any of the periods.
pub fn coverage(size: Size, periods: [Span]) -> List<Bool> {
  require periods.all(period => period.end <= size)
  claim result.size == size
  claim every at in 0..size {
    result[at] == any period in periods { period.start <= at < period.end }
  }

  var is_covered = List.filled(size, false)
  for period in periods { is_covered[period.start..period.end].fill(true) }
  is_covered
}

// Returns the position of the last fresh file before each period, if there is one.
pub fn last_fresh(series: [Reading?], periods: [Span]) -> List<Size?> {
  require periods.all(period => period.end <= series.size)
  claim result.size == periods.size
  claim every index, period in periods {
    if result[index] is some(at) {
      at < period.start
        and series[at] is not none
        and every other in periods { not other.start <= at < other.end }
    }
  }

  latest = latest_fresh(series, coverage(series.size, periods))
  periods.map(period => latest[period.start])
}

// Returns the last fresh file before each position, and before the end.
//
// A file is fresh if it's trusted, and differs from the last fresh one and from all since. So a few
// files between two gaps in a freeze aren't fresh. Nor is the first file that's judged, as there's
// nothing to compare it with.
fn latest_fresh(series: [Reading?], is_untrusted: [Bool]) -> List<Size?> {
  require is_untrusted.size == series.size
  claim result.size == series.size + 1
  claim every end, fresh in result {
    if fresh is some(at) { at < end and series[at] is not none and not is_untrusted[at] }
  }

  var latest: List<Size?> = [none], fresh: Size? = none, stale = Set<Reading>()
  for at, file in series {
    if file is some(reading) {
      if not is_untrusted[at] and not stale.is_empty() and not stale.has(reading) {
        fresh = at
        stale = Set()
      }

      stale.add(reading)
    }

    latest.push(fresh)
  }

  latest
}
