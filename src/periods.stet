// Turns repetitions into what an engineer needs: which files to distrust, and the last fresh one.
import ./readings { Reading, Span }

// The file directly follows one of the loops, and the next has the contents of a file in that loop.
pub spec fn is_odd(series: [Reading?], loops: [Span], at: Int) -> Bool {
  series.get(at + 1) is some(some(_)) and any span in loops {
    span.end == at and any file in span.start..span.end { series.get(file) == series.get(at + 1) }
  }
}

// Returns the positions of the odd files. `loops` has the series' freezes and its cycles.
pub fn odd_files(series: [Reading?], loops: [Span]) -> List<Size> {
  claim every at: Size { result.has(at) == is_odd(series, loops, at) }

  var odd = List<Size>()
  for span in loops {
    if series.get(span.end + 1) is some(some(next)) and series[span.start..span.end].has(next) {
      odd.push(span.end)
    }
  }

  odd
}

// Returns the series with a gap in place of each odd file. One stray file in a loop, such as one
// that was cut short, doesn't show that the feed is alive.
pub fn without_odd(series: [Reading?], loops: [Span]) -> List<Reading?> {
  claim result.size == series.size
  claim every at, file in result {
    file == if is_odd(series, loops, at) { none } else { series[at] }
  }

  var evidence = copy series
  odd = odd_files(series, loops)
  for index, at in odd {
    invariant every other, file in evidence {
      file == if odd[..index].has(other) { none } else { series[other] }
    }

    evidence[at] = none
  }

  evidence
}

// Returns the files of a repetition that can't be trusted. Its first `originals` files are the ones
// that the rest repeat. They're trusted only if the repetition was seen to begin, since after a gap
// they may be repeats themselves.
pub fn untrusted(series: [Reading?], repetition: Span, originals: Size) -> Span {
  require originals < repetition.size(), repetition.end <= series.size
  claim result.end == repetition.end
  claim result.start
    == repetition.start
      + if repetition.start > 0 and series[repetition.start - 1] is not none {
        originals
      } else {
        0
      }

  was_seen_to_begin = repetition.start > 0 and series[repetition.start - 1] is not none
  if was_seen_to_begin {
    Span { ..repetition, start: repetition.start + originals }
  } else {
    repetition
  }
}

// Returns whether each position is in any of the periods.
pub fn coverage(size: Size, periods: [Span]) -> List<Bool> {
  require periods.all(period => period.end <= size)
  claim result.size == size
  claim every at in 0..size {
    result[at] == any period in periods { period.start <= at < period.end }
  }

  var is_covered = List.filled(size, false)
  for period in periods { is_covered[period.start..period.end].fill(true) }
  is_covered
}

// The file was judged, and so was an earlier one, and the nearest of those is different.
pub spec fn is_change(series: [Reading?], at: Int) -> Bool {
  0 <= at < series.size and series[at] is not none and any previous in 0..at {
    series[previous] is not none
      and series[previous] != series[at]
      and every between in previous + 1..at { series[between] is none }
  }
}

// The file can be compared with an earlier one, and differs from all from `since` on.
pub spec fn is_new_since(series: [Reading?], since: Int, at: Int) -> Bool {
  0 <= since <= at < series.size
    and series[at] is not none
    and (any earlier in since..at { series[earlier] is not none })
    and every earlier in since..at { series[earlier] != series[at] }
}

// The file differs from the one `turn` before, and those two and all between are trusted.
spec fn breaks_turn(series: [Reading?], periods: [Span], turn: Int, at: Int) -> Bool {
  0 <= at - turn <= at < series.size
    and series[at] != series[at - turn]
    and every file in at - turn..at + 1 {
      series[file] is not none and every period in periods { not period.start <= file < period.end }
    }
}

spec fn moves_on(series: [Reading?], periods: [Span], turns: [Size], at: Int) -> Bool {
  breaks_turn(series, periods, 1, at)
    and breaks_turn(series, periods, 2, at)
    and every turn in turns { breaks_turn(series, periods, turn, at) }
}

// Returns the position of the last fresh file before each period, if there is one. `turns` has the
// lengths of the feed's cycles.
pub fn last_fresh(series: [Reading?], periods: [Span], turns: [Size]) -> List<Size?> {
  require periods.all(period => period.end <= series.size)
  claim result.size == periods.size
  claim every index, period in periods {
    if result[index] is some(at) {
      at < period.start
        and is_change(series, at)
        and every other in periods { not other.start <= at < other.end }
    }
  }

  // No trusted file with new contents is passed over.
  claim every index, period in periods {
    every at in 0..period.start {
      if is_new_since(series, result[index] else 0, at) {
        any other in periods { other.start <= at < other.end }
      }
    }
  }

  // Nor is one that shows the feed to be out of every loop.
  claim every index, period in periods {
    every at in (result[index] else 0) + 1..period.start {
      not moves_on(series, periods, turns, at)
    }
  }

  latest = latest_fresh(series, coverage(series.size, periods), moves(series, periods, turns))
  periods.map(period => latest[period.start])
}

// Returns whether each file shows that the feed has moved on. It has to differ from the two before
// it, and from the one a turn before for each cycle, with no gap or untrusted file between. That's
// never so in what's left of a freeze, a cycle or a replay between two gaps.
fn moves(series: [Reading?], periods: [Span], turns: [Size]) -> List<Bool> {
  claim result.size == series.size
  claim every at, has_moved in result { has_moved == moves_on(series, periods, turns, at) }

  is_untrusted = coverage(series.size, periods)
  var found = List<Bool>(), start = 0
  for at, file in series {
    invariant every trusted in start..at {
      series[trusted] is not none and not is_untrusted[trusted]
    }

    invariant start == 0 or series[start - 1] is none or is_untrusted[start - 1]

    if file is none or is_untrusted[at] { start = at + 1 }
    found.push(
      at - start >= 2
        and file != series[at - 1]
        and file != series[at - 2]
        and turns.all(turn => at - start >= turn and file != series[at - turn])
    )
  }

  found
}

// Returns the last fresh file before each position, and before the end.
//
// A file is fresh if it's trusted, and differs from the last fresh one and from all since. So a few
// files between two gaps in a freeze aren't fresh. Nor is the first file that's judged, as there's
// nothing to compare it with. A coarse sensor may have no readings left that are new, so a file is
// also fresh if the feed has moved on there.
fn latest_fresh(series: [Reading?], is_untrusted: [Bool], has_moved: [Bool]) -> List<Size?> {
  require is_untrusted.size == series.size, has_moved.size == series.size
  proved require every at in 0..series.size {
    if has_moved[at] { is_change(series, at) and not is_untrusted[at] }
  }

  claim result.size == series.size + 1
  claim every end, fresh in result {
    if fresh is some(at) { at < end and is_change(series, at) and not is_untrusted[at] }
  }

  claim every end, fresh in result {
    every at in 0..end {
      is_untrusted[at] or not is_new_since(series, fresh else 0, at)
    }
  }

  claim every end, fresh in result {
    every at in (fresh else 0) + 1..end { not has_moved[at] }
  }

  var latest: List<Size?> = [none], fresh: Size? = none, stale = Set<Reading>()
  spec var previous = 0
  for at, file in series {
    invariant every earlier in (fresh else 0)..at {
      if series[earlier] is some(reading) { stale.has(reading) }
    }

    invariant every reading in stale {
      any earlier in (fresh else 0)..at { series[earlier] == reading }
    }

    invariant if fresh is some(known) {
      known < at and is_change(series, known) and not is_untrusted[known]
    }

    invariant if not stale.is_empty() {
      (fresh else 0) <= previous < at
        and series[previous] is not none
        and every between in previous + 1..at { series[between] is none }
    }

    invariant every earlier in 0..at {
      is_untrusted[earlier] or not is_new_since(series, fresh else 0, earlier)
    }

    invariant every earlier in (fresh else 0) + 1..at { not has_moved[earlier] }

    if file is some(reading) {
      is_new = not is_untrusted[at] and not stale.is_empty() and not stale.has(reading)
      if is_new or has_moved[at] {
        fresh = at
        stale = Set()
      }

      stale.add(reading)
      spec previous = at
    }

    latest.push(fresh)
  }

  latest
}
