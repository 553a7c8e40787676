// Finds replays of as few as three files.
//
// A short run only means something for a sensor whose contents hardly ever recur by chance. A
// coarse one goes through yesterday's readings every day, so it's left to long_replays.
import ./readings { Reading, Span, is_same }
import ./replays { Replay, is_old, is_replay, is_reported, unexplained_parts }

const fewest_files = 3

// A sensor may return to old contents by chance once, and once more in this many new files.
const one_chance_in = 500

// `source` is the latest earlier file that's the same.
spec fn is_source(series: [Reading?], source: Int, at: Int) -> Bool {
  0 <= source < at < series.size
    and series[at] is not none
    and series[source] == series[at]
    and every later in source + 1..at { series[later] != series[at] }
}

// This file and the one before are both old, and it's held or comes in its old order.
spec fn carries_on(series: [Reading?], at: Int) -> Bool {
  is_old(series, at) and any source in 0..at - 1 {
    is_source(series, source, at - 1)
      and (series[at] == series[at - 1]
        or series[source + 1] is none
        or series[source + 1] == series[at])
  }
}

// Three old files in a row begin here, and aren't just the one before them held.
pub spec fn starts_replay(series: [Reading?], at: Int) -> Bool {
  0 < at < series.size - 2
    and carries_on(series, at + 1)
    and carries_on(series, at + 2)
    and any other in at..at + 3 { series[other] != series[at - 1] }
}

// The feed goes back to old contents here, for fewer than three files.
spec fn is_chance(series: [Reading?], at: Int) -> Bool {
  is_old(series, at)
    and series[at - 1] is not none
    and not carries_on(series, at)
    and not (carries_on(series, at + 1) and carries_on(series, at + 2))
}

spec fn chances_before(series: [Reading?], end: Int) -> Int {
  range_list(0, end).count(at => is_chance(series, at))
}

spec fn new_files_before(series: [Reading?], end: Int) -> Int {
  range_list(0, end).count(at => series.get(at) is some(some(_)) and not is_old(series, at))
}

pub spec fn seldom_recurs(series: [Reading?]) -> Bool {
  chances_before(series, series.size) <= 1 + new_files_before(series, series.size) / 500
}

pub spec fn reports_all_before(
  series: [Reading?],
  found: [Replay],
  is_explained: [Bool],
  end: Int,
) -> Bool {
  every start in 0..end {
    if starts_replay(series, start) {
      every at in start..start + 3 { is_reported(found, is_explained, at) }
    }
  }
}

// Returns whether the feed goes back to old contents by chance seldom enough for `find` to be used.
pub fn is_chance_rare(series: [Reading?]) -> Bool {
  claim result == seldom_recurs(series)

  sources = latest_sources(series)
  var new_files = 0, chances = 0, start = 0
  while start < series.size {
    invariant start <= series.size and not carries_on(series, start)
    invariant chances == chances_before(series, start)
    invariant new_files == new_files_before(series, start)

    if sources[start] is none {
      if series[start] is not none { new_files += 1 }
      start += 1
      continue
    }

    end = end_of_run(series, sources, start)
    prove every at in start..end { is_old(series, at) }
    prove every at in start + 1..end { not is_chance(series, at) }
    prove chances_before(series, end)
      == chances_before(series, start) + if is_chance(series, start) { 1 } else { 0 }

    // A short run after a gap may be the rest of a long one, so it isn't evidence of chance.
    if end - start < fewest_files and series.get(start - 1) is some(some(_)) { chances += 1 }
    start = end
  }

  chances <= 1 + new_files / one_chance_in
}

// Returns the replayed files that no other finding explains.
pub fn find(series: [Reading?], is_explained: [Bool]) -> List<Replay> {
  require is_explained.size == series.size
  claim every replay in result { is_replay(series, replay) }

  // No replayed file is left out.
  claim reports_all_before(series, result, is_explained, series.size)

  sources = latest_sources(series)
  var found = List<Replay>(), start = 0
  while start < series.size {
    if sources[start] is none {
      start += 1
      continue
    }

    end = end_of_run(series, sources, start)
    if end - start >= fewest_files and not is_hold(series, start, end) {
      found.append(unexplained_parts(Span { start, end }, is_explained).map(span => {
        Replay { span, source: sources[span.start] else panic("each file of a run has a source") }
      }))
    }

    start = end
  }

  found
}

// `sources` has the source of each file before `end`, or none if it isn't old.
spec fn are_sources(series: [Reading?], sources: [Size?], end: Int) -> Bool {
  sources.size == end and every at, source in sources {
    if source is some(earlier) { is_source(series, earlier, at) } else { not is_old(series, at) }
  }
}

// Returns, for each file, the latest earlier one that's the same.
fn latest_sources(series: [Reading?]) -> List<Size?> {
  claim are_sources(series, result, series.size)

  var sources = List<Size?>(), latest = Map<Reading, Size>()
  for at, file in series {
    invariant every reading, earlier in latest { earlier < at and series[earlier] == reading }
    invariant every earlier in 0..at {
      if series[earlier] is some(reading) {
        latest.get(reading) is some(known) and earlier <= known
      }
    }

    if file is some(reading) {
      sources.push(latest.get(reading))
      latest[reading] = at
    } else {
      sources.push(none)
    }
  }

  sources
}

// A run goes on while each file is old, and is either held or comes in its old order. The order
// tells a replay from a tank that cools through the readings that it warmed through.
fn end_of_run(series: [Reading?], sources: [Size?], start: Size) -> Size {
  require start < series.size, sources.size == series.size
  proved require are_sources(series, sources, series.size)
  claim start < result <= series.size
  claim every at in start + 1..result { carries_on(series, at) }
  claim not carries_on(series, result)

  var end = start + 1
  while end < series.size and sources[end] is not none and sources[end - 1] is some(source) {
    next = series[source + 1]
    if next is not none and series[end] != next and series[end] != series[end - 1] { break }
    end += 1
  }

  end
}

// Files that only repeat the one before them are for the search for stuck stretches to judge.
fn is_hold(series: [Reading?], start: Size, end: Size) -> Bool {
  series[start..end].all(reading => reading == series[start - 1])
}

// If a feed never repeats itself, apart from sending three or more of its files again, then it
// meets the conditions on which a survey reports all of those.
pub proof fn one_resend_is_a_replay(series: [Reading?], source: Int, start: Int, end: Int) {
  require 0 <= source, source + end - start <= start, start + 3 <= end <= series.size
  require every at in start..end { series[at] == series[at - start + source] }
  require every at in 0..series.size { is_old(series, at) == (start <= at < end) }
  claim seldom_recurs(series)
  claim every at in start..end - 2 { starts_replay(series, at) }

  prove every at in start + 1..end { carries_on(series, at) }
}
