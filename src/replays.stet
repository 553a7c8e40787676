// Finds old contents that come back under new names without being stuck or in a cycle, as when a
// logger resends an hour from its buffer once.
//
// That only means something for a sensor whose contents hardly ever recur by chance. A coarse one
// goes through yesterday's readings every day.
import ./readings { Reading, Span, is_same }

// `source` is the earlier file that the first one repeats.
pub data Replay { span: Span, source: Size }

const fewest_files = 3

// A sensor may return to old contents by chance once, and once more in this many new files.
const one_chance_in = 500

// The file was judged, and so was an earlier one that's the same.
pub spec fn is_old(series: [Reading?], at: Int) -> Bool {
  0 <= at < series.size
    and series[at] is not none
    and any earlier in 0..at { series[earlier] == series[at] }
}

// Returns the replayed files that no other finding explains.
pub fn find(series: [Reading?], is_explained: [Bool]) -> List<Replay> {
  require is_explained.size == series.size
  claim every replay in result {
    every at in replay.span.start..replay.span.end { is_old(series, at) }
  }

  sources = latest_sources(series)
  var found = List<Replay>(), new_files = 0, chances = 0, start = 0
  while start < series.size {
    if sources[start] is none {
      if series[start] is not none { new_files += 1 }
      start += 1
      continue
    }

    end = end_of_run(series, sources, start)
    if end - start < fewest_files {
      // A short run after a gap may be the rest of a long one, so it isn't evidence of chance.
      if series.get(start - 1) is some(some(_)) { chances += 1 }
    } else if not is_hold(series, start, end) {
      found.append(unexplained_parts(Span { start, end }, sources, is_explained))
    }

    start = end
  }

  if chances <= 1 + new_files / one_chance_in { found } else { [] }
}

// Returns, for each file, the latest earlier one that's the same.
fn latest_sources(series: [Reading?]) -> List<Size?> {
  claim result.size == series.size
  claim every at, source in result {
    if source is some(earlier) { earlier < at and is_same(series[earlier], series[at]) }
  }

  var sources = List<Size?>(), latest = Map<Reading, Size>()
  for at, file in series {
    invariant every reading, earlier in latest { earlier < at and series[earlier] == reading }

    if file is some(reading) {
      sources.push(latest.get(reading))
      latest[reading] = at
    } else {
      sources.push(none)
    }
  }

  sources
}

// A run goes on while each file is old, and is either held or comes in its old order. The order
// tells a replay from a tank that cools through the readings that it warmed through.
fn end_of_run(series: [Reading?], sources: [Size?], start: Size) -> Size {
  require start < series.size, sources.size == series.size
  claim start < result <= series.size
  claim every at in start + 1..result { sources[at] is not none }

  var end = start + 1
  while end < series.size and sources[end] is not none and sources[end - 1] is some(source) {
    next = series[source + 1]
    if next is not none and series[end] != next and series[end] != series[end - 1] { break }
    end += 1
  }

  end
}

// Files that only repeat the one before them are for the search for stuck stretches to judge.
fn is_hold(series: [Reading?], start: Size, end: Size) -> Bool {
  series[start..end].all(reading => reading == series[start - 1])
}

fn unexplained_parts(run: Span, sources: [Size?], is_explained: [Bool]) -> List<Replay> {
  claim every part in result { run.start <= part.span.start and part.span.end <= run.end }

  var parts = List<Replay>(), start = run.start
  while start < run.end {
    var end = start + 1
    while end < run.end and is_explained[end] == is_explained[start] { end += 1 }
    if not is_explained[start] {
      source = sources[start] else panic("each file of a run has a source")
      parts.push(Replay { span: Span { start, end }, source })
    }

    start = end
  }

  parts
}
