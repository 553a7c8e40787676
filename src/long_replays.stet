// Finds runs of 40 readings or more that come back file for file, in a sensor of any kind.
//
// A *core* has as few files as 40 readings can: just the last file of its first reading, and the
// first file of its last. A *piece* is a core, with any more files of one of those two readings.
// Each file of a long run is in a piece that lies inside the run, and a series has only about two
// pieces for each file, however long its readings are held. So it's enough to look each of them up.
import ./readings { Reading, Span, is_same }
import ./replays { Replay, is_reported }

const fewest_readings = 40

// The files were all judged, and are the same, one for one, as those from the earlier `source` on.
pub spec fn is_repeat(series: [Reading?], run: Replay) -> Bool {
  run.source < run.span.start < run.span.end <= series.size
    and every at in run.span.start..run.span.end {
      series[at] is not none and series[at] == series[at - run.span.start + run.source]
    }
}

// A reading that's held counts once.
pub spec fn readings_between(series: [Reading?], start: Int, end: Int) -> Int {
  1 + range_list(start + 1, end).count(at => series.get(at) != series.get(at - 1))
}

pub spec fn is_long_repeat(series: [Reading?], run: Replay) -> Bool {
  is_repeat(series, run) and readings_between(series, run.span.start, run.span.end) >= 40
}

// Returns the files of the long runs that no other finding explains.
pub fn find(series: [Reading?], is_explained: [Bool]) -> List<Replay> {
  require is_explained.size == series.size
  claim every part in result {
    is_repeat(series, part) and any run: Replay {
      is_long_repeat(series, run) and part.span.is_within(run.span)
    }
  }

  claim every run: Replay {
    if is_long_repeat(series, run) {
      every at in run.span.start..run.span.end { is_reported(result, is_explained, at) }
    }
  }

  var parts = List<Replay>()
  for run in whole_runs(series) {
    for span in replays.unexplained_parts(run.span, is_explained) {
      parts.push(Replay { span, source: run.source + span.start - run.span.start })
    }
  }

  outermost(parts)
}

// Cores with the same contents have the same number.
data Core { span: Span, number: Size }

// Returns a run for each piece that came before, unless the last run has that piece already.
fn whole_runs(series: [Reading?]) -> List<Replay> {
  var runs = List<Replay>(), latest = Map<(Size, Int, Int), Size>()
  for core in cores_of(series) {
    for piece in pieces_around(series, core.span) {
      contents = (core.number, core.span.start - piece.start, piece.end - core.span.end)
      is_known = runs.last() is some(last) and piece.is_within(last.span)
      if not is_known and latest.get(contents) is some(source) {
        runs.push(run_through(series, piece, source))
      }

      latest[contents] = piece.start
    }
  }

  runs
}

fn cores_of(series: [Reading?]) -> List<Core> {
  var cores = List<Core>(), numbers = Map<[Reading?], Size>()
  for start in 0..series.size {
    end = end_of_core(series, start) else continue
    number = numbers.get_or_insert(series[start..end], numbers.size)
    cores.push(Core { span: Span { start, end }, number })
  }

  cores
}

// Returns none if no core begins at `start`.
fn end_of_core(series: [Reading?], start: Size) -> Size? {
  if series[start] is none or series.get(start + 1) == some(series[start]) { return none }
  var count = 1
  for at in start + 1..series.size {
    if series[at] is none { return none }
    if series[at] != series[at - 1] { count += 1 }
    if count == fewest_readings { return at + 1 }
  }

  none
}

// Returns them from the one that begins first to the one that ends last.
fn pieces_around(series: [Reading?], core: Span) -> List<Span> {
  var first = core.start, last = core.end
  while first > 0 and series[first - 1] == series[core.start] { first -= 1 }
  while last < series.size and series[last] == series[core.end - 1] { last += 1 }
  var pieces = List<Span>()
  for start in first..core.start { pieces.push(Span { start, end: core.end }) }
  for end in core.end..last + 1 { pieces.push(Span { start: core.start, end }) }
  pieces
}

// Follows the match between a piece and its source as far as it goes each way.
fn run_through(series: [Reading?], piece: Span, source: Size) -> Replay {
  require source < piece.start, series[source..][..piece.size()] == series[piece.start..piece.end]

  distance = piece.start - source
  var start = piece.start, end = piece.end
  while start > distance and is_same(series[start - 1], series[start - 1 - distance]) { start -= 1 }
  while end < series.size and is_same(series[end], series[end - distance]) { end += 1 }
  Replay { span: Span { start, end }, source: start - distance }
}

// Drops each part that lies inside another. Of those with the same files, it keeps the one with the
// latest source.
fn outermost(take parts: List<Replay>) -> List<Replay> {
  parts.sort_by(part => (part.span.start, -part.span.end, -part.source))
  var kept = List<Replay>()
  for part in parts {
    if kept.last() is some(last) and part.span.is_within(last.span) { continue }
    kept.push(part)
  }

  kept
}
