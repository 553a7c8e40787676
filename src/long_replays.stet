// Finds runs of 40 readings or more that come back file for file, in a sensor of any kind.
//
// A *core* has as few files as 40 readings can: just the last file of its first reading, and the
// first file of its last. A *piece* is a core, with any more files of one of those two readings.
// Each file of a long run is in a piece that lies inside the run, and a series has only about two
// pieces for each file, however long its readings are held. So it's enough to look each of them up.
part long_replay_lemmas

import ./readings { Reading, Span, is_same }
import ./replays { Replay, is_reported }

const fewest_readings = 40

// The files were all judged, and are the same, one for one, as those from the earlier `source` on.
pub spec fn is_repeat(series: [Reading?], run: Replay) -> Bool {
  run.source < run.span.start < run.span.end <= series.size
    and every at in run.span.start..run.span.end {
      series[at] is not none and series[at] == series[at - run.span.start + run.source]
    }
}

// A reading that's held counts once.
pub spec fn readings_between(series: [Reading?], start: Int, end: Int) -> Int {
  1 + range_list(start + 1, end).count(at => series.get(at) != series.get(at - 1))
}

pub spec fn is_long_repeat(series: [Reading?], run: Replay) -> Bool {
  is_repeat(series, run) and readings_between(series, run.span.start, run.span.end) >= 40
}

// Returns the files of the long runs that no other finding explains.
pub fn find(series: [Reading?], is_explained: [Bool]) -> List<Replay> {
  require is_explained.size == series.size
  claim every part in result {
    is_repeat(series, part) and any run: Replay {
      is_long_repeat(series, run) and part.span.is_within(run.span)
    }
  }

  claim every run: Replay {
    if is_long_repeat(series, run) {
      every at in run.span.start..run.span.end { is_reported(result, is_explained, at) }
    }
  }

  var parts = List<Replay>()
  runs = whole_runs(series)
  for index, run in runs {
    invariant every done in runs[..index] {
      every at in done.span.start..done.span.end { is_reported(parts, is_explained, at) }
    }

    parts.append(replays.unexplained_parts(run.span, is_explained).map(span => {
      Replay { span, source: run.source + span.start - run.span.start }
    }))
  }

  outermost(parts)
}

// Cores with the same contents have the same number.
data Core { span: Span, number: Size }

// Pieces with the same contents have the same key.
type PieceKey = (Size, Int, Int)

fn Core.key_of(self, piece: Span) -> PieceKey {
  (@number, @span.start - piece.start, piece.end - @span.end)
}

// Returns a run for each piece that came before, unless the last run has that piece already.
fn whole_runs(series: [Reading?]) -> List<Replay> {
  claim every run in result { is_long_repeat(series, run) }
  claim every run: Replay {
    every at in run.span.start..run.span.end {
      if is_long_repeat(series, run) {
        any found in result { found.span.start <= at < found.span.end }
      }
    }
  }

  cores = cores_of(series)
  var runs = List<Replay>(), latest = Map<PieceKey, Size>()
  for index, core in cores {
    invariant every run in runs { is_long_repeat(series, run) }
    invariant every done in 0..index { has_pieces_of(series, cores[done], latest) }
    invariant every done in 0..index {
      every piece: Span {
        if came_before(series, cores, done, piece) { is_in_one_of(piece, runs) }
      }
    }

    pieces = pieces_around(series, core.span)
    for at, piece in pieces {
      invariant every run in runs { is_long_repeat(series, run) }
      invariant every done in 0..index { has_pieces_of(series, cores[done], latest) }
      invariant every done in 0..index {
        every other: Span {
          if came_before(series, cores, done, other) { is_in_one_of(other, runs) }
        }
      }

      invariant every done in pieces[..at] {
        latest.has(core.key_of(done))
          and (if came_before(series, cores, index, done) { is_in_one_of(done, runs) })
      }

      is_known = runs.last() is some(last) and piece.is_within(last.span)
      if not is_known and latest.get(core.key_of(piece)) is some(source) {
        runs.push(run_through(series, core.span, piece, source))
      }

      latest[core.key_of(piece)] = piece.start
    }
  }

  prove every run: Replay {
    every at in run.span.start..run.span.end {
      if is_long_repeat(series, run) {
        any found in runs { found.span.start <= at < found.span.end }
      }
    }
  } by {
    pieces_cover_repeat(series, cores, runs, run, at)
  }

  runs
}

fn cores_of(series: [Reading?]) -> List<Core> {
  claim are_cores(series, result)

  var cores = List<Core>(), numbers = Map<[Reading?], Size>()
  for start in 0..series.size {
    invariant every core in cores {
      core.span.start < start
        and is_core(series, core.span.start, core.span.end)
        and numbers.get(series[core.span.start..core.span.end]) == core.number
    }

    invariant every span: Span {
      if span.start < start and is_core(series, span.start, span.end) {
        any core in cores { core.span == span }
      }
    }

    end = end_of_core(series, start) else continue
    number = numbers.get_or_insert(series[start..end], numbers.size)
    cores.push(Core { span: Span { start, end }, number })
  }

  cores
}

// Returns none if no core begins at `start`.
fn end_of_core(series: [Reading?], start: Size) -> Size? {
  claim if result is some(end) { is_core(series, start, end) }
  claim every end: Size {
    if is_core(series, start, end) { result == end }
  }

  if series[start] is none or series.get(start + 1) == some(series[start]) { return none }
  var count = 1
  for at in start + 1..series.size {
    invariant count == readings_between(series, start, at) and count < 40
    invariant every file in start..at { series[file] is not none }
    invariant every end in start..at + 1 { not is_core(series, start, end) }

    if series[at] is none { return none }
    if series[at] != series[at - 1] { count += 1 }
    if count == fewest_readings {
      prove every end in at + 2..series.size + 1 { not is_core(series, start, end) } by {
        readings_add_up(series, start, at, end)
      }

      return at + 1
    }
  }

  none
}

// Returns them from the one that begins first to the one that ends last.
fn pieces_around(series: [Reading?], core: Span) -> List<Span> {
  require core.start < core.end <= series.size
  claim every piece in result { is_piece(series, core, piece.start, piece.end) }
  claim every piece: Span {
    if is_piece(series, core, piece.start, piece.end) { result.has(piece) }
  }

  var first = core.start, last = core.end
  while first > 0 and series[first - 1] == series[core.start] { first -= 1 }
  while last < series.size and series[last] == series[core.end - 1] { last += 1 }
  heads = core.start - first
  pieces = List.filled_by(heads + last - core.end + 1, at => {
    Span { start: first + min(at, heads), end: core.end + max(at - heads, 0) }
  })

  prove every piece: Span {
    if is_piece(series, core, piece.start, piece.end) {
      pieces.get(piece.start - first + piece.end - core.end) == piece
    }
  }

  pieces
}

// Follows the match between a piece and its source as far as it goes each way. That they match is
// checked on every call, so no report rests on a piece's key.
fn run_through(series: [Reading?], core: Span, piece: Span, source: Size) -> Replay {
  require source < piece.start < piece.end <= series.size
  require series[source..][..piece.size()] == series[piece.start..piece.end]
  proved require is_core(series, core.start, core.end),
    is_piece(series, core, piece.start, piece.end)
  claim is_long_repeat(series, result) and piece.is_within(result.span)

  distance = piece.start - source
  var start = piece.start, end = piece.end
  while start > distance and is_same(series[start - 1], series[start - 1 - distance]) {
    invariant every at in start..end { is_same(series[at], series[at - distance]) }

    start -= 1
  }

  while end < series.size and is_same(series[end], series[end - distance]) { end += 1 }

  proof readings_add_up(series, core.start, core.end - 1, end)
  Replay { span: Span { start, end }, source: start - distance }
}

// Drops each part that lies inside another. Of those with the same files, it keeps the one with the
// latest source.
fn outermost(take parts: List<Replay>) -> List<Replay> {
  claim every part in result { (old parts).has(part) }
  claim every part in old parts { is_in_one_of(part.span, result) }

  parts.sort_by(part => (part.span.start, -part.span.end, -part.source))
  var kept = List<Replay>()
  for part in parts {
    if kept.last() is some(last) and part.span.is_within(last.span) { continue }
    kept.push(part)
  }

  kept
}
