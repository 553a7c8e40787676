// What only the proofs about long replays need.
part of long_replays

// Its files were all judged and have 40 readings, and it has none to spare at either end.
spec fn is_core(series: [Reading?], start: Int, end: Int) -> Bool {
  0 <= start
    and start + 2 <= end <= series.size
    and (every at in start..end { series[at] is not none })
    and readings_between(series, start, end) == 40
    and series[start] != series[start + 1]
    and series[end - 1] != series[end - 2]
}

// The files from `start` to `end` are the core, with any more of its first reading or of its last.
spec fn is_piece(series: [Reading?], core: Span, start: Int, end: Int) -> Bool {
  0 <= start <= core.start < core.end <= end <= series.size
    and (start == core.start or end == core.end)
    and (every at in start..core.start { series[at] == series[core.start] })
    and every at in core.end..end { series[at] == series[core.end - 1] }
}

// These are all of the cores, in order, and those with the same contents have the same number.
spec fn are_cores(series: [Reading?], cores: [Core]) -> Bool {
  (every core in cores { is_core(series, core.span.start, core.span.end) })
    and (every span: Span {
      if is_core(series, span.start, span.end) {
        any core in cores { core.span == span }
      }
    })
    and every second in 0..cores.size {
      every first in 0..second {
        (earlier, later) = (cores[first].span, cores[second].span)
        earlier.start < later.start
          and (cores[first].number == cores[second].number
            or series[earlier.start..earlier.end] != series[later.start..later.end])
      }
    }
}

// The piece's like can be found around an earlier core.
spec fn came_before(series: [Reading?], cores: [Core], index: Int, piece: Span) -> Bool {
  0 <= index < cores.size
    and is_piece(series, cores[index].span, piece.start, piece.end)
    and any earlier in 0..index {
      (core, other) = (cores[index].span, cores[earlier].span)
      cores[earlier].number == cores[index].number
        and is_piece(
          series,
          other,
          other.start - (core.start - piece.start),
          other.end + (piece.end - core.end),
        )
    }
}

spec fn has_pieces_of(series: [Reading?], core: Core, latest: Map<PieceKey, Size>) -> Bool {
  every start in 0..core.span.start + 1 {
    every end in core.span.end..series.size + 1 {
      if is_piece(series, core.span, start, end) {
        latest.has((core.number, core.span.start - start, end - core.span.end))
      }
    }
  }
}

spec fn is_in_one_of(span: Span, runs: [Replay]) -> Bool {
  any run in runs { span.is_within(run.span) }
}

proof fn readings_add_up(series: [Reading?], start: Int, middle: Int, end: Int) {
  require start <= middle < end
  claim readings_between(series, start, end)
    == readings_between(series, start, middle + 1) + readings_between(series, middle, end) - 1
}

proof fn repeat_has_as_many_readings(series: [Reading?], run: Replay, start: Int, end: Int) {
  require is_repeat(series, run), run.span.start <= start < end <= run.span.end

  spec distance = run.span.start - run.source
  claim readings_between(series, start - distance, end - distance)
    == readings_between(series, start, end)

  if start < end - 1 { repeat_has_as_many_readings(series, run, start, end - 1) }
}

// Trims files off either end, and keeps the one at `at`, until what's left is a piece.
proof fn file_is_in_a_piece(series: [Reading?], start: Size, end: Size, at: Int) {
  require start <= at < end <= series.size, readings_between(series, start, end) >= 40
  require every file in start..end { series[file] is not none }
  claim any core: Span {
    any piece: Span {
      is_core(series, core.start, core.end)
        and is_piece(series, core, piece.start, piece.end)
        and start <= piece.start <= at < piece.end <= end
    }
  }

  decreases end - start

  if start < at and readings_between(series, start + 1, end) >= 40 {
    file_is_in_a_piece(series, start + 1, end, at)
  } else if at < end - 1 and readings_between(series, start, end - 1) >= 40 {
    file_is_in_a_piece(series, start, end - 1, at)
  } else {
    piece_has_a_core(series, Span { start, end })
  }
}

proof fn piece_has_a_core(series: [Reading?], piece: Span) {
  require piece.start + 2 <= piece.end <= series.size
  require readings_between(series, piece.start, piece.end) == 40
  require every file in piece.start..piece.end { series[file] is not none }
  require series[piece.start] != series[piece.start + 1]
    or series[piece.end - 1] != series[piece.end - 2]
  claim any core: Span {
    is_core(series, core.start, core.end) and is_piece(series, core, piece.start, piece.end)
  }

  decreases piece.size()

  if series[piece.start] == series[piece.start + 1] {
    piece_has_a_core(series, Span { ..piece, start: piece.start + 1 })
  } else if series[piece.end - 1] == series[piece.end - 2] {
    piece_has_a_core(series, Span { ..piece, end: piece.end - 1 })
  }
}

proof fn piece_of_repeat_came_before(
  series: [Reading?],
  cores: [Core],
  run: Replay,
  core: Span,
  piece: Span,
) {
  require are_cores(series, cores), is_repeat(series, run), piece.is_within(run.span)
  require is_core(series, core.start, core.end), is_piece(series, core, piece.start, piece.end)
  claim any index in 0..cores.size { came_before(series, cores, index, piece) }

  distance = run.span.start - run.source
  other = Span { start: core.start - distance, end: core.end - distance }
  repeat_has_as_many_readings(series, run, core.start, core.end)
  prove every at in piece.start - distance..piece.end - distance {
    series[at] == series[at + distance]
  }

  prove is_core(series, other.start, other.end)
  prove is_piece(series, other, piece.start - distance, piece.end - distance)
  prove series[other.start..other.end] == series[core.start..core.end]
}

proof fn pieces_cover_repeat(
  series: [Reading?],
  cores: [Core],
  runs: [Replay],
  run: Replay,
  at: Int,
) {
  require are_cores(series, cores), is_long_repeat(series, run), run.span.start <= at < run.span.end
  require every index in 0..cores.size {
    every piece: Span {
      if came_before(series, cores, index, piece) { is_in_one_of(piece, runs) }
    }
  }

  claim any found in runs { found.span.start <= at < found.span.end }

  file_is_in_a_piece(series, run.span.start, run.span.end, at)
  prove every core: Span {
    every piece: Span {
      if is_core(series, core.start, core.end)
          and is_piece(series, core, piece.start, piece.end)
          and piece.is_within(run.span) {
        is_in_one_of(piece, runs)
      }
    }
  } by {
    piece_of_repeat_came_before(series, cores, run, core, piece)
  }
}
