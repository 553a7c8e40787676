// A replay is old contents that come back under new names without being stuck or in a cycle, as
// when a logger resends an hour from its buffer once. This is what the searches in short_replays
// and long_replays share.
import ./readings { Reading, Span }

// `source` is the earlier file that the first one repeats.
pub data Replay { span: Span, source: Size }

// The file was judged, and so was an earlier one that's the same.
pub spec fn is_old(series: [Reading?], at: Int) -> Bool {
  0 <= at < series.size
    and series[at] is not none
    and any earlier in 0..at { series[earlier] == series[at] }
}

// It has files, they're all old, and the first is the same as its source.
pub spec fn is_replay(series: [Reading?], replay: Replay) -> Bool {
  replay.source < replay.span.start < replay.span.end <= series.size
    and series[replay.source] == series[replay.span.start]
    and every at in replay.span.start..replay.span.end { is_old(series, at) }
}

pub spec fn is_reported(replays: [Replay], is_explained: [Bool], at: Int) -> Bool {
  is_explained.get(at) == true
    or any replay in replays { replay.span.start <= at < replay.span.end }
}

// Returns the stretches of a run that no other finding explains.
pub fn unexplained_parts(run: Span, is_explained: [Bool]) -> List<Span> {
  claim every part in result { run.start <= part.start < part.end <= run.end }
  claim every at in run.start..run.end {
    is_explained.get(at) == true or any part in result { part.start <= at < part.end }
  }

  var parts = List<Span>(), start = run.start
  while start < run.end {
    var end = start + 1
    while end < run.end and is_explained[end] == is_explained[start] { end += 1 }
    if not is_explained[start] { parts.push(Span { start, end }) }
    start = end
  }

  parts
}
