import random
import ./helpers { series_of }

const forty = "abcdefghijklmnopqrstuvwxyz0123456789+-*/"
const more = "ABCDEFGHIJKLMNOPQRST"

fn summary(found: [Replay]) -> List<(Size, Size, Size)> {
  found.map(replay => (replay.span.start, replay.span.end, replay.source))
}

fn replays_in(letters: Str) -> List<(Size, Size, Size)> {
  summary(find(series_of(letters), List.filled(letters.size, false)))
}

test "it takes forty readings, and a held one counts once" {
  expect replays_in("").is_empty()
  expect replays_in("{forty}!{forty}") == [(41, 81, 0)]
  expect replays_in("{forty}!{forty[1..]}").is_empty()
  held = forty[1..].replace("m", "mmm")
  expect replays_in("{held}!{held}").is_empty()
}

test "each reading has to be held for as long, but for the first and the last" {
  expect replays_in("{forty}!{forty.replace("m", "mm")}").is_empty()
  expect replays_in("aa{forty}/!a{forty}//") == [(44, 86, 1)]
}

test "neither run crosses a gap" {
  holed = forty.replace("m", "m.")
  expect replays_in("{holed}!{holed}").is_empty()
  expect replays_in("{holed}!{forty}").is_empty()
  expect replays_in("{forty}!{holed}").is_empty()
  expect replays_in(".{forty}..{forty}.") == [(43, 83, 1)]
}

test "the earlier run may overlap the later" {
  expect replays_in("ab".repeat(21)) == [(2, 42, 0)]
  expect replays_in("ab".repeat(21)[1..]).is_empty()
}

test "the source is the latest run that has all of the files" {
  expect replays_in("{forty}!{forty}?{forty}") == [(41, 81, 0), (82, 122, 41)]
  expect replays_in("{forty}{more}!{forty}?{forty}{more}") == [(61, 101, 0), (102, 162, 0)]
  expect replays_in("aa{forty}!{forty}?aa{forty}") == [(43, 83, 2), (84, 126, 0)]
  expect replays_in("{forty}//!{forty}?{forty}//") == [(43, 83, 0), (84, 126, 0)]
}

test "runs that overlap each name their own source" {
  expect replays_in("{forty}!{forty[20..]}{more}?{forty}{more}") == [(82, 122, 0), (102, 142, 41)]
}

test "what's explained already is left out, but counts toward the forty" {
  is_explained = List.filled_by(81, at => 50 <= at < 70)
  expect summary(find(series_of("{forty}!{forty}"), is_explained)) == [(41, 50, 0), (70, 81, 29)]
}

// NOTES.md's rule, tried at every distance. Returns each run that can't be made longer.
fn slow_runs(series: [Reading?]) -> List<Replay> {
  var runs = List<Replay>()
  for distance in 1..series.size {
    var start = distance
    for end in distance..=series.size {
      if end < series.size and series[end] is not none and series[end] == series[end - distance] {
        continue
      }

      if series[start..end].chunks_by(file => file).size >= 40 {
        runs.push(Replay { span: Span { start, end }, source: start - distance })
      }

      start = end + 1
    }
  }

  runs
}

// A sensor with three readings, which resends old files, loops, freezes and loses files.
fn faulty_series(seed: u64) -> List<Reading?> {
  var rng = random.new(seed), series = List<Reading?>()
  while series.size < 500 {
    distance = 1 + rng.below(if rng.below(4) == 0 { 5 } else { 250 })
    if distance <= series.size {
      for _ in 0..rng.below(130) { series.push(series[series.size - distance]) }
    }

    if rng.below(6) == 0 { series.push(none) }
    for _ in 0..rng.below(if series.size < 100 { 100 } else { 3 }) {
      series.push(Reading(rng.below(3)))
    }
  }

  series
}

test "the replays are the unexplained files of the runs that the rule gives" (seed: u64) {
  series = faulty_series(seed)
  is_explained = List.filled_by(series.size, at => (u64(at) +% seed) % 200 < 30)
  (found, runs) = (find(series, is_explained), slow_runs(series))
  for at in 0..series.size {
    expect found.any(part => part.span.start <= at < part.span.end)
      == (not is_explained[at] and runs.any(run => run.span.start <= at < run.span.end))
  }

  for part in found {
    // Its source is that of a run which it's in, and no later run has all of that one's files.
    expect runs.any(run => {
      distance = run.span.start - run.source
      part.span.is_within(run.span)
        and part.span.start - part.source == distance
        and not runs.any(
          later => run.span.is_within(later.span) and later.span.start - later.source < distance
        )
    })

    expect found.count(other => part.span.is_within(other.span)) == 1
  }
}
