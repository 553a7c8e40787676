// Finds stretches in which a feed goes round the same few contents.
import ./normal { Streaks }
import ./readings { Reading, Span, changes_in, count_changes, is_same }

// `span` includes the first turn, which has `length` files.
pub data Cycle { span: Span, length: Size }

const fewest_changes = 3

// The span has at least two turns. All of its files were judged, and each one after the first turn
// is the same as the file one turn before.
pub spec fn is_cycle(series: [Reading?], cycle: Cycle) -> Bool {
  cycle.length >= 2
    and cycle.span.start + 2 * cycle.length <= cycle.span.end <= series.size
    and (every at in cycle.span.start..cycle.span.end { series[at] is not none })
    and every at in cycle.span.start + cycle.length..cycle.span.end {
      series[at] == series[at - cycle.length]
    }
}

// It can't be made longer at either end, and its turn isn't made of shorter ones.
pub spec fn is_whole_cycle(series: [Reading?], cycle: Cycle) -> Bool {
  Cycle { span: Span { start, end }, length } = cycle
  is_cycle(series, cycle)
    and (start == 0 or series[start - 1] != series[start - 1 + length])
    and (end == series.size or series[end] != series[end - length])
    and not is_made_of_turns(series[start + length..][..length])
}

spec fn is_made_of_turns(turn: [Reading?]) -> Bool {
  any length in 1..turn.size / 2 + 1 {
    turn.size % length == 0 and turn[length..] == turn[..turn.size - length]
  }
}

// After its first turn, the reading changes at least this often.
pub spec fn repeats_changes(series: [Reading?], cycle: Cycle, least: Int) -> Bool {
  is_cycle(series, cycle)
    and changes_in(series[cycle.span.start + cycle.length - 1..cycle.span.end]) >= least
}

// Returns the cycles of up to `longest` files that repeat more changes than this sensor does by
// chance, as when its last digit flickers. That's learned for each length, given its normal hold,
// but a cycle never has to repeat more than `hold_limit` changes, or 3 if that's more.
pub fn find(
  series: [Reading?],
  longest: Int,
  normal_hold: normal.Length,
  hold_limit: Int,
) -> List<Cycle> {
  claim every cycle in result {
    is_whole_cycle(series, cycle) and cycle.length <= longest and repeats_changes(series, cycle, 3)
  }

  // No cycle that reaches its limit is left out.
  claim every cycle: Cycle {
    if is_whole_cycle(series, cycle)
        and cycle.length <= longest
        and repeats_changes(
          series,
          cycle,
          limit_at(series, cycle.length, normal_hold, hold_limit),
        ) {
      result.has(cycle)
    }
  }

  var found = List<Cycle>()
  for length in 2..min(longest, series.size / 2) + 1 {
    invariant every cycle: Cycle {
      if is_whole_cycle(series, cycle)
          and cycle.length < length
          and repeats_changes(
            series,
            cycle,
            limit_at(series, cycle.length, normal_hold, hold_limit),
          ) {
        found.has(cycle)
      }
    }

    candidates = all_of_length(series, length)
    if candidates.is_empty() { continue }
    limit = limit_at(series, length, normal_hold, hold_limit)
    found.append(candidates.filter(cycle => repeated_changes(series, cycle) + 1 > limit))
  }

  found
}

// Returns how many changes a cycle of this length has to repeat to be reported.
pub fn limit_at(
  series: [Reading?],
  length: Size,
  normal_hold: normal.Length,
  hold_limit: Int,
) -> Size {
  require length >= 2
  claim 3 <= result <= min(normal.limit(normal_hold), max(hold_limit, 3))

  min(
    normal.limit(streaks_at(series, length).coincidence(normal_hold)),
    max(hold_limit, fewest_changes),
  )
}

fn repeated_changes(series: [Reading?], cycle: Cycle) -> Size {
  count_changes(series[cycle.span.start + cycle.length - 1..cycle.span.end])
}

fn all_of_length(series: [Reading?], length: Size) -> List<Cycle> {
  require length >= 2
  claim every cycle in result { is_whole_cycle(series, cycle) and cycle.length == length }
  claim every cycle: Cycle {
    if is_whole_cycle(series, cycle) and cycle.length == length { result.has(cycle) }
  }

  // A cycle has `length` repeats in a row, so it's enough to probe one file in that many.
  var found = List<Cycle>(), probe = length
  while probe < series.size {
    invariant every cycle: Cycle {
      if is_whole_cycle(series, cycle)
          and cycle.length == length
          and cycle.span.start + 2 * length <= probe {
        found.has(cycle)
      }
    }

    if is_same(series[probe], series[probe - length]) {
      repeats = repeats_around(series, probe, length)
      if repeats.size() >= length and not has_shorter_turn(series[repeats.start..][..length]) {
        found.push(Cycle { span: Span { start: repeats.start - length, end: repeats.end }, length })
      }

      probe = repeats.end
    }

    probe += length
  }

  found
}

// Returns the whole run of files around `probe` that are the same as the one `length` before.
fn repeats_around(series: [Reading?], probe: Size, length: Size) -> Span {
  require length <= probe < series.size
  claim length <= result.start <= probe <= result.end <= series.size
  claim every at in result.start..result.end { is_same(series[at], series[at - length]) }
  claim result.start == length
    or not is_same(series[result.start - 1], series[result.start - 1 - length])
  claim result.end == series.size or not is_same(series[result.end], series[result.end - length])

  var start = probe, end = probe
  while start > length and is_same(series[start - 1], series[start - 1 - length]) { start -= 1 }
  while end < series.size and is_same(series[end], series[end - length]) { end += 1 }
  Span { start, end }
}

// A turn such as abab or aaaa belongs to a shorter cycle, or to a stuck stretch.
fn has_shorter_turn(turn: [Reading?]) -> Bool {
  claim result == is_made_of_turns(turn)

  for length in 1..turn.size / 2 + 1 {
    if turn.size % length == 0 and turn[length..] == turn[..turn.size - length] { return true }
  }

  false
}

// Compares each file with the one `length` before it. A streak's length is in changes.
fn streaks_at(series: [Reading?], length: Size) -> Streaks {
  var streaks = Streaks.new(), changes = 0
  for at in length..series.size {
    if is_same(series[at], series[at - length]) {
      if series[at] != series[at - 1] { changes += 1 }
    } else {
      if series[at] is not none and series[at - length] is not none { streaks.add(changes + 1) }
      changes = 0
    }
  }

  streaks
}
