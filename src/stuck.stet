// Finds stretches in which a feed's contents don't change.
import ./normal { Streaks }
import ./readings { Reading, Span, is_same }

// Every file from `start` to `end` was judged, and they're all the same.
pub spec fn is_frozen(series: [Reading?], start: Int, end: Int) -> Bool {
  0 <= start < end <= series.size
    and series[start] is not none
    and every at in start..end { series[at] == series[start] }
}

// The freeze can't be made longer at either end.
pub spec fn is_whole_freeze(series: [Reading?], start: Int, end: Int) -> Bool {
  is_frozen(series, start, end)
    and (start == 0 or series[start - 1] != series[start])
    and (end == series.size or series[end] != series[start])
}

// Returns the end of the run of equal readings that begins at `start`.
fn end_of_hold(series: [Reading?], start: Size) -> Size {
  require start < series.size
  claim start < result <= series.size
  claim if series[start] is none { result == start + 1 } else { is_frozen(series, start, result) }
  claim result == series.size or not is_same(series[result], series[start])

  var end = start + 1
  while end < series.size and is_same(series[end], series[start]) { end += 1 }
  end
}

// Returns each whole run of more than `limit` equal readings, in order.
pub fn find(series: [Reading?], limit: Int) -> List<Span> {
  claim every span in result {
    is_whole_freeze(series, span.start, span.end) and span.size() > limit
  }

  // No file of a long freeze is left out.
  claim every start in 0..series.size {
    every end in start + 1..=series.size {
      if is_frozen(series, start, end) and end - start > limit {
        any span in result { span.start <= start and end <= span.end }
      }
    }
  }

  var found = List<Span>(), start = 0
  while start < series.size {
    invariant start == 0 or start == series.size or not is_same(series[start - 1], series[start])

    end = end_of_hold(series, start)
    if series[start] is not none and end - start > limit { found.push(Span { start, end }) }
    start = end
  }

  found
}

// How many separate holds of at least `length` files begin before `end`.
pub spec fn holds_before(series: [Reading?], length: Int, end: Int) -> Int {
  range_list(0, end).count(
    start => is_frozen(series, start, start + length)
      and (start == 0 or series[start - 1] != series[start])
  )
}

// Returns the most files in a row for which this sensor normally keeps one reading, or none if it
// changed too seldom to tell.
pub fn normal_hold(series: [Reading?]) -> normal.Length? {
  // One or two freezes, however long, never teach the survey that they're normal.
  claim if result is some(length) {
    length == 1 or holds_before(series, length, series.size) >= 3
  }

  holds = holds_of(series)
  holds.normal(try holds.typical())
}

// A hold only counts if it was seen to end in a change.
pub fn holds_of(series: [Reading?]) -> Streaks {
  claim every length: normal.Length {
    result.at_least(length) <= holds_before(series, length, series.size)
  }

  var holds = Streaks.new(), start = 0
  while start < series.size {
    invariant start == 0 or start == series.size or not is_same(series[start - 1], series[start])
    invariant every length: normal.Length {
      holds.at_least(length) <= holds_before(series, length, start)
    }

    end = end_of_hold(series, start)
    if series[start] is not none and end < series.size and series[end] is not none {
      holds.add(end - start)
    }

    start = end
  }

  holds
}
