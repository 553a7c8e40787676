// What the searches work on. A series is a list with a `Reading?` for each file, in order of time.
// A none is a *gap*, which is any file that wasn't judged, such as a missing or unreadable one.

// Stands for a file's contents outside the masked fields.
pub type Reading = distinct Int

// The positions from `start` up to, but not including, `end`.
pub data Span { start: Size, end: Size } where start <= end

pub fn Span.size(self) -> Size { @end - @start }

pub fn Span.is_within(self, other: Span) -> Bool { other.start <= @start and @end <= other.end }

// Unlike `==`, this never takes two files that weren't judged to be the same.
pub fn is_same(first: Reading?, second: Reading?) -> Bool { first is not none and first == second }

pub spec fn changes_in(series: [Reading?]) -> Int {
  range_list(1, series.size).count(at => series[at] != series[at - 1])
}

// Returns how many of the readings differ from the one before. A match only counts as evidence of
// copying where the reading changed, since a steady reading matches anything that's steady too.
pub fn count_changes(series: [Reading?]) -> Size {
  claim result == changes_in(series)

  var changes: Size = 0
  for at in 1..series.size {
    if series[at] != series[at - 1] { changes += 1 }
  }

  changes
}
