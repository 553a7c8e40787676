// What the searches work on. A series is a list with a `Reading?` for each file, in order of time.
// A none stands for anything that can't be judged, such as a missing or unreadable file.

// Stands for a file's contents outside the masked fields.
pub type Reading = distinct Int

// The positions from `start` up to, but not including, `end`.
pub data Span { start: Size, end: Size } where start <= end

pub fn Span.size(self) -> Size { @end - @start }

// Unlike `==`, this never takes two files that weren't judged to be the same.
pub fn is_same(first: Reading?, second: Reading?) -> Bool { first is not none and first == second }
