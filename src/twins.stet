// Finds stretches in which two feeds receive the same data, at once or one behind the other.
import ./normal { Streaks }
import ./readings { Reading, changes_in, count_changes, is_same }
import ./timeline { Interval }

// A feed's series, and the time of each of its slots, in order.
pub data Track { series: List<Reading?>, times: List<Moment> } where series.size == times.size

// `size` files that begin at `first` in one feed and at `second` in the other.
pub data Twin { first: Size, second: Size, size: Size }

// Whether each of the two feeds' files is in a period already, for repeating its own feed.
pub data Explained { first: [Bool], second: [Bool] }

// Both feeds' files were all judged, and are the same, one for one.
pub spec fn is_twin(first: [Reading?], second: [Reading?], twin: Twin) -> Bool {
  twin.first + twin.size <= first.size
    and twin.second + twin.size <= second.size
    and every at in 0..twin.size {
      first[twin.first + at] is not none and first[twin.first + at] == second[twin.second + at]
    }
}

// It can't be made longer at either end.
pub spec fn is_whole_twin(first: [Reading?], second: [Reading?], twin: Twin) -> Bool {
  is_twin(first, second, twin)
    and twin.size > 0
    and not are_alike(first, twin.first - 1, second, twin.second - 1)
    and not are_alike(first, twin.first + twin.size, second, twin.second + twin.size)
}

spec fn are_alike(first: [Reading?], at: Int, second: [Reading?], other: Int) -> Bool {
  0 <= at < first.size
    and 0 <= other < second.size
    and first[at] is not none
    and first[at] == second[other]
}

// It has at least this many readings, where one that's held counts once.
pub spec fn shares_readings(first: [Reading?], twin: Twin, least: Int) -> Bool {
  twin.first + twin.size <= first.size and changes_in(first[twin.first..][..twin.size]) + 1 >= least
}

spec fn are_in_reach(
  first: [Moment],
  at: Int,
  second: [Moment],
  other: Int,
  reach: Duration,
) -> Bool {
  0 <= at < first.size and 0 <= other < second.size and -reach <= second[other] - first[at] < reach
}

// Some two of its matching files are within `reach` of each other.
pub spec fn comes_in_reach(first: [Moment], second: [Moment], twin: Twin, reach: Duration) -> Bool {
  any at in twin.first..twin.first + twin.size {
    are_in_reach(first, at, second, at - twin.first + twin.second, reach)
  }
}

pub spec fn covers_first(twins: [Twin], at: Int) -> Bool {
  any twin in twins { twin.first <= at < twin.first + twin.size }
}

pub spec fn covers_second(twins: [Twin], at: Int) -> Bool {
  any twin in twins { twin.second <= at < twin.second + twin.size }
}

// Each of its files, in both feeds, is in a listed twin or is explained already.
pub spec fn is_covered(twin: Twin, listed: [Twin], explained: Explained) -> Bool {
  (every at in twin.first..twin.first + twin.size {
    covers_first(listed, at) or explained.first.get(at) == true
  })
    and every at in twin.second..twin.second + twin.size {
      covers_second(listed, at) or explained.second.get(at) == true
    }
}

// Every pair of feeds is tried at many delays, so chance gets far more tries than in one feed.
const fewest_shared = 5

// A copy that drops a reading now and then looks like two sensors that normally agree. So there's a
// low ceiling on what's normal for a pair.
const highest_normal = 12

// Returns the twins that share more changes than these two feeds do by chance, as two sensors on
// one tank may. That's learned for each delay, given the shorter of their normal holds, but
// a twin never has to share more than `hold_limit` readings, or 5 if that's more.
pub fn find(
  first: Track,
  second: Track,
  interval: Interval,
  max_delay: Duration,
  normal_hold: normal.Length,
  hold_limit: Int,
) -> List<Twin> {
  claim every twin in result {
    is_whole_twin(first.series, second.series, twin) and shares_readings(first.series, twin, 5)
  }

  // A twin that reaches its limit is never left out.
  claim every twin: Twin {
    if first.times.is_sorted()
        and second.times.is_sorted()
        and is_whole_twin(first.series, second.series, twin)
        and comes_in_reach(first.times, second.times, twin, max_delay + interval / 2) {
      delay = rounded_delay(twin, first, second, interval)
      limit = max(limit_at(first, second, delay, interval, normal_hold), 5)
      highest = min(normal.limit(normal_hold), hold_limit).clamp(5, 58)
      if shares_readings(first.series, twin, min(limit, highest)) { result.has(twin) }
    }
  }

  var found = List<Twin>(), limits = Map<Duration, Size>()
  all = candidates(first, second, max_delay + interval / 2)
  for index, twin in all {
    invariant every delay, limit in limits {
      limit == limit_at(first, second, delay, interval, normal_hold)
    }

    invariant every done in all[..index] {
      delay = rounded_delay(done, first, second, interval)
      limit = limit_at(first, second, delay, interval, normal_hold)
      if shares_readings(first.series, done, min(limit, hold_limit)) { found.has(done) }
    }

    delay = rounded_delay(twin, first, second, interval)
    limit =
      limits.get_or_insert_by(delay, () => limit_at(first, second, delay, interval, normal_hold))
    if shared_readings(first, twin) + 1 > min(limit, hold_limit) { found.push(twin) }
  }

  // The likeliest explanation of a shared stretch is the longest, and then the promptest.
  found.sort_by(twin => (-twin.size, delay_of(twin, first, second).abs()))
  found
}

// Returns how many readings a twin with this delay has to share to be reported.
fn limit_at(
  first: Track,
  second: Track,
  delay: Duration,
  interval: Interval,
  normal_hold: normal.Length,
) -> Size {
  claim result <= min(normal.limit(normal_hold), 58)

  learned = streaks_at(first, second, delay, interval).coincidence(normal_hold)
  normal.limit(min(learned, highest_normal))
}

fn rounded_delay(twin: Twin, first: Track, second: Track, interval: Interval) -> Duration {
  (delay_of(twin, first, second) + interval / 2).round_down(interval)
}

fn delay_of(twin: Twin, first: Track, second: Track) -> Duration {
  second.times[twin.second] - first.times[twin.first]
}

// A reading that's held counts once.
fn shared_readings(first: Track, twin: Twin) -> Int {
  count_changes(first.series[twin.first..][..twin.size]) + 1
}

// The slots of one feed that are from `low` to just under `high` later than a time in the other.
type Window { low: Duration, high: Duration, start: Size = 0, end: Size = 0 }

// Moves on to `time`, which is no earlier than the last.
inline fn Window.slide(edit self, times: [Moment], time: Moment) {
  while @start < times.size and times[@start] - time < @low { @start += 1 }
  while @end < times.size and times[@end] - time < @high { @end += 1 }
}

fn candidates(first: Track, second: Track, reach: Duration) -> List<Twin> {
  claim every twin in result {
    is_whole_twin(first.series, second.series, twin) and shares_readings(first.series, twin, 5)
  }

  spec is_in_order = first.times.is_sorted() and second.times.is_sorted()
  claim if is_in_order {
    every twin: Twin {
      if is_whole_twin(first.series, second.series, twin)
          and shares_readings(first.series, twin, 5)
          and comes_in_reach(first.times, second.times, twin, reach) {
        result.has(twin)
      }
    }
  }

  var found = List<Twin>(), window = Window { low: -reach, high: reach }
  for at, time in first.times {
    invariant if is_in_order and at < first.times.size {
      every other in 0..window.start { second.times[other] - first.times[at] < -reach }
    }

    invariant if is_in_order { has_all_before(found, first, second, reach, at, 0) }

    window.slide(second.times, time)

    for other in window.start..window.end {
      invariant if is_in_order { has_all_before(found, first, second, reach, at, other) }

      if not is_same(first.series[at], second.series[other]) { continue }
      twin = twin_through(first, second, at, other, reach) else continue
      if twin.size >= fewest_shared and shared_readings(first, twin) >= fewest_shared {
        found.push(twin)
      }
    }
  }

  found
}

// `found` has each candidate with a pair of files in reach that comes before this pair.
spec fn has_all_before(
  found: [Twin],
  first: Track,
  second: Track,
  reach: Duration,
  at: Int,
  other: Int,
) -> Bool {
  every twin: Twin {
    every earlier in twin.first..twin.first + twin.size {
      partner = earlier - twin.first + twin.second
      if is_whole_twin(first.series, second.series, twin)
          and shares_readings(first.series, twin, 5)
          and are_in_reach(first.times, earlier, second.times, partner, reach)
          and (earlier < at or (earlier == at and partner < other)) {
        found.has(twin)
      }
    }
  }
}

// Returns the whole twin that two matching files are in, or none if an earlier pair of its files is
// within reach, and so has found it already. It may begin out of reach, as when one file was late.
fn twin_through(first: Track, second: Track, at: Size, other: Size, reach: Duration) -> Twin? {
  require at < first.series.size, other < second.series.size
  require is_same(first.series[at], second.series[other])
  claim if result is some(twin) { is_whole_twin(first.series, second.series, twin) }
  claim every twin: Twin {
    if is_whole_twin(first.series, second.series, twin)
        and twin.first <= at < twin.first + twin.size
        and at - twin.first == other - twin.second {
      result == twin or any earlier in twin.first..at {
        are_in_reach(first.times, earlier, second.times, earlier - twin.first + twin.second, reach)
      }
    }
  }

  var start = at, other_start = other
  while start > 0
      and other_start > 0
      and is_same(first.series[start - 1], second.series[other_start - 1]) {
    invariant start <= at and at - start == other - other_start
    invariant every later in start..at + 1 {
      are_alike(first.series, later, second.series, later - at + other)
    }

    start -= 1
    other_start -= 1
    if -reach <= second.times[other_start] - first.times[start] < reach { return none }
  }

  size = common_length(first.series[start..], second.series[other_start..])
  Twin { first: start, second: other_start, size }
}

fn common_length(first: [Reading?], second: [Reading?]) -> Size {
  claim result <= min(first.size, second.size)
  claim every at in 0..result { is_same(first[at], second[at]) }
  claim result == min(first.size, second.size) or not is_same(first[result], second[result])

  var size = 0
  while size < min(first.size, second.size) and is_same(first[size], second[size]) { size += 1 }
  size
}

// Compares each file with the other feed's file `delay` later. A streak's length is in readings.
fn streaks_at(first: Track, second: Track, delay: Duration, interval: Interval) -> Streaks {
  var streaks = Streaks.new(), shared = 0, held: Reading? = none
  var window = Window { low: delay - interval / 2, high: delay + interval / 2 }
  for at, time in first.times {
    window.slide(second.times, time)
    for other in window.start..window.end {
      if is_same(first.series[at], second.series[other]) {
        if shared == 0 or first.series[at] != held { shared += 1 }
        held = first.series[at]
      } else {
        if first.series[at] is not none and second.series[other] is not none {
          streaks.add(shared + 1)
        }

        shared = 0
      }
    }
  }

  streaks
}

// Two feeds that share a cycle also match a turn apart. Such an echo overlaps earlier twins in both
// feeds, and adds no file to one of them. This drops each echo whose files are all in periods.
pub fn without_echoes(take twins: List<Twin>, explained: Explained) -> List<Twin> {
  claim every twin in result { (old twins).has(twin) }
  claim every twin in old twins { is_covered(twin, result, explained) }

  if twins.size < 2 { return twins }
  var kept = List<Twin>()
  var in_first = List.filled(explained.first.size, false)
  var in_second = List.filled(explained.second.size, false)
  for twin in twins {
    invariant every at in 0..in_first.size {
      if in_first[at] { covers_first(kept, at) }
    }

    invariant every at in 0..in_second.size {
      if in_second[at] { covers_second(kept, at) }
    }

    are_in_periods = are_all_in(twin.first, twin.size, in_first, explained.first)
      and are_all_in(twin.second, twin.size, in_second, explained.second)
    edit first = in_first[twin.first..][..twin.size]
    edit second = in_second[twin.second..][..twin.size]
    overlaps = first.has(true) and second.has(true)
    is_echo = overlaps and not (first.has(false) and second.has(false))
    if is_echo and are_in_periods { continue }
    kept.push(twin)
    first.fill(true)
    second.fill(true)
  }

  kept
}

fn are_all_in(start: Size, size: Size, in_twins: [Bool], is_explained: [Bool]) -> Bool {
  require start + size <= in_twins.size, is_explained.size == in_twins.size
  claim result == every at in start..start + size { in_twins[at] or is_explained[at] }

  for at in start..start + size {
    if not in_twins[at] and not is_explained[at] { return false }
  }

  true
}
