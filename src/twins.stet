// Finds stretches in which two feeds receive the same data, at once or one behind the other.
import ./normal { Streaks }
import ./readings { Reading, count_changes, is_same }
import ./timeline { Interval }

// A feed's series, and the time of each of its slots, in order.
pub data Track { series: List<Reading?>, times: List<Moment> } where series.size == times.size

// `size` files that begin at `first` in one feed and at `second` in the other.
pub data Twin { first: Size, second: Size, size: Size }

// Both feeds' files were all judged, and are the same, one for one.
pub spec fn is_twin(first: [Reading?], second: [Reading?], twin: Twin) -> Bool {
  twin.first + twin.size <= first.size
    and twin.second + twin.size <= second.size
    and every at in 0..twin.size {
      first[twin.first + at] is not none and first[twin.first + at] == second[twin.second + at]
    }
}

// Every pair of feeds is tried at many delays, so chance gets far more tries than in one feed.
const fewest_shared = 5

// A copy that drops a reading now and then looks like two sensors that normally agree. So there's a
// low ceiling on what's normal for a pair.
const highest_normal = 12

// Returns the twins that share more changes than these two feeds do by chance, as two sensors on
// one tank may. That's learned for each delay, from `least_normal` up.
pub fn find(
  first: Track,
  second: Track,
  interval: Interval,
  max_delay: Duration,
  least_normal: normal.Length,
) -> List<Twin> {
  claim every twin in result { is_twin(first.series, second.series, twin) }

  var found = List<Twin>(), limits = Map<Duration, Size>()
  for twin in candidates(first, second, max_delay + interval / 2) {
    delay = (delay_of(twin, first, second) + interval / 2).round_down(interval)
    limit = limits.get_or_insert_by(delay, () => {
      learned = streaks_at(first, second, delay, interval).normal(least_normal)
      normal.limit(min(learned, highest_normal))
    })

    if shared_readings(first, twin) + 1 > limit { found.push(twin) }
  }

  // The likeliest explanation of a shared stretch is the longest, and then the promptest.
  found.sort_by(twin => (-twin.size, delay_of(twin, first, second).abs()))
  without_echoes(found, first.series.size, second.series.size)
}

fn delay_of(twin: Twin, first: Track, second: Track) -> Duration {
  second.times[twin.second] - first.times[twin.first]
}

// A reading that's held counts once.
fn shared_readings(first: Track, twin: Twin) -> Int {
  count_changes(first.series[twin.first..][..twin.size]) + 1
}

// Calls `visit` with each pair of slots in which the second is from `low` to just under `high`
// later.
inline fn each_pair(
  first: Track,
  second: Track,
  low: Duration,
  high: Duration,
  visit: fn(Size, Size),
) {
  var start = 0, end = 0
  for at, time in first.times {
    while start < second.times.size and second.times[start] - time < low { start += 1 }
    while end < second.times.size and second.times[end] - time < high { end += 1 }
    for other in start..end { visit(at, other) }
  }
}

fn candidates(first: Track, second: Track, reach: Duration) -> List<Twin> {
  claim every twin in result { is_twin(first.series, second.series, twin) }

  var found = List<Twin>()
  each_pair(first, second, -reach, reach, (at, other) => {
    if not is_same(first.series[at], second.series[other]) { return }
    twin = twin_through(first, second, at, other, reach) else return
    if twin.size >= fewest_shared and shared_readings(first, twin) >= fewest_shared {
      found.push(twin)
    }
  })

  found
}

// Returns the whole twin that two matching files are in, or none if an earlier pair of its files is
// within reach, and so has found it already. It may begin out of reach, as when one file was late.
fn twin_through(first: Track, second: Track, at: Size, other: Size, reach: Duration) -> Twin? {
  require at < first.series.size, other < second.series.size
  claim if result is some(twin) { is_twin(first.series, second.series, twin) }

  var start = at, other_start = other
  while start > 0
      and other_start > 0
      and is_same(first.series[start - 1], second.series[other_start - 1]) {
    start -= 1
    other_start -= 1
    if -reach <= second.times[other_start] - first.times[start] < reach { return none }
  }

  size = common_length(first.series[start..], second.series[other_start..])
  Twin { first: start, second: other_start, size }
}

fn common_length(first: [Reading?], second: [Reading?]) -> Size {
  claim result <= min(first.size, second.size)
  claim every at in 0..result { is_same(first[at], second[at]) }

  var size = 0
  while size < min(first.size, second.size) and is_same(first[size], second[size]) { size += 1 }
  size
}

// Compares each file with the other feed's file `delay` later. A streak's length is in readings.
fn streaks_at(first: Track, second: Track, delay: Duration, interval: Interval) -> Streaks {
  var streaks = Streaks.new(), shared = 0, held: Reading? = none
  each_pair(first, second, delay - interval / 2, delay + interval / 2, (at, other) => {
    if is_same(first.series[at], second.series[other]) {
      if shared == 0 or first.series[at] != held { shared += 1 }
      held = first.series[at]
    } else {
      if first.series[at] is not none and second.series[other] is not none {
        streaks.add(shared + 1)
      }

      shared = 0
    }
  })

  streaks
}

// Two feeds that share a cycle also match a turn apart. This drops each twin that overlaps earlier
// ones in both feeds, and adds no file to one of them.
fn without_echoes(take twins: List<Twin>, first_size: Size, second_size: Size) -> List<Twin> {
  claim every twin in result { (old twins).has(twin) }

  if twins.size < 2 { return twins }
  var kept = List<Twin>()
  var in_first = List.filled(first_size, false), in_second = List.filled(second_size, false)
  for twin in twins {
    edit first = in_first[twin.first..][..twin.size]
    edit second = in_second[twin.second..][..twin.size]
    overlaps = first.has(true) and second.has(true)
    if overlaps and not (first.has(false) and second.has(false)) { continue }
    kept.push(twin)
    first.fill(true)
    second.fill(true)
  }

  kept
}
