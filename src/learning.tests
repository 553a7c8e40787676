import ./helpers { Instrument, default_rules, feed_of, series_of }

// Returns a series in which each reading is new, and lasts this many files. A 0 is a gap.
fn series_with(holds: [Size]) -> List<Reading?> {
  var series = List<Reading?>()
  for index, hold in holds {
    if hold == 0 { series.push(none) } else { series.grow_by(hold, Reading(index)) }
  }

  series
}

fn lessons_of(all_series: [List<Reading?>]) -> List<Lesson> {
  var feeds = all_series.map(series => feed_of(series))
  learn(edit feeds, default_rules())
}

// Returns the limit for a sensor that holds ten readings for two files each, and then does this.
fn limit_after(holds: List<Size>) -> Int? {
  baseline_of(series_with(List.filled(10, Size(2)) + holds))?.hold_limit
}

test limit_after {
  [1]                   => 4
  [9, 7, 1]             => 4
  [9, 5, 7, 1]          => 10
  [7, 7, 7, 1]          => 14
  [9, 5, 7]             => 4
  [9, 5, 0, 7, 1]       => 4
  [9, 0, 5, 6, 7, 1]    => 10
  [719, 800, 900, 1]    => 1_438
  [720, 800, 900, 1]    => 1_439
  [2000, 3000, 4000, 1] => 1_439
}

type Hold = Size where it <= 9

test "the limit agrees with sorting the holds" (holds: List<Hold>) {
  var ended = List<Size>()
  for at in 1..holds.size {
    if holds[at - 1] > 0 and holds[at] > 0 { ended.push(holds[at - 1]) }
  }

  baseline = baseline_of(series_with(holds.map(hold => Size(hold))))
  expect (baseline is none) == (ended.size < 10)
  if baseline is some(Baseline { normal_hold, hold_limit, .. }) {
    expect hold_limit == if normal_hold == 1 { 3 } else { 2 * ended.sorted()[ended.size - 3] }
  }
}

test "short replays are saved as sought if the sensor seldom repeats by chance" {
  expect baseline_of(series_of("abcdefghijkal"))?.short_replays == true
  expect baseline_of(series_of("abcdefghijkalcm"))?.short_replays == false
  expect baseline_of(series_of("aabbccddeeffgghhiijjk"))?.short_replays == false
}

test "two freezes in the good files are refused, and three may pass as normal" {
  usual = List.filled(40, Size(2))
  expect lessons_of([series_with([90, 90] + usual)]) is [:repeats(_)]
  expect lessons_of([series_with([90, 90, 90] + usual)])
    == [:learned(Baseline { normal_hold: 2, hold_limit: 180, short_replays: false })]
}

test "files are judged by the limit that would be saved, and not by a survey's own" {
  series = series_with([5] + List.filled(40, Size(2)))
  expect survey.judge([feed_of(series)], default_rules())[0].periods.is_empty()
  expect lessons_of([series]) is [:repeats(_)]
}

test "a feed that's frozen throughout has a period, and so do both feeds of a twin" {
  lessons = lessons_of(["aaaa", "0123456789+-", "x34567", "ABCDEFGHIJK", "XYZ"].map(series_of))
  expect lessons is [:repeats(_), :repeats(_), :repeats(_), :learned(_), :changed_too_seldom]
  expect status(lessons) is :repeating and status(lessons[3..]) is :incomplete
  expect status(lessons[3..4]) is :healthy
}

test "a healthy sensor's week is learned, and its next day is healthy by that" {
  instrument = each(Instrument.all)
  [:learned(baseline)] = lessons_of([instrument.run(10_080, 1)]) else panic("it's healthy")
  next_day = Feed { ..feed_of(instrument.run(1_440, 2)), baseline }
  expect survey.judge([next_day], default_rules())[0].periods.is_empty()
}

// A delay that's halfway between two intervals is rounded up, so one order finds this twin.
test "a twin is refused whichever order of its folders would show it" {
  series = series_of("abcdefghijkl")
  var feeds: List<Feed> = [feed_of(series), feed_of(series, Moment.epoch() + 10m + 30s)]
  if each(false, true) { feeds.reverse() }
  expect learn(edit feeds, default_rules()) is [:repeats(_), :repeats(_)]
}
