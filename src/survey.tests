import random
import ./helpers { Instrument, Letter, default_rules, feed_of, series_of, span, spell }
import ./warnings { Warning }

fn verdicts_on(feeds: [Str], rules: Rules? = none) -> List<Verdict> {
  judge(feeds.map(letters => feed_of(series_of(letters))), rules else default_rules())
}

fn Verdict.summary(self) -> Text {
  lines = @periods.map(period => {
    fresh = period.last_fresh?.name else "none"
    cause = match period.cause {
      :stuck | :cycle(_) => "{period.cause}"
      :replay(source) => "replay({source.name})"
      :twin(_, first) => "twin({first.name})"
    }

    "{cause} {period.first.name}-{period.last.name} after {fresh}, {period.ending}"
  })

  lines.join("; ")
}

fn periods_in(letters: Str) -> Text { verdicts_on([letters])[0].summary() }

test periods_in {
  ""             => ""
  "xaaay"        => ""
  "xaaaay"       => "stuck 2-4 after 1, changed"
  "xaaaa."       => "stuck 2-4 after 1, ongoing"
  "aaaaaa"       => "stuck 0-5 after none, ongoing"
  "xabcabcay"    => "cycle(3) 4-7 after 3, changed"
  "xababa.babab" => "cycle(2) 3-5 after 2, gap; cycle(2) 7-11 after 2, ongoing"
  "xaaaa.aaaay"  => "stuck 2-4 after 1, gap; stuck 6-9 after 1, changed"
}

test "a period isn't ongoing if the survey ends in missing files" {
  var feed = feed_of(series_of(each("xaaaa.", "xaaaa..")))
  feed.slots[feed.slots.size - 1].outcome = :left_out(:missing(2))
  expect judge([feed], default_rules())[0].summary() == "stuck 2-4 after 1, gap"
}

test "a feed that freezes on old contents was last fresh before it went back to them" {
  expect periods_in("abcdefghijklccccc")
    == "replay(2) 12-12 after 11, changed; stuck 13-16 after 11, ongoing"
}

test "a feed that has left a loop is fresh again, though it has only the loop's readings" {
  expect periods_in("xabcabcabcbbacacbbbbb")
    == "cycle(3) 4-9 after 3, changed; stuck 17-20 after 16, ongoing"
}

// This sensor returns to old contents by chance, so the scrap between the gaps isn't a replay.
test "a scrap of a loop that's too short to report isn't fresh" {
  expect periods_in("xyxzxabcabc.cabca.abcabc")
    == "cycle(3) 8-10 after 7, gap; cycle(3) 18-23 after 7, ongoing"
}

test "a stray file only counts as a gap if the very next one is of the period before it" {
  expect periods_in("xaaaa?aaaa") == "stuck 2-4 after 1, changed; stuck 6-9 after 1, ongoing"
  expect periods_in("xabcabc?bbbb") == "cycle(3) 4-6 after 3, changed; stuck 8-11 after 3, ongoing"
  expect periods_in("xaaaa?bbbb") == "stuck 2-4 after 1, changed; stuck 7-9 after 6, ongoing"
  expect periods_in("xaaaa?!aaaa") == "stuck 2-4 after 1, changed; stuck 8-10 after 7, ongoing"
  expect periods_in("xaaaa?.aaaa") == "stuck 2-4 after 1, changed; stuck 7-10 after 5, ongoing"
  expect periods_in("xaaa?aaaa") == "stuck 6-8 after 5, ongoing"
}

fn odd_files_in(letters: Str) -> List<Size> { verdicts_on([letters])[0].odd }

test odd_files_in {
  "xaaaa?aaaa"   => [5]
  "xaaaa?a"      => [5]
  "xabcabc?bbbb" => [7]
  "xaaaa?bbbb"   => []
  "xaaaa?!aaaa"  => []
  "xaaa?aaaa"    => []
}

test "a file that follows a twin isn't odd" {
  expect verdicts_on(["xabcde?aaaa", "Xabcde"])[0].odd.is_empty()
  expect verdicts_on(["xabcde?aaaa", "Xabcde"])[0].summary()
    == "twin(1) 1-5 after none, changed; stuck 8-10 after 7, ongoing"
}

test "an hour that a precise sensor sends twice is reported" {
  var series = Instrument.precise.run(1_440, 1)
  hour = copy series[100..160]
  series[900..960].copy_from(hour)
  expect judge([feed_of(series)], default_rules())[0].summary()
    == "replay(100) 900-959 after 899, changed"
}

test "nine hours of yesterday's files are reported, unless they have under forty readings" {
  instrument = each(Instrument.all)
  var series = instrument.run(2_880, 1)
  resent = copy series[100..640]
  series[2_000..2_540].copy_from(resent)
  found = judge([feed_of(series)], default_rules())[0].periods
  if instrument is :steady {
    expect resent.chunks_by(file => file).size < 40 and found.is_empty()
    return
  }

  [period] = found else panic("expected one period")
  expect period.cause is :replay(source) and period.span.start - source.position == 1_900
  expect period.covers(2_000) and period.covers(2_539)
}

test "a long replay leaves a freeze in it to its own period, and is reported beside a twin" {
  run = "abcdefghijklmnopqrsttttuvwxyz0123456789+-*/"
  expect verdicts_on(["!{run}?{run}", ".".repeat(45) + "abcde"])[0].summary()
    == "stuck 21-23 after 20, changed; replay(1) 45-64 after 44, changed; "
      + "twin(45) 45-49 after 44, changed; stuck 65-67 after 44, changed; "
      + "replay(24) 68-87 after 44, ongoing"
}

test "a long replay is reported once, and the search from three files finds the rest" {
  run = "abcdefghijklmnopqrstuvwxyz0123456789+-*/"
  expect periods_in("!{run}?{run}=bcd")
    == "replay(1) 42-81 after 41, changed; replay(43) 83-85 after 82, ongoing"
}

test "a declared limit replaces the learned one" {
  expect verdicts_on(["xaay"], Rules { ..default_rules(), stuck_limit: 1 })[0].summary()
    == "stuck 2-2 after 1, changed"
  expect verdicts_on(["xaaaay"], Rules { ..default_rules(), stuck_limit: 4 })[0].periods.is_empty()
}

test "files that weren't judged are listed in runs" {
  [verdict] = verdicts_on(["..a...b"]) else panic("there's one feed")
  expect verdict.judged == 2
  expect verdict.unjudged.map(run => (run.first.name, run.count)) == [("0", 2), ("3", 3)]
}

test "a run of unjudged files has one reason, and counts each missing file" {
  var feed = feed_of(series_of("a....."))
  feed.slots[2].outcome = :left_out(:missing(7))
  for edit slot in feed.slots[3..] { slot.outcome = :left_out(:being_written) }
  expect judge([feed], default_rules())[0].unjudged
      .map(run => (run.reason, run.count, run.is_at_end))
    == [(Reason.empty, 1, false), (:missing(7), 7, false), (:being_written, 3, true)]
}

test "a healthy sensor has no periods" {
  series = each(Instrument.all).run(each(1_440, 20_000), 1)
  expect judge([feed_of(series)], default_rules())[0].summary() == ""
}

test "any sensor that falls into a loop for two hours is reported" {
  var series = each(Instrument.all).run(1_440, 1)
  length = each(2, 7, 60)
  for at in 600..720 + length { series[at] = Reading(-1 - at % length) }
  expect judge([feed_of(series)], default_rules())[0].summary()
    == "cycle({length}) {600 + length}-{719 + length} after {599 + length}, changed"
}

test "both feeds of a twin are distrusted, and neither's last fresh file is in it" {
  expect verdicts_on(["xyabcdezzzz", "0123456789", "XYZabcdeW"]).map(verdict => verdict.summary())
    == [
      "twin(3) 2-6 after 1, changed; stuck 8-10 after 7, ongoing",
      "",
      "twin(2) 3-7 after 2, changed",
    ]
}

test "the echoes of a shared cycle aren't listed, as the cycle's own period has their files" {
  expect verdicts_on(["xababababab", "Xababab"]).map(verdict => verdict.summary()) == [
    "twin(1) 1-6 after none, changed; cycle(2) 3-10 after none, ongoing",
    "twin(1) 1-6 after none, ongoing; cycle(2) 3-6 after none, ongoing",
  ]
}

test "five readings from a precise sensor are a twin, even in a coarse one's folder" {
  precise = Instrument.precise.run(1_440, 1)
  var coarse = Instrument.coarse.run(1_440, 2)
  coarse[700..705].copy_from(precise[700..705])
  expect judge([feed_of(precise), feed_of(coarse)], default_rules())[1]
    .summary()
    .starts_with("twin(700) 700-704 ")
}

test "two healthy sensors on one tank aren't twins" {
  (instrument, minutes) = (each(Instrument.all), each(1_440, 10_000))
  verdicts = judge([1, 2].map(seed => feed_of(instrument.run(minutes, u64(seed)))), default_rules())
  expect verdicts.map(verdict => verdict.summary()) == ["", ""]
}

test "any sensor that's copied to another folder for a day is reported" {
  instrument = each(Instrument.all)
  (original, delay) = (instrument.run(6_000, 1), each(0, 3))
  var copied = instrument.run(6_000, 2)
  copied[2_000..][..1_440].copy_from(original[2_000 - delay..][..1_440])
  [period] = judge([feed_of(original), feed_of(copied)], default_rules())[1].periods
    else panic("expected one period")
  expect period.first.time <= Moment.epoch() + 2_000 * 1m
  expect period.last.time >= Moment.epoch() + 3_439 * 1m
}

// Every so often, a file of the loop or the copy is the sensor's own.
test "a precise sensor's loop or copy is reported though it's often interrupted" {
  (original, own) = (Instrument.precise.run(1_440, 1), Instrument.precise.run(1_440, 2))
  is_loop = each(true, false)
  var faulty = copy own, rng = random.new(3)
  for at in 600..1_440 {
    if rng.below(10) > 0 {
      faulty[at] = if is_loop { own[596 + at % 4] } else { original[at] }
    }
  }

  expect not judge([feed_of(original), feed_of(faulty)], default_rules())[1].periods.is_empty()
}

type Fault = freeze | cycle(length: Size) | copied

test "a fault that ended days ago has no say in a freeze's last fresh file" {
  instrument = each(Instrument.all)
  var series = instrument.run(9_000, 1)
  other = instrument.run(9_000, 2)
  fault = each(Fault.freeze, :cycle(7), :cycle(200), :cycle(1_440), :copied)
  for at in 1_500..3_500 {
    series[at] = match fault {
      :freeze => series[at - 1]
      :cycle(length) => series[at - length]
      :copied => other[at]
    }
  }

  for at in 7_500..9_000 { series[at] = series[at - 1] }
  [.., freeze] = judge([feed_of(series), feed_of(other)], default_rules())[0].periods
    else panic("the freeze is reported")
  expect freeze.cause is :stuck and freeze.last.position == 8_999
  expect freeze.last_fresh?.position == freeze.first.position - 1
}

fn Period.covers(self, at: Int) -> Bool { @first.position <= at <= @last.position }

test "no period has a gap, and no last fresh file is distrusted" (
  start: List<Letter>,
  shared: List<Letter>,
) {
  feeds = ["0123456789" + spell(start) + spell(shared).repeat(2), "0123456789" + spell(shared)]
  for index, verdict in verdicts_on(feeds.map(letters => letters[..])) {
    for period in verdict.periods {
      expect not feeds[index][period.first.position..=period.last.position].has('.')
      fresh = period.last_fresh?.position else continue
      expect fresh < period.first.position and feeds[index][fresh] != '.'
      expect not verdict.periods.any(other => other.covers(fresh))
    }
  }
}

// What interrupts a fault for one file: new contents, old ones, or nothing that can be judged.
table Stray | text: Str {
  garbled   | "?"
  old_file  | "x"
  lost      | "."
}

type Turn = Size where 1 <= it <= 5
type Offset = Size where it <= 5
data Interruption { stray: Stray, skipped: Offset, extra_files: Offset }
type Interruptions = List<Interruption> where it.size <= 4

test "however single files interrupt a freeze or a loop, the rest of it is stale" (
  turn: Turn,
  interruptions: Interruptions,
) {
  loop_files = "abcde"[..turn].repeat(25)
  var letters = "xy{loop_files[..15]}"
  for next in interruptions {
    letters.add("{next.stray.text}{loop_files[next.skipped..][..15 + next.extra_files]}")
  }

  // Without a declared limit, a freeze that's most of such a short feed would become its normal.
  found = verdicts_on([letters], Rules { ..default_rules(), stuck_limit: 3 })[0].periods
  expect found.all(period => period.last_fresh?.position == turn + 1)
  for at in turn + 2..letters.size {
    if letters[at] is 'a'..='e' { expect found.any(period => period.covers(at)) }
  }
}

type Delay = Size where it <= 10
type CopySize = Size where 5 <= it <= 12
type Copies = List<(Delay, CopySize)> where it.size <= 4

test "each file of a copy is distrusted in both feeds, however the copies overlap" (
  copies: Copies,
  is_swapped: Bool,
) {
  // Each copy begins with the last file of the one before, so the original has that reading twice.
  var original = List.filled_by(60, at => some(Reading(at))), spans = List<(Span, Span)>(), end = 11
  for (delay, size) in copies {
    if spans.last() is some((previous, _)) {
      original[end - 1 - delay] = original[previous.end - 1]
    }

    spans.push((span(end - 1 - delay, end - 1 - delay + size), span(end - 1, end - 1 + size)))
    end += size - 1
  }

  var copied = List.filled_by(60, at => some(Reading(-1 - at)))
  for (from, to) in spans {
    copied[to.start..to.end].copy_from(original[from.start..from.end])
  }

  var feeds: List<Feed> = [feed_of(original), feed_of(copied)]
  if is_swapped { feeds.reverse() }
  var verdicts = judge(feeds, default_rules())
  if is_swapped { verdicts.reverse() }
  for (from, to) in spans {
    // A later copy's first reading may have been put in this one's original, and have spoiled it.
    shared = copied[to.start..to.end]
    if original[from.start..from.end] != shared or shared.chunks_by(file => file).size < 5 {
      continue
    }

    for at in 0..from.size() {
      expect verdicts[0].periods.any(period => period.covers(from.start + at))
      expect verdicts[1].periods.any(period => period.covers(to.start + at))
    }
  }
}

type Hold = Size where it <= 2_000
type Holds = List<Hold> where it.size <= 16

test "a day's freeze is reported, whatever the feed did before" (holds: Holds) {
  var letters = ""
  for index, hold in holds {
    letters.add((if index % 2 == 0 { "a" } else { "b" }).repeat(hold))
  }

  verdict =
    verdicts_on([letters + "z".repeat(1_440)], Rules { ..default_rules(), longest_cycle: 2 })[0]
  expect verdict.periods.any(
    period => period.covers(letters.size + 1) and period.covers(letters.size + 1_439)
  )
}

test "a loop of a day's files is the longest cycle, and a longer one is a replay" {
  length = each(1_440, 1_441)
  series = Instrument.precise.run(length, 1)
  causes = judge([feed_of(series + series)], default_rules())[0].periods.map(period => period.cause)
  expect causes.any(cause => cause == :cycle(length)) == (length == 1_440)
  expect not causes.is_empty()
}

fn saved(
  normal_hold: normal.Length,
  limit: normal.HoldLimit,
  short_replays: Bool = false,
) -> Baseline {
  Baseline { normal_hold, hold_limit: limit, short_replays }
}

fn verdicts_against(feeds: [(Str, Baseline)]) -> List<Verdict> {
  judge(
    feeds.map(((letters, baseline)) => Feed { ..feed_of(series_of(letters)), baseline }),
    default_rules(),
  )
}

fn periods_against(baseline: Baseline, letters: Str) -> Text {
  verdicts_against([(letters, baseline)])[0].summary()
}

test "a saved limit holds however often the feed freezes, and however seldom it changes" {
  freezes = "abcdefghijklmnop".bytes.map(letter => "{Char(letter)}".repeat(5)).join("")
  expect periods_in(freezes) == ""
  [verdict] = verdicts_against([(freezes, saved(2, 4))]) else panic("there's one feed")
  expect verdict.periods.size == 16 and verdict.normal_hold == 2 and verdict.stuck_limit == 4
  expect periods_against(saved(2, 5), "xaaaaay") == ""
}

test "a cycle's limit is bounded by the saved hold and the saved limit, but is at least 3" {
  turns = "ab".repeat(10)
  for (baseline, changes) in [
    (saved(2, 100), 8),
    (saved(2, 6), 6),
    (saved(1, 100), 3),
    (saved(2, 1), 3),
  ] {
    expect periods_against(baseline, "x{turns[..2 + changes]}y").starts_with("cycle(2) ")
    expect periods_against(baseline, "x{turns[..1 + changes]}y") == ""
  }
}

test "a twin's limit is bounded by the lower saved hold and limit, but is at least 5" {
  shared = "abcdefghijklmnopqrstuvwxyz"
  (is_enough, is_swapped) = (each(false, true), each(false, true))
  for (other, readings) in [
    (saved(3, 100), 13),
    (saved(2, 100), 8),
    (saved(3, 7), 7),
    (saved(3, 1), 5),
  ] {
    size = if is_enough { readings } else { readings - 1 }
    var feeds: List<(Str, Baseline)> = [(shared, saved(3, 50)), (shared[..size], other)]
    if is_swapped { feeds.reverse() }
    expect verdicts_against(feeds).map(verdict => verdict.periods.size)
      == if is_enough { [1, 1] } else { [0, 0] }
  }
}

test "short replays are sought just when the baseline says so" {
  (seldom, often) = ("abcdefghijkbcdl", "abcdefghijkbcdlamfn")
  expect periods_in(seldom) == "replay(1) 11-13 after 10, changed" and periods_in(often) == ""
  letters = each(seldom, often)
  hold = each(1, 2)
  expect periods_against(saved(hold, 3, true), letters) == "replay(1) 11-13 after 10, changed"
  expect periods_against(saved(hold, 3, false), letters) == ""
}

fn verdicts_since(minute: Int, feeds: [Feed]) -> List<Verdict> {
  judge_since(feeds, default_rules(), Moment.epoch() + minute * 1m)
}

fn periods_since(minute: Int, letters: Str) -> Text {
  verdicts_since(minute, [feed_of(series_of(letters))])[0].summary()
}

test periods_since {
  4, "xaaaay"          => "stuck 2-4 after 1, changed"
  5, "xaaaay"          => ""
  9, "xaaaa.aaaa"      => "stuck 6-9 after 1, ongoing"
  13, "abcdefghijkbcd" => "replay(1) 11-13 after 10, ongoing"
}

test "a file is still odd if the period before it was over by the time" {
  [verdict] = verdicts_since(5, [feed_of(series_of("xaaaa?ab"))]) else panic("there's one feed")
  expect verdict.periods.is_empty() and verdict.odd == [5]
}

test "each folder of a twin lists it if its own period reaches the time" {
  feeds = ["xabcdeyz", "XYZabcde"].map(letters => feed_of(series_of(letters)))
  expect verdicts_since(5, feeds).map(verdict => verdict.periods.size) == [1, 1]
  expect verdicts_since(6, feeds).map(verdict => verdict.summary())
    == ["", "twin(1) 3-7 after 2, ongoing"]
}

test "a run of unjudged files is listed whole if its last one is from the time on" {
  var feed = feed_of(series_of("ab...cdefg"))
  feed.slots.remove_range(7, 9)
  feed.slots[6].outcome = :left_out(:missing(3))
  minute = each(0..=10)
  [verdict] = verdicts_since(minute, [feed]) else panic("there's one feed")
  expect verdict.unjudged.map(run => (Int(run.first.position), run.count))
    == [(2, 3), (6, 3)].last_items(if minute <= 4 { 2 } else if minute <= 8 { 1 } else { 0 })
  expect verdict.judged == [0, 1, 5, 9].count(judged => judged >= minute)
  expect feed.slots.get(verdict.start)?.name
    == if minute <= 5 { some("{minute}") } else if minute <= 9 { some("9") } else { none }
}

// Returns the letters of each usable run of the first feed.
fn usable_since(minute: Int, letters: Str, other: Str = "") -> Text {
  feeds = [letters, other].map(spelled => feed_of(series_of(spelled)))
  usable_spans(feeds[0], verdicts_since(minute, feeds)[0])
    .map(row => letters[row.start..row.end])
    .join(" ")
}

fn usable_in(letters: Str) -> Text { usable_since(0, letters) }

test usable_in {
  ""                => ""
  "xaaay"           => "xaaay"
  "xaaaayz"         => "xa yz"
  "aaaa"            => ""
  "xabcabcay"       => "xabc y"
  "abcdefghijkbcdl" => "abcdefghijk l"
  "xaaaa?aaaay"     => "xa y"
  "xaaaa?ab"        => "xa ab"
  "xaaaa?!aaaay"    => "xa ?!a y"
  ".ab.c..de."      => "ab c de"
}

test "overlapping periods are all cut out" {
  expect usable_since(0, "xyabcdeeeez", "XYZabcdeeW") == "xy z"
}

test "only files from the time on are usable, and an odd one there isn't" {
  for (minute, usable) in [(1, "a ab"), (3, "ab"), (5, "ab"), (7, "b"), (8, "")] {
    expect usable_since(minute, "xaaaa?ab") == usable
  }
}

test "a feed with a warning has no usable files" {
  feed = Feed { ..feed_of(series_of("abc")), warnings: [Warning { unmasked: ",123" }] }
  expect usable_spans(feed, judge([feed], default_rules())[0]).is_empty()
}
