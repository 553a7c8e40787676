fn time_of(name: Str) -> Text { in_name(name).map(moment => format(moment)) else "none" }

test time_of {
  "T101_20270109_0801.csv"       => "2027-01-09 08:01:00"
  "20270109080159123.dat"        => "2027-01-09 08:01:59"
  "2027-01-09T08:01:02Z.json"    => "2027-01-09 08:01:02"
  "salt 2027.01.09 08-01.txt"    => "2027-01-09 08:01:00"
  "TT_2001_20270109_0801_17.csv" => "2027-01-09 08:01:00"
  "2027-01-09_08_01_6000.csv"    => "2027-01-09 08:01:00"
  "1234567890_20270109_0801"     => "2027-01-09 08:01:00"
  "t1-1799481660.bin"            => "2027-01-09 08:01:00"
  "1799481660999"                => "2027-01-09 08:01:00"
  "2001010120000"                => "2033-05-29 20:08:40"
  "20270113_1800000000"          => "2027-01-13 18:00:00"
  "20270117_1800000000"          => "2027-01-17 18:00:00"
  "20270115_180000000000"        => "2027-01-15 18:00:00"
  "202701151800000000"           => "2027-01-15 18:00:00"
  "20270101_1799481660"          => "2027-01-09 08:01:00"
  "19700101_0000000060"          => "1970-01-01 00:01:00"
  "20270230_0801"                => "none"
  "20270109_2400"                => "none"
  "20270109.csv"                 => "none"
  "reading_0000000123"           => "none"
  "README"                       => "none"
  ""                             => "none"
}

fn parsed(text: Str) -> Text { parse(text).map(moment => format(moment)) else "none" }

test parsed {
  "2027-01-09"                => "2027-01-09 00:00:00"
  "2027-01-09T08:01"          => "2027-01-09 08:01:00"
  "2027-01-09 08:01:02"       => "2027-01-09 08:01:02"
  "2027-01-09T08:01:02+01:00" => "none"
  "yesterday"                 => "none"
}

type Seconds = Int where 0 <= it < 32_000_000_000

test "a time reads back from a name" (seconds: Seconds) {
  moment = Moment.from_seconds(seconds)
  pattern = each("T1_%Y%m%d_%H%M%S.csv", "%Y-%m-%dT%H:%M:%S", "%Y%m%d%H%M%S_7")
  expect in_name(zone.format(pattern, moment)) == moment
}

// Two digits below 60 can't be told from the seconds.
test "a counter after the minutes doesn't change a name's time" (seconds: Seconds, counter: u16) {
  if 10 <= counter < 60 { return }
  moment = Moment.from_seconds(seconds).round_down(1m)
  pattern = each("%Y-%m-%d_%H_%M_", "T1-%Y-%m-%d-%H-%M-", "%Y.%m.%d.%H.%M.", "%Y%m%d_%H%M_")
  expect in_name("{zone.format(pattern, moment)}{counter}.csv") == moment
}

type UnixSeconds = Int where 1_000_000_000 <= it < 4_000_000_000

// The steps cover a million seconds, in which the middle digits look like every month and day.
test "a Unix time is never taken for a date" (start: UnixSeconds) {
  milliseconds = each("", "000", "999")
  for seconds in start..start + 1_000_000 by 9_973 {
    expect in_name("T1_{seconds}{milliseconds}.csv") == Moment.from_seconds(seconds)
  }
}

// The date may be a day off, since it's local and the Unix time isn't.
test "a Unix time reads back from after its date" (start: UnixSeconds) {
  pattern = each("%Y-%m-%d_", "T1_%Y%m%d-", "%Y.%m.%dT")
  (days_off, milliseconds) = (each(-1, 0, 1), each("", "999"))
  for seconds in start..start + 100_000_000 by 999_983 {
    moment = Moment.from_seconds(seconds)
    date = zone.format(pattern, moment + days_off * 24h)
    expect in_name("{date}{seconds}{milliseconds}.csv") == moment
  }
}

test "a time of day with as many digits reads back, unless it's such a Unix time" (
  seconds: Seconds,
  fraction: u8,
) {
  moment = Moment.from_seconds(seconds)
  number = zone.format("%H%M%S", moment) + Int(fraction).zero_pad(4)
  as_unix_time = number.to_int() else panic("it's all digits")
  if (as_unix_time / 86_400 - seconds / 86_400).abs() <= 1 { return }
  expect in_name("{zone.format("%Y%m%d", moment)}_{number}{each("", "000")}.csv") == moment
}
