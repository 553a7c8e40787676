import ./helpers { Sensor, feed_of, series_of }

fn verdicts_on(feeds: [Str], rules: Rules = Rules {}) -> List<Verdict> {
  judge(feeds.map(letters => feed_of(series_of(letters))), rules)
}

fn Verdict.summary(self) -> Text {
  lines = @periods.map(period => {
    fresh = period.last_fresh?.name else "none"
    "{period.cause} {period.first.name}-{period.last.name} after {fresh}, {period.ending}"
  })

  lines.join("; ")
}

fn periods_in(letters: Str) -> Text { verdicts_on([letters])[0].summary() }

test periods_in {
  ""             => ""
  "xaaay"        => ""
  "xaaaay"       => "stuck 2-4 after 1, changed"
  "xaaaa."       => "stuck 2-4 after 1, ongoing"
  "aaaaaa"       => "stuck 0-5 after none, ongoing"
  "xabcabcay"    => "cycle(3) 4-7 after 3, changed"
  "xababa.babab" => "cycle(2) 3-5 after 2, gap; cycle(2) 7-11 after 2, ongoing"
  "xaaaa.aaaay"  => "stuck 2-4 after 1, gap; stuck 6-9 after 1, changed"
}

test "a declared limit replaces the learned one" {
  expect verdicts_on(["xaay"], Rules { hold_limit: 1 })[0].summary() == "stuck 2-2 after 1, changed"
  expect verdicts_on(["xaaaay"], Rules { hold_limit: 4 })[0].periods.is_empty()
}

test "files that weren't judged are listed in runs" {
  [verdict] = verdicts_on(["..a...b"]) else panic("there's one feed")
  expect verdict.judged == 2
  expect verdict.unjudged.map(run => (run.first.name, run.count)) == [("0", 2), ("3", 3)]
}

test "a healthy sensor has no periods" {
  series = each(Sensor.all).run(each(1_440, 20_000), 1)
  expect judge([feed_of(series)], Rules {})[0].summary() == ""
}

test "any sensor that falls into a loop for two hours is reported" {
  var series = each(Sensor.all).run(1_440, 1)
  length = each(2, 7, 60)
  for at in 600..720 + length { series[at] = Reading(-1 - at % length) }
  expect judge([feed_of(series)], Rules {})[0].summary()
    == "cycle({length}) {600 + length}-{719 + length} after {599 + length}, changed"
}
