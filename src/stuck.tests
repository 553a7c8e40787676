import ./helpers { Letter, Instrument, series_of, span, spell }

test "a stretch has to be longer than the limit" {
  expect find(series_of("abbbcddddefffff"), 3) == [span(5, 9), span(10, 15)]
  expect find(series_of(""), 3).is_empty()
}

test "a stretch ends at a file that wasn't judged" {
  expect find(series_of("aaaa.aaaa"), 3) == [span(0, 4), span(5, 9)]
  expect find(series_of("aaa.aaa"), 3).is_empty()
  expect find(series_of("......"), 3).is_empty()
}

test "it agrees with trying every span" (letters: List<Letter>) {
  text = spell(letters)
  var expected = List<Span>()
  for start in 0..text.size {
    for end in start + 2..=text.size {
      letter = text[start]
      is_whole = text.get(start - 1) != letter and text.get(end) != letter
      if letter != '.' and is_whole and text.bytes[start..end].all(other => other == letter) {
        expected.push(span(start, end))
      }
    }
  }

  expect find(series_of(text), 1) == expected
}

fn find_abnormal(series: [Reading?]) -> List<Span> {
  find(series, normal.limit(normal_hold(series) else 1))
}

test "a healthy sensor isn't stuck" {
  expect find_abnormal(each(Instrument.all).run(each(1_440, 20_000), 1)).is_empty()
}

test "ten minutes is a freeze for a precise sensor, and normal for a quiet one" {
  sensor = each(Instrument.precise, :quiet)
  var series = sensor.run(1_440, 1)
  series[700..710].fill(Reading(-1))
  expect find_abnormal(series).size == if sensor is :precise { 1 } else { 0 }
}

test "a freeze that takes up most of the survey doesn't become normal" {
  var series = each(Instrument.all).run(5_000, 1)
  series[1_000..].fill(Reading(-1))
  expect find_abnormal(series) == [span(1_000, 5_000)]
}

test "gaps in a freeze aren't taken for changes" {
  series = series_of("aaaaa.".repeat(20))
  expect normal_hold(series) is none
  expect find_abnormal(series).size == 20
}

test "a sensor that changes on every fifth file has that as its normal" {
  expect normal_hold(series_of("aaaaabbbbbccccc".repeat(4))) == 5
}
