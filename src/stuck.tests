import ./helpers { Letter, series_of, span, spell }

test "a stretch has to be longer than the limit" {
  expect find(series_of("abbbcddddefffff"), 3) == [span(5, 9), span(10, 15)]
  expect find(series_of(""), 3).is_empty()
}

test "a stretch ends at a file that wasn't judged" {
  expect find(series_of("aaaa.aaaa"), 3) == [span(0, 4), span(5, 9)]
  expect find(series_of("aaa.aaa"), 3).is_empty()
  expect find(series_of("......"), 3).is_empty()
}

test "it agrees with trying every span" (letters: List<Letter>) {
  text = spell(letters)
  var expected = List<Span>()
  for start in 0..text.size {
    for end in start + 2..=text.size {
      letter = text[start]
      is_whole = text.get(start - 1) != letter and text.get(end) != letter
      if letter != '.' and is_whole and text.bytes[start..end].all(other => other == letter) {
        expected.push(span(start, end))
      }
    }
  }

  expect find(series_of(text), 1) == expected
}
